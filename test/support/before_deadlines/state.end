
4154598477 19274 51 2 4696
