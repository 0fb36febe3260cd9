
2591760259 41600 144 2 4889
