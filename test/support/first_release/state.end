
2336405939 16547 50 2 4291
