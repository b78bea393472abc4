0 100000 1000
