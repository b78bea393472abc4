0 100000 1000
999 5000 10
