0 100000 1000
1000 100999 10
