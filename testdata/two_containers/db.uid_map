0 200000 1000
