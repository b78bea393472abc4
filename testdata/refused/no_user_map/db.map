1000 0 1
