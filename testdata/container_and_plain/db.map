101000 7 1
