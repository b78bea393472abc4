100000 0 65536
