         0     100000      65536
