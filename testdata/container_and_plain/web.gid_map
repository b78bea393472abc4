         0     200000      65536
