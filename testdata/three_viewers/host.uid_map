         0          0 4294967295
