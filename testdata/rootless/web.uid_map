         0       1000          1
         1     100000      65536
