         0       1000          1
       500     100000       1000
