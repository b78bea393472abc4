         7       1000          1
