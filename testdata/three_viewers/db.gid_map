         5       1000          1
