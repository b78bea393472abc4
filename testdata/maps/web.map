# INSIDE OUTSIDE COUNT
1000 5000 10
0 100000 1000
