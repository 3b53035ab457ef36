1 1 1
7 1 1
1 1 1
3 3 3
