# A cat's head.
10,30 8,0 32,18 58,18 82,0 80,30 88,50 80,70 60,82
30,82 10,70 2,50 10,30
