# A fish, whose stroke crosses itself at the tail.
0,25 10,11 25,3 42,2 60,10 76,25 98,45 98,5 76,25
60,40 42,48 25,47 10,39 0,25
