# A spiral. It isn't a loop, so the run finishes away from its start.
58,50 58.6,52.8 58.2,55.9 56.6,59 53.8,61.6 50,63.2 45.6,63.6 41,62.4 36.7,59.6
33.4,55.4 31.5,50 31.4,44 33.3,37.9 37.3,32.5 43,28.4 50,26.2 57.7,26.4 65.2,29.1
71.8,34.2 76.6,41.4 79,50 78.6,59.3 75.2,68.3 68.9,76 60.3,81.6 50,84.2 39.1,83.6
28.6,79.4 19.7,72 13.4,61.9 10.5,50 11.4,37.5 16.3,25.5 24.9,15.5 36.5,8.4 50,5.2
64.2,6.4 77.5,12.1 88.8,21.8 96.6,34.9 100,50
