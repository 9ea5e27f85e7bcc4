# A heart of 100 points, drawn from its tip.
48,87 48,86.8 47.9,86.3 47.7,85.3 47.2,84.1 46.5,82.5 45.5,80.7 44.2,78.6 42.5,76.4
40.4,73.9 38,71.4 35.3,68.7 32.2,65.9 29,63 25.6,60.1 22.1,57.1 18.6,54.1 15.1,50.9
11.9,47.7 8.9,44.4 6.2,41 3.9,37.5 2.2,34 0.9,30.4 0.2,26.7 0,23.1 0.5,19.5
1.5,16.1 3,12.8 5,9.8 7.5,7.1 10.3,4.8 13.5,2.9 16.8,1.5 20.3,0.6 23.8,0.2
27.3,0.4 30.6,1.1 33.8,2.2 36.7,3.7 39.2,5.6 41.5,7.7 43.4,9.9 44.9,12.2 46.1,14.4
46.9,16.4 47.5,18.1 47.8,19.5 48,20.4 48,20.9 48,20.9 48,20.4 48.2,19.5 48.5,18.1
49.1,16.4 49.9,14.4 51.1,12.2 52.6,9.9 54.5,7.7 56.8,5.6 59.3,3.7 62.2,2.2 65.4,1.1
68.7,0.4 72.2,0.2 75.7,0.6 79.2,1.5 82.5,2.9 85.7,4.8 88.5,7.1 91,9.8 93,12.8
94.5,16.1 95.5,19.5 96,23.1 95.8,26.7 95.1,30.4 93.8,34 92.1,37.5 89.8,41 87.1,44.4
84.1,47.7 80.9,50.9 77.4,54.1 73.9,57.1 70.4,60.1 67,63 63.8,65.9 60.7,68.7 58,71.4
55.6,73.9 53.5,76.4 51.8,78.6 50.5,80.7 49.5,82.5 48.8,84.1 48.3,85.3 48.1,86.3 48,86.8
48,87
