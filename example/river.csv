hour,level
0,14.2
6,14.5
12,14.7
18,14.6
24,14.1
36,12.9
48,11.8
72,11.2
