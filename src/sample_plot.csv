number,species,diameter,value,wildlife,protected,east,north
1,Norway spruce,24,17,0,no,5.3,3.6
2,Beech,27.5,30,1,no,12.3,4.7
3,Wild cherry,34,35,6,no,12.6,9.1
4,Beech,46,37,2,no,19.0,6.2
5,Oak,53,258,4,no,22.3,2.7
6,Beech,24.5,8,1,no,24.5,8.2
7,Birch,26.5,15,1,no,28.5,4.0
8,Norway spruce,34.5,79,0,no,33.6,7.2
9,Birch,19.5,10,1,no,37.8,2.6
10,Norway spruce,26.5,21,0,no,42.7,1.6
11,Beech,48.5,42,1,no,47.3,4.7
12,Oak,45,240,4,no,56.5,5.3
13,Norway spruce,46,115,1,no,56.4,15.7
14,Norway spruce,30.5,15,1,no,55.1,11.0
15,Scots pine,33.5,15,3,no,55.0,19.9
16,Beech,15,8,0,no,48.8,10.7
17,Oak,44.5,234,4,no,48.3,18.6
18,Norway spruce,50,197,1,no,44.7,14.0
19,Wild cherry,28.5,66,2,no,40.3,11.7
20,Beech,25.5,18,1,no,35.6,12.1
21,Birch,16,2,1,no,30.8,12.8
22,Yew,27,60,9,yes,27.5,18.6
23,Birch,14,4,1,no,25.1,13.5
24,Beech,51,136,1,no,20.8,17.0
25,Oak,36.5,103,1,no,19.0,11.4
26,Beech,16,12,0,no,15.0,16.4
27,Oak,44.5,167,3,no,7.7,10.8
28,Beech,43.5,64,1,no,5.2,18.2
29,Norway spruce,27.5,46,0,no,2.7,10.9
30,Norway spruce,28,12,1,no,1.3,15.3
31,Scots pine,39,89,1,no,1.4,21.9
32,Beech,22,25,0,no,1.8,26.2
33,Beech,30,26,1,no,9.2,21.7
34,Oak,48.5,145,4,no,9.2,26.4
35,Oak,53,258,3,no,15.5,25.1
36,Norway spruce,27.5,23,0,no,21.5,25.7
37,Beech,31.5,15,2,no,23.2,20.8
38,Birch,17,4,2,no,26.8,25.5
39,Scots pine,33.5,44,1,no,32.4,20.7
40,Norway spruce,29.5,55,1,no,33.7,25.4
41,Beech,23,20,1,no,38.9,20.1
42,Oak,47.5,137,4,no,40.0,28.2
43,Beech,14.5,7,0,no,46.2,26.1
44,Oak,41.5,49,7,no,55.3,29.0
45,Beech,74.5,45,19,yes,58.8,26.4
46,Oak,55.5,406,2,no,59.0,35.2
47,Birch,19.5,7,1,no,51.4,31.5
48,Oak,88,120,24,yes,50.7,36.9
49,Norway spruce,45.5,111,1,no,46.2,31.3
50,Oak,55,99,3,no,41.7,38.1
51,Scots pine,37.5,40,0,no,37.4,36.6
52,Norway spruce,25,26,0,no,33.4,32.6
53,Oak,39,85,3,no,31.8,38.7
54,Oak,43.5,158,3,no,29.7,30.0
55,Oak,46.5,65,8,no,29.2,35.1
56,Beech,20.5,11,1,no,21.3,35.0
57,Scots pine,32.5,29,0,no,14.1,30.6
58,Beech,27,29,1,no,13.7,36.0
59,Beech,32,30,1,no,10.2,33.3
60,Norway spruce,25.5,19,1,no,8.5,37.6
61,Birch,22.5,10,1,no,6.5,31.1
62,Beech,50,181,1,no,4.4,36.1
