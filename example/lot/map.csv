x,y,site
0,0,1
1,0,1
2,0,2
3,0,
