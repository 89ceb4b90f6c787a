site,touchdown,x,y,bin
1,1,0,0,8
1,2,0,0,1
1,3,1,0,1
end
