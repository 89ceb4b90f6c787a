site,touchdown,x,y,bin
2,1,2,0,1
2,2,3,0,5
2,4,1,0,1
end
