site,touchdown,x,y,bin
2,1,1,0,5
2,3,2,0,1
2,4,0,0,6
end
