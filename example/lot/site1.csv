wafer,site,touchdown,x,y,bin
W1,1,1,0,0,8
W1,1,2,1,0,1
W1,1,3,0,0,1
W2,1,1,0,0,5
W2,1,2,1,0,8
end
