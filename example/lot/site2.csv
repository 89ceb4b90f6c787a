wafer,site,touchdown,x,y,bin
W2,2,1,2,0,1
W1,2,1,2,0,1
w1,2,4,2,0,5
end
