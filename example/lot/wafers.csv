wafer
W2
W1
