front visible 0,0 3,0 3,2 2,2 2,1 1,1 1,2 0,2 0,0
top visible 0,0 3,0 3,2 0,2 0,0
top visible 1,0 1,2
top visible 2,0 2,2
side visible 0,0 2,0 2,2 0,2 0,0
side hidden 0,1 2,1
