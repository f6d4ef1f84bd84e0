// A student's views of bracket.solid, with three mistakes.
front visible 0,0 4,0 4,4 0,4 0,0
front visible 2,0 2,1
front visible 4,1 1,1 1,3 2,3 2,2 0,2

top visible 0,0 2,0 2,1 4,1 4,3 0,3 0,0
top visible 0,1 2,1
top visible 0,2 1,2 1,0
top visible 1,2 4,2
top hidden 1,2 1,3

side visible 0,0 3,0 3,4 2,4 2,1 0,1
side visible 0,0 0,2 2,2
side visible 1,0 1,1
side hidden 2,2 3,2
side visible 2,3 3,3
