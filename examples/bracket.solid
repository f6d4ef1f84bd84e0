// A bracket, with a hole through its upright. The bottom layer is first.
####
####
##..

####
#...
#...

#.##
....
....

####
....
....
