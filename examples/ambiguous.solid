// Another solid, two changes away, has the same three views as this one.
.##
#.#

###
#..

##.
...
