// A student's answer to the puzzle of ambiguous.solid. It's another solid, but it has the same views.
###
#.#

.##
#..

##.
...
