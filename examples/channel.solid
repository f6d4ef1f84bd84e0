// A channel, whose floor is hidden from the side.
###
###

#.#
#.#
