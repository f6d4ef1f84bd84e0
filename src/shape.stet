// What's meant by a solid's shape. Only claims use this module, and it shares no function with the
// code that they check.
import ./solid { Cube, Solid }

// Whether the solid touches all six sides of its bounds.
pub spec fn is_tight(solid: Solid) -> Bool {
  (any cube in solid.cubes { cube.x == 0 })
    and (any cube in solid.cubes { cube.y == 0 })
    and (any cube in solid.cubes { cube.z == 0 })
    and (any cube in solid.cubes { cube.x == solid.bounds.width - 1 })
    and (any cube in solid.cubes { cube.y == solid.bounds.depth - 1 })
    and (any cube in solid.cubes { cube.z == solid.bounds.height - 1 })
}

// Whether the move that takes `corner` to the origin takes one cube to the other.
pub spec fn lands_on(from: Cube, to: Cube, corner: Cube) -> Bool {
  to.x == from.x - corner.x and to.y == from.y - corner.y and to.z == from.z - corner.z
}

// Whether the solid is just these cubes, all moved in that way.
pub spec fn is_moved(cubes: [Cube], solid: Solid, corner: Cube) -> Bool {
  (every from in cubes {
    any to in solid.cubes { lands_on(from, to, corner) }
  })
    and (every to in solid.cubes {
      any from in cubes { lands_on(from, to, corner) }
    })
}

pub spec fn share_a_face(one: Cube, other: Cube) -> Bool {
  (one.x - other.x).abs() + (one.y - other.y).abs() + (one.z - other.z).abs() == 1
}

// Whether the solid's cubes that are in `part` could be lifted away without breaking a joint.
pub spec fn comes_away(solid: Solid, part: Set<Cube>) -> Bool {
  every one in solid.cubes {
    every other in solid.cubes {
      if part.has(one) and share_a_face(one, other) { part.has(other) }
    }
  }
}

// Two cubes are joined if neither comes away without the other.
pub spec fn is_joined(solid: Solid, one: Cube, other: Cube) -> Bool {
  every part: Set<Cube> {
    if comes_away(solid, part) { part.has(one) == part.has(other) }
  }
}

// Whether `part` is a cube of the solid and all that's joined to it.
pub spec fn is_piece(solid: Solid, part: Set<Cube>) -> Bool {
  comes_away(solid, part) and any start in part {
    every cube in part { solid.cubes.has(cube) and is_joined(solid, start, cube) }
  }
}

pub spec fn is_one_piece(solid: Solid) -> Bool {
  every one in solid.cubes {
    every other in solid.cubes { is_joined(solid, one, other) }
  }
}

// The places where just one of two solids has a cube.
pub spec fn differences(one: Solid, other: Solid) -> [Cube] {
  opaque

  claim every place: Cube {
    result.has(place) == (one.cubes.has(place) != other.cubes.has(place))
  }

  claim result.all_distinct(place => place)

  one.cubes.keys().filter(cube => not other.cubes.has(cube))
    + other.cubes.keys().filter(cube => not one.cubes.has(cube))
}

// The number of cubes to add or remove, to turn one solid into the other.
pub spec fn changes_between(one: Solid, other: Solid) -> Int { differences(one, other).size }

// Any list of the differences will do to count them.
pub proof fn count_changes(one: Solid, other: Solid, places: [Cube]) {
  claim if differences(one, other).all(place => places.has(place)) {
    changes_between(one, other) <= places.size
  }

  claim if places.all_distinct(place => place)
      and places.all(place => differences(one, other).has(place)) {
    changes_between(one, other) >= places.size
  }

  if differences(one, other).all(place => places.has(place)) {
    pigeonhole(differences(one, other), place => place, places)
  }

  if places.all_distinct(place => place)
      and places.all(place => differences(one, other).has(place)) {
    pigeonhole(places, place => place, differences(one, other))
  }
}

pub spec fn have_same_cubes(one: Solid, other: Solid) -> Bool {
  every cube: Cube { one.cubes.has(cube) == other.cubes.has(cube) }
}

pub spec fn differ_only_at(one: Solid, other: Solid, place: Cube) -> Bool {
  every cube: Cube {
    (one.cubes.has(cube) != other.cubes.has(cube)) == (cube == place)
  }
}

// The order of a solid's cubes doesn't matter, and nor do its bounds.
pub proof fn same_cubes_are_equally_far(one: Solid, other: Solid, goal: Solid) {
  require have_same_cubes(one, other)

  claim changes_between(one, goal) == changes_between(other, goal)

  count_changes(one, goal, differences(other, goal))
}

pub proof fn one_change_is_one_step(before: Solid, after: Solid, place: Cube, goal: Solid) {
  require differ_only_at(before, after, place)
  require before.cubes.has(place) != goal.cubes.has(place)

  claim changes_between(before, goal) == changes_between(after, goal) + 1

  count_changes(before, goal, differences(after, goal) + [place])
}
