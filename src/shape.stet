// What's meant by a solid's shape. Only claims use this module, and it shares no function with the
// code that they check.
import ./solid { Cube, Solid }

// Whether the solid touches all six sides of its bounds.
pub spec fn is_tight(solid: Solid) -> Bool {
  (any cube in solid.cubes { cube.x == 0 })
    and (any cube in solid.cubes { cube.y == 0 })
    and (any cube in solid.cubes { cube.z == 0 })
    and (any cube in solid.cubes { cube.x == solid.bounds.width - 1 })
    and (any cube in solid.cubes { cube.y == solid.bounds.depth - 1 })
    and (any cube in solid.cubes { cube.z == solid.bounds.height - 1 })
}

// Whether the move that takes `corner` to the origin takes one cube to the other.
pub spec fn lands_on(from: Cube, to: Cube, corner: Cube) -> Bool {
  to.x == from.x - corner.x and to.y == from.y - corner.y and to.z == from.z - corner.z
}

// Whether the solid is just these cubes, all moved in that way.
pub spec fn is_moved(cubes: [Cube], solid: Solid, corner: Cube) -> Bool {
  (every from in cubes {
    any to in solid.cubes { lands_on(from, to, corner) }
  })
    and (every to in solid.cubes {
      any from in cubes { lands_on(from, to, corner) }
    })
}
