// Solids for the other tests. They needn't be in one piece.
import random
import ./solid { Bounds, Cube, Solid }

// Each bit of the number says whether one place has a cube.
pub fn numbered_solid(bounds: Bounds, number: Int) -> Solid {
  var solid = Solid.empty(bounds)
  for bit, cube in bounds.places() {
    if ((number >> bit) & 1) == 1 { solid.add(cube) }
  }

  solid
}

// Returns a solid of up to four cubes each way.
pub fn random_solid(seed: u32) -> Solid {
  var rng = random.new(seed)
  bounds = Bounds { width: rng.between(1, 4), depth: rng.between(1, 4), height: rng.between(1, 4) }
  density = 0.3 + 0.65 * rng.float()
  var cubes = bounds.places().filter(_ => rng.chance(density))
  cubes.push_unique(Cube { x: 0, y: 0, z: 0 })
  Solid.of(cubes)
}
