// A solid made of unit cubes. x runs from left to right, y from front to back, and z upward.
import ./shape { is_moved, is_tight }

pub data Cube { x: Int, y: Int, z: Int }

// The space from the origin to the far corner of a solid.
pub data Bounds { width: Size, depth: Size, height: Size }

pub type Solid { pub readonly bounds: Bounds, pub readonly cubes: Set<Cube> }
  claim every cube in @cubes { @bounds.holds(cube) }

pub fn Bounds.holds(self, cube: Cube) -> Bool {
  0 <= cube.x < @width and 0 <= cube.y < @depth and 0 <= cube.z < @height
}

pub fn Bounds.places(self) -> List<Cube> {
  claim every cube: Cube { result.has(cube) == @holds(cube) }

  var places = List<Cube>()
  for z in 0..@height {
    for y in 0..@depth {
      for x in 0..@width { places.push(Cube { x, y, z }) }
    }
  }

  places
}

pub fn Solid.empty(bounds: Bounds) -> Solid { Solid { bounds, cubes: Set() } }

// Returns the solid of these cubes, moved so that it touches all six sides of its bounds.
pub fn Solid.of(cubes: [Cube]) -> Solid {
  require not cubes.is_empty()

  claim any corner: Cube { is_moved(cubes, result, corner) }
  claim is_tight(result)

  (left, width) = span(cubes.map(cube => cube.x))
  (front, depth) = span(cubes.map(cube => cube.y))
  (bottom, height) = span(cubes.map(cube => cube.z))
  var solid = Solid.empty(Bounds { width, depth, height })
  spec lowest = Cube { x: left, y: front, z: bottom }
  for at, cube in cubes {
    invariant is_moved(cubes[..at], solid, lowest)

    solid.add(Cube { x: cube.x - left, y: cube.y - front, z: cube.z - bottom })
  }

  solid
}

// Returns the lowest coordinate, and the number of places from there to the highest.
fn span(coordinates: [Int]) -> (Int, Size) {
  low = coordinates.min() else panic("a solid has a cube")
  high = coordinates.max() else panic("a solid has a cube")
  (low, high - low + 1)
}

pub fn Solid.has(self, cube: Cube) -> Bool { @cubes.has(cube) }

pub fn Solid.add(edit self, cube: Cube) {
  require @bounds.holds(cube)

  @cubes.add(cube)
}

// Removes the cube if it's there, and adds it if it isn't.
pub fn Solid.toggle(edit self, cube: Cube) {
  if not @cubes.swap_remove(cube) { @add(cube) }
}

// Returns the number of cubes to add or remove to get the other solid.
pub fn Solid.distance(self, other: Solid) -> Int {
  @cubes.difference(other.cubes).size + other.cubes.difference(@cubes).size
}

// Returns a cube that isn't joined face to face to the first one, even by way of others.
pub fn Solid.loose_cube(self) -> Cube? {
  if @cubes.is_empty() { return none }

  // A Set keeps its order, so this one is also the queue of cubes to visit.
  var reached = Set.of([@cubes.key_at(0)]), visited = 0
  while visited < reached.size {
    for neighbor in neighbors(reached.key_at(visited)) {
      if @has(neighbor) { reached.add(neighbor) }
    }

    visited += 1
  }

  @cubes.keys().first_where(cube => not reached.has(cube))
}

fn neighbors(cube: Cube) -> [Cube; 6] {
  [
    Cube { ..cube, x: cube.x - 1 },
    Cube { ..cube, x: cube.x + 1 },
    Cube { ..cube, y: cube.y - 1 },
    Cube { ..cube, y: cube.y + 1 },
    Cube { ..cube, z: cube.z - 1 },
    Cube { ..cube, z: cube.z + 1 },
  ]
}
