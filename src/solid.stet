// A solid made of unit cubes. x runs from left to right, y from front to back, and z upward.
import ./shape {
  changes_between, comes_away, differ_only_at, is_joined, is_moved, is_one_piece, is_piece,
  is_tight, share_a_face,
}

pub data Cube { x: Int, y: Int, z: Int }

// The space from the origin to the far corner of a solid.
pub data Bounds { width: Size, depth: Size, height: Size }

pub type Solid { pub readonly bounds: Bounds, pub readonly cubes: Set<Cube> }
  claim every cube in @cubes { @bounds.holds(cube) }

pub fn Bounds.holds(self, cube: Cube) -> Bool {
  0 <= cube.x < @width and 0 <= cube.y < @depth and 0 <= cube.z < @height
}

pub fn Bounds.places(self) -> List<Cube> {
  claim every cube: Cube { result.has(cube) == @holds(cube) }

  var places = List<Cube>()
  for z in 0..@height {
    for y in 0..@depth {
      for x in 0..@width { places.push(Cube { x, y, z }) }
    }
  }

  places
}

pub fn Solid.empty(bounds: Bounds) -> Solid { Solid { bounds, cubes: Set() } }

// Returns the solid of these cubes, moved so that it touches all six sides of its bounds.
pub fn Solid.of(cubes: [Cube]) -> Solid {
  require not cubes.is_empty()

  claim any corner: Cube { is_moved(cubes, result, corner) }
  claim is_tight(result)

  (left, width) = span(cubes.map(cube => cube.x))
  (front, depth) = span(cubes.map(cube => cube.y))
  (bottom, height) = span(cubes.map(cube => cube.z))
  var solid = Solid.empty(Bounds { width, depth, height })
  spec lowest = Cube { x: left, y: front, z: bottom }
  for at, cube in cubes {
    invariant is_moved(cubes[..at], solid, lowest)

    solid.add(Cube { x: cube.x - left, y: cube.y - front, z: cube.z - bottom })
  }

  solid
}

// Returns the lowest coordinate, and the number of places from there to the highest.
fn span(coordinates: [Int]) -> (Int, Size) {
  low = coordinates.min() else panic("a solid has a cube")
  high = coordinates.max() else panic("a solid has a cube")
  (low, high - low + 1)
}

pub fn Solid.has(self, cube: Cube) -> Bool { @cubes.has(cube) }

pub fn Solid.add(edit self, cube: Cube) {
  require @bounds.holds(cube)

  @cubes.add(cube)
}

// Removes the cube if it's there, and adds it if it isn't.
pub fn Solid.toggle(edit self, cube: Cube) {
  claim differ_only_at(old self, self, cube) and @bounds == old @bounds

  if not @cubes.swap_remove(cube) { @add(cube) }
}

// Returns the number of cubes to add or remove to get the other solid.
pub fn Solid.distance(self, other: Solid) -> Int {
  claim result == changes_between(self, other)

  (removed, added) = (@cubes.difference(other.cubes), other.cubes.difference(@cubes))
  proof shape.count_changes(self, other, removed.keys() + added.keys())
  removed.size + added.size
}

// Returns a cube that isn't joined face to face to the first one, even by way of others.
pub fn Solid.loose_cube(self) -> Cube? {
  claim (result is none) == is_one_piece(self)
  claim if result is some(loose) {
    @cubes.has(loose) and not is_joined(self, @cubes.key_at(0), loose)
  }

  if @cubes.is_empty() { return none }

  @cube_outside(@joined_to(@cubes.key_at(0), Int.max_value()))
}

// Returns the first cube that isn't in `part`.
pub fn Solid.cube_outside(self, part: Set<Cube>) -> Cube? {
  claim match result {
    some(cube) => @cubes.has(cube) and not part.has(cube)
    none => every cube in @cubes { part.has(cube) }
  }

  for cube in @cubes {
    if not part.has(cube) { return cube }
  }

  none
}

// Returns the piece that has `start`, but stops early once it has more than `limit` cubes.
fn Solid.joined_to(self, start: Cube, limit: Int) -> Set<Cube> {
  proved require @cubes.has(start)

  claim result.has(start)
  claim every cube in result { @cubes.has(cube) and is_joined(self, start, cube) }
  claim result.size > limit or comes_away(self, result)

  // A Set keeps its order, so this one is also the queue of cubes to visit.
  var reached = Set.of([start]), visited = 0
  while visited < reached.size <= limit {
    invariant reached.has(start)
    invariant every cube in reached { @cubes.has(cube) and is_joined(self, start, cube) }
    invariant 0 <= visited <= reached.size
    invariant every at in 0..visited {
      every cube in @cubes {
        if share_a_face(reached.key_at(at), cube) { reached.has(cube) }
      }
    }

    spec before = reached
    for at, neighbor in neighbors(reached.key_at(visited)) {
      invariant before.keys().is_prefix_of(reached.keys())
      invariant every cube in reached { @cubes.has(cube) and is_joined(self, start, cube) }
      invariant every cube in neighbors(before.key_at(visited))[..at] {
        if @cubes.has(cube) { reached.has(cube) }
      }

      if @has(neighbor) { reached.add(neighbor) }
    }

    visited += 1
  }

  reached
}

// Returns a piece that has the first cube, or a cube at one of these places. It looks equally far
// from each, so its size and the time go by the smallest such piece, and not by the whole solid.
pub fn Solid.small_piece(self, places: [Cube]) -> Set<Cube> {
  require not @cubes.is_empty()

  claim is_piece(self, result)

  starts = places.filter(place => @has(place)) + [@cubes.key_at(0)]
  var limit = 1
  loop {
    for start in starts {
      piece = @joined_to(start, limit)
      if piece.size <= limit { return piece }
    }

    limit *= 2
  }
}

pub fn neighbors(cube: Cube) -> [Cube; 6] {
  claim every other: Cube { result.has(other) == share_a_face(cube, other) }

  [
    Cube { ..cube, x: cube.x - 1 },
    Cube { ..cube, x: cube.x + 1 },
    Cube { ..cube, y: cube.y - 1 },
    Cube { ..cube, y: cube.y + 1 },
    Cube { ..cube, z: cube.z - 1 },
    Cube { ..cube, z: cube.z + 1 },
  ]
}
