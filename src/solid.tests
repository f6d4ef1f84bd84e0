import ./samples { numbered_solid }

test "a solid is moved to the origin, and each of its bounds is measured along its own axis" {
  solid = Solid.of([Cube { x: 7, y: -3, z: 2 }, Cube { x: 6, y: -1, z: 5 }])
  expect solid.bounds == Bounds { width: 2, depth: 3, height: 4 }
  expect solid.cubes == Set.of([Cube { x: 1, y: 0, z: 0 }, Cube { x: 0, y: 2, z: 3 }])
}

test "two cubes are one piece if they share a face, and not if they share an edge or a corner" {
  (x, y, z) = (each(-1..=1), each(-1..=1), each(-1..=1))
  pair = Solid.of([Cube { x: 0, y: 0, z: 0 }, Cube { x, y, z }])
  expect (pair.loose_cube() is none) == ([x, y, z].count(step => step != 0) <= 1)
}

// These are the known numbers of connected sets of a cube's corners, by size.
test "167 of the solids within two cubes each way are in one piece" {
  var by_size = [0; 9]
  for number in 1..256 {
    solid = numbered_solid(Bounds { width: 2, depth: 2, height: 2 }, number)
    if solid.loose_cube() is none { by_size[solid.cubes.size] += 1 }
  }

  expect by_size == [0, 8, 12, 24, 38, 48, 28, 8, 1]
}

test "the distance counts cubes that are added and cubes that are removed" (one: u8, other: u8) {
  bounds = Bounds { width: 2, depth: 2, height: 2 }
  expect numbered_solid(bounds, one).distance(numbered_solid(bounds, other))
    == (one ^ other).count_ones()
}

test "a small piece is found before a large one, if one of the places is in it" {
  row = List.filled_by(9, x => Cube { x, y: 0, z: 0 })
  solid = Solid.of(row.filter(cube => cube.x != 6))
  expect solid.small_piece(row[5..8]) == Set.of(row[7..])
  expect solid.small_piece([row[6]]) == Set.of(row[..6])
}
