test "a solid is moved to the origin, and each of its bounds is measured along its own axis" {
  solid = Solid.of([Cube { x: 7, y: -3, z: 2 }, Cube { x: 6, y: -1, z: 5 }])
  expect solid.bounds == Bounds { width: 2, depth: 3, height: 4 }
  expect solid.cubes == Set.of([Cube { x: 1, y: 0, z: 0 }, Cube { x: 0, y: 2, z: 3 }])
}
