import ./solid_file

// Returns the number of patches, and of the units of line around them.
fn counts(text: Str) -> (Int, Int) {
  page = picture(solid_file.parse(text)).document("", 0)
  (page.count("<polygon"), page.count("<line"))
}

test "a flat face has lines only around it" {
  expect counts("#") == (3, 12)
  expect counts("##\n##\n\n##\n##") == (12, 24)
}

test "a wall has a line at its foot" {
  step = solid_file.parse("##\n\n#.")
  tread = edges(step, Cube { x: 1, y: 0, z: 0 }, :top)
  expect tread.size == 4 and tread.has((Cube { x: 1, y: 0, z: 1 }, Cube { x: 1, y: 1, z: 1 }))
}
