import ./samples { random_solid }
import ./solid_file

// A slash stands for the end of a row.
fn solid_of(rows: Str) -> Solid { solid_file.parse(rows.replace("/", "\n")) }

// The model tries every set of this many changes, from these places.
fn has_twin(candidate: Solid, target: Drawing, places: [Cube], changes: Int) -> Bool {
  if changes == 0 {
    return candidate.loose_cube() is none and project(candidate).styles == target.styles
  }

  for at, place in places {
    var changed = copy candidate
    changed.toggle(place)
    if has_twin(changed, target, places[at + 1..], changes - 1) { return true }
  }

  false
}

fn model_distance(solid: Solid, max_changes: Int) -> Int? {
  for changes in 1..=max_changes {
    if has_twin(solid, project(solid), solid.bounds.places(), changes) { return changes }
  }

  none
}

fn found_distance(solid: Solid, max_changes: Int) -> Int? {
  second_solid(solid, max_changes).map(second => solid.distance(second))
}

table Ambiguous | changes: Int | rows: Str {
  one           | 1            | ".#./..#/#.#//###/#.#/##."
  two           | 2            | ".##/#.#//###/#..//##./..."
  three         | 3            | ".###/#.##/###.//###./...#/..##"
  four          | 4            | "..#/##.//###/#.#//.../.##//..#/###"

  // One change keeps this one's views but breaks it in two, so it takes a second.
  past_pieces   | 2            | "###/##./#.#//#.#/.##/#.#//#.#/#../..#"
}

test "finds the nearest second solid, as the model does, and only within the limit" {
  set_time_limit(120s)
  example = each(Ambiguous.all)
  solid = solid_of(example.rows)
  expect model_distance(solid, example.changes - 1) is none
  expect found_distance(solid, example.changes - 1) is none
  expect found_distance(solid, example.changes) == example.changes
  expect found_distance(solid, example.changes + 2) == example.changes
}

test "random solids agree with the model" (seed: u32) {
  solid = random_solid(seed)
  max_changes = if solid.bounds.places().size <= 12 { 2 } else { 1 }
  if solid.loose_cube() is none {
    expect found_distance(solid, max_changes) == model_distance(solid, max_changes)
  }
}

test "loose cubes with the same views aren't a second solid" {
  solid = solid_of("##/#.//#./..")
  var pieces = copy solid
  pieces.toggle(Cube { x: 0, y: 1, z: 0 })
  expect project(pieces).styles == project(solid).styles
  expect second_solid(solid, 8) is none
}

test "a cube has no second solid, however many changes are allowed" {
  expect second_solid(solid_of("#"), Int.max_value()) is none
}
