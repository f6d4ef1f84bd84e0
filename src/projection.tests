import ./samples { numbered_solid, random_solid }
import ./solid_file

// The model works in space, as a drafter would: it finds the solid's edges, and then looks along
// the line of sight from each. It calls nothing of the code's.
type Vector = [Int; 3]

fn shifted(from: Vector, axis: Int, length: Int) -> Vector {
  var to = from
  to[axis] += length
  to
}

fn is_cube(solid: Solid, at: Vector) -> Bool { solid.has(Cube { x: at[0], y: at[1], z: at[2] }) }

// Returns the four places that share the unit edge from `corner` along `axis`, in order around it.
fn around(corner: Vector, axis: Int) -> [Vector; 4] {
  (p, q) = ((axis + 1) % 3, (axis + 2) % 3)
  [corner, shifted(corner, p, -1), shifted(shifted(corner, p, -1), q, -1), shifted(corner, q, -1)]
}

// Two cubes that are side by side make a flat face, and two that are opposite make an edge.
fn is_model_edge(solid: Solid, corner: Vector, axis: Int) -> Bool {
  filled = around(corner, axis).map(place => is_cube(solid, place))
  count = filled.count(is_filled => is_filled)
  count == 1 or count == 3 or (count == 2 and filled[0] == filled[2])
}

table Eye | view: View | right: Int | up: Int | sight: Int | toward: Int {
  front   | :front     | 0          | 2       | 1          | -1
  above   | :top       | 0          | 1       | 2          | 1
  beside  | :side      | 1          | 2       | 0          | 1
}

fn is_unobstructed(solid: Solid, corner: Vector, axis: Int, eye: Eye) -> Bool {
  nearer = around(corner, axis)
    .filter(place => (place[eye.sight] == corner[eye.sight]) == (eye.toward > 0))
  for place in nearer {
    for steps in 0..5 {
      if is_cube(solid, shifted(place, eye.sight, steps * eye.toward)) { return false }
    }
  }

  true
}

fn model_views(solid: Solid) -> Map<Unit, Style> {
  var styles = Map<Unit, Style>()
  for place in Bounds { width: 5, depth: 5, height: 5 }.places() {
    corner = [place.x, place.y, place.z]
    for axis in 0..3 {
      if not is_model_edge(solid, corner, axis) { continue }
      for eye in Eye.all {
        if axis == eye.sight { continue }  // It's seen as a point.

        (x, y) = (corner[eye.right], corner[eye.up])
        unit = if axis == eye.right {
          Unit { view: eye.view, direction: :horizontal, level: y, start: x }
        } else {
          Unit { view: eye.view, direction: :vertical, level: x, start: y }
        }

        if is_unobstructed(solid, corner, axis, eye) {
          styles[unit] = :visible
        } else if not styles.has(unit) {
          styles[unit] = :hidden
        }
      }
    }
  }

  styles
}

test "every solid within two cubes each way matches the model" {
  for number in 0..256 {
    solid = numbered_solid(Bounds { width: 2, depth: 2, height: 2 }, number)
    expect project(solid).styles == model_views(solid)
  }
}

test "larger solids match the model" (seed: u32) {
  solid = random_solid(seed)
  expect project(solid).styles == model_views(solid)
}

fn count_of(text: Str, view: View, style: Style) -> Int {
  project(solid_file.parse(text)).styles
    .count((unit, drawn) => unit.view == view and drawn == style)
}

test "a block has only its outline" {
  block = "###\n###\n\n###\n###"
  expect View.all.map(view => count_of(block, view, :visible)) == [10, 10, 8]
  expect View.all.map(view => count_of(block, view, :hidden)) == [0, 0, 0]
}

test "a sealed hollow is dashed in every view" {
  hollow = "###\n###\n###\n\n###\n#.#\n###\n\n###\n###\n###"
  expect View.all.map(view => count_of(hollow, view, :hidden)) == [4, 4, 4]
}

test "a step is visible from the right only if it faces right, and overrides one behind it" {
  tread = Unit { view: :side, direction: :horizontal, level: 1, start: 0 }
  expect line_at(solid_file.parse("##\n\n#."), tread) == :visible
  expect line_at(solid_file.parse("##\n\n.#"), tread) == :hidden
  expect line_at(solid_file.parse("###\n\n.#."), tread) == :visible
}
