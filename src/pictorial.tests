import ./samples { random_solid }
import ./solid_file

// Returns the number of patches, and of the units of line around them.
fn counts(text: Str) -> (Int, Int) {
  page = picture(solid_file.parse(text)).document("", 0)
  (page.count("<polygon"), page.count("<line"))
}

test "a flat face has lines only around it" {
  expect counts("#") == (3, 12)
  expect counts("##\n##\n\n##\n##") == (12, 24)
}

test "a wall has a line at its foot" {
  step = solid_file.parse("##\n\n#.")
  tread = edges(step, Cube { x: 1, y: 0, z: 0 }, :top)
  expect tread.size == 4 and tread.has((Cube { x: 1, y: 0, z: 1 }, Cube { x: 1, y: 1, z: 1 }))
}

// The model paints nothing. It takes spots on the solid's faces and edges, and keeps those from
// which a ray reaches the eye. The page's spots are those that no later patch covers.
type Vector = [Int; 3]
data Spot { x: Int, y: Int, color: Text }

// Spots are placed in parts of a unit. This is prime, so that none lands just on another outline.
const parts = 1009
const fractions = [150, parts - 150]

// What a step along each axis does on the page.
const rightward: Vector = [28, 17, 0]
const upward: Vector = [-8, 13, 29]

// A picture that isn't mirrored is seen from this direction, which is their cross product.
const eye: Vector = [
  rightward[1] * upward[2] - rightward[2] * upward[1],
  rightward[2] * upward[0] - rightward[0] * upward[2],
  rightward[0] * upward[1] - rightward[1] * upward[0],
]

// That's from the right, in front and above.
expect eye[0] > 0 and eye[1] < 0 and eye[2] > 0

// The colors of the faces that look along each axis.
const shades: List<Text> = ["#7f9bb8", "#b3c7dc", "#e8eff6"]

fn shifted(from: Vector, axis: Int, length: Int) -> Vector {
  var to = from
  to[axis] += length
  to
}

fn dot(one: Vector, other: Vector) -> Int { [0, 1, 2].sum(axis => one[axis] * other[axis]) }

// Whether the ray from a point to the eye is ever between all three pairs of a cube's faces.
fn is_behind(point: Vector, cube: Cube) -> Bool {
  var enters = 0, leaves = Int.max_value()
  for axis, low in [cube.x, cube.y, cube.z] {
    pace = (eye[0] * eye[1] * eye[2]).abs() / eye[axis]
    (one, other) = ((low * parts - point[axis]) * pace, ((low + 1) * parts - point[axis]) * pace)
    enters = max(enters, min(one, other))
    leaves = min(leaves, max(one, other))
  }

  enters < leaves
}

// Returns points on each face and edge that starts at a corner of the grid, with their colors.
fn points_from(solid: Solid, corner: Vector) -> List<(Vector, Text)> {
  var points = List<(Vector, Text)>()
  start = [corner[0] * parts, corner[1] * parts, corner[2] * parts]
  for axis in 0..3 {
    (p, q) = ((axis + 1) % 3, (axis + 2) % 3)
    if is_cube(solid, corner) != is_cube(solid, shifted(corner, axis, -1)) {
      for one in fractions {
        for other in fractions {
          points.push((shifted(shifted(start, p, one), q, other), shades[axis]))
        }
      }
    }

    // These go in order around the line. Two cubes that are side by side make a flat face.
    filled = [(0, 0), (-1, 0), (-1, -1), (0, -1)].map(
      ((one, other)) => is_cube(solid, shifted(shifted(corner, p, one), q, other))
    )
    count = filled.count(is_filled => is_filled)
    if count == 1 or count == 3 or (count == 2 and filled[0] == filled[2]) {
      for along in fractions { points.push((shifted(start, axis, along), ink)) }
    }
  }

  points
}

fn is_cube(solid: Solid, at: Vector) -> Bool { solid.has(Cube { x: at[0], y: at[1], z: at[2] }) }

fn model_spots(solid: Solid) -> Set<Spot> {
  Bounds { width, depth, height } = solid.bounds
  top = dot(upward, [0, depth * parts, height * parts])
  var spots = Set<Spot>()
  for corner in Bounds { width: width + 1, depth: depth + 1, height: height + 1 }.places() {
    for (point, color) in points_from(solid, [corner.x, corner.y, corner.z]) {
      if solid.cubes.any(cube => is_behind(point, cube)) { continue }
      spots.add(Spot { x: dot(rightward, point), y: top - dot(upward, point), color })
    }
  }

  spots
}

fn attribute(tag: Str, name: Str) -> Str {
  (_, some(rest)) = tag.cut_text(" {name}='") else panic("the tag has that attribute")
  rest.cut('\'').0
}

fn pixel_of(x: Str, y: Str) -> Pixel {
  Pixel { x: x.to_int() else panic("x is a number"), y: y.to_int() else panic("y is a number") }
}

fn is_inside(spot: Spot, corners: [Pixel]) -> Bool {
  var turns = 0
  for at, from in corners {
    to = corners[(at + 1) % corners.size]
    turns += (
      (to.x - from.x) * (spot.y - from.y * parts) - (to.y - from.y) * (spot.x - from.x * parts)
    ).sign()
  }

  turns.abs() == corners.size
}

fn painted_spots(page: Str) -> Set<Spot> {
  var spots = Set<Spot>()
  for tag in page.lines() {
    if tag.starts_with("<polygon") {
      corners = attribute(tag, "points")
        .words()
        .map(pair => pixel_of(pair.cut(',').0, pair.cut(',').1 else ""))
      [a, b, _, d] = corners else panic("a patch has four corners")
      spots.retain(spot => not is_inside(spot, corners))
      for one in fractions {
        for other in fractions {
          spots.add(Spot {
            x: a.x * parts + (b.x - a.x) * one + (d.x - a.x) * other,
            y: a.y * parts + (b.y - a.y) * one + (d.y - a.y) * other,
            color: attribute(tag, "fill"),
          })
        }
      }
    } else if tag.starts_with("<line") {
      from = pixel_of(attribute(tag, "x1"), attribute(tag, "y1"))
      to = pixel_of(attribute(tag, "x2"), attribute(tag, "y2"))
      for along in fractions {
        spots.add(Spot {
          x: from.x * parts + (to.x - from.x) * along,
          y: from.y * parts + (to.y - from.y) * along,
          color: attribute(tag, "stroke"),
        })
      }
    }
  }

  spots
}

fn shows_what_is_in_sight(solid: Solid) -> Bool {
  painted_spots(picture(solid).document("", 0)) == model_spots(solid)
}

test "a picture shows just the faces and edges that are in sight, for every small solid" {
  for number in 1..256 {
    expect shows_what_is_in_sight(
      samples.numbered_solid(Bounds { width: 2, depth: 2, height: 2 }, number)
    )
  }
}

test "so does the picture of a larger solid" (seed: u32) {
  expect shows_what_is_in_sight(random_solid(seed))
}
