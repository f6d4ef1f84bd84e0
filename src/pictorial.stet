// A picture of a solid from above, in front and to the right. It isn't quite isometric, because
// there a near corner lands exactly on a far one, and the eye can't tell which it is.
import markup
import ./graphic { Graphic, Pixel, ink }
import ./solid { Bounds, Cube, Solid }

// An offset in space.
data Step { x: Int = 0, y: Int = 0, z: Int = 0 }

fn step_from(cube: Cube, step: Step, times: Int = 1) -> Cube {
  Cube { x: cube.x + times * step.x, y: cube.y + times * step.y, z: cube.z + times * step.z }
}

// The faces of a cube that can be seen. Each has one corner at `corner`, and two sides from there.
table Face | outward: Step  | corner: Step  | one: Step     | other: Step   | color: Str {
  front    | Step { y: -1 } | Step {}       | Step { x: 1 } | Step { z: 1 } | "#b3c7dc"
  right    | Step { x: 1 }  | Step { x: 1 } | Step { y: 1 } | Step { z: 1 } | "#7f9bb8"
  top      | Step { z: 1 }  | Step { z: 1 } | Step { x: 1 } | Step { y: 1 } | "#e8eff6"
}

// How many pixels a step along each axis moves a point on the page, where y runs down.
const x_step = Pixel { x: 28, y: 8 }
const y_step = Pixel { x: 17, y: -13 }
const z_step = Pixel { x: 0, y: -29 }

// A cube's coordinates also name its corner that's nearest the origin. The top of the picture is
// the back left corner of the top of the bounds.
fn pixel(bounds: Bounds, corner: Cube) -> Pixel {
  Pixel {
    x: x_step.x * corner.x + y_step.x * corner.y + z_step.x * corner.z,
    y: x_step.y * corner.x
      + y_step.y * (corner.y - bounds.depth)
      + z_step.y * (corner.z - bounds.height),
  }
}

fn is_exposed(solid: Solid, cube: Cube, face: Face) -> Bool {
  solid.has(cube) and not solid.has(step_from(cube, face.outward))
}

// Returns the sides of a cube's face, apart from those where the same flat face carries on.
fn edges(solid: Solid, cube: Cube, face: Face) -> List<(Cube, Cube)> {
  var found = List<(Cube, Cube)>()
  for (across, along) in [(face.one, face.other), (face.other, face.one)] {
    for (toward, offset) in [(-1, 0), (1, 1)] {
      if is_exposed(solid, step_from(cube, across, toward), face) { continue }
      start = step_from(step_from(cube, face.corner), across, offset)
      found.push((start, step_from(start, along)))
    }
  }

  found
}

fn patch(bounds: Bounds, cube: Cube, face: Face) -> Html {
  start = step_from(cube, face.corner)
  far = step_from(step_from(start, face.one), face.other)
  corners = [start, step_from(start, face.one), far, step_from(start, face.other)]
  points = corners.map(corner => pixel(bounds, corner)).map(at => "{at.x},{at.y}").join(" ")

  // The stroke covers the hairline that would show between two patches of one face.
  "<polygon points='{points}' fill='{face.color}' stroke='{face.color}' stroke-linejoin='round'/>\n"
}

pub fn picture(solid: Solid) -> Graphic {
  bounds = solid.bounds
  var shapes = List<Html>()

  // Nearer cubes are painted over farther ones.
  for cube in solid.cubes.keys().sorted_by(it => (-it.y, it.x, it.z)) {
    for face in Face.all {
      if not is_exposed(solid, cube, face) { continue }
      shapes.push(patch(bounds, cube, face))
      for (from, to) in edges(solid, cube, face) {
        shapes.push(graphic.line(pixel(bounds, from), pixel(bounds, to), ink, 2))
      }
    }
  }

  // The label is just below the middle of the front's bottom edge.
  foot = pixel(bounds, Cube { x: bounds.width, y: 0, z: 0 })
  shapes.push(graphic.label("front", Pixel {
    x: foot.x / 2 - 4,
    y: foot.y - x_step.y * bounds.width / 2 + 20,
  }))

  width = pixel(bounds, Cube { x: bounds.width, y: bounds.depth, z: 0 }).x
  Graphic { width, height: foot.y + 20, shapes }
}
