// Solids and attempts for the other tests. The solids needn't be in one piece.
import random
import ./drawing { Direction, Drawing, Style, Unit, View }
import ./projection
import ./sheet
import ./solid { Bounds, Cube, Solid }

// Each bit of the number says whether one place has a cube.
pub fn numbered_solid(bounds: Bounds, number: Int) -> Solid {
  var solid = Solid.empty(bounds)
  for bit, cube in bounds.places() {
    if ((number >> bit) & 1) == 1 { solid.add(cube) }
  }

  solid
}

// Returns a solid of up to four cubes each way.
pub fn random_solid(seed: u32) -> Solid {
  var rng = random.new(seed)
  bounds = Bounds { width: rng.between(1, 4), depth: rng.between(1, 4), height: rng.between(1, 4) }
  density = 0.3 + 0.65 * rng.float()
  var cubes = bounds.places().filter(_ => rng.chance(density))
  cubes.push_unique(Cube { x: 0, y: 0, z: 0 })
  Solid.of(cubes)
}

// Returns the drawing with some units left out, restyled or added, anywhere on a grid of this size.
pub fn with_slips(original: Drawing, size: Int, rate: F64, edit rng: random.Rng) -> Drawing {
  var attempt = Drawing.new()
  for view in View.all {
    for direction in Direction.all {
      for at in 0..size * (size + 1) {
        unit = Unit { view, direction, level: at / size, start: at % size }
        drawn = if rng.chance(rate) { Style.all.get(rng.below(3)) } else { original.style_at(unit) }
        if drawn is some(style) { attempt.add(unit, style) }
      }
    }
  }

  attempt
}

// Returns the solid's views with no slips, a few or a great many.
pub fn random_attempt(solid: Solid, seed: u32) -> Drawing {
  var rng = random.new(seed)
  rate = [0.0, 0.01, 0.1, 0.9][rng.below(4)]
  with_slips(projection.project(solid), sheet.grid_size(solid.bounds), rate, edit rng)
}

// Returns an attempt's text with the points of one view moved to the right and up.
pub fn with_view_moved(attempt: Str, view: Str, right: Int, up: Int) -> Text {
  var text = ""
  for line in attempt.lines() {
    words = line.words().map(word => {
      [x, y] = word.split(',').filter_map(number => number.to_int()) else return "{word}"
      if line.starts_with(view) { "{x + right},{y + up}" } else { "{word}" }
    })

    text.add("{words.join(" ")}\n")
  }

  text
}
