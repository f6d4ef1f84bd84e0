// Derives the three views of a solid.
//
// Behind each square of a view is a column of cubes and gaps. A unit lies between two squares,
// so only their two columns decide its line.
import ./drawing { Direction, Drawing, Point, Style, Unit, View }
import ./edges { borders, is_edge, is_filled, is_in_sight, true_line }
import ./solid { Bounds, Cube, Solid }

// A solid's bounds as they're seen in one view.
pub data Extent { across: Size, up: Size, deep: Size }

pub fn extent(bounds: Bounds, view: View) -> Extent {
  match view {
    :front => Extent { across: bounds.width, up: bounds.height, deep: bounds.depth }
    :top => Extent { across: bounds.width, up: bounds.depth, deep: bounds.height }
    :side => Extent { across: bounds.depth, up: bounds.height, deep: bounds.width }
  }
}

// Returns the place that's `distance` cubes behind a square, which is named by its bottom left
// corner. The top view has the front at its bottom. The side view is from the right, so it has the
// front at its left.
pub fn cube_behind(bounds: Bounds, view: View, square: Point, distance: Int) -> Cube {
  match view {
    :front => Cube { x: square.x, y: distance, z: square.y }
    :top => Cube { x: square.x, y: square.y, z: bounds.height - 1 - distance }
    :side => Cube { x: bounds.width - 1 - distance, y: square.x, z: square.y }
  }
}

// Returns the squares on the two sides of a unit.
pub fn squares_beside(unit: Unit) -> (Point, Point) {
  Unit { level, start, .. } = unit
  match unit.direction {
    :horizontal => (Point { x: start, y: level - 1 }, Point { x: start, y: level })
    :vertical => (Point { x: level - 1, y: start }, Point { x: level, y: start })
  }
}

// The nearest edge is where the two columns first differ. It's hidden if they both have a cube in
// front of that.
pub fn line_at(solid: Solid, unit: Unit) -> Style? {
  claim result == true_line(solid, unit)

  (one, other) = squares_beside(unit)
  var is_covered = false
  for distance in 0..extent(solid.bounds, unit.view).deep {
    invariant every nearer in 0..distance {
      is_filled(solid, unit, 0, nearer) == is_filled(solid, unit, 1, nearer)
    }

    invariant is_covered == not is_in_sight(solid, unit, distance)

    in_one = solid.has(cube_behind(solid.bounds, unit.view, one, distance))
    in_other = solid.has(cube_behind(solid.bounds, unit.view, other, distance))

    // The code reads a column as the definitions do.
    prove in_one == is_filled(solid, unit, 0, distance)

    // The second column is read in the same way as the first.
    prove in_other == is_filled(solid, unit, 1, distance)

    // The columns agree up to here, so there's an edge just if they now differ.
    prove is_edge(solid, unit, distance) == (in_one != in_other)
    if in_one != in_other {
      return if is_covered { :hidden } else { :visible }
    }

    if in_one { is_covered = true }
  }

  none
}

// Returns the outline of a cube in each view. No other line depends on whether that cube is there.
pub fn outline(cube: Cube) -> [Unit; 12] {
  claim every unit: Unit { result.has(unit) == borders(cube, unit) }
  claim result.all_distinct(unit => unit)

  Cube { x, y, z } = cube
  [
    Unit { view: :front, direction: :horizontal, level: z, start: x },
    Unit { view: :front, direction: :horizontal, level: z + 1, start: x },
    Unit { view: :front, direction: :vertical, level: x, start: z },
    Unit { view: :front, direction: :vertical, level: x + 1, start: z },
    Unit { view: :top, direction: :horizontal, level: y, start: x },
    Unit { view: :top, direction: :horizontal, level: y + 1, start: x },
    Unit { view: :top, direction: :vertical, level: x, start: y },
    Unit { view: :top, direction: :vertical, level: x + 1, start: y },
    Unit { view: :side, direction: :horizontal, level: z, start: y },
    Unit { view: :side, direction: :horizontal, level: z + 1, start: y },
    Unit { view: :side, direction: :vertical, level: y, start: z },
    Unit { view: :side, direction: :vertical, level: y + 1, start: z },
  ]
}

pub fn project(solid: Solid) -> Drawing {
  claim every unit: Unit { result.style_at(unit) == true_line(solid, unit) }

  var units = Set<Unit>()
  for cube in solid.cubes {
    invariant every done in solid.cubes {
      _rest.has(done) or every unit: Unit {
        if borders(done, unit) { units.has(unit) }
      }
    }

    units.extend(outline(cube))
  }

  prove every unit: Unit { units.has(unit) or true_line(solid, unit) is none } by {
    edges.every_line_borders_a_cube(solid, unit)
  }

  var views = Drawing.new()
  for unit in units {
    invariant every other: Unit {
      views.style_at(other)
        == if units.has(other) and not _rest.has(other) { true_line(solid, other) } else { none }
    }

    if line_at(solid, unit) is some(style) { views.add(unit, style) }
  }

  views
}
