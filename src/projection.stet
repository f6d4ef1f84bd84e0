// Derives the three views of a solid.
//
// Behind each square of a view is a column of cubes and gaps. A segment lies between two squares,
// so only their two columns decide its line.
import ./drawing { Direction, Drawing, Point, Segment, Style, View }
import ./edges { borders, is_edge, is_filled, is_in_sight, true_line }
import ./solid { Bounds, Cube, Solid }

// A solid's bounds as they're seen in one view.
pub data Extent { across: Size, up: Size, deep: Size }

pub fn extent(bounds: Bounds, view: View) -> Extent {
  match view {
    :front => Extent { across: bounds.width, up: bounds.height, deep: bounds.depth }
    :top => Extent { across: bounds.width, up: bounds.depth, deep: bounds.height }
    :side => Extent { across: bounds.depth, up: bounds.height, deep: bounds.width }
  }
}

// Returns the place that's `distance` cubes behind a square, which is named by its bottom left
// corner. The top view has the front at its bottom. The side view is from the right, so it has the
// front at its left.
pub fn cube_behind(bounds: Bounds, view: View, square: Point, distance: Int) -> Cube {
  match view {
    :front => Cube { x: square.x, y: distance, z: square.y }
    :top => Cube { x: square.x, y: square.y, z: bounds.height - 1 - distance }
    :side => Cube { x: bounds.width - 1 - distance, y: square.x, z: square.y }
  }
}

// Returns the squares on the two sides of a segment.
pub fn squares_beside(segment: Segment) -> (Point, Point) {
  Segment { level, start, .. } = segment
  match segment.direction {
    :horizontal => (Point { x: start, y: level - 1 }, Point { x: start, y: level })
    :vertical => (Point { x: level - 1, y: start }, Point { x: level, y: start })
  }
}

// The nearest edge is where the two columns first differ. It's hidden if they both have a cube in
// front of that.
pub fn line_at(solid: Solid, segment: Segment) -> Style? {
  claim result == true_line(solid, segment)

  (one, other) = squares_beside(segment)
  var is_covered = false
  for distance in 0..extent(solid.bounds, segment.view).deep {
    invariant every nearer in 0..distance {
      is_filled(solid, segment, 0, nearer) == is_filled(solid, segment, 1, nearer)
    }

    invariant is_covered == not is_in_sight(solid, segment, distance)

    in_one = solid.has(cube_behind(solid.bounds, segment.view, one, distance))
    in_other = solid.has(cube_behind(solid.bounds, segment.view, other, distance))

    // The code reads a column as the definitions do.
    prove in_one == is_filled(solid, segment, 0, distance)

    // The second column is read in the same way as the first.
    prove in_other == is_filled(solid, segment, 1, distance)

    // The columns agree up to here, so there's an edge just if they now differ.
    prove is_edge(solid, segment, distance) == (in_one != in_other)
    if in_one != in_other {
      return if is_covered { :hidden } else { :visible }
    }

    if in_one { is_covered = true }
  }

  none
}

// Returns the outline of a cube in each view. No other line depends on whether that cube is there.
pub fn outline(cube: Cube) -> [Segment; 12] {
  claim every segment: Segment { result.has(segment) == borders(cube, segment) }
  claim result.all_distinct(segment => segment)

  Cube { x, y, z } = cube
  [
    Segment { view: :front, direction: :horizontal, level: z, start: x },
    Segment { view: :front, direction: :horizontal, level: z + 1, start: x },
    Segment { view: :front, direction: :vertical, level: x, start: z },
    Segment { view: :front, direction: :vertical, level: x + 1, start: z },
    Segment { view: :top, direction: :horizontal, level: y, start: x },
    Segment { view: :top, direction: :horizontal, level: y + 1, start: x },
    Segment { view: :top, direction: :vertical, level: x, start: y },
    Segment { view: :top, direction: :vertical, level: x + 1, start: y },
    Segment { view: :side, direction: :horizontal, level: z, start: y },
    Segment { view: :side, direction: :horizontal, level: z + 1, start: y },
    Segment { view: :side, direction: :vertical, level: y, start: z },
    Segment { view: :side, direction: :vertical, level: y + 1, start: z },
  ]
}

pub fn project(solid: Solid) -> Drawing {
  claim every segment: Segment { result.style_at(segment) == true_line(solid, segment) }

  var segments = Set<Segment>()
  for cube in solid.cubes {
    invariant every done in solid.cubes {
      _rest.has(done) or every segment: Segment {
        if borders(done, segment) { segments.has(segment) }
      }
    }

    segments.extend(outline(cube))
  }

  prove every segment: Segment { segments.has(segment) or true_line(solid, segment) is none } by {
    edges.every_line_borders_a_cube(solid, segment)
  }

  var views = Drawing.new()
  for segment in segments {
    invariant every other: Segment {
      views.style_at(other)
        == if segments.has(other) and not _rest.has(other) { true_line(solid, other) } else { none }
    }

    if line_at(solid, segment) is some(style) { views.add(segment, style) }
  }

  views
}
