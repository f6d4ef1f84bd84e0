// Finds where on the grid a student has put a view, and slides it to the correct drawing's place.
import ./drawing { Drawing, Point, Segment, View }

// The origin of a view that isn't slid.
pub const in_place = Point { x: 0, y: 0 }

// Returns the point of the student's grid that stands for 0,0, which is the one that leaves the
// fewest units wrong. The view's own corner won't do, since one stray line can move that.
pub fn find_origin(expected: Drawing, attempt: Drawing, view: View) -> Point {
  drawn = attempt.only([view])
  corner = bottom_left(drawn) else return in_place
  fits = fit_by_origin(expected.only([view]), drawn)

  // Ties go by the view's own corner and not by the grid's, so that moving it changes nothing.
  (fits.keys() + [corner]).min_by(
    origin => (
      -(fits.get(origin) else 0),
      (origin.x - corner.x).abs() + (origin.y - corner.y).abs(),
      origin.x,
      origin.y,
    )
  ) else panic("the corner is in the list")
}

fn bottom_left(drawn: Drawing) -> Point? {
  starts = drawn.styles.keys().map(unit => unit.first_point())
  Point { x: try starts.map(point => point.x).min(), y: try starts.map(point => point.y).min() }
}

// An origin's fit is the number of wrong units that it saves. A drawn unit that it lays on a
// correct one is no longer extra, and in the same style, the correct one is no longer a mistake
// either.
fn fit_by_origin(correct: Drawing, drawn: Drawing) -> Map<Point, Int> {
  var fits = Map<Point, Int>()
  for unit, style in correct.styles {
    to = unit.first_point()
    for drawn_unit, drawn_style in drawn.styles {
      if drawn_unit.view != unit.view or drawn_unit.direction != unit.direction { continue }
      from = drawn_unit.first_point()
      origin = Point { x: from.x - to.x, y: from.y - to.y }
      fits.get_or_insert(origin, 0) += if drawn_style == style { 2 } else { 1 }
    }
  }

  fits
}

// Returns the attempt with each view slid so that its origin is at 0,0. `origins` is in the order
// of `View.all`.
pub fn slide(attempt: Drawing, origins: [Point; 3]) -> Drawing {
  var slid = Drawing.new()
  for unit, style in attempt.styles {
    Point { x, y } = origins[Int(unit.view)]
    slid.add(
      match unit.direction {
        :horizontal => Segment { ..unit, level: unit.level - y, start: unit.start - x }
        :vertical => Segment { ..unit, level: unit.level - x, start: unit.start - y }
      },
      style,
    )
  }

  slid
}
