// Finds where on the grid a student has put a view, and slides it to the correct drawing's place.
import ./drawing { Drawing, Point, Unit, View }
import ./sliding {
  Fit, Offset, beats_all, fit, is_best, is_bottom_left, is_int, is_left_out, is_moved, landing,
  offset_to, opposite, rank, unit_fit,
}

// The origin of a view that isn't slid.
pub const in_place = Point { x: 0, y: 0 }

// The point of the student's grid that each view is marked from, as if it were 0,0.
pub data Origins { front: Point = in_place, top: Point = in_place, side: Point = in_place }

pub fn Origins.get(self, view: View) -> Point {
  match view {
    :front => @front
    :top => @top
    :side => @side
  }
}

// A view that was `given` on the worksheet stays in place.
pub fn find_origins(expected: Drawing, attempt: Drawing, given: [View]) -> Origins {
  claim every view: View {
    if given.has(view) or is_left_out(attempt, view) {
      result.get(view) == in_place
    } else {
      is_best(expected, attempt, view, offset_to(result.get(view)))
    }
  }

  Origins {
    front: if given.has(:front) { in_place } else { find_origin(expected, attempt, :front) },
    top: if given.has(:top) { in_place } else { find_origin(expected, attempt, :top) },
    side: if given.has(:side) { in_place } else { find_origin(expected, attempt, :side) },
  }
}

// The drawn units that an origin lays on the correct view's lines, and those in the right style.
data Matches { on_lines: Int = 0, in_style: Int = 0 }

// Returns the point of the student's grid that stands for 0,0, which is the one that puts the most
// units on the correct lines. Style only settles a tie, or a view whose styles are swapped could be
// slid off its lines. The view's own corner won't do, since one stray line can move that.
pub fn find_origin(expected: Drawing, attempt: Drawing, view: View) -> Point {
  claim is_best(expected, attempt, view, offset_to(result))
  claim if is_left_out(attempt, view) { result == in_place }

  corner = bottom_left(attempt, view) else return in_place
  by_origin = matches_by_origin(expected, attempt, view)

  // Ties go by the view's own corner and not by the grid's, so that moving it changes nothing.
  origins = by_origin.keys() + [corner]
  best = origins.min_by(origin => {
    matches = by_origin.get(origin) else Matches {}
    distance = (origin.x - corner.x).abs() + (origin.y - corner.y).abs()
    (-matches.on_lines, -matches.in_style, distance, origin.x, origin.y)
  }) else panic("the corner is in the list")

  spec least = rank(tally(by_origin, offset_to(best)), offset_to(best), corner)
  prove tally(by_origin, offset_to(corner)).on_lines >= 0
  prove tally(by_origin, offset_to(corner)).in_style >= 0
  prove every other: Offset { least <= rank(tally(by_origin, other), other, corner) } by {
    if tally(by_origin, other) != Fit { on_lines: 0, in_style: 0 } {
      prove origins.has(Point { x: other.x, y: other.y })
    }

    prove origins.has(corner)
  }

  prove beats_all(expected, attempt, view, offset_to(best), corner)
  best
}

fn bottom_left(attempt: Drawing, view: View) -> Point? {
  claim match result {
    some(corner) => is_bottom_left(attempt, view, corner)
    none => is_left_out(attempt, view)
  }

  starts = attempt.styles.keys().filter(unit => unit.view == view).map(unit => unit.first_point())
  Point { x: try starts.map(point => point.x).min(), y: try starts.map(point => point.y).min() }
}

spec fn tally(by_origin: Map<Point, Matches>, origin: Offset) -> Fit {
  if is_int(origin.x)
      and is_int(origin.y)
      and by_origin.get(Point { x: origin.x, y: origin.y }) is some(matches) {
    return Fit { on_lines: matches.on_lines, in_style: matches.in_style }
  }

  Fit { on_lines: 0, in_style: 0 }
}

// An origin that lays no drawn unit on a correct one is left out.
fn matches_by_origin(expected: Drawing, attempt: Drawing, view: View) -> Map<Point, Matches> {
  claim every origin: Offset {
    tally(result, origin) == fit(expected, attempt, view, origin)
  }

  var by_origin = Map<Point, Matches>()
  drawn = attempt.only([view])
  units = expected.styles.keys().filter(unit => unit.view == view)
  for at, unit in units {
    invariant every origin: Offset {
      tally(by_origin, origin) == Fit {
        on_lines: units[..at].sum(done => unit_fit(expected, attempt, done, origin).on_lines),
        in_style: units[..at].sum(done => unit_fit(expected, attempt, done, origin).in_style),
      }
    }

    (to, style) = (unit.first_point(), expected.style_at(unit))
    spec before = by_origin
    for drawn_unit, drawn_style in drawn.styles {
      invariant every origin: Offset {
        (had, more) = (tally(before, origin), unit_fit(expected, attempt, unit, origin))
        tally(by_origin, origin)
          == if landing(unit, origin) is some(later) and _rest.has(later) {
            had
          } else {
            Fit { on_lines: had.on_lines + more.on_lines, in_style: had.in_style + more.in_style }
          }
      }

      if drawn_unit.direction != unit.direction { continue }
      from = drawn_unit.first_point()
      origin = Point { x: from.x - to.x, y: from.y - to.y }
      edit matches = by_origin.get_or_insert(origin, Matches {})
      matches.on_lines += 1
      if style == drawn_style { matches.in_style += 1 }
    }
  }

  by_origin
}

// Returns the attempt with each view slid so that its origin is at 0,0.
pub fn slide(attempt: Drawing, origins: Origins) -> Drawing {
  claim every view: View {
    is_moved(result, attempt, view, offset_to(origins.get(view)))
  }

  var slid = Drawing.new()
  for unit, style in attempt.styles {
    invariant every other: Unit {
      slid.style_at(other)
        == if landing(other, offset_to(origins.get(other.view))) is some(drawn)
            and not _rest.has(drawn) {
              attempt.style_at(drawn)
            } else {
              none
            }
    }

    invariant every done, _ in attempt.styles {
      _rest.has(done) or landing(done, opposite(offset_to(origins.get(done.view)))) is not none
    }

    Point { x, y } = origins.get(unit.view)
    slid.add(
      match unit.direction {
        :horizontal => Unit { ..unit, level: unit.level - y, start: unit.start - x }
        :vertical => Unit { ..unit, level: unit.level - x, start: unit.start - y }
      },
      style,
    )
  }

  slid
}
