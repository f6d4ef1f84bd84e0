// What's meant by moving a view, and by the best place to mark it from. Only claims use this
// module, and it shares no function with the code that they check.
part proofs/sliding

import ./drawing { Drawing, Point, Style, Unit, View }

// A move to the right and up, of any size.
pub spec data Offset { x: Int, y: Int }

pub spec fn offset_to(point: Point) -> Offset { Offset { x: point.x, y: point.y } }

pub spec fn opposite(move: Offset) -> Offset { Offset { x: -move.x, y: -move.y } }

pub spec fn across(unit: Unit) -> Int {
  if unit.direction == :horizontal { unit.start } else { unit.level }
}

pub spec fn up(unit: Unit) -> Int {
  if unit.direction == :horizontal { unit.level } else { unit.start }
}

pub spec fn is_int(number: Int) -> Bool { Int.min_value() <= number <= Int.max_value() }

// Where a move takes a unit, unless that's beyond the reach of any drawing.
pub spec fn landing(unit: Unit, move: Offset) -> Unit? {
  (x, y) = (across(unit) + move.x, up(unit) + move.y)
  if not (is_int(x) and is_int(y)) { return none }
  match unit.direction {
    :horizontal => Unit { ..unit, level: y, start: x }
    :vertical => Unit { ..unit, level: x, start: y }
  }
}

pub spec fn style_after(drawing: Drawing, unit: Unit, move: Offset) -> Style? {
  drawing.styles.get(try landing(unit, move))
}

// Whether one view of `after` is just that view of `before`, moved as a whole.
pub spec fn is_moved(before: Drawing, after: Drawing, view: View, move: Offset) -> Bool {
  every unit: Unit {
    if unit.view == view {
      style_after(after, unit, move) == before.styles.get(unit)
        and style_after(before, unit, opposite(move)) == after.styles.get(unit)
    }
  }
}

// The same, but for the styles, which may be any.
pub spec fn are_lines_moved(before: Drawing, after: Drawing, view: View, move: Offset) -> Bool {
  every unit: Unit {
    if unit.view == view {
      (style_after(after, unit, move) is not none) == before.styles.has(unit)
        and (style_after(before, unit, opposite(move)) is not none) == after.styles.has(unit)
    }
  }
}

pub spec fn is_same_view(one: Drawing, other: Drawing, view: View) -> Bool {
  any move: Offset { is_moved(one, other, view, move) }
}

pub spec fn is_left_out(drawing: Drawing, view: View) -> Bool {
  every unit, _ in drawing.styles { unit.view != view }
}

pub spec fn is_bottom_left(drawing: Drawing, view: View, corner: Point) -> Bool {
  (every unit, _ in drawing.styles {
    if unit.view == view { corner.x <= across(unit) and corner.y <= up(unit) }
  })
    and (any unit, _ in drawing.styles { unit.view == view and across(unit) == corner.x })
    and (any unit, _ in drawing.styles { unit.view == view and up(unit) == corner.y })
}

// The student's units that lie on the correct view's lines, and those of them in the right style.
pub spec data Fit { on_lines: Int, in_style: Int }

pub spec fn unit_fit(expected: Drawing, attempt: Drawing, unit: Unit, origin: Offset) -> Fit {
  drawn = style_after(attempt, unit, origin) else return Fit { on_lines: 0, in_style: 0 }
  Fit { on_lines: 1, in_style: if expected.styles.get(unit) == drawn { 1 } else { 0 } }
}

pub spec fn units_of(drawing: Drawing, view: View) -> [Unit] {
  drawing.styles.keys().filter(unit => unit.view == view)
}

pub spec fn fit(expected: Drawing, attempt: Drawing, view: View, origin: Offset) -> Fit {
  units = units_of(expected, view)
  Fit {
    on_lines: units.sum(unit => unit_fit(expected, attempt, unit, origin).on_lines),
    in_style: units.sum(unit => unit_fit(expected, attempt, unit, origin).in_style),
  }
}

// The lower an origin's rank, the better.
pub spec fn rank(fit: Fit, origin: Offset, corner: Point) -> (Int, Int, Int, Int, Int) {
  distance = (origin.x - corner.x).abs() + (origin.y - corner.y).abs()
  (-fit.on_lines, -fit.in_style, distance, origin.x, origin.y)
}

pub spec fn beats_all(
  expected: Drawing,
  attempt: Drawing,
  view: View,
  origin: Offset,
  corner: Point,
) -> Bool {
  every other: Offset {
    rank(fit(expected, attempt, view, origin), origin, corner)
      <= rank(fit(expected, attempt, view, other), other, corner)
  }
}

pub spec fn is_best(expected: Drawing, attempt: Drawing, view: View, origin: Offset) -> Bool {
  is_left_out(attempt, view) or any corner: Point {
    is_bottom_left(attempt, view, corner) and beats_all(expected, attempt, view, origin, corner)
  }
}

// Wherever a view sits, it looks the same from its best origin.
pub proof fn best_origins_agree(
  expected: Drawing,
  before: Drawing,
  after: Drawing,
  view: View,
  one: Offset,
  other: Offset,
) {
  require is_same_view(before, after, view)
  require is_best(expected, before, view, one), is_best(expected, after, view, other)

  claim every unit: Unit {
    if unit.view == view {
      style_after(before, unit, one) == style_after(after, unit, other)
    }
  }

  prove every move: Offset {
    if is_moved(before, after, view, move) {
      every unit: Unit {
        if unit.view == view {
          style_after(before, unit, one) == style_after(after, unit, other)
        }
      }
    }
  } by {
    if is_moved(before, after, view, move) {
      best_origin_follows(expected, before, after, view, move, one, other)
    }
  }
}

// A view that has the right lines is marked from just where they were moved to.
pub proof fn right_lines_are_found(
  expected: Drawing,
  attempt: Drawing,
  view: View,
  move: Offset,
  origin: Offset,
) {
  require are_lines_moved(expected, attempt, view, move), is_best(expected, attempt, view, origin)

  claim origin == move or (is_left_out(expected, view) and is_left_out(attempt, view))

  units = units_of(expected, view)
  prove every unit in units { unit_fit(expected, attempt, unit, move).on_lines == 1 }
  prove every unit in units { unit_fit(expected, attempt, unit, origin).on_lines == 1 }

  only_one_move_fits(expected, attempt, view, move, origin)
}

pub proof fn right_exactly_if_same(
  expected: Drawing,
  attempt: Drawing,
  slid: Drawing,
  view: View,
  origin: Offset,
) {
  require is_best(expected, attempt, view, origin), is_moved(slid, attempt, view, origin)

  claim is_same_view(expected, attempt, view) == every unit: Unit {
    unit.view != view or slid.style_at(unit) == expected.style_at(unit)
  }

  prove every move: Offset {
    if is_moved(expected, attempt, view, move) { is_moved(expected, attempt, view, origin) }
  } by {
    if is_moved(expected, attempt, view, move) {
      right_lines_are_found(expected, attempt, view, move, origin)
    }
  }

  prove is_moved(expected, attempt, view, origin) == every unit: Unit {
    unit.view != view or slid.style_at(unit) == expected.style_at(unit)
  }
}
