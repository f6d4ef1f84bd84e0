// The steps behind the lemmas about a view that's been moved.
part of sliding

// A view's best origin moves with it.
proof fn best_origin_follows(
  expected: Drawing,
  before: Drawing,
  after: Drawing,
  view: View,
  move: Offset,
  one: Offset,
  other: Offset,
) {
  require is_moved(before, after, view, move)
  require is_best(expected, before, view, one), is_best(expected, after, view, other)

  claim every unit: Unit {
    if unit.view == view {
      style_after(before, unit, one) == style_after(after, unit, other)
    }
  }

  if not is_left_out(before, view) {
    fit_follows(expected, before, after, view, move, one)
    fit_follows(expected, before, after, view, move, Offset {
      x: other.x - move.x,
      y: other.y - move.y,
    })

    prove other == Offset { x: one.x + move.x, y: one.y + move.y }
  }
}

proof fn fit_follows(
  expected: Drawing,
  before: Drawing,
  after: Drawing,
  view: View,
  move: Offset,
  origin: Offset,
) {
  require is_moved(before, after, view, move)

  claim fit(expected, before, view, origin)
    == fit(expected, after, view, Offset { x: origin.x + move.x, y: origin.y + move.y })
}

// Any other move would take one of the outermost units out of the view.
proof fn only_one_move_fits(
  before: Drawing,
  after: Drawing,
  view: View,
  move: Offset,
  other: Offset,
) {
  require are_lines_moved(before, after, view, move)
  require every unit in units_of(before, view) { style_after(after, unit, other) is not none }

  claim other == move or is_left_out(before, view)

  units = units_of(before, view)
  gap = Offset { x: other.x - move.x, y: other.y - move.y }
  prove every unit in units { landing(unit, gap) is some(next) and units.has(next) }
  prove units.is_empty() or gap.x == 0 by {
    if units.min_by(unit => across(unit)) is some(left) {
      prove landing(left, gap) is some(next) and across(next) >= across(left)
    }

    if units.max_by(unit => across(unit)) is some(right) {
      prove landing(right, gap) is some(next) and across(next) <= across(right)
    }
  }

  prove units.is_empty() or gap.y == 0 by {
    if units.min_by(unit => up(unit)) is some(low) {
      prove landing(low, gap) is some(next) and up(next) >= up(low)
    }

    if units.max_by(unit => up(unit)) is some(high) {
      prove landing(high, gap) is some(next) and up(next) <= up(high)
    }
  }
}
