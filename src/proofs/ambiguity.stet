// Why the search misses nothing. A goal is any solid that it might have to find, and each step of
// the search claims to succeed if a goal is within its reach.
part of ambiguity

// Whether the solid would do as an answer.
spec fn is_answer(solid: Solid, target: Drawing) -> Bool {
  is_one_piece(solid) and every unit: Unit { true_line(solid, unit) == target.style_at(unit) }
}

spec fn is_wrong(candidate: Solid, target: Drawing, unit: Unit) -> Bool {
  true_line(candidate, unit) != target.style_at(unit)
}

// Whether `wrong` has each unit where the candidate differs from the target, once.
spec fn lists_what_is_wrong(wrong: [Unit], candidate: Solid, target: Drawing) -> Bool {
  wrong.all_distinct(unit => unit)
    and every unit: Unit { wrong.has(unit) == is_wrong(candidate, target, unit) }
}

spec fn is_changed(search: Search, goal: Solid, place: Cube) -> Bool {
  search.candidate.cubes.has(place) != goal.cubes.has(place)
}

spec fn has_change_at(search: Search, goal: Solid, places: [Cube]) -> Bool {
  any place in places { is_changed(search, goal, place) }
}

spec fn is_goal(search: Search, goal: Solid) -> Bool {
  is_answer(goal, search.target)
    and every cube in goal.cubes { search.candidate.bounds.holds(cube) }
}

spec fn is_near(search: Search, goal: Solid, changes: Int) -> Bool {
  is_goal(search, goal) and 1 <= changes_between(search.candidate, goal) <= changes
}

// Whether the goal is up to this many changes away, and none of them is at a settled place.
spec fn can_reach(search: Search, goal: Solid, changes: Int) -> Bool {
  is_near(search, goal, changes)
    and every place in search.settled { not is_changed(search, goal, place) }
}

// The same, where one change is at `first`, which has just been settled.
spec fn can_reach_by(search: Search, first: Cube, goal: Solid, changes: Int) -> Bool {
  is_near(search, goal, changes)
    and every place in search.settled { is_changed(search, goal, place) == (place == first) }
}

spec fn has_same_task(now: Search, before: Search) -> Bool {
  identical(now.target, before.target) and now.candidate.bounds == before.candidate.bounds
}

// Undoing a change can leave a Set in another order, so this isn't `identical`.
spec fn is_restored(now: Search, before: Search) -> Bool {
  have_same_cubes(now.candidate, before.candidate)
    and every place: Cube { now.settled.has(place) == before.settled.has(place) }
}

spec fn count_of_kind(wrong: [Unit], view: View, direction: Direction) -> Int {
  wrong.count(unit => unit.view == view and unit.direction == direction)
}

// Whether one direction of one view has more wrong units than fewer changes could mend.
spec fn needs_at_least(wrong: [Unit], changes: Int) -> Bool {
  changes <= 0 or any view: View {
    any direction: Direction { count_of_kind(wrong, view, direction) > 2 * (changes - 1) }
  }
}

// The level and the start of a cube's lower or left side, which is 0, or of the opposite one.
spec fn side_of(cube: Cube, view: View, direction: Direction, side: Int) -> (Int, Int) {
  across = if view == :side { cube.y } else { cube.x }
  up = if view == :top { cube.y } else { cube.z }
  if direction == :horizontal { (up + side, across) } else { (across + side, up) }
}

proof fn a_change_mends_two(wrong: [Unit], places: [Cube], view: View, direction: Direction) {
  require wrong.all_distinct(unit => unit)
  require every unit in wrong {
    any place in places { borders(place, unit) }
  }

  claim count_of_kind(wrong, view, direction) <= 2 * places.size

  pigeonhole(
    wrong.filter(unit => unit.view == view and unit.direction == direction),
    unit => (unit.level, unit.start),
    places.map(place => side_of(place, view, direction, 0))
      + places.map(place => side_of(place, view, direction, 1)),
  )
}

proof fn enough_places(wrong: [Unit], places: [Cube], changes: Int) {
  require wrong.all_distinct(unit => unit), needs_at_least(wrong, changes)
  require every unit in wrong {
    any place in places { borders(place, unit) }
  }

  claim places.size >= changes

  prove every view: View {
    every direction: Direction { count_of_kind(wrong, view, direction) <= 2 * places.size }
  } by {
    a_change_mends_two(wrong, places, view, direction)
  }
}

// The lines that the first change doesn't touch have to be mended by the others.
proof fn untouched_lines_need_other_changes(
  search: Search,
  first: Cube,
  goal: Solid,
  wrong: [Unit],
  changes: Int,
) {
  require is_answer(goal, search.target), is_changed(search, goal, first)
  require wrong.all_distinct(unit => unit), needs_at_least(wrong, changes)
  require every unit in wrong {
    is_wrong(search.candidate, search.target, unit) and not borders(first, unit)
  }

  claim changes_between(search.candidate, goal) > changes

  others = differences(search.candidate, goal).filter(place => place != first)
  prove every unit in wrong {
    any place in others { borders(place, unit) }
  } by {
    edges.only_bordering_cubes_change_a_line(search.candidate, goal, unit)
  }

  enough_places(wrong, others, changes)
}

proof fn wrong_lines_need_changes(
  candidate: Solid,
  target: Drawing,
  goal: Solid,
  wrong: [Unit],
  changes: Int,
) {
  require is_answer(goal, target), lists_what_is_wrong(wrong, candidate, target)
  require needs_at_least(wrong, changes)

  claim changes_between(candidate, goal) >= changes

  places = differences(candidate, goal)
  prove every unit in wrong {
    any place in places { borders(place, unit) }
  } by {
    edges.only_bordering_cubes_change_a_line(candidate, goal, unit)
  }

  enough_places(wrong, places, changes)
}

proof fn same_cubes_look_the_same(one: Solid, other: Solid) {
  require have_same_cubes(one, other)

  claim have_same_views(one, other)
  claim is_one_piece(one) == is_one_piece(other)

  prove every unit: Unit { true_line(one, unit) == true_line(other, unit) } by {
    edges.only_bordering_cubes_change_a_line(one, other, unit)
  }

  prove every part: Set<Cube> { shape.comes_away(one, part) == shape.comes_away(other, part) }
}

// The first pruning loses no goal.
proof fn too_much_is_untouched(search: Search, first: Cube, wrong: [Unit], changes_left: Int) {
  require search.settled.has(first)
  require wrong.all_distinct(unit => unit), needs_at_least(wrong, changes_left + 1)
  require every unit in wrong {
    is_wrong(search.candidate, search.target, unit) and not borders(first, unit)
  }

  claim every goal: Solid { not can_reach_by(search, first, goal, changes_left + 1) } by {
    if can_reach_by(search, first, goal, changes_left + 1) {
      untouched_lines_need_other_changes(search, first, goal, wrong, changes_left + 1)
    }
  }
}

proof fn other_lines_stay(before: Solid, after: Solid, place: Cube) {
  require shape.differ_only_at(before, after, place)

  claim every unit: Unit {
    borders(place, unit) or true_line(after, unit) == true_line(before, unit)
  } by {
    edges.only_bordering_cubes_change_a_line(before, after, unit)
  }
}

// After a change, each goal has been reached or is one change nearer, and there's no new one. So
// the second pruning loses none either.
proof fn after_a_change(
  before: Search,
  now: Search,
  first: Cube,
  wrong: [Unit],
  changes_left: Int,
) {
  require has_same_task(now, before),
    identical(now.settled, before.settled),
    before.settled.has(first)
  require shape.differ_only_at(before.candidate, now.candidate, first), changes_left >= 0
  require lists_what_is_wrong(wrong, now.candidate, now.target)

  claim if is_answer(now.candidate, now.target) {
    can_reach_by(before, first, now.candidate, changes_left + 1)
  } by {
    shape.one_change_is_one_step(before.candidate, now.candidate, first, now.candidate)
  }

  claim every goal: Solid {
    if can_reach(now, goal, changes_left) { can_reach_by(before, first, goal, changes_left + 1) }
  }

  claim every goal: Solid {
    if can_reach_by(before, first, goal, changes_left + 1) {
      is_answer(now.candidate, now.target)
        or (can_reach(now, goal, changes_left) and not needs_at_least(wrong, changes_left + 1))
    }
  } by {
    // The goal has this change too, so it's now one step nearer.
    shape.one_change_is_one_step(before.candidate, now.candidate, first, goal)
    if changes_between(now.candidate, goal) == 0 {
      same_cubes_look_the_same(now.candidate, goal)
    } else if needs_at_least(wrong, changes_left + 1) {
      wrong_lines_need_changes(now.candidate, now.target, goal, wrong, changes_left + 1)
    }
  }
}

// A candidate that has been put back has the same lines and the same goals.
proof fn nothing_is_lost(now: Search, before: Search, changes: Int) {
  require has_same_task(now, before), have_same_cubes(now.candidate, before.candidate)

  claim have_same_views(now.candidate, before.candidate) by {
    same_cubes_look_the_same(now.candidate, before.candidate)
  }

  claim every goal: Solid {
    is_near(now, goal, changes) == is_near(before, goal, changes)
  } by {
    shape.same_cubes_are_equally_far(now.candidate, before.candidate, goal)
  }
}

// The first change may be at any place.
proof fn some_change_is_in_bounds(search: Search, places: [Cube], changes: Int) {
  require every place: Cube { places.has(place) == search.candidate.bounds.holds(place) }

  claim every goal: Solid {
    if is_near(search, goal, changes) { has_change_at(search, goal, places) }
  } by {
    prove places.has(differences(search.candidate, goal)[0])
  }
}

// Every goal has a change beside a line that's wrong.
proof fn some_change_borders(search: Search, unit: Unit, places: [Cube]) {
  require is_wrong(search.candidate, search.target, unit)
  require every place: Cube {
    places.has(place) == (search.candidate.bounds.holds(place) and borders(place, unit))
  }

  claim every goal: Solid {
    if is_goal(search, goal) { has_change_at(search, goal, places) }
  } by {
    edges.only_bordering_cubes_change_a_line(search.candidate, goal, unit)
  }
}

// Whether `places` has every place in the bounds that's just outside the piece.
spec fn surrounds(places: [Cube], piece: Set<Cube>, bounds: Bounds) -> Bool {
  every cube in piece {
    every place: Cube {
      if share_a_face(cube, place) and bounds.holds(place) { piece.has(place) or places.has(place) }
    }
  }
}

// Unless a goal has a cube just outside a piece, that piece comes away from the goal too.
proof fn some_change_joins(
  search: Search,
  piece: Set<Cube>,
  inside: Cube,
  outside: Cube,
  places: [Cube],
) {
  require shape.is_piece(search.candidate, piece), surrounds(places, piece, search.candidate.bounds)
  require piece.has(inside), search.candidate.cubes.has(outside) and not piece.has(outside)
  require places.has(inside) and places.has(outside)

  claim every goal: Solid {
    if is_goal(search, goal) { has_change_at(search, goal, places) }
  } by {
    if not has_change_at(search, goal, places) { prove shape.comes_away(goal, piece) }
  }
}

// At first, every second solid is a goal. It never takes more changes than there are places.
proof fn every_second_solid_is_a_goal(solid: Solid, search: Search, places: [Cube]) {
  require identical(search.candidate, solid), lists_what_is_wrong([], solid, search.target)
  require every place: Cube { places.has(place) == solid.bounds.holds(place) }

  claim every other: Solid {
    if is_second_solid(solid, other) {
      changes_between(solid, other) <= places.size
        and is_near(search, other, changes_between(solid, other))
    }
  } by {
    edges.views_fix_the_bounds(solid, other)
    shape.count_changes(solid, other, places)
  }
}

// Whether `places_beside` comes to a cube before it gets this far down the column on this side.
spec fn comes_before(cube: Cube, bounds: Bounds, unit: Unit, side: Int, distance: Int) -> Bool {
  its_side = side_of(cube, unit.view, unit.direction, 1).0 - unit.level
  its_distance = match unit.view {
    :front => cube.y
    :top => bounds.height - 1 - cube.z
    :side => bounds.width - 1 - cube.x
  }

  its_side < side or (its_side == side and its_distance < distance)
}
