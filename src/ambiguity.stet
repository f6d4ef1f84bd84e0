// Looks for a second solid with the same three views.
//
// Adding or removing a cube only changes lines on its own outline. So after a first change, a line
// that has gone wrong can only be mended by a cube in one of the two columns beside it, and the
// search tries just those. If every line is right but the cubes are in pieces, it tries just the
// places around one piece. It stays within the solid's bounds, since the views fix them.
part proofs/ambiguity

import ./drawing { Direction, Drawing, Unit, View }
import ./edges { borders, have_same_views, true_line }
import ./projection { line_at, outline, project }
import ./shape { changes_between, differences, have_same_cubes, is_one_piece, share_a_face }
import ./solid { Bounds, Cube, Solid, neighbors }

// Whether `other` is a different solid, in one piece, that has the same views.
pub spec fn is_second_solid(solid: Solid, other: Solid) -> Bool {
  have_same_views(solid, other) and is_one_piece(other) and changes_between(solid, other) >= 1
}

// Returns a second solid that's as few changes away as any, or none if that takes more than
// `max_changes`.
pub fn second_solid(solid: Solid, max_changes: Int) -> Solid? {
  claim if result is some(second) {
    every unit: Unit { true_line(second, unit) == true_line(solid, unit) }
  }

  claim if result is some(second) {
    1 <= changes_between(solid, second) <= max_changes and is_one_piece(second)
  }

  // No second solid is missed, and none is nearer than the one that's found.
  claim every other: Solid {
    if is_second_solid(solid, other) and changes_between(solid, other) <= max_changes {
      result is some(second) and changes_between(solid, second) <= changes_between(solid, other)
    }
  }

  // `propose` is proved to pass these checks. They stay for builds that skip the proofs.
  second = try propose(solid, max_changes)
  if project(second).styles != project(solid).styles { panic("the second solid has other views") }
  if not (1 <= solid.distance(second) <= max_changes) { panic("the search miscounted its changes") }
  if second.loose_cube() is not none { panic("the second solid isn't in one piece") }
  second
}

type Search {
  target: Drawing,
  candidate: Solid,
  changed: List<Cube> = [],  // where the candidate differs from the original

  // The places that have been changed, and those whose change has been tried in full. Leaving them
  // alone means that no set of changes is tried in two orders.
  settled: Set<Cube>,
}

fn propose(solid: Solid, max_changes: Int) -> Solid? {
  claim if result is some(second) {
    is_second_solid(solid, second) and changes_between(solid, second) <= max_changes
  }

  claim every other: Solid {
    if is_second_solid(solid, other) and changes_between(solid, other) <= max_changes {
      result is some(second) and changes_between(solid, second) <= changes_between(solid, other)
    }
  }

  var search = Search { target: project(solid), candidate: solid, settled: Set() }
  spec start = search
  places = solid.bounds.places()
  proof every_second_solid_is_a_goal(solid, search, places)
  for changes in 1..min(max_changes, places.size) + 1 {
    invariant has_same_task(search, start) and is_restored(search, start)
    invariant every other: Solid {
      if is_second_solid(solid, other) { changes_between(solid, other) >= changes }
    }

    proof nothing_is_lost(search, start, changes)
    proof some_change_is_in_bounds(search, places, changes)
    if search.try_changes(places, [], changes) { return search.candidate }
  }

  none
}

// Returns true if up to `changes` more changes make the candidate an answer, and otherwise leaves
// it as it was. The next is at one of `places`. `wrong` has the units that differ from the target.
fn Search.try_changes(edit self, places: [Cube], wrong: [Unit], changes: Int) -> Bool {
  proved require lists_what_is_wrong(wrong, @candidate, @target) and changes >= 1
  proved require every goal: Solid {
    if is_near(self, goal, changes) { has_change_at(self, goal, places) }
  }

  claim has_same_task(self, old self)
  claim if result { can_reach(old self, @candidate, changes) } else { is_restored(self, old self) }
  claim result or every goal: Solid { not can_reach(old self, goal, changes) }

  var tried = List<Cube>()
  for at, place in places {
    invariant has_same_task(self, old self) and have_same_cubes(@candidate, old @candidate)
    invariant every cube: Cube {
      @settled.has(cube) == ((old @settled).has(cube) or tried.has(cube))
    }

    invariant tried.all_distinct(cube => cube)
    invariant every cube in tried { places[..at].has(cube) and not (old @settled).has(cube) }
    invariant every goal: Solid {
      if can_reach(old self, goal, changes) {
        every cube in places[..at] { not is_changed(old self, goal, cube) }
      }
    }

    if not @settled.add(place) { continue }
    tried.push(place)
    proof nothing_is_lost(self, old self, changes)
    if @try_place(place, wrong, changes - 1) { return true }
  }

  for at, place in tried {
    invariant every cube: Cube {
      @settled.has(cube) == ((old @settled).has(cube) or tried[at..].has(cube))
    }

    @settled.swap_remove(place)
  }

  false
}

fn Search.try_place(edit self, place: Cube, wrong: [Unit], changes_left: Int) -> Bool {
  proved require lists_what_is_wrong(wrong, @candidate, @target)
  proved require @settled.has(place) and changes_left >= 0

  claim has_same_task(self, old self)
  claim if result {
    can_reach_by(old self, place, @candidate, changes_left + 1)
  } else {
    is_restored(self, old self)
  }

  claim result or every goal: Solid { not can_reach_by(old self, place, goal, changes_left + 1) }

  touched = outline(place)
  var still_wrong = wrong.filter(unit => not touched.has(unit))
  if fewest_changes(still_wrong) > changes_left {
    proof too_much_is_untouched(self, place, still_wrong, changes_left)
    return false
  }

  @candidate.toggle(place)
  @changed.push(place)
  proof other_lines_stay(old @candidate, @candidate, place)
  for at, unit in touched {
    invariant still_wrong.all_distinct(other => other)
    invariant every other: Unit {
      still_wrong.has(other)
        == (is_wrong(@candidate, @target, other) and not touched[at..].has(other))
    }

    if line_at(@candidate, unit) != @target.style_at(unit) { still_wrong.push(unit) }
  }

  proof after_a_change(old self, self, place, still_wrong, changes_left)
  if changes_left >= fewest_changes(still_wrong) {
    places = @places_to_mend(still_wrong) else return true
    if changes_left >= 1 and @try_changes(places, still_wrong, changes_left) { return true }
  }

  _ = @changed.pop()
  @candidate.toggle(place)
  false
}

// A change can mend at most two units of each direction in each view.
fn fewest_changes(wrong: [Unit]) -> Int {
  claim needs_at_least(wrong, result)

  var counts = [0; 6], most = 0
  for at, unit in wrong {
    invariant every view: View {
      every direction: Direction {
        counts[2 * Int(view) + Int(direction)] == count_of_kind(wrong[..at], view, direction)
      }
    }

    edit count = counts[2 * Int(unit.view) + Int(unit.direction)]
    count += 1
    most = max(most, count)
  }

  most.ceil_div(2)
}

// Returns none if the candidate is an answer, and otherwise places of which one has to change.
fn Search.places_to_mend(self, wrong: [Unit]) -> List<Cube>? {
  proved require lists_what_is_wrong(wrong, @candidate, @target)

  claim (result is none) == is_answer(@candidate, @target)
  claim if result is some(places) {
    every goal: Solid {
      if is_goal(self, goal) { has_change_at(self, goal, places) }
    }
  }

  unit = wrong.first() else return @places_to_join()
  places = @places_beside(unit)
  proof some_change_borders(self, unit, places)
  places
}

// Returns none if the candidate is in one piece. Otherwise a cube of one piece and a cube of
// another can only both stay if a gap beside the first piece is filled.
fn Search.places_to_join(self) -> List<Cube>? {
  claim (result is none) == is_one_piece(@candidate)
  claim if result is some(places) {
    every goal: Solid {
      if is_goal(self, goal) { has_change_at(self, goal, places) }
    }
  }

  // The original was in one piece, so every piece is at a change or beside one.
  piece = @candidate.small_piece(@changed + @changed.flat_map(place => neighbors(place)))
  outside = try @candidate.cube_outside(piece)
  places = @places_around(piece) + [piece.key_at(0), outside]
  proof some_change_joins(self, piece, piece.key_at(0), outside, places)
  places
}

fn Search.places_around(self, piece: Set<Cube>) -> List<Cube> {
  claim surrounds(result, piece, @candidate.bounds)

  piece.keys()
    .flat_map(cube => neighbors(cube))
    .filter(place => @candidate.bounds.holds(place) and not piece.has(place))
}

fn Search.places_beside(self, unit: Unit) -> List<Cube> {
  claim every place: Cube {
    result.has(place) == (@candidate.bounds.holds(place) and borders(place, unit))
  }

  bounds = @candidate.bounds
  (one, other) = projection.squares_beside(unit)
  var places = List<Cube>()
  for side, square in [one, other] {
    for distance in 0..projection.extent(bounds, unit.view).deep {
      invariant every cube: Cube {
        places.has(cube)
          == (bounds.holds(cube)
            and borders(cube, unit)
            and comes_before(cube, bounds, unit, side, distance))
      }

      place = projection.cube_behind(bounds, unit.view, square, distance)
      if bounds.holds(place) { places.push(place) }
    }
  }

  places
}
