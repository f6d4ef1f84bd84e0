// Looks for a second solid with the same three views.
//
// Adding or removing a cube only changes lines on its own outline. So after a first change, a line
// that has gone wrong can only be mended by a cube in one of the two columns beside it, and the
// search tries just those. It stays within the solid's bounds, since the views fix them.
import ./drawing { Drawing, Segment }
import ./edges { true_line }
import ./projection { line_at, outline, project }
import ./shape { changes_between, is_one_piece }
import ./solid { Cube, Solid }

// Returns a second solid that's as few changes away as any, or none if that takes more than
// `max_changes`.
pub fn second_solid(solid: Solid, max_changes: Int) -> Solid? {
  claim if result is some(second) {
    every segment: Segment { true_line(second, segment) == true_line(solid, segment) }
  }

  claim if result is some(second) {
    1 <= changes_between(solid, second) <= max_changes and is_one_piece(second)
  }

  second = try propose(solid, max_changes)
  if project(second).styles != project(solid).styles { panic("the second solid has other views") }
  if not (1 <= solid.distance(second) <= max_changes) { panic("the search miscounted its changes") }
  if second.loose_cube() is not none { panic("the second solid isn't in one piece") }
  second
}

type Search {
  target: Drawing,
  candidate: Solid,

  // The places that have been changed, and those whose change has been tried in full. Leaving them
  // alone means that no set of changes is tried in two orders.
  settled: Set<Cube>,
}

fn propose(solid: Solid, max_changes: Int) -> Solid? {
  var search = Search { target: project(solid), candidate: solid, settled: Set() }
  for changes in 1..=min(max_changes, solid.bounds.places().size) {
    if search.try_changes([], changes) { return search.candidate }
  }

  none
}

// Returns true if up to `changes` more changes make the candidate fit, and otherwise leaves it as
// it was. `wrong` has the segments where it now differs from the target.
fn Search.try_changes(edit self, wrong: [Segment], changes: Int) -> Bool {
  // With no line to mend, the candidate is the original or is in pieces, and any change may help.
  places = if wrong.first() is some(segment) {
    @places_beside(segment)
  } else {
    @candidate.bounds.places()
  }

  var tried = List<Cube>()
  for place in places {
    if not @settled.add(place) { continue }
    tried.push(place)
    if @try_place(place, wrong, changes - 1) { return true }
  }

  for place in tried { @settled.swap_remove(place) }
  false
}

fn Search.try_place(edit self, place: Cube, wrong: [Segment], changes_left: Int) -> Bool {
  touched = outline(place)
  var still_wrong = wrong.filter(segment => not touched.has(segment))
  if fewest_changes(still_wrong) > changes_left { return false }

  @candidate.toggle(place)
  for segment in touched {
    if line_at(@candidate, segment) != @target.style_at(segment) { still_wrong.push(segment) }
  }

  if still_wrong.is_empty() and @candidate.loose_cube() is none { return true }
  if changes_left >= max(fewest_changes(still_wrong), 1)
      and @try_changes(still_wrong, changes_left) {
    return true
  }

  @candidate.toggle(place)
  false
}

// A change can mend at most two segments of each direction in each view.
fn fewest_changes(wrong: [Segment]) -> Int {
  var counts = [0; 6], most = 0
  for segment in wrong {
    edit count = counts[2 * Int(segment.view) + Int(segment.direction)]
    count += 1
    most = max(most, count)
  }

  most.ceil_div(2)
}

fn Search.places_beside(self, segment: Segment) -> List<Cube> {
  bounds = @candidate.bounds
  (one, other) = projection.squares_beside(segment)
  var places = List<Cube>()
  for square in [one, other] {
    for distance in 0..projection.extent(bounds, segment.view).deep {
      place = projection.cube_behind(bounds, segment.view, square, distance)
      if bounds.holds(place) { places.push(place) }
    }
  }

  places
}
