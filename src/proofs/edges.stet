// The steps behind the lemmas that compare two solids' views.
part of edges

spec fn agree_beside(one: Solid, other: Solid, segment: Segment) -> Bool {
  every cube: Cube {
    if borders(cube, segment) { one.cubes.has(cube) == other.cubes.has(cube) }
  }
}

// Distances from the top and the right start at the bounds, so they depend on the solid.
spec fn extra_distance(one: Solid, other: Solid, view: View) -> Int {
  if view == :front { 0 } else { thickness(other, view) - thickness(one, view) }
}

proof fn edges_carry_over(one: Solid, other: Solid, segment: Segment) {
  require agree_beside(one, other, segment)

  claim if has_edge(one, segment) { has_edge(other, segment) }
  claim if has_visible_edge(one, segment) { has_visible_edge(other, segment) }

  shift = extra_distance(one, other, segment.view)

  prove every distance in 0..thickness(one, segment.view) + 1 {
    if is_edge(one, segment, distance) {
      is_edge(other, segment, distance + shift)
        and 0 <= distance + shift <= thickness(other, segment.view)
        and (not is_in_sight(one, segment, distance)
          or is_in_sight(other, segment, distance + shift))
    }
  } by {
    same_columns(one, other, segment, distance, shift)
    same_columns(one, other, segment, distance - 1, shift)
    prove every nearer in 0..distance + shift {
      is_filled(other, segment, 0, nearer) == is_filled(one, segment, 0, nearer - shift)
        and is_filled(other, segment, 1, nearer) == is_filled(one, segment, 1, nearer - shift)
    }
  }
}

proof fn same_columns(one: Solid, other: Solid, segment: Segment, distance: Int, shift: Int) {
  require agree_beside(one, other, segment)
  require shift == extra_distance(one, other, segment.view)

  claim is_filled(one, segment, 0, distance) == is_filled(other, segment, 0, distance + shift)
  claim is_filled(one, segment, 1, distance) == is_filled(other, segment, 1, distance + shift)
}

// Moves a segment across a row of cubes that's `distance` behind it, to where the row ends.
spec fn end_of_row(solid: Solid, segment: Segment, distance: Int) -> Segment {
  require is_filled(solid, segment, 0, distance)
  decreases solid.bounds.width + solid.bounds.depth + solid.bounds.height - segment.level

  claim result == Segment { ..segment, level: result.level }
  claim is_filled(solid, result, 0, distance) and not is_filled(solid, result, 1, distance)
  claim has_edge(solid, result) by { unlike_columns_have_an_edge(solid, result, distance) }

  if not is_filled(solid, segment, 1, distance) { return segment }
  end_of_row(solid, Segment { ..segment, level: segment.level + 1 }, distance)
}

proof fn unlike_columns_have_an_edge(solid: Solid, segment: Segment, distance: Int) {
  require is_filled(solid, segment, 0, distance) != is_filled(solid, segment, 1, distance)
  decreases distance

  claim has_edge(solid, segment)

  if not is_edge(solid, segment, distance) {
    unlike_columns_have_an_edge(solid, segment, distance - 1)
  }
}
