// The steps behind the lemmas that compare two solids' views.
part of edges

spec fn agree_beside(one: Solid, other: Solid, unit: Unit) -> Bool {
  every cube: Cube {
    if borders(cube, unit) { one.cubes.has(cube) == other.cubes.has(cube) }
  }
}

// Distances from the top and the right start at the bounds, so they depend on the solid.
spec fn extra_distance(one: Solid, other: Solid, view: View) -> Int {
  if view == :front { 0 } else { thickness(other, view) - thickness(one, view) }
}

proof fn edges_carry_over(one: Solid, other: Solid, unit: Unit) {
  require agree_beside(one, other, unit)

  claim if has_edge(one, unit) { has_edge(other, unit) }
  claim if has_visible_edge(one, unit) { has_visible_edge(other, unit) }

  shift = extra_distance(one, other, unit.view)

  prove every distance in 0..thickness(one, unit.view) + 1 {
    if is_edge(one, unit, distance) {
      is_edge(other, unit, distance + shift)
        and 0 <= distance + shift <= thickness(other, unit.view)
        and (not is_in_sight(one, unit, distance) or is_in_sight(other, unit, distance + shift))
    }
  } by {
    same_columns(one, other, unit, distance, shift)
    same_columns(one, other, unit, distance - 1, shift)
    prove every nearer in 0..distance + shift {
      is_filled(other, unit, 0, nearer) == is_filled(one, unit, 0, nearer - shift)
        and is_filled(other, unit, 1, nearer) == is_filled(one, unit, 1, nearer - shift)
    }
  }
}

proof fn same_columns(one: Solid, other: Solid, unit: Unit, distance: Int, shift: Int) {
  require agree_beside(one, other, unit)
  require shift == extra_distance(one, other, unit.view)

  claim is_filled(one, unit, 0, distance) == is_filled(other, unit, 0, distance + shift)
  claim is_filled(one, unit, 1, distance) == is_filled(other, unit, 1, distance + shift)
}

// Moves a unit across a row of cubes that's `distance` behind it, to where the row ends.
spec fn end_of_row(solid: Solid, unit: Unit, distance: Int) -> Unit {
  require is_filled(solid, unit, 0, distance)
  decreases solid.bounds.width + solid.bounds.depth + solid.bounds.height - unit.level

  claim result == Unit { ..unit, level: result.level }
  claim is_filled(solid, result, 0, distance) and not is_filled(solid, result, 1, distance)
  claim has_edge(solid, result) by { unlike_columns_have_an_edge(solid, result, distance) }

  if not is_filled(solid, unit, 1, distance) { return unit }
  end_of_row(solid, Unit { ..unit, level: unit.level + 1 }, distance)
}

proof fn unlike_columns_have_an_edge(solid: Solid, unit: Unit, distance: Int) {
  require is_filled(solid, unit, 0, distance) != is_filled(solid, unit, 1, distance)
  decreases distance

  claim has_edge(solid, unit)

  if not is_edge(solid, unit, distance) { unlike_columns_have_an_edge(solid, unit, distance - 1) }
}
