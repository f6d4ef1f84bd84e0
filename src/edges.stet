// What a view has to show, in terms of the solid's edges. Only claims use this module, and it
// shares no function with the code that they check.
part proofs/edges

import ./drawing { Style, Unit, View }
import ./solid { Cube, Solid }

pub spec fn is_cube(solid: Solid, x: Int, y: Int, z: Int) -> Bool {
  0 <= x < solid.bounds.width
    and 0 <= y < solid.bounds.depth
    and 0 <= z < solid.bounds.height
    and solid.cubes.has(Cube { x, y, z })
}

pub spec fn thickness(solid: Solid, view: View) -> Int {
  match view {
    :front => solid.bounds.depth
    :top => solid.bounds.height
    :side => solid.bounds.width
  }
}

// Whether there's a cube `distance` behind the square on one side of a unit, 0 or 1.
pub spec fn is_filled(solid: Solid, unit: Unit, side: Int, distance: Int) -> Bool {
  beside = unit.level - 1 + side
  across = if unit.direction == :horizontal { unit.start } else { beside }
  up = if unit.direction == :horizontal { beside } else { unit.start }
  match unit.view {
    :front => is_cube(solid, across, distance, up)
    :top => is_cube(solid, across, up, solid.bounds.height - 1 - distance)
    :side => is_cube(solid, solid.bounds.width - 1 - distance, across, up)
  }
}

// Four places meet along the line that's `distance` behind a unit. It's an edge unless they're
// all alike, or make one flat face, which either faces the viewer or is seen edge on.
pub spec fn is_edge(solid: Solid, unit: Unit, distance: Int) -> Bool {
  near_one = is_filled(solid, unit, 0, distance - 1)
  near_other = is_filled(solid, unit, 1, distance - 1)
  far_one = is_filled(solid, unit, 0, distance)
  far_other = is_filled(solid, unit, 1, distance)
  not (near_one == near_other and far_one == far_other)
    and not (near_one == far_one and near_other == far_other)
}

pub spec fn is_in_sight(solid: Solid, unit: Unit, distance: Int) -> Bool {
  every nearer in 0..distance {
    not is_filled(solid, unit, 0, nearer) and not is_filled(solid, unit, 1, nearer)
  }
}

pub spec fn has_edge(solid: Solid, unit: Unit) -> Bool {
  any distance in 0..thickness(solid, unit.view) + 1 { is_edge(solid, unit, distance) }
}

pub spec fn has_visible_edge(solid: Solid, unit: Unit) -> Bool {
  any distance in 0..thickness(solid, unit.view) + 1 {
    is_edge(solid, unit, distance) and is_in_sight(solid, unit, distance)
  }
}

pub spec fn true_line(solid: Solid, unit: Unit) -> Style? {
  if has_visible_edge(solid, unit) { return :visible }
  if has_edge(solid, unit) { :hidden } else { none }
}

// Whether a view shows the unit as one of the cube's four sides.
pub spec fn borders(cube: Cube, unit: Unit) -> Bool {
  across = if unit.view == :side { cube.y } else { cube.x }
  up = if unit.view == :top { cube.y } else { cube.z }
  match unit.direction {
    :horizontal => unit.start == across and up <= unit.level <= up + 1
    :vertical => unit.start == up and across <= unit.level <= across + 1
  }
}

pub proof fn every_line_borders_a_cube(solid: Solid, unit: Unit) {
  claim true_line(solid, unit) is none or any cube in solid.cubes { borders(cube, unit) }
}

pub spec fn have_same_views(one: Solid, other: Solid) -> Bool {
  every unit: Unit { true_line(one, unit) == true_line(other, unit) }
}

// A line depends only on the cubes that it borders, and not on the others or on the bounds.
pub proof fn only_bordering_cubes_change_a_line(one: Solid, other: Solid, unit: Unit) {
  claim true_line(one, unit) == true_line(other, unit) or any cube: Cube {
    borders(cube, unit) and one.cubes.has(cube) != other.cubes.has(cube)
  }

  if agree_beside(one, other, unit) {
    edges_carry_over(one, other, unit)
    edges_carry_over(other, one, unit)
  }
}

// No solid with the same views has a cube outside this one's bounds.
pub proof fn views_fix_the_bounds(solid: Solid, other: Solid) {
  require have_same_views(solid, other)

  claim every cube in other.cubes { solid.bounds.holds(cube) }

  prove every cube in other.cubes { solid.bounds.holds(cube) } by {
    // Each row through the cube ends at a line, and a cube of the first solid has to border that.
    Cube { x, y, z } = cube
    top_side = Unit { view: :front, direction: :horizontal, level: z + 1, start: x }
    right_side = Unit { view: :front, direction: :vertical, level: x + 1, start: z }
    from_above = Unit { view: :top, direction: :vertical, level: x + 1, start: y }
    every_line_borders_a_cube(solid, end_of_row(other, top_side, y))
    every_line_borders_a_cube(solid, end_of_row(other, right_side, y))
    every_line_borders_a_cube(solid, end_of_row(other, from_above, other.bounds.height - 1 - z))
  }
}
