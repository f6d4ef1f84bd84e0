// What a view has to show, in terms of the solid's edges. Only claims use this module, and it
// shares no function with the code that they check.
import ./drawing { Segment, Style, View }
import ./solid { Cube, Solid }

pub spec fn is_cube(solid: Solid, x: Int, y: Int, z: Int) -> Bool {
  0 <= x < solid.bounds.width
    and 0 <= y < solid.bounds.depth
    and 0 <= z < solid.bounds.height
    and solid.cubes.has(Cube { x, y, z })
}

pub spec fn thickness(solid: Solid, view: View) -> Int {
  match view {
    :front => solid.bounds.depth
    :top => solid.bounds.height
    :side => solid.bounds.width
  }
}

// Whether there's a cube `distance` behind the square on one side of a segment, 0 or 1.
pub spec fn is_filled(solid: Solid, segment: Segment, side: Int, distance: Int) -> Bool {
  beside = segment.level - 1 + side
  across = if segment.direction == :horizontal { segment.start } else { beside }
  up = if segment.direction == :horizontal { beside } else { segment.start }
  match segment.view {
    :front => is_cube(solid, across, distance, up)
    :top => is_cube(solid, across, up, solid.bounds.height - 1 - distance)
    :side => is_cube(solid, solid.bounds.width - 1 - distance, across, up)
  }
}

// Four places meet along the line that's `distance` behind a segment. It's an edge unless they're
// all alike, or make one flat face, which either faces the viewer or is seen edge on.
pub spec fn is_edge(solid: Solid, segment: Segment, distance: Int) -> Bool {
  near_one = is_filled(solid, segment, 0, distance - 1)
  near_other = is_filled(solid, segment, 1, distance - 1)
  far_one = is_filled(solid, segment, 0, distance)
  far_other = is_filled(solid, segment, 1, distance)
  not (near_one == near_other and far_one == far_other)
    and not (near_one == far_one and near_other == far_other)
}

pub spec fn is_in_sight(solid: Solid, segment: Segment, distance: Int) -> Bool {
  every nearer in 0..distance {
    not is_filled(solid, segment, 0, nearer) and not is_filled(solid, segment, 1, nearer)
  }
}

pub spec fn has_edge(solid: Solid, segment: Segment) -> Bool {
  any distance in 0..thickness(solid, segment.view) + 1 { is_edge(solid, segment, distance) }
}

pub spec fn has_visible_edge(solid: Solid, segment: Segment) -> Bool {
  any distance in 0..thickness(solid, segment.view) + 1 {
    is_edge(solid, segment, distance) and is_in_sight(solid, segment, distance)
  }
}

pub spec fn true_line(solid: Solid, segment: Segment) -> Style? {
  if has_visible_edge(solid, segment) { return :visible }
  if has_edge(solid, segment) { :hidden } else { none }
}

// Whether a view shows the segment as one of the cube's four sides.
pub spec fn borders(cube: Cube, segment: Segment) -> Bool {
  across = if segment.view == :side { cube.y } else { cube.x }
  up = if segment.view == :top { cube.y } else { cube.z }
  match segment.direction {
    :horizontal => segment.start == across and up <= segment.level <= up + 1
    :vertical => segment.start == up and across <= segment.level <= across + 1
  }
}

pub proof fn every_line_borders_a_cube(solid: Solid, segment: Segment) {
  claim true_line(solid, segment) is none or any cube in solid.cubes { borders(cube, segment) }
}
