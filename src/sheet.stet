// What a command puts on the page, apart from how that's rendered.
import ./drawing { Drawing, Unit, View }
import ./mistakes { Mistake }
import ./solid { Bounds, Cube, Solid }

pub data Sheet { title: Text, blocks: List<Block> }

pub type Block = paragraph(Text) | solid(SolidFigure) | views(ViewsFigure)

// If there's an `original`, the figure shows how the solid differs from it.
pub data SolidFigure { solid: Solid, original: Solid? = none }

// Each view is drawn on the side of `grid` that it faces.
pub data ViewsFigure {
  grid: Bounds,
  drawing: Drawing,
  mistakes: Map<Unit, Mistake> = Map(),
  lowest: Int = 0,  // the number of each grid's first line, both across and up
}

// A student draws every view on a square grid of this size. It has room to spare, so that it
// doesn't give away the answer, and so that a view that's too large can still be marked.
pub fn grid_size(bounds: Bounds) -> Size { max(bounds.width, max(bounds.depth, bounds.height)) + 2 }

pub fn student_grid(bounds: Bounds) -> Bounds {
  size = grid_size(bounds)
  Bounds { width: size, depth: size, height: size }
}

// The grid is the student's, grown to hold any extra line that was slid off it with its view.
pub fn marked_views(bounds: Bounds, drawing: Drawing, mistakes: Map<Unit, Mistake>) -> ViewsFigure {
  var lowest = 0, size: Size = grid_size(bounds)
  for unit, _ in mistakes {
    lowest = min(lowest, min(unit.level, unit.start))
    size = max(size, max(unit.level, unit.start + 1))
  }

  ViewsFigure { grid: Bounds { width: size, depth: size, height: size }, drawing, mistakes, lowest }
}

pub type Place = cube | gap | added | removed

pub fn SolidFigure.place(self, cube: Cube) -> Place {
  is_changed = @original is some(original) and original.has(cube) != @solid.has(cube)
  match (@solid.has(cube), is_changed) {
    (true, false) => :cube
    (false, false) => :gap
    (true, true) => :added
    (false, true) => :removed
  }
}

pub table Layout | caption: Str {
  third_angle    | "Third-angle projection"
  first_angle    | "First-angle projection"
}

// Returns the views in rows, from the top of the page. In first angle, each view is on the far side
// of the front from where it's seen.
pub fn Layout.rows(self) -> [[View?; 2]; 2] {
  match self {
    :third_angle => [[:top, none], [:front, :side]]
    :first_angle => [[:side, :front], [none, :top]]
  }
}

pub table view_title(view: View) -> Str {
  :front => "Front"
  :top   => "Top"
  :side  => "Right side"
}

pub fn layer_title(z: Int) -> Text { "Layer {z + 1}" }
