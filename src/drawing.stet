// The lines of three views. A drawing is kept as segments one unit long, so it doesn't depend on
// how its lines were divided when they were drawn.

pub type View = front | top | side
pub type Style = visible | hidden
pub type Direction = horizontal | vertical

// A point of a view's grid, counted from its bottom left corner.
pub data Point { x: Int, y: Int }

// One unit of a grid line. If it's horizontal, `level` is its y and `start` is the x of its left
// end. If it's vertical, `level` is its x and `start` is the y of its lower end.
pub data Segment { view: View, direction: Direction, level: Int, start: Int }

pub type Drawing { pub readonly styles: Map<Segment, Style> }

pub fn Drawing.new() -> Drawing { Drawing { styles: Map() } }

pub fn Drawing.style_at(self, segment: Segment) -> Style? { @styles.get(segment) }

pub fn Drawing.add(edit self, segment: Segment, style: Style) {
  claim @style_at(segment) == overlaid((old self).style_at(segment), style)
  claim every other: Segment {
    other == segment or @style_at(other) == (old self).style_at(other)
  }

  if @style_at(segment) != :visible { @styles[segment] = style }
}

// Where two lines coincide, a visible one overrides a hidden one.
pub spec fn overlaid(under: Style?, over: Style) -> Style {
  if under == :visible or over == :visible { :visible } else { :hidden }
}
