// The lines of three views. A drawing is kept as separate units, so it doesn't depend on how
// its lines were divided when they were drawn.

pub type View = front | top | side
pub type Style = visible | hidden
pub type Direction = horizontal | vertical

// A point of a view's grid, counted from its bottom left corner.
pub data Point { x: Int, y: Int }

// A piece of line one grid square long. If it's horizontal, `level` is its y and `start` is the x
// of its left end. If it's vertical, `level` is its x and `start` is the y of its lower end.
pub data Unit { view: View, direction: Direction, level: Int, start: Int }

// Returns its left or lower end.
pub fn Unit.first_point(self) -> Point {
  match @direction {
    :horizontal => Point { x: @start, y: @level }
    :vertical => Point { x: @level, y: @start }
  }
}

// A straight line of any length, which runs from `start` to `end` as a unit does.
pub data Stroke { view: View, direction: Direction, level: Int, start: Int, end: Int }
  where start < end

pub type Drawing { pub readonly styles: Map<Unit, Style> }

pub fn Drawing.new() -> Drawing { Drawing { styles: Map() } }

pub fn Drawing.style_at(self, unit: Unit) -> Style? { @styles.get(unit) }

pub fn Drawing.add(edit self, unit: Unit, style: Style) {
  claim @style_at(unit) == overlaid((old self).style_at(unit), style)
  claim every other: Unit {
    other == unit or @style_at(other) == (old self).style_at(other)
  }

  if @style_at(unit) != :visible { @styles[unit] = style }
}

// Where two lines coincide, a visible one overrides a hidden one.
pub spec fn overlaid(under: Style?, over: Style) -> Style {
  if under == :visible or over == :visible { :visible } else { :hidden }
}

pub fn Drawing.draw(edit self, stroke: Stroke, style: Style) {
  claim every unit: Unit {
    @style_at(unit)
      == if covers(stroke, unit) {
        overlaid((old self).style_at(unit), style)
      } else {
        (old self).style_at(unit)
      }
  }

  for start in stroke.start..stroke.end {
    invariant every unit: Unit {
      @style_at(unit)
        == if covers(stroke, unit) and unit.start < start {
          overlaid((old self).style_at(unit), style)
        } else {
          (old self).style_at(unit)
        }
    }

    @add(Unit { view: stroke.view, direction: stroke.direction, level: stroke.level, start }, style)
  }
}

pub spec fn covers(stroke: Stroke, unit: Unit) -> Bool {
  unit.view == stroke.view
    and unit.direction == stroke.direction
    and unit.level == stroke.level
    and stroke.start <= unit.start < stroke.end
}

pub fn Drawing.of(lines: [(Stroke, Style)]) -> Drawing {
  // Only what the lines cover matters, and not their order or where they begin and end.
  claim every unit: Unit { result.style_at(unit) == style_of(lines, unit) }

  var drawing = Drawing.new()
  for at, (stroke, style) in lines {
    invariant every unit: Unit { drawing.style_at(unit) == style_of(lines[..at], unit) }

    drawing.draw(stroke, style)
  }

  drawing
}

// Whether a line of this kind covers the unit. A kind is a style, or a mistake to correct.
pub spec fn is_listed<Kind: Equal>(lines: [(Stroke, Kind)], unit: Unit, kind: Kind) -> Bool {
  any line in lines { line.1 == kind and covers(line.0, unit) }
}

pub spec fn style_of(lines: [(Stroke, Style)], unit: Unit) -> Style? {
  if is_listed(lines, unit, :visible) { return :visible }
  if is_listed(lines, unit, :hidden) { :hidden } else { none }
}

// Cutting a line in two changes nothing, whatever is drawn before, between and after its parts.
pub proof fn parts_count_as_the_whole(
  before: [(Stroke, Style)],
  between: [(Stroke, Style)],
  after: [(Stroke, Style)],
  whole: Stroke,
  style: Style,
  cut: Int,
  unit: Unit,
) {
  require whole.start < cut < whole.end

  claim style_of(before + [(whole, style)] + between + after, unit) == style_of(
    before
      + [(Stroke { ..whole, end: cut }, style)]
      + between
      + [(Stroke { ..whole, start: cut }, style)]
      + after,
    unit,
  )
}

pub fn Drawing.only(self, views: [View]) -> Drawing {
  claim every unit: Unit {
    result.style_at(unit) == if views.has(unit.view) { @style_at(unit) } else { none }
  }

  Drawing { styles: @styles.filter((unit, _) => views.has(unit.view)) }
}

// Returns one view's lines of one style, each as long as it can be.
pub fn Drawing.strokes(self, view: View, style: Style) -> List<Stroke> {
  claim every unit: Unit {
    is_covered(result, unit) == (unit.view == view and @style_at(unit) == style)
  }

  claim are_apart(result)
  claim every stroke in result { stroke.view == view } by {
    prove is_covered(result, Unit {
      view: stroke.view,
      direction: stroke.direction,
      level: stroke.level,
      start: stroke.start,
    })
  }

  join(@styles.keys().filter(unit => unit.view == view and @style_at(unit) == style))
}

// Returns all the lines, view by view.
pub fn Drawing.lines(self) -> List<(Stroke, Style)> {
  claim every unit: Unit {
    every style: Style { is_listed(result, unit, style) == (@style_at(unit) == style) }
  }

  // No unit is listed twice, and no line is cut in two.
  claim are_whole(result)

  var lines = List<(Stroke, Style)>()
  for view in View.all {
    for style in Style.all {
      lines.append(@strokes(view, style).map(stroke => (stroke, style)))
    }
  }

  lines
}

// Whether no two lines of one kind overlap or meet end to end.
pub spec fn are_whole<Kind: Equal>(lines: [(Stroke, Kind)]) -> Bool {
  every later in 0..lines.size {
    every earlier in 0..later {
      lines[earlier].1 != lines[later].1 or not run_together(lines[earlier].0, lines[later].0)
    }
  }
}

pub spec fn is_covered(strokes: [Stroke], unit: Unit) -> Bool {
  any stroke in strokes { covers(stroke, unit) }
}

// Whether two strokes overlap or meet end to end, so that they could be drawn as one.
pub spec fn run_together(one: Stroke, other: Stroke) -> Bool {
  one.view == other.view
    and one.direction == other.direction
    and one.level == other.level
    and one.start <= other.end
    and other.start <= one.end
}

pub spec fn are_apart(strokes: [Stroke]) -> Bool {
  every later in 0..strokes.size {
    every earlier in 0..later { not run_together(strokes[earlier], strokes[later]) }
  }
}

// Whether a stroke ends by this point, in the order that `join` works in.
spec fn ends_by(stroke: Stroke, view: View, direction: Direction, level: Int, at: Int) -> Bool {
  (Int(stroke.view), Int(stroke.direction), stroke.level, stroke.end)
    <= (Int(view), Int(direction), level, at)
}

// Joins units that follow on from each other. They can be in any order.
pub fn join(units: [Unit]) -> List<Stroke> {
  proved require units.all_distinct(unit => unit)

  claim every unit: Unit { is_covered(result, unit) == units.has(unit) }
  claim are_apart(result)

  var strokes = List<Stroke>()
  sorted = units.sorted_by(it => (Int(it.view), Int(it.direction), it.level, it.start))
  for at, unit in sorted {
    invariant every other: Unit { is_covered(strokes, other) == sorted[..at].has(other) }
    invariant every later in 0..strokes.size {
      every earlier in 0..later {
        ends_by(
          strokes[earlier],
          strokes[later].view,
          strokes[later].direction,
          strokes[later].level,
          strokes[later].start - 1,
        )
      }
    }

    invariant if strokes.last() is some(last) and at < sorted.size {
      ends_by(last, sorted[at].view, sorted[at].direction, sorted[at].level, sorted[at].start)
    }

    Unit { view, direction, level, start } = unit
    var stroke = Stroke { view, direction, level, start, end: start + 1 }
    if strokes.last() is some(last)
        and (last.view, last.direction, last.level, last.end) == (view, direction, level, start) {
      stroke.start = last.start
      _ = strokes.pop()
    }

    strokes.push(stroke)
  }

  strokes
}

// Returns none unless the points are different, and on the same grid line.
pub fn Stroke.between(view: View, a: Point, b: Point) -> Stroke? {
  claim (result is not none) == ((a.x == b.x) != (a.y == b.y))
  claim if result is some(stroke) {
    stroke.view == view and (stroke.ends() == (a, b) or stroke.ends() == (b, a))
  }

  if a.y == b.y and a.x != b.x {
    Stroke { view, direction: :horizontal, level: a.y, start: min(a.x, b.x), end: max(a.x, b.x) }
  } else if a.x == b.x and a.y != b.y {
    Stroke { view, direction: :vertical, level: a.x, start: min(a.y, b.y), end: max(a.y, b.y) }
  } else {
    none
  }
}

pub fn Stroke.ends(self) -> (Point, Point) {
  claim every unit: Unit {
    covers(self, unit) == (unit.view == @view and lies_between(unit, result.0, result.1))
  }

  match @direction {
    :horizontal => (Point { x: @start, y: @level }, Point { x: @end, y: @level })
    :vertical => (Point { x: @level, y: @start }, Point { x: @level, y: @end })
  }
}

pub spec fn lies_between(unit: Unit, from: Point, to: Point) -> Bool {
  match unit.direction {
    :horizontal => from.y == unit.level == to.y and from.x <= unit.start < to.x
    :vertical => from.x == unit.level == to.x and from.y <= unit.start < to.y
  }
}

pub Point is Shown {
  fn text(self) -> Text { "{@x},{@y}" }
}
