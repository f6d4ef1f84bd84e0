// Renders a sheet for a terminal, in ASCII.
import ./drawing { Direction, Style, Unit, View }
import ./projection
import ./sheet { Layout, Place, Sheet, SolidFigure, ViewsFigure }
import ./solid { Cube }

// The rows of a piece of the page, from the top.
type Panel = List<Text>

const page_width = 80
const gutter = 4

pub fn render(page: Sheet, layout: Layout) -> Text {
  var text = "{page.title}\n"
  for block in page.blocks {
    rows: Panel = match block {
      :paragraph(words) => words.lines().map(line => "{line}")
      :solid(figure) => layers(figure)
      :views(figure) => views(figure, layout)
    }

    text.push('\n')
    for row in rows { text.add("{row.trim_end()}\n") }
  }

  text
}

fn width_of(panel: Panel) -> Int { panel.map(row => row.size).max() else 0 }

// Lays out panels in rows of `columns`, with a blank line between the rows.
fn tile(panels: [Panel], columns: Int) -> Panel {
  var widths = List.filled(columns, 0)
  for at, panel in panels {
    widths[at % columns] = max(widths[at % columns], width_of(panel))
  }

  var rows = List<Text>()
  for group in panels.chunks(columns) {
    if not rows.is_empty() { rows.push("") }
    for index in 0..(group.map(panel => panel.size).max() else 0) {
      var row = ""
      for column, panel in group {
        row.add((panel.get(index) else "").pad_end(widths[column] + gutter))
      }

      rows.push(row)
    }
  }

  rows
}

table place_symbol(place: Place) -> Str {
  :cube    => "#"
  :gap     => "."
  :added   => "+"
  :removed => "-"
}

fn layers(figure: SolidFigure) -> Panel {
  bounds = figure.solid.bounds
  var panels = List<Panel>()
  for z in 0..bounds.height {
    var panel: Panel = [sheet.layer_title(z)]
    for y in reverse 0..bounds.depth {
      panel.push(
        List.filled_by(bounds.width, x => place_symbol(figure.place(Cube { x, y, z }))).join(" ")
      )
    }

    panels.push(panel)
  }

  widest = panels.map(panel => width_of(panel)).max() else panic("a solid has a layer")
  tile(panels, max(page_width / (widest + gutter), 1))
}

fn views(figure: ViewsFigure, layout: Layout) -> Panel {
  var panels = List<Panel>()
  for row in layout.rows() {
    for slot in row {
      panels.push(if slot is some(view) { view_panel(figure, view) } else { [] })
    }
  }

  tile(panels, 2) + ["", "{layout.caption}. Visible: --- and |. Hidden: - - and :."]
}

// A unit is four characters wide and two high, which looks about square.
fn view_panel(figure: ViewsFigure, view: View) -> Panel {
  extent = projection.extent(figure.grid, view)

  // This is the same for every view, so that the top lines up with the front.
  margin = max("{max(figure.grid.height, figure.grid.depth)}".size, "{figure.lowest}".size) + 1
  var panel: Panel = [" ".repeat(margin) + sheet.view_title(view)]
  for y in reverse figure.lowest..=extent.up {
    var on_line = "{y} ".pad_start(margin), below = " ".repeat(margin)
    for x in figure.lowest..=extent.across {
      on_line.add(point_symbol(figure, view, x, y))
      on_line.add(unit_symbol(figure, Unit { view, direction: :horizontal, level: y, start: x }))

      below.add(unit_symbol(figure, Unit { view, direction: :vertical, level: x, start: y - 1 }))

      below.add("   ")
    }

    panel.push(on_line.trim_end())
    if y > figure.lowest { panel.push(below.trim_end()) }
  }

  var numbers = ""
  for x in figure.lowest..=extent.across { numbers.add("{x}".pad_end(4)) }
  panel + [" ".repeat(margin) + numbers.trim_end()]
}

table line_symbol(direction: Direction, style: Style?) -> Str {
  :horizontal | some(:visible) => "---"
  :horizontal | some(:hidden)  => " - "
  :horizontal | none           => "   "
  :vertical   | some(:visible) => "|"
  :vertical   | some(:hidden)  => ":"
  :vertical   | none           => " "
}

fn unit_symbol(figure: ViewsFigure, unit: Unit) -> Text {
  line = line_symbol(unit.direction, figure.drawing.style_at(unit))
  mistake = figure.mistakes.get(unit) else return line
  middle = line.size / 2
  "{line[..middle]}{mistake.letter}{line[middle + 1..]}"
}

fn point_symbol(figure: ViewsFigure, view: View, x: Int, y: Int) -> Str {
  sideways = [x - 1, x].filter_map(start => figure.drawing.style_at(Unit {
    view,
    direction: :horizontal,
    level: y,
    start,
  }))

  upright = [y - 1, y].filter_map(start => figure.drawing.style_at(Unit {
    view,
    direction: :vertical,
    level: x,
    start,
  }))

  if upright.is_empty() {
    return if sideways.is_empty() { "." } else { "-" }
  }

  if not sideways.is_empty() { return "+" }
  if upright.has(:visible) { "|" } else { ":" }
}
