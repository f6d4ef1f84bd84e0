// A drawing as text, which is how a student hands one in. Each line has a view, a style and the
// points to join, as in `front hidden 0,1 2,1 2,3`.
import ./drawing { Drawing, Point, Stroke, Style, View }
import ./input { Line }

// Every point has to be on the grid, which runs from 0 to `grid_size` both ways.
pub fn parse(text: Str, grid_size: Int) -> Drawing {
  var lines = List<(Stroke, Style)>()
  for line in input.lines(text) {
    if not line.content.is_empty() { lines.append(parse_line(line, grid_size)) }
  }

  Drawing.of(lines)
}

fn parse_line(line: Line, grid_size: Int) -> List<(Stroke, Style)> {
  words = line.content.lower_ascii().words().map(word => "{word}")
  if words.size < 4 {
    fail line.invalid(
      "expected a view, a style and two or more points, as in: front visible 0,0 2,0"
    )
  }

  view =
    View.from_name(words[0]) else fail line.invalid("expected front, top or side, not {words[0]}")
  style =
    Style.from_name(words[1]) else fail line.invalid("expected visible or hidden, not {words[1]}")
  points = words[2..].map(
    word => parse_point(word, grid_size) else fail line.invalid(
      "{word} isn't a point of the grid, which runs from 0,0 to {grid_size},{grid_size}"
    )
  )

  var strokes = List<(Stroke, Style)>()
  for at in 1..points.size {
    (from, to) = (points[at - 1], points[at])
    stroke = Stroke.between(view, from, to)
      else fail line.invalid("{from} to {to} isn't a horizontal or vertical line")
    strokes.push((stroke, style))
  }

  strokes
}

fn parse_point(word: Str, grid_size: Int) -> Point? {
  (before, after) = word.cut(',')
  x = try before.to_int()
  y = try (try after).to_int()
  if 0 <= x <= grid_size and 0 <= y <= grid_size { Point { x, y } } else { none }
}

pub fn format(drawing: Drawing) -> Text {
  // There's one row for each of the drawing's lines, and nothing else.
  claim result == drawing.lines().flat_map(line => row(line.0, line.1).bytes)

  var text = ""
  for (stroke, style) in drawing.lines() { text.add(row(stroke, style)) }
  text
}

fn row(stroke: Stroke, style: Style) -> Text {
  (from, to) = stroke.ends()
  "{stroke.view.name} {style.name} {from} {to}\n"
}
