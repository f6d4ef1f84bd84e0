// A solid as text: its layers from the bottom up, with a blank line between them. Each is seen from
// above, so its last row is the front. `#` is a cube and `.` is a gap.
import ./input { Invalid, Line }
import ./shape { is_one_piece, is_tight }
import ./solid { Cube, Solid }

type Layer = List<Line>
type Kind = row | comment | blank

fn kind(line: Line) -> Kind {
  if not line.content.is_empty() { :row } else if line.has_comment { :comment } else { :blank }
}

pub fn parse(text: Str) -> Solid {
  claim if succeeds { is_tight(result) and is_one_piece(result) }

  lines = input.lines(text)
  check_comments(lines)
  layers = split_layers(lines)
  var cubes = List<Cube>()
  for z, layer in layers {
    check_shape(layer, layers[0])
    for index, row in layer {
      for x, symbol in row.content.bytes {
        if symbol == '#' { cubes.push(Cube { x, y: layer.size - 1 - index, z }) }
      }
    }
  }

  if cubes.is_empty() {
    fail Invalid { line_number: none, reason: "there are no cubes" }
  }

  solid = Solid.of(cubes)
  if solid.loose_cube() is some(loose) {
    // The solid has been moved, but its cubes are still in the same order.
    written = cubes[solid.cubes.position(loose) else panic("a loose cube is one of the solid's")]
    layer = layers[written.z]
    fail layer[layer.size - 1 - written.y].invalid(
      "the cube in column {written.x + 1} isn't joined face to face to the first cube"
    )
  }

  solid
}

// A comment's line between two rows may have been meant to start a new layer.
fn check_comments(lines: [Line]) {
  var last_row: Size? = none  // A blank line clears this.
  for at, line in lines {
    match kind(line) {
      :row => {
        if last_row is some(above) and above + 1 < at {
          fail lines[above + 1].invalid(
            "this comment is between two rows. A blank line separates layers"
          )
        }

        last_row = at
      }
      :comment => {}
      :blank => last_row = none
    }
  }
}

fn split_layers(lines: [Line]) -> List<Layer> {
  var layers = List<Layer>(), layer = List<Line>()
  for line in lines {
    if kind(line) is :row {
      layer.push(line)
    } else if kind(line) is :blank and not layer.is_empty() {
      layers.push(replace(edit layer, []))
    }
  }

  if not layer.is_empty() { layers.push(layer) }
  layers
}

// Padding a short row or layer, or moving a row into line, would mean guessing where its cubes were
// meant to be.
fn check_shape(layer: Layer, first: Layer) {
  width = first[0].content.size
  for row in layer {
    if not row.content.bytes.all(symbol => symbol is '#' | '.') {
      fail row.invalid("expected only # for a cube and . for a gap")
    }

    if row.indent != first[0].indent {
      fail row.invalid("this row isn't indented like the file's first row. Use . for a gap")
    }

    if row.content.size != width {
      fail row.invalid("this row is {row.content.size} wide, but the first is {width}")
    }
  }

  if layer.size != first.size {
    rows = layer.size.with_noun("row", "rows")
    fail layer[0].invalid("this layer has {rows}, but the first has {first.size}")
  }
}

pub fn format(solid: Solid) -> Text {
  var text = ""
  for z in 0..solid.bounds.height {
    if z > 0 { text.push('\n') }
    for y in reverse 0..solid.bounds.depth {
      for x in 0..solid.bounds.width {
        text.push(if solid.has(Cube { x, y, z }) { '#' } else { '.' })
      }

      text.push('\n')
    }
  }

  text
}
