// A solid as text, which is how a teacher writes one and how a student answers a puzzle. Its layers
// go from the bottom up, with a blank line between them. Each is seen from above, so its last row
// is the front. `#` is a cube and `.` is a gap.
import ./input { Invalid, Line }
import ./shape { is_one_piece, is_tight }
import ./solid { Bounds, Cube, Solid }

type Layer = List<Line>
type Kind = row | comment | blank

fn kind(line: Line) -> Kind {
  if not line.content.is_empty() { :row } else if line.has_comment { :comment } else { :blank }
}

// Whether this line is a comment between two rows that have no blank line between them.
spec fn is_comment_in_layer(lines: [Line], at: Int) -> Bool {
  any above in 0..at {
    any below in at + 1..lines.size {
      kind(lines[above]) is :row
        and kind(lines[at]) is :comment
        and kind(lines[below]) is :row
        and every between in above..below { kind(lines[between]) is not :blank }
    }
  }
}

spec fn has_comment_in_layer(lines: [Line]) -> Bool {
  any at in 0..lines.size { is_comment_in_layer(lines, at) }
}

spec fn are_rows_indented_alike(lines: [Line]) -> Bool {
  every one in lines {
    every other in lines {
      if kind(one) is :row and kind(other) is :row { one.indent == other.indent }
    }
  }
}

// Reads a teacher's solid, which has to be in one piece. The empty space around it is dropped.
pub fn parse(text: Str) -> Solid {
  claim if succeeds { is_tight(result) and is_one_piece(result) }
  claim if succeeds { are_rows_indented_alike(input.lines(text)) }
  claim if succeeds { not has_comment_in_layer(input.lines(text)) }

  layers = read_layers(text)
  check_solid_layers(layers)
  cubes = cubes_in(layers)
  if cubes.is_empty() {
    fail Invalid { line_number: none, reason: "there are no cubes" }
  }

  solid = Solid.of(cubes)
  if solid.loose_cube() is some(loose) {
    // The solid has been moved, but its cubes are still in the same order.
    written = cubes[solid.cubes.position(loose) else panic("a loose cube is one of the solid's")]
    layer = layers[written.z]
    fail layer[layer.size - 1 - written.y].invalid(
      "the cube in column {written.x + 1} isn't joined face to face to the first cube"
    )
  }

  solid
}

// Reads a student's answer to a puzzle whose sheet has these bounds. Its cubes stay where they were
// put, and there may be loose ones, or none.
pub fn parse_answer(text: Str, bounds: Bounds) -> Solid {
  claim if succeeds { result.bounds == bounds }
  claim if succeeds { are_rows_indented_alike(input.lines(text)) }
  claim if succeeds { not has_comment_in_layer(input.lines(text)) }

  layers = read_layers(text)
  check_answer_layers(layers, bounds)
  var answer = Solid.empty(bounds)
  for cube in cubes_in(layers) { answer.add(cube) }
  answer
}

fn cubes_in(layers: [Layer]) -> List<Cube> {
  var cubes = List<Cube>()
  for z, layer in layers {
    for index, row in layer {
      for x, symbol in row.content.bytes {
        if symbol == '#' { cubes.push(Cube { x, y: layer.size - 1 - index, z }) }
      }
    }
  }

  cubes
}

fn read_layers(text: Str) -> List<Layer> {
  lines = input.lines(text)
  check_comments(lines)
  split_layers(lines)
}

// A comment's line between two rows may have been meant to start a new layer.
fn check_comments(lines: [Line]) {
  claim fails == has_comment_in_layer(lines)

  var last_row: Size? = none  // A blank line clears this.
  for at, line in lines {
    invariant if last_row is some(above) {
      above < at
        and kind(lines[above]) is :row
        and every later in above + 1..at { kind(lines[later]) is :comment }
    }

    invariant every above in 0..at {
      if kind(lines[above]) is :row
          and (every later in above..at { kind(lines[later]) is not :blank }) {
        last_row is not none
      }
    }

    match kind(line) {
      :row => {
        if last_row is some(above) and above + 1 < at {
          fail lines[above + 1].invalid(
            "this comment is between two rows. A blank line separates layers"
          )
        }

        last_row = at
      }
      :comment => {}
      :blank => last_row = none
    }
  }
}

fn split_layers(lines: [Line]) -> List<Layer> {
  claim every line in lines {
    if kind(line) is :row {
      any layer in result { layer.has(line) }
    }
  }

  var layers = List<Layer>(), layer = List<Line>()
  for line in lines {
    if kind(line) is :row {
      layer.push(line)
    } else if kind(line) is :blank and not layer.is_empty() {
      layers.push(replace(edit layer, []))
    }
  }

  if not layer.is_empty() { layers.push(layer) }
  layers
}

spec fn are_layers_indented_alike(layers: [Layer]) -> Bool {
  every layer in layers {
    every row in layer {
      not layers[0].is_empty() and row.indent == layers[0][0].indent
    }
  }
}

// A solid's layers all have the size of its first. Padding a short row or layer would mean guessing
// where its cubes were meant to be.
fn check_solid_layers(layers: [Layer]) {
  claim if succeeds { are_layers_indented_alike(layers) }

  first = layers.first() else return
  (width, depth) = (first[0].content.size, first.size)
  (first_width, first_depth) = ("the first is {width}", "the first has {depth}")
  for layer in layers {
    for row in layer {
      check_row(row, first[0])
      check_width(row, width, first_width)
    }

    check_depth(layer, depth, first_depth)
  }
}

// An answer has the size of the puzzle's sheet. Unlike a solid, it's refused for a bad symbol or
// indent even if an earlier row has the wrong size.
fn check_answer_layers(layers: [Layer], bounds: Bounds) {
  claim if succeeds { are_layers_indented_alike(layers) }

  for z, layer in layers {
    invariant are_layers_indented_alike(layers[..z])

    for row in layer { check_row(row, layers[0][0]) }
  }

  puzzle_size = "the puzzle has {size_in_words(bounds)}"
  for layer in layers {
    for row in layer { check_width(row, bounds.width, puzzle_size) }
    check_depth(layer, bounds.depth, puzzle_size)
  }

  if layers.size != bounds.height {
    found = layers.size.with_noun("layer", "layers")
    fail Invalid { line_number: none, reason: "this answer has {found}, but {puzzle_size}" }
  }
}

// Moving a row into line would mean guessing where its cubes were meant to be.
fn check_row(row: Line, first: Line) {
  claim if succeeds { row.indent == first.indent }

  if not row.content.bytes.all(symbol => symbol is '#' | '.') {
    fail row.invalid("expected only # for a cube and . for a gap")
  }

  if row.indent != first.indent {
    fail row.invalid("this row isn't indented like the file's first row. Use . for a gap")
  }
}

// `expected` says where the width comes from, as in "the first is 3".
fn check_width(row: Line, width: Int, expected: Str) {
  if row.content.size != width {
    fail row.invalid("this row is {row.content.size} wide, but {expected}")
  }
}

fn check_depth(layer: Layer, depth: Int, expected: Str) {
  if layer.size != depth {
    rows = layer.size.with_noun("row", "rows")
    fail layer[0].invalid("this layer has {rows}, but {expected}")
  }
}

fn size_in_words(bounds: Bounds) -> Text {
  layers = bounds.height.with_noun("layer", "layers")
  rows = bounds.depth.with_noun("row", "rows")
  columns = bounds.width.with_noun("column", "columns")
  "{layers}, {rows} and {columns}"
}

pub fn format(solid: Solid) -> Text {
  var text = ""
  for z in 0..solid.bounds.height {
    if z > 0 { text.push('\n') }
    for y in reverse 0..solid.bounds.depth {
      for x in 0..solid.bounds.width {
        text.push(if solid.has(Cube { x, y, z }) { '#' } else { '.' })
      }

      text.push('\n')
    }
  }

  text
}
