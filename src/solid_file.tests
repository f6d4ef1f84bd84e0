import ./samples { numbered_solid }

fn refusal(text: Str) -> Text {
  _ = parse(text) catch e { return "{e.line_number else 0}: {e.reason}" }
  "accepted"
}

test "the first layer is the bottom, and the last row is the front" {
  solid = parse("#.\n##\n\n..\n.#\n")
  expect solid.bounds == Bounds { width: 2, depth: 2, height: 2 }
  expect solid.cubes == Set.of([
    Cube { x: 0, y: 1, z: 0 },
    Cube { x: 0, y: 0, z: 0 },
    Cube { x: 1, y: 0, z: 0 },
    Cube { x: 1, y: 0, z: 1 },
  ])
}

test "empty space around a solid, comments and extra blank lines change nothing" {
  padded = "\n  ...\n  ...\n\n\n  .## // back\r\n  ...\n// front\n\n  .#.\n  ...\n\n"
  expect format(parse(padded)) == "##\n\n#.\n"
}

test "a mistake is refused with its line" {
  expect refusal("") == "0: there are no cubes"
  expect refusal("..\n..") == "0: there are no cubes"
  expect refusal("##\n#é") == "2: expected only # for a cube and . for a gap"
  expect refusal("##\n#") == "2: this row is 1 wide, but the first is 2"
  expect refusal("#\n#\n\n#") == "4: this layer has 1 row, but the first has 2"
}

test "cubes that only meet at an edge aren't one piece" {
  expect refusal(".#.\n..#")
    == "2: the cube in column 3 isn't joined face to face to the first cube"
  expect refusal("#\n\n.\n\n#")
    == "5: the cube in column 1 isn't joined face to face to the first cube"
  expect refusal("#.#\n\n###") == "accepted"
}

table Piece | text: Str {
  cube      | "#"
  gap       | "."
  row       | "\n"
  layer     | "\n\n"
  comment   | "//"
}

test "any text is refused, or is a solid that reads back the same" (pieces: List<Piece>) {
  solid = parse(pieces.map(piece => piece.text).join("")) catch _ { return }
  expect parse(format(solid)) == solid
}

test "a row that's moved over by a space isn't moved back" {
  expect refusal(" ##\n##")
    == "2: this row isn't indented like the file's first row. Use . for a gap"
}

test "a layer is accepted exactly if its rows start in line, whatever follows them" {
  margins = List.filled_by(3, _ => each("", " ", "  ", "\t"))
  (below, after) = (each("", "##\n##\n##\n\n"), each("", " ", " // note"))
  text = below + margins.map(margin => "{margin}##{after}\n").join("")
  first = if below.is_empty() { margins[0] } else { "" }
  expect (refusal(text) == "accepted") == margins.all(margin => margin == first)
}

const comment_line = " // note"

// Returns the lines of a file of up to six. A test that calls it tries every such file.
fn each_short_file() -> List<Str> {
  List.filled_by(each(1..=6), _ => each("#", "# // note", " ", comment_line))
}

fn solid_in(lines: [Str]) -> Solid? {
  parse(lines.join("\n")) catch _ { return none }
}

test "a solid is the same whether or not its writer took a comment's line to separate layers" {
  lines = each_short_file()
  if_nothing = solid_in(lines.filter(line => line != comment_line))
  if_blank = solid_in(lines.map(line => if line == comment_line { "" } else { line }))
  expect solid_in(lines) == if if_nothing == if_blank { if_blank } else { none }
}

test "the comment that's named is the first between two rows" {
  lines = each_short_file()
  for at in 0..lines.size {
    above = lines[..at].last_where(line => line != comment_line) else ""
    below = lines[at..].first_where(line => line != comment_line) else ""
    if lines[at] == comment_line and above.starts_with("#") and below.starts_with("#") {
      expect refusal(lines.join("\n"))
        == "{at + 1}: this comment is between two rows. A blank line separates layers"
      return
    }
  }
}

test "rows are read as they stand, or the first that's out of line is named" {
  margins = List.filled_by(4, _ => each("", " ", "\t", " \t"))
  other = each("", " ", "\t\t")  // This is the indent of the lines that aren't rows.
  text = "{other}// bottom\n{margins[0]}##\n{margins[1]}#.\n{other}\n"
    + "{other}// top\n{margins[2]}.#\n{margins[3]}..\n"
  if margins.find_where(margin => margin != margins[0]) is some(at) {
    line = [2, 3, 6, 7][at]
    expect refusal(text).starts_with("{line}: this row isn't indented")
  } else {
    expect format(parse(text)) == "##\n#.\n\n.#\n..\n"
  }
}

fn answer_refusal(text: Str, bounds: Bounds) -> Text {
  _ = parse_answer(text, bounds) catch e { return "{e.line_number else 0}: {e.reason}" }
  "accepted"
}

test "an answer's cubes stay where they were put, even if they're loose or there are none" {
  bounds = Bounds { width: 3, depth: 2, height: 2 }
  expect parse_answer("...\n...\n\n..#\n...\n", bounds).cubes == Set.of([Cube { x: 2, y: 1, z: 1 }])
  for number in 0..1 << 12 {
    answer = numbered_solid(bounds, number)
    expect parse_answer(format(answer), bounds) == answer
  }
}

test "an answer of any other size is refused with the puzzle's" {
  bounds = Bounds { width: 4, depth: 3, height: 2 }
  written = Bounds { width: each(1..=5), depth: each(1..=5), height: each(0..=5) }
  message = answer_refusal(format(Solid.empty(written)), bounds)
  if written == bounds {
    expect message == "accepted"
  } else {
    expect message.ends_with(", but the puzzle has 2 layers, 3 rows and 4 columns")
  }
}

test "the part of an answer that has the wrong size is named" {
  step = Bounds { width: 2, depth: 1, height: 2 }
  size = "but the puzzle has 2 layers, 1 row and 2 columns"
  expect answer_refusal("##\n\n#", step) == "3: this row is 1 wide, {size}"
  expect answer_refusal("###\n\n#.", step) == "1: this row is 3 wide, {size}"
  expect answer_refusal("##\n\n#.\n..", step) == "3: this layer has 2 rows, {size}"
  expect answer_refusal("##", step) == "0: this answer has 1 layer, {size}"
  expect answer_refusal("// blank", step) == "0: this answer has 0 layers, {size}"
}

test "of two faults, a solid is refused for the first, and an answer for its size last" {
  step = Bounds { width: 2, depth: 1, height: 2 }
  (row, reason) = each(
    ("#x", "expected only # for a cube and . for a gap"),
    (" #.", "this row isn't indented like the file's first row. Use . for a gap"),
  )
  expect refusal("##\n\n#\n{row}") == "3: this row is 1 wide, but the first is 2"
  expect answer_refusal("##\n\n#\n{row}", step) == "4: {reason}"
  expect refusal("##\n\n##\n##\n\n{row}") == "3: this layer has 2 rows, but the first has 1"
  expect answer_refusal("##\n\n##\n##\n\n{row}", step) == "6: {reason}"

  // A row or a layer is only measured once it has been read to its end.
  expect refusal("##\n\n##\n{row}#") == "4: {reason}"
}

test "an answer has a solid file's limits on symbols, comments and indents" {
  step = Bounds { width: 2, depth: 1, height: 2 }
  for text in ["##\n\n#é", "##\n// top\n#.", "##\n\n #.", "## // bottom\r\r#."] {
    expect answer_refusal(text, step) == refusal(text) and refusal(text) != "accepted"
  }

  expect answer_refusal("// Ann\r\n ## // bottom\r\n\r\n// top\r\n #.\r\n", step) == "accepted"
}
