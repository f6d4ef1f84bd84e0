import ./solid { Bounds }

fn refusal(text: Str) -> Text {
  _ = parse(text) catch e { return "{e.line_number else 0}: {e.reason}" }
  "accepted"
}

test "the first layer is the bottom, and the last row is the front" {
  solid = parse("#.\n##\n\n..\n.#\n")
  expect solid.bounds == Bounds { width: 2, depth: 2, height: 2 }
  expect solid.cubes == Set.of([
    Cube { x: 0, y: 1, z: 0 },
    Cube { x: 0, y: 0, z: 0 },
    Cube { x: 1, y: 0, z: 0 },
    Cube { x: 1, y: 0, z: 1 },
  ])
}

test "empty space around a solid, comments and extra blank lines change nothing" {
  padded = "\n...\n...\n\n\n.## // back\r\n// front\n...\n\n  .#.\n  ...\n\n"
  expect format(parse(padded)) == "##\n\n#.\n"
}

test "a mistake is refused with its line" {
  expect refusal("") == "0: there are no cubes"
  expect refusal("..\n..") == "0: there are no cubes"
  expect refusal("##\n#é") == "2: expected only # for a cube and . for a gap"
  expect refusal("##\n#") == "2: this row is 1 wide, but the first is 2"
  expect refusal("#\n#\n\n#") == "4: this layer has 1 row, but the first has 2"
}

test "cubes that only meet at an edge aren't one piece" {
  expect refusal(".#.\n..#")
    == "2: the cube in column 3 isn't joined face to face to the first cube"
  expect refusal("#\n\n.\n\n#")
    == "5: the cube in column 1 isn't joined face to face to the first cube"
  expect refusal("#.#\n\n###") == "accepted"
}

table Piece | text: Str {
  cube      | "#"
  gap       | "."
  row       | "\n"
  layer     | "\n\n"
  comment   | "//"
}

test "any text is refused, or is a solid that reads back the same" (pieces: List<Piece>) {
  solid = parse(pieces.map(piece => piece.text).join("")) catch _ { return }
  expect parse(format(solid)) == solid
}

test "a row that's moved over by a space isn't moved back" {
  expect refusal(" ##\n##")
    == "2: this row isn't indented like the first in its layer. Use . for a gap"
}

test "a layer is accepted exactly if its rows start in line, whatever follows them" {
  margins = List.filled_by(3, _ => each("", " ", "  ", "\t"))
  (below, after) = (each("", "##\n##\n##\n\n"), each("", " ", " // note"))
  text = below + margins.map(margin => "{margin}##{after}\n").join("")
  expect (refusal(text) == "accepted") == (margins[0] == margins[1] == margins[2])
}
