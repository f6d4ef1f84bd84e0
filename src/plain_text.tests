import ./marking
import ./pages
import ./solid_file

// It has a tunnel from front to back, and a step that's only visible from the left.
const arch = ".###\n\n.#.#\n\n####"

const arch_views = """
  Three views

  Layer 1 is the bottom. Each is seen from above, with its front edge lowest.

  Layer 1    Layer 2    Layer 3
  . # # #    . # . #    # # # #

    Top
  1 +---+---+---+---+
    |   :   :   :   |
  0 +---+---+---+---+
    0   1   2   3   4

    Front                  Right side
  3 +---------------+    3 +---+
    |               |      |   |
  2 +---+   +---+   |    2 + - +
        |   |   |   |      |   |
  1 .   |   +---+   |    1 + - +
        |           |      |   |
  0 .   +-----------+    0 +---+
    0   1   2   3   4      0   1

  Third-angle projection. Visible: --- and |. Hidden: - - and :.

  """

fn drawn(solid: Str, layout: Layout) -> Text {
  render(pages.answer_key(solid_file.parse(solid)), layout)
}

expect drawn(arch, :third_angle) == arch_views

test "in first angle, the right side is on the left and the top is below the front" {
  rows = drawn(arch, :first_angle).lines().map(row => "{row}")
  titles = rows.filter(row => row.contains("Front") or row.contains("Top"))
  expect titles == ["  Right side      Front", "                  Top"]
}

test "the top lines up with the front when only one has numbers of two digits" {
  text = drawn("#\n\n".repeat(10), :third_angle)
  expect text.contains("\n 1 +---+\n") and text.contains("\n10 +---+    10 +---+\n")
  expect text.lines().all(row => row.size <= page_width)
}

// Returns the corrections for a cube whose front view has these units too.
fn with_extra_units(units: [(Direction, Int, Int)]) -> Text {
  cube = solid_file.parse("#")
  var attempt = projection.project(cube)
  for (direction, level, start) in units {
    attempt.add(Unit { view: :front, direction, level, start }, :visible)
  }

  render(pages.corrections(cube, marking.mark(projection.project(cube), attempt, [])), :third_angle)
}

const grown_grids = """
     Front                       Right side
   4 .   .   .   .   .   .     4 .   .   .   .   .   .
                 X
   3 .   .   .   .   .   .     3 .   .   .   .   .   .

   2 .   .   .   .   .   .     2 .   .   .   .   .   .

   1 . X +---+   .   .   .     1 .   +---+   .   .   .
         |   |                       |   |
   0 .   +---+   .   .   .     0 .   +---+   .   .   .

  -1 .   .   .   .   .   .    -1 .   .   .   .   .   .
     -1  0   1   2   3   4       -1  0   1   2   3   4
  """

test "the grids grow to show a mistake that's off the student's grid" {
  expect with_extra_units([(:horizontal, 1, -1), (:vertical, 2, 3)]).contains(grown_grids)

  unit = (each(Direction.all), each(-10, -1, 0, 3, 4), each(-10, -1, 2, 3))
  expect with_extra_units([unit]).cut_text("  Top\n").1?.count("X") == 1
}
