import ./pages
import ./solid_file

// It has a tunnel from front to back, and a step that's only visible from the left.
const arch = ".###\n\n.#.#\n\n####"

const arch_views = """
  Three views

  Layer 1 is the bottom. Each is seen from above, with its front edge lowest.

  Layer 1    Layer 2    Layer 3
  . # # #    . # . #    # # # #

    Top
  1 +---+---+---+---+
    |   :   :   :   |
  0 +---+---+---+---+
    0   1   2   3   4

    Front                  Right side
  3 +---------------+    3 +---+
    |               |      |   |
  2 +---+   +---+   |    2 + - +
        |   |   |   |      |   |
  1 .   |   +---+   |    1 + - +
        |           |      |   |
  0 .   +-----------+    0 +---+
    0   1   2   3   4      0   1

  Third-angle projection. Visible: --- and |. Hidden: - - and :.

  """

fn drawn(solid: Str, layout: Layout) -> Text {
  render(pages.answer_key(solid_file.parse(solid)), layout)
}

expect drawn(arch, :third_angle) == arch_views

test "in first angle, the right side is on the left and the top is below the front" {
  rows = drawn(arch, :first_angle).lines().map(row => "{row}")
  titles = rows.filter(row => row.contains("Front") or row.contains("Top"))
  expect titles == ["  Right side      Front", "                  Top"]
}

test "the top lines up with the front when only one has numbers of two digits" {
  text = drawn("#\n\n".repeat(10), :third_angle)
  expect text.contains("\n 1 +---+\n") and text.contains("\n10 +---+    10 +---+\n")
  expect text.lines().all(row => row.size <= page_width)
}
