import random
import ./projection { project }
import ./samples { random_solid }

fn tidied(text: Str) -> Text { format(parse(text, 5)) }

fn refusal(text: Str) -> Text {
  _ = parse(text, 5) catch e { return "{e.line_number else 0}: {e.reason}" }
  "accepted"
}

test "parts that meet or overlap are one line, but not across a gap" {
  expect tidied("top hidden 3,1 2,1\n\nTop Hidden 0,1 1,1 2,1 1,1 // twice")
    == "top hidden 0,1 3,1\n"
  expect tidied("top hidden 0,0 0,1\ntop hidden 0,2 0,5")
    == "top hidden 0,0 0,1\ntop hidden 0,2 0,5\n"
}

test "a visible line overrides a hidden one, whichever is drawn first" {
  expected = "side visible 1,0 2,0\nside hidden 0,0 1,0\nside hidden 2,0 3,0\n"
  expect tidied("side hidden 0,0 3,0\nside visible 1,0 2,0") == expected
  expect tidied("side visible 1,0 2,0\nside hidden 0,0 3,0") == expected
}

test "a line that can't be drawn is refused" {
  expect refusal("\nfront visible 0,0")
    == "2: expected a view, a style and two or more points, as in: front visible 0,0 2,0"
  expect refusal("back visible 0,0 1,0") == "1: expected front, top or side, not back"
  expect refusal("top dotted 0,0 1,0") == "1: expected visible or hidden, not dotted"
  expect refusal("top hidden 0,0 1,1") == "1: 0,0 to 1,1 isn't a horizontal or vertical line"
  expect refusal("top hidden 1,1 1,1") == "1: 1,1 to 1,1 isn't a horizontal or vertical line"

  point = each("6,0", "0,6", "-1,0", "0.5,0", "1", "1,", "1,0,0", "99999999999999999999,0")
  expect refusal("top hidden 0,0 {point}")
    == "1: {point} isn't a point of the grid, which runs from 0,0 to 5,5"
}

test "a drawing reads back the same, whole or cut up and shuffled" (seed: u32) {
  views = project(random_solid(seed))
  expect parse(format(views), 4).styles == views.styles

  var rng = random.new(seed), parts = List<Text>()
  for view in View.all {
    for style in Style.all {
      for whole in views.strokes(view, style) {
        var start = whole.start
        while start < whole.end {
          end = rng.between(start + 1, whole.end)
          (from, to) = Stroke { ..whole, start: rng.between(whole.start, start), end }.ends()
          points = if rng.chance(0.5) { "{from} {to}" } else { "{to} {from}" }
          parts.push("{view.name} {style.name} {points}")
          start = end
        }
      }
    }
  }

  rng.shuffle(edit parts)
  expect parse(parts.join("\n"), 4).styles == views.styles
}
