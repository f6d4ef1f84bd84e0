import ./line_file
import ./projection { project }
import ./samples { random_attempt, random_solid, with_view_moved }

fn origin_of(expected: Str, attempt: Str) -> Text {
  "{find_origin(line_file.parse(expected, 9), line_file.parse(attempt, 9), :front)}"
}

const step = "front visible 0,0 2,0 2,1 1,1 1,2 0,2 0,0\n"

test "a stray line or a missing part doesn't move the rest of a view" {
  expect origin_of(step, with_view_moved(step, "front", 3, 2)) == "3,2"
  expect origin_of(step, with_view_moved(step, "front", 3, 2) + "front visible 2,2 3,2 3,0")
    == "3,2"
  expect origin_of(step, "front visible 1,0 2,0 2,1 1,1 1,2") == "0,0"
  expect origin_of(step, "front visible 0,0 1,0 1,1 0,1 0,2") == "-1,0"
}

test "a view in the wrong style is still found" {
  expect origin_of(
    step + "front hidden 1,0 1,1",
    with_view_moved(step, "front", 3, 2).replace("visible", "hidden"),
  ) == "3,2"
}

test "a tie goes to the view's own corner, and then to the leftmost and the lowest" {
  expect origin_of("front visible 0,0 1,0 1,1 0,1 0,0", "front visible 4,5 5,5") == "4,5"
  expect origin_of("front visible 0,0 1,0", "front visible 4,5 4,6") == "4,5"
  expect origin_of("front visible 0,0 1,0", "front visible 4,6 5,6\nfront visible 5,5 6,5") == "4,6"
}

test "a view that's left out stays in place" {
  expect origin_of(step, "top visible 4,5 5,5") == "0,0"
}

test "the origin has the most units on the lines, then the most in style, and then is the nearest" (
  seed: u32,
  slips: u32,
  view: View,
) {
  solid = random_solid(seed)
  correct = project(solid)
  attempt = each(random_attempt(solid, slips), project(random_solid(slips))).only([view])
  corner = bottom_left(attempt, view) else in_place
  var ranks = List<(Int, Int, Int, Int, Int)>()
  for x in -4..=6 {
    for y in -4..=6 {
      origin = Point { x, y }
      slid = slide(attempt, Origins { front: origin, top: origin, side: origin }).styles
      on_lines = slid.count((unit, _) => correct.styles.has(unit))
      in_style = slid.count((unit, style) => correct.style_at(unit) == style)
      ranks.push((-on_lines, -in_style, (x - corner.x).abs() + (y - corner.y).abs(), x, y))
    }
  }

  expect ranks.min().map(best => Point { x: best.3, y: best.4 })
    == find_origin(correct, attempt, view)
}
