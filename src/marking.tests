import random
import ./line_file
import ./mistakes { corrections }
import ./projection { project }
import ./samples { random_attempt, random_solid, with_view_moved }

fn marked(expected: Str, attempt: Str, given: [View] = []) -> Marks {
  mark(line_file.parse(expected, 9), line_file.parse(attempt, 9), given)
}

fn listed(marks: Marks) -> List<Text> {
  corrections(marks.mistakes)
    .map(((stroke, kind)) => "{stroke.view.name} {stroke.ends().0} {stroke.ends().1} {kind.name}")
}

test "each kind of mistake is named, for just the part that's wrong" {
  result = marked(
    "front visible 0,0 5,0\ntop hidden 1,0 1,4",
    "top visible 1,0 1,2\ntop hidden 1,2 1,3\nfront hidden 0,0 1,0\nfront visible 3,0 7,0",
  )

  expect listed(result) == [
    "front 1,0 3,0 missing_visible",
    "front 0,0 1,0 should_be_visible",
    "front 5,0 7,0 extra",
    "top 1,3 1,4 missing_hidden",
    "top 1,0 1,2 should_be_hidden",
  ]
  expect result.score() == Score { right: 3, out_of: 11 }
}

test "a line in the wrong view earns nothing" {
  expect listed(marked("front visible 0,0 1,0", "side visible 0,0 1,0"))
    == ["front 0,0 1,0 missing_visible", "side 0,0 1,0 extra"]
}

test "a given view neither earns nor loses marks" {
  result = marked(
    "front visible 0,0 3,0\ntop visible 0,0 2,0",
    "front visible 2,0 9,0\ntop visible 0,0 2,0",
    [:front],
  )
  expect result.score() == Score { right: 2, out_of: 2 }
}

test "the score counts the units that are right, out of those in either drawing" (
  one: u32,
  other: u32,
) {
  (expected, attempt) = (project(random_solid(one)), project(random_solid(other)))
  result = mark(expected, attempt, [])
  expect result.score().right
    == expected.styles.count((unit, style) => attempt.styles.get(unit) == style)
  expect result.score().out_of
    == expected.styles.size + attempt.styles.count((unit, _) => not expected.styles.has(unit))
  expect corrections(result.mistakes).sum(((stroke, _)) => stroke.end - stroke.start)
    == result.mistakes.size
}

test "a view's score is what it would get if the other two were given" (
  one: u32,
  other: u32,
  view: View,
) {
  (expected, attempt) = (project(random_solid(one)), project(random_solid(other)))
  expect mark(expected, attempt, []).view_score(view)
    == mark(expected, attempt, View.all.filter(given => given != view)).score()
}

test "the hidden score is for dashing the correct drawing's dashed units, in the marked views" {
  result = marked(
    "front hidden 0,0 6,0\nfront visible 0,1 1,1\ntop hidden 0,0 2,0",
    """
      front hidden 0,0 3,0    // right
      front visible 2,0 4,0   // solid, even where it's dashed too
      front hidden 0,1 5,1    // where the edge is visible, and where there's none
      top hidden 0,0 1,0      // in the given view
      """,
    [:top],
  )
  expect result.hidden_score() == Score { right: 2, out_of: 6 }
}

fn moved_at_random(attempt: Drawing, seed: u32) -> Drawing {
  var rng = random.new(seed), text = line_file.format(attempt)
  for view in View.all {
    text = with_view_moved(text, view.name, rng.below(4), rng.below(4))
  }

  line_file.parse(text, 9)
}

test "moving the views changes neither the score nor the corrections, anywhere" (
  seed: u32,
  slips: u32,
  moves: u32,
) {
  solid = random_solid(seed)

  // Another solid's views often fit equally well in several places.
  attempt = each(random_attempt(solid, slips), project(random_solid(slips)))
  before = mark_anywhere(project(solid), attempt, [])
  after = mark_anywhere(project(solid), moved_at_random(attempt, moves), [])
  expect (after.score(), listed(after)) == (before.score(), listed(before))

  // Sliding never leaves more units extra.
  expect after.score().out_of <= mark(project(solid), attempt, []).score().out_of
}

test "the right views are correct anywhere, and another solid's aren't" (
  one: u32,
  other: u32,
  moves: u32,
) {
  (expected, attempt) = (project(random_solid(one)), project(random_solid(each(one, other))))
  expect (mark_anywhere(expected, moved_at_random(attempt, moves), []).verdict() == :correct)
    == (attempt.styles == expected.styles)
}

test "the right lines, in any styles and anywhere, are marked as they would be in place" (
  seed: u32,
  moves: u32,
) {
  expected = project(random_solid(seed))
  swap_rate = each(0.5, 0.9, 1.0)
  var rng = random.new(moves), attempt = Drawing.new()
  for unit, style in expected.styles {
    attempt.add(unit, if (style == :visible) == rng.chance(swap_rate) { :hidden } else { :visible })
  }

  expect listed(mark_anywhere(expected, moved_at_random(attempt, moves), []))
    == listed(mark(expected, attempt, []))
}
