// These tests read a printed sheet back, as a student would, to cover the way from the proved
// drawings and marks to the page.
import ./drawing { Direction, Drawing, Style, Unit }
import ./line_file
import ./marking
import ./plain_text
import ./samples { random_attempt, random_solid }

fn printed(page: Sheet) -> Text { plain_text.render(page, :third_angle) }

// Returns what's printed on each unit of the views' grids, unless that's blank.
fn read_views(text: Str) -> Map<Unit, Text> {
  rows = text.lines()
  var symbols = Map<Unit, Text>()
  for (view, title) in [(View.front, "  Front"), (:top, "  Top"), (:side, "  Right side")] {
    heading = rows.find_where(row => row.contains(title)) else panic("each view has a title")
    left = rows[heading].cut_text(title).0.size + 2
    height = rows[heading + 1][left - 2..left - 1].to_int() else panic("the top line has a number")
    numbers = rows[heading + 2 * height + 2][left..].cut_text("    ").0
    for y in 0..=height {
      row = heading + 1 + 2 * (height - y)
      for x in 0..numbers.words().count() {
        if x + 1 < numbers.words().count() {
          symbols[Unit { view, direction: :horizontal, level: y, start: x }] =
            rows[row].pad_end(99)[left + 4 * x + 1..][..3]
        }

        if y > 0 {
          symbols[Unit { view, direction: :vertical, level: x, start: y - 1 }] =
            rows[row + 1].pad_end(99)[left + 4 * x..][..1]
        }
      }
    }
  }

  symbols.filter((_, symbol) => not symbol.is_blank())
}

// `letter` takes the place of the middle character.
fn symbol_for(direction: Direction, style: Style?, letter: Str?) -> Text {
  if direction == :vertical {
    return letter else (if style == :visible { "|" } else { ":" })
  }

  end = if style == :visible { "-" } else { " " }
  "{end}{letter else "-"}{end}"
}

fn symbols_for(views: Drawing) -> Map<Unit, Text> {
  Map.of_pairs(views.styles.map((unit, style) => (unit, symbol_for(unit.direction, style, none))))
}

test "every sheet's views read back as the solid's" (seed: u32, given: View) {
  solid = random_solid(seed)
  expected = symbols_for(project(solid))
  expect read_views(printed(answer_key(solid))) == expected
  expect read_views(printed(puzzle(solid))) == expected
  expect read_views(printed(worksheet(solid, [given])))
    == expected.filter((unit, _) => unit.view == given)
}

table correction_for(correct: Style?, drawn: Style?) -> (Str, Str) {
  none           | _    => ("X", "there's no edge here")
  some(:visible) | none => ("M", "a visible line is missing")
  some(:hidden)  | none => ("M", "a hidden line is missing")
  some(:visible) | _    => ("S", "this should be solid, as the edge is visible")
  some(:hidden)  | _    => ("S", "this should be dashed, as the edge is hidden")
}

// Returns the letter and the wording for each unit that the list of corrections covers.
fn read_corrections(text: Str) -> Map<Unit, Text> {
  var corrections = Map<Unit, Text>()
  for row in text.lines() {
    (place, wording) = row.cut_text(": ")
    [letter, view, from, "to", to] = place.words().list() else continue
    for unit, _ in line_file.parse("{view} visible {from} {to}", 9).styles {
      expect corrections.put(unit, "{letter} {wording else ""}") is none
    }
  }

  corrections
}

test "the corrections give the score, and list and mark just the wrong units" (
  seed: u32,
  slips: u32,
) {
  solid = random_solid(seed)
  (correct, attempt) = (project(solid), random_attempt(solid, slips))
  text = printed(corrections(solid, marking.mark(correct, attempt, [])))

  units = Set.of(correct.styles.keys() + attempt.styles.keys())
  var listed = Map<Unit, Text>(), marked = symbols_for(correct)
  for unit in units {
    if correct.style_at(unit) == attempt.style_at(unit) { continue }
    (letter, wording) = correction_for(correct.style_at(unit), attempt.style_at(unit))
    listed[unit] = "{letter} {wording}"
    marked[unit] = symbol_for(unit.direction, correct.style_at(unit), letter)
  }

  verdict = if attempt.styles == correct.styles { "Correct" } else { "Not yet correct" }
  expect text.lines()[2]
    == "{verdict}: {units.size - listed.size} of {units.size} units of line are right."
  expect read_corrections(text) == listed
  if not listed.is_empty() { expect read_views(text) == marked }
}
