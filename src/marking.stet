// Compares a student's lines with the right ones, a unit at a time. The three ways of marking come
// first, and then the promises about them that aren't among their own claims.
part proofs/marking

import ./drawing { Drawing, Style, Unit, View }
import ./edges { true_line }
import ./marks { Marks, Score }
import ./mistakes { Mistake, mistake }
import ./placement { find_origins, in_place, slide }
import ./projection { project }
import ./shape { is_one_piece }
import ./sliding {
  Offset, are_lines_moved, is_best, is_left_out, is_same_view, offset_to, style_after,
}
import ./solid { Solid }

pub spec fn marked_units(drawing: Drawing, given: [View]) -> [Unit] {
  opaque

  claim every unit: Unit {
    result.has(unit) == (drawing.style_at(unit) is not none and not given.has(unit.view))
  }

  claim result.all_distinct(unit => unit)

  drawing.styles.keys().filter(unit => not given.has(unit.view))
}

// The views that were `given` on the worksheet aren't marked.
pub fn mark(expected: Drawing, attempt: Drawing, given: [View]) -> Marks {
  claim every unit: Unit {
    result.mistakes.get(unit)
      == if given.has(unit.view) {
        none
      } else {
        mistake(expected.style_at(unit), attempt.style_at(unit))
      }
  }

  // Nobody is corrected for a right line, and no wrong line gets past.
  claim every unit: Unit {
    given.has(unit.view)
      or result.mistakes.has(unit) == (attempt.style_at(unit) != expected.style_at(unit))
  }

  claim every unit: Unit {
    result.right.get(unit)
      == if given.has(unit.view) or attempt.style_at(unit) != expected.style_at(unit) {
        none
      } else {
        expected.style_at(unit)
      }
  }

  // The score is the units that are right, out of the correct drawing's and the extra ones.
  claim result.score().right == marked_units(expected, given)
    .count(unit => attempt.style_at(unit) == expected.style_at(unit))

  claim result.score().out_of
    == marked_units(expected, given).size
      + marked_units(attempt, given).count(unit => expected.style_at(unit) is none)

  // Full marks are for the right lines, and for nothing else.
  claim (result.score().right == result.score().out_of) == every unit: Unit {
    given.has(unit.view) or attempt.style_at(unit) == expected.style_at(unit)
  }

  var in_either = Set.of(expected.styles.keys())
  in_either.extend(attempt.styles.keys())

  var right = Map<Unit, Style>(), mistakes = Map<Unit, Mistake>()
  units = in_either.keys()
  for at, unit in units {
    invariant every other: Unit {
      mistakes.get(other)
        == if units[..at].has(other) and not given.has(other.view) {
          mistake(expected.style_at(other), attempt.style_at(other))
        } else {
          none
        }
    }

    invariant every other: Unit {
      right.get(other)
        == if units[..at].has(other)
            and not given.has(other.view)
            and attempt.style_at(other) == expected.style_at(other) {
              expected.style_at(other)
            } else {
              none
            }
    }

    invariant right.size == units[..at].count(
      other => not given.has(other.view) and attempt.style_at(other) == expected.style_at(other)
    )
    invariant right.size + mistakes.size == units[..at].count(other => not given.has(other.view))

    if given.has(unit.view) { continue }
    style = expected.style_at(unit)
    match mistake(style, attempt.style_at(unit)) {
      some(kind) => mistakes[unit] = kind
      none => right[unit] = style else panic("a right unit is in both drawings")
    }
  }

  proof count_both_drawings(expected, attempt, given, units)
  Marks { right, mistakes }
}

// Marks each view as if it had been drawn in the right place.
pub fn mark_anywhere(expected: Drawing, attempt: Drawing, given: [View]) -> Marks {
  claim (result.verdict() == :correct)
    == every view: View { given.has(view) or is_same_view(expected, attempt, view) }

  // A mistake has the correct drawing's numbers, and is real from the origin that's reported.
  claim every unit: Unit {
    result.mistakes.get(unit)
      == if given.has(unit.view) {
        none
      } else {
        mistake(
          expected.style_at(unit),
          style_after(attempt, unit, offset_to(result.origins.get(unit.view))),
        )
      }
  }

  claim every unit: Unit {
    result.right.get(unit)
      == if given.has(unit.view) or result.mistakes.has(unit) {
        none
      } else {
        expected.style_at(unit)
      }
  }

  claim every view: View {
    if given.has(view) or is_left_out(attempt, view) {
      result.origins.get(view) == in_place
    } else {
      is_best(expected, attempt, view, offset_to(result.origins.get(view)))
    }
  }

  origins = find_origins(expected, attempt, given)
  slid = slide(attempt, origins)
  prove every view: View {
    given.has(view)
      or is_same_view(expected, attempt, view) == every unit: Unit {
        unit.view != view or slid.style_at(unit) == expected.style_at(unit)
      }
  } by {
    if not given.has(view) {
      sliding.right_exactly_if_same(expected, attempt, slid, view, offset_to(origins.get(view)))
    }
  }

  Marks { ..mark(expected, slid, given), origins }
}

// A puzzle may have several answers, so one is judged by its views and not by the teacher's cubes.
pub fn mark_answer(expected: Drawing, answer: Solid) -> Marks {
  claim (result.verdict() == :correct)
    == (is_one_piece(answer)
      and every unit: Unit { true_line(answer, unit) == expected.style_at(unit) })

  claim (result.verdict() == :in_pieces) == not is_one_piece(answer)
  claim every unit: Unit {
    result.mistakes.get(unit) == mistake(expected.style_at(unit), true_line(answer, unit))
  }

  Marks { ..mark(expected, project(answer), []), is_in_pieces: answer.loose_cube() is not none }
}

// A view that has exactly the right lines is corrected just where a unit is in the wrong style.
pub proof fn right_lines_get_only_corrections_of_style(
  expected: Drawing,
  attempt: Drawing,
  given: [View],
  move: Offset,
  unit: Unit,
) {
  require not given.has(unit.view), are_lines_moved(expected, attempt, unit.view, move)

  claim mark_anywhere(expected, attempt, given).mistakes.get(unit)
    == match (expected.style_at(unit), style_after(attempt, unit, move)) {
      (some(:visible), some(:hidden)) => Mistake.should_be_visible
      (some(:hidden), some(:visible)) => Mistake.should_be_hidden
      else => none
    }

  origin = mark_anywhere(expected, attempt, given).origins.get(unit.view)
  sliding.right_lines_are_found(expected, attempt, unit.view, move, offset_to(origin))
}

pub proof fn moving_views_changes_no_marks(
  expected: Drawing,
  before: Drawing,
  after: Drawing,
  given: [View],
) {
  require every view: View { given.has(view) or is_same_view(before, after, view) }

  claim {
    (one, other) = (mark_anywhere(expected, before, given), mark_anywhere(expected, after, given))
    one.mistakes == other.mistakes and one.right == other.right and one.score() == other.score()
  }

  (one, other) = (mark_anywhere(expected, before, given), mark_anywhere(expected, after, given))
  prove every unit: Unit { one.mistakes.get(unit) == other.mistakes.get(unit) } by {
    view = unit.view
    if not given.has(view) {
      sliding.best_origins_agree(
        expected,
        before,
        after,
        view,
        offset_to(one.origins.get(view)),
        offset_to(other.origins.get(view)),
      )
    }
  }

  same_units_same_score(one, other)
}

// A class's table can leave out a given view, and its rows still add up.
pub proof fn given_view_has_no_score(
  expected: Drawing,
  attempt: Drawing,
  given: [View],
  view: View,
) {
  require given.has(view)

  claim mark(expected, attempt, given).view_score(view) == Score { right: 0, out_of: 0 }
}

pub proof fn hidden_score_counts_dashes(expected: Drawing, attempt: Drawing, given: [View]) {
  claim {
    dashed = marked_units(expected, given).filter(unit => expected.style_at(unit) == :hidden)
    score = mark(expected, attempt, given).hidden_score()
    score.right == dashed.count(unit => attempt.style_at(unit) == :hidden)
      and score.out_of == dashed.size
  }

  marks = mark(expected, attempt, given)
  dashed = marked_units(expected, given).filter(unit => expected.style_at(unit) == :hidden)
  same_count(
    marks.right.keys(),
    unit => marks.right.get(unit) == :hidden,
    dashed,
    unit => attempt.style_at(unit) == :hidden,
  )
  same_count(
    marks.mistakes.keys(),
    unit => marks.mistakes.get(unit) is some(:missing_hidden | :should_be_hidden),
    dashed,
    unit => attempt.style_at(unit) != :hidden,
  )
  prove dashed.count(unit => attempt.style_at(unit) == :hidden)
      + dashed.count(unit => attempt.style_at(unit) != :hidden)
    == dashed.size
}
