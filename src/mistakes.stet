// The ways in which a unit of line can be wrong, and the corrections that a student is given.
import ./drawing { Stroke, Style, Unit, are_whole, is_listed }

pub table Mistake   | letter: Str | wording: Str {
  missing_visible   | "M"         | "a visible line is missing"
  missing_hidden    | "M"         | "a hidden line is missing"
  should_be_visible | "S"         | "this should be solid, as the edge is visible"
  should_be_hidden  | "S"         | "this should be dashed, as the edge is hidden"
  extra             | "X"         | "there's no edge here"
}

pub fn Mistake.describe(self, stroke: Stroke) -> Text {
  (from, to) = stroke.ends()
  "{@letter}  {stroke.view.name} {from} to {to}: {@wording}"
}

pub table mistake(expected: Style?, drawn: Style?) -> Mistake? {
  some(:visible) | none           => :missing_visible
  some(:hidden)  | none           => :missing_hidden
  some(:visible) | some(:hidden)  => :should_be_visible
  some(:hidden)  | some(:visible) => :should_be_hidden
  none           | some(_)        => :extra
  _              | _              => none
}

// Returns the mistakes view by view, joined into lines that are as long as they can be.
pub fn corrections(mistakes: Map<Unit, Mistake>) -> List<(Stroke, Mistake)> {
  claim every unit: Unit {
    every kind: Mistake {
      is_listed(result, unit, kind) == (mistakes.get(unit) == kind)
    }
  }

  // No unit is listed twice, and no correction is cut in two.
  claim are_whole(result)

  var lines = List<(Stroke, Mistake)>()
  for at, kind in Mistake.all {
    invariant every unit: Unit {
      every other: Mistake {
        is_listed(lines, unit, other) == (Int(other) < at and mistakes.get(unit) == other)
      }
    }

    invariant every line in lines { Int(line.1) < at }

    units = mistakes.keys().filter(unit => mistakes.get(unit) == kind)
    lines.append(drawing.join(units).map(stroke => (stroke, kind)))
  }

  lines.sorted_by(((stroke, _)) => Int(stroke.view))
}
