// Compares a student's lines with the right ones, a unit at a time.
import ./drawing { Drawing, Segment, Stroke, Style, View }

pub table Mistake   | letter: Str | wording: Str {
  missing_visible   | "M"         | "a visible line is missing"
  missing_hidden    | "M"         | "a hidden line is missing"
  should_be_visible | "S"         | "this should be solid, as the edge is visible"
  should_be_hidden  | "S"         | "this should be dashed, as the edge is hidden"
  extra             | "X"         | "there's no edge here"
}

pub table mistake(expected: Style?, drawn: Style?) -> Mistake? {
  some(:visible) | none           => :missing_visible
  some(:hidden)  | none           => :missing_hidden
  some(:visible) | some(:hidden)  => :should_be_visible
  some(:hidden)  | some(:visible) => :should_be_hidden
  none           | some(_)        => :extra
  _              | _              => none
}

// `right` counts the units that were drawn correctly.
pub data Marks { right: Int, mistakes: Map<Segment, Mistake> }

// The views that were `given` on the worksheet aren't marked.
pub fn mark(expected: Drawing, attempt: Drawing, given: [View]) -> Marks {
  claim every segment: Segment {
    result.mistakes.get(segment)
      == if given.has(segment.view) {
        none
      } else {
        mistake(expected.style_at(segment), attempt.style_at(segment))
      }
  }

  // Nobody is corrected for a right line, and no wrong line gets past.
  claim every segment: Segment {
    given.has(segment.view)
      or result.mistakes.has(segment) == (attempt.style_at(segment) != expected.style_at(segment))
  }

  var segments = Set.of(expected.styles.keys())
  segments.extend(attempt.styles.keys())

  var right = 0, mistakes = Map<Segment, Mistake>()
  for segment in segments {
    if given.has(segment.view) { continue }
    match mistake(expected.style_at(segment), attempt.style_at(segment)) {
      some(kind) => mistakes[segment] = kind
      none => right += 1
    }
  }

  Marks { right, mistakes }
}

// Extra lines count against the student, so filling the grid doesn't pay.
pub fn Marks.total(self) -> Int { @right + @mistakes.size }

// Returns the mistakes view by view, joined into lines that are as long as they can be.
pub fn corrections(mistakes: Map<Segment, Mistake>) -> List<(Stroke, Mistake)> {
  var lines = List<(Stroke, Mistake)>()
  for kind in Mistake.all {
    segments = mistakes.keys().filter(segment => mistakes.get(segment) == kind)
    for stroke in drawing.join(segments) { lines.push((stroke, kind)) }
  }

  lines.sorted_by(((stroke, _)) => Int(stroke.view))
}
