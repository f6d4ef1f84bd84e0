// The result of marking one file, and the verdict and the scores that follow from it.
import ./drawing { Style, Unit, View }
import ./mistakes { Mistake }
import ./placement { Origins }

pub data Marks {
  right: Map<Unit, Style>,  // the units that were drawn correctly
  mistakes: Map<Unit, Mistake>,
  is_in_pieces: Bool = false,  // only a puzzle's answer can be
  origins: Origins = Origins {},
}

pub type Verdict = correct | not_yet | in_pieces

pub fn Marks.verdict(self) -> Verdict {
  if @is_in_pieces { return :in_pieces }
  if @mistakes.is_empty() { :correct } else { :not_yet }
}

pub data Score { right: Int, out_of: Int }

// Extra lines count against the student, so filling the grid doesn't pay.
pub fn Marks.score(self) -> Score {
  Score { right: @right.size, out_of: @right.size + @mistakes.size }
}

pub fn Marks.view_score(self, view: View) -> Score {
  right = @right.count((unit, _) => unit.view == view)
  Score { right, out_of: right + @mistakes.count((unit, _) => unit.view == view) }
}

// The correct drawing's dashed units that the student has dashed, out of all of them.
pub fn Marks.hidden_score(self) -> Score {
  right = @right.keys().count(unit => @right.get(unit) == :hidden)
  missed =
    @mistakes.keys().count(unit => @mistakes.get(unit) is some(:missing_hidden | :should_be_hidden))
  Score { right, out_of: right + missed }
}

pub proof fn views_add_up(marks: Marks) {
  claim marks.view_score(:front).right
      + marks.view_score(:top).right
      + marks.view_score(:side).right
    == marks.score().right
  claim marks.view_score(:front).out_of
      + marks.view_score(:top).out_of
      + marks.view_score(:side).out_of
    == marks.score().out_of
}
