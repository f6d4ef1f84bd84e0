import random
import ./drawing { Direction, Drawing, View }
import ./line_file
import ./marking
import ./samples { with_slips }

fn found(expected: Str, attempts: [Str]) -> List<Text> {
  views = line_file.parse(expected, 9)
  find(attempts.map(attempt => marking.mark(views, line_file.parse(attempt, 9), [])))
    .map(line => "{line.students} {line.stroke.ends().0} {line.stroke.ends().1} {line.kind.name}")
}

test "units don't join if as many students made the mistake, but not the same ones" {
  expect found("", ["top visible 0,0 4,0", "top visible 0,0 2,0", "top hidden 2,0 5,0"])
    == ["[0, 1] 0,0 2,0 extra", "[0, 2] 2,0 4,0 extra"]
}

test "different mistakes in one place aren't a common one" {
  expect found("top hidden 0,0 1,0", ["", "top visible 0,0 1,0"]) == []
  expect found("top hidden 0,0 1,0", [""]) == []
  expect found("top hidden 0,0 1,0", []) == []
}

const grid = 3

// The model walks along every line of the grid, in the order that ties are listed. It lengthens a
// common mistake for as long as the very same students have it.
fn slow_find(class: [Marks]) -> List<CommonMistake> {
  var lines = List<CommonMistake>()
  for view in View.all {
    for kind in Mistake.all {
      for direction in Direction.all {
        for level in 0..=grid {
          var previous = List<Int>()
          for start in 0..grid {
            unit = Unit { view, direction, level, start }
            students = List
              .filled_by(class.size, at => Int(at))
              .filter(at => class[at].mistakes.get(unit) == kind)
            if students.size >= 2 and students == previous {
              lines[lines.size - 1].stroke.end += 1
            } else if students.size >= 2 {
              stroke = Stroke { view, direction, level, start, end: start + 1 }
              lines.push(CommonMistake { stroke, kind, students })
            }

            previous = students
          }
        }
      }
    }
  }

  lines.sorted_by(line => -line.students.size)
}

test "matches a slow model, on classes whose students copy from each other" (seed: u32) {
  var rng = random.new(seed)
  views = with_slips(Drawing.new(), grid, 0.8, edit rng)
  copied = with_slips(views, grid, 0.7, edit rng)
  var class = List<Marks>()
  for _ in 0..rng.below(7) {
    class.push(marking.mark(views, with_slips(copied, grid, 0.3, edit rng), []))
  }

  expect find(class) == slow_find(class)
}

test "if everyone hands in the same lines, the common mistakes are mark's corrections" (seed: u32) {
  var rng = random.new(seed)
  views = with_slips(Drawing.new(), grid, 0.8, edit rng)
  marks = marking.mark(views, with_slips(views, grid, 0.7, edit rng), [])
  expect find([marks, marks]).map(line => (line.stroke, line.kind))
    == mistakes.corrections(marks.mistakes)
}
