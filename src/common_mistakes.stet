// Finds the mistakes that several students made in the same place.
import ./drawing { Segment, Stroke }
import ./marking { Marks, Mistake }

// `students` has the positions in the class of those who made it, from the first.
pub data CommonMistake { stroke: Stroke, kind: Mistake, students: List<Int> }

// Returns them with the most students first, and ties in the order of `marking.corrections`.
pub fn find(class: [Marks]) -> List<CommonMistake> {
  var lines = List<CommonMistake>()
  for (kind, students), units in group_units(students_by_mistake(class)) {
    lines.append(drawing.join(units.keys()).map(stroke => CommonMistake { stroke, kind, students }))
  }

  lines.sorted_by(
    line => (
      -line.students.size,
      Int(line.stroke.view),
      Int(line.kind),
      Int(line.stroke.direction),
      line.stroke.level,
      line.stroke.start,
    )
  )
}

fn students_by_mistake(class: [Marks]) -> Map<(Segment, Mistake), List<Int>> {
  var students = Map<(Segment, Mistake), List<Int>>()
  for student, marks in class {
    for unit, kind in marks.mistakes { students.get_or_insert((unit, kind), []).push(student) }
  }

  students
}

// Two units only belong in one line if the very same students made the mistake, and not just as
// many.
fn group_units(
  made: Map<(Segment, Mistake), List<Int>>,
) -> Map<(Mistake, List<Int>), Set<Segment>> {
  var groups = Map<(Mistake, List<Int>), Set<Segment>>()
  for (unit, kind), students in made {
    if students.size >= 2 { groups.get_or_insert((kind, students), Set()).add(unit) }
  }

  groups
}
