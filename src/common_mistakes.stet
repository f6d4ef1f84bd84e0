// Finds the mistakes that several students made in the same place.
import ./drawing { Stroke, Unit, covers, run_together }
import ./marks { Marks }
import ./mistakes { Mistake }

// `students` has the positions in the class of those who made it, from the first.
pub data CommonMistake { stroke: Stroke, kind: Mistake, students: List<Int> }

spec fn who_made(class: [Marks], unit: Unit, kind: Mistake) -> [Int] {
  claim result.size == how_many_made(class, unit, kind)

  last = class.last() else return []
  earlier = who_made(class[..class.size - 1], unit, kind)
  if last.mistakes.get(unit) == kind { earlier + [class.size - 1] } else { earlier }
}

spec fn how_many_made(class: [Marks], unit: Unit, kind: Mistake) -> Int {
  class.count(marks => marks.mistakes.get(unit) == kind)
}

// Returns them with the most students first, and ties in the order of `mistakes.corrections`.
pub fn find(class: [Marks]) -> List<CommonMistake> {
  // A line's count is right at every one of its units, and it's the same students at each.
  claim every line in result {
    every unit: Unit {
      if covers(line.stroke, unit) {
        line.students.size == how_many_made(class, unit, line.kind)
          and line.students == who_made(class, unit, line.kind)
      }
    }
  }

  claim every unit: Unit {
    every kind: Mistake {
      (how_many_made(class, unit, kind) >= 2) == is_listed(result, unit, kind)
    }
  }

  // No unit is listed twice, and no line is cut in two.
  claim are_whole(result)

  claim every at in 1..result.size { result[at - 1].students.size >= result[at].students.size }

  var lines = List<CommonMistake>()
  made = students_by_mistake(class)
  groups = group_units(made)
  prove every key: (Mistake, List<Int>) {
    every unit: Unit {
      (groups.get(key) is some(units) and units.has(unit))
        == (key.1.size >= 2 and who_made(class, unit, key.0) == key.1)
    }
  }

  for (kind, students), units in groups {
    invariant every line in lines {
      not _rest.has((line.kind, line.students)) and line.students.size >= 2 and every unit: Unit {
        if covers(line.stroke, unit) { line.students == who_made(class, unit, line.kind) }
      }
    }

    invariant every key, done in groups {
      _rest.has(key) or every unit in done { is_listed(lines, unit, key.0) }
    }

    invariant are_whole(lines)

    lines.append(drawing.join(units.keys()).map(stroke => CommonMistake { stroke, kind, students }))
  }

  prove every unit: Unit {
    every kind: Mistake {
      if made.get((unit, kind)) is some(students) and students.size >= 2 {
        groups.get((kind, students)) is some(units)
          and units.has(unit)
          and is_listed(lines, unit, kind)
      }
    }
  }

  lines.sorted_by(
    line => (
      -line.students.size,
      Int(line.stroke.view),
      Int(line.kind),
      Int(line.stroke.direction),
      line.stroke.level,
      line.stroke.start,
    )
  )
}

spec fn is_listed(lines: [CommonMistake], unit: Unit, kind: Mistake) -> Bool {
  any line in lines { line.kind == kind and covers(line.stroke, unit) }
}

spec fn are_whole(lines: [CommonMistake]) -> Bool {
  every later in 0..lines.size {
    every earlier in 0..later {
      lines[earlier].kind != lines[later].kind
        or lines[earlier].students != lines[later].students
        or not run_together(lines[earlier].stroke, lines[later].stroke)
    }
  }
}

fn students_by_mistake(class: [Marks]) -> Map<(Unit, Mistake), List<Int>> {
  claim every unit: Unit {
    every kind: Mistake {
      (result.get((unit, kind)) else []) == who_made(class, unit, kind)
    }
  }

  var students = Map<(Unit, Mistake), List<Int>>()
  for student, marks in class {
    invariant every unit: Unit {
      every kind: Mistake {
        (students.get((unit, kind)) else []) == who_made(class[..student], unit, kind)
      }
    }

    spec before = students
    for unit, kind in marks.mistakes {
      invariant every other: Unit {
        every mistake: Mistake {
          (students.get((other, mistake)) else [])
            == (before.get((other, mistake)) else [])
              + if marks.mistakes.get(other) == mistake and not _rest.has(other) {
                [student]
              } else {
                []
              }
        }
      }

      students.get_or_insert((unit, kind), []).push(student)
    }
  }

  students
}

// Two units only belong in one line if the very same students made the mistake, and not just as
// many.
fn group_units(made: Map<(Unit, Mistake), List<Int>>) -> Map<(Mistake, List<Int>), Set<Unit>> {
  claim every key, _ in result { key.1.size >= 2 }
  claim every key: (Mistake, List<Int>) {
    every unit: Unit {
      (result.get(key) is some(units) and units.has(unit))
        == (key.1.size >= 2 and made.get((unit, key.0)) == key.1)
    }
  }

  var groups = Map<(Mistake, List<Int>), Set<Unit>>()
  for (unit, kind), students in made {
    invariant every key, _ in groups { key.1.size >= 2 }
    invariant every key: (Mistake, List<Int>) {
      every other: Unit {
        (groups.get(key) is some(units) and units.has(other))
          == (key.1.size >= 2
            and made.get((other, key.0)) == key.1
            and not _rest.has((other, key.0)))
      }
    }

    if students.size >= 2 { groups.get_or_insert((kind, students), Set()).add(unit) }
  }

  groups
}
