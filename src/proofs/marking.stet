// The steps that count units, behind the claims about scores.
part of marking

// `mark` counts along one list of both drawings' units, where its claims count along each drawing.
proof fn count_both_drawings(expected: Drawing, attempt: Drawing, given: [View], units: [Unit]) {
  require units.all_distinct(unit => unit)
  require every unit: Unit {
    units.has(unit) == (expected.style_at(unit) is not none or attempt.style_at(unit) is not none)
  }

  claim units.count(
    unit => not given.has(unit.view) and attempt.style_at(unit) == expected.style_at(unit)
  )
    == marked_units(expected, given)
      .count(unit => attempt.style_at(unit) == expected.style_at(unit))

  claim units.count(unit => not given.has(unit.view))
    == marked_units(expected, given).size
      + marked_units(attempt, given).count(unit => expected.style_at(unit) is none)

  same_size(
    units.filter(
      unit => not given.has(unit.view) and attempt.style_at(unit) == expected.style_at(unit)
    ),
    marked_units(expected, given).filter(unit => attempt.style_at(unit) == expected.style_at(unit)),
  )

  same_size(
    units.filter(unit => not given.has(unit.view)),
    marked_units(expected, given)
      + marked_units(attempt, given).filter(unit => expected.style_at(unit) is none),
  )
}

proof fn same_size(one: [Unit], other: [Unit]) {
  require one.all_distinct(unit => unit), other.all_distinct(unit => unit)
  require every unit in one { other.has(unit) }
  require every unit in other { one.has(unit) }

  claim one.size == other.size

  pigeonhole(one, unit => unit, other)
  pigeonhole(other, unit => unit, one)
}

proof fn same_count(
  one: [Unit],
  counts_in_one: fn(Unit) -> Bool,
  other: [Unit],
  counts_in_other: fn(Unit) -> Bool,
) {
  require one.all_distinct(unit => unit), other.all_distinct(unit => unit)
  require every unit: Unit {
    (one.has(unit) and counts_in_one(unit)) == (other.has(unit) and counts_in_other(unit))
  }

  claim one.count(counts_in_one) == other.count(counts_in_other)

  same_size(one.filter(counts_in_one), other.filter(counts_in_other))
}

proof fn same_units_same_score(one: Marks, other: Marks) {
  require every unit: Unit {
    one.mistakes.get(unit) == other.mistakes.get(unit)
      and one.right.get(unit) == other.right.get(unit)
  }

  claim one.mistakes.size == other.mistakes.size and one.right.size == other.right.size
}
