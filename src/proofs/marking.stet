// The steps that count units, behind the claims about scores.
part of marking

// `mark` counts along one list of both drawings' units, where its claims count along each drawing.
proof fn count_both_drawings(expected: Drawing, attempt: Drawing, given: [View], units: [Segment]) {
  require units.all_distinct(unit => unit)
  require every unit: Segment {
    units.has(unit) == (expected.style_at(unit) is not none or attempt.style_at(unit) is not none)
  }

  claim units.count(
    unit => not given.has(unit.view) and attempt.style_at(unit) == expected.style_at(unit)
  )
    == marked_units(expected, given)
      .count(unit => attempt.style_at(unit) == expected.style_at(unit))

  claim units.count(unit => not given.has(unit.view))
    == marked_units(expected, given).size
      + marked_units(attempt, given).count(unit => expected.style_at(unit) is none)

  same_size(
    units.filter(
      unit => not given.has(unit.view) and attempt.style_at(unit) == expected.style_at(unit)
    ),
    marked_units(expected, given).filter(unit => attempt.style_at(unit) == expected.style_at(unit)),
  )

  same_size(
    units.filter(unit => not given.has(unit.view)),
    marked_units(expected, given)
      + marked_units(attempt, given).filter(unit => expected.style_at(unit) is none),
  )
}

proof fn same_size(one: [Segment], other: [Segment]) {
  require one.all_distinct(segment => segment), other.all_distinct(segment => segment)
  require every segment in one { other.has(segment) }
  require every segment in other { one.has(segment) }

  claim one.size == other.size

  pigeonhole(one, segment => segment, other)
  pigeonhole(other, segment => segment, one)
}

proof fn same_count(
  one: [Segment],
  counts_in_one: fn(Segment) -> Bool,
  other: [Segment],
  counts_in_other: fn(Segment) -> Bool,
) {
  require one.all_distinct(segment => segment), other.all_distinct(segment => segment)
  require every unit: Segment {
    (one.has(unit) and counts_in_one(unit)) == (other.has(unit) and counts_in_other(unit))
  }

  claim one.count(counts_in_one) == other.count(counts_in_other)

  same_size(one.filter(counts_in_one), other.filter(counts_in_other))
}

proof fn same_units_same_score(one: Marks, other: Marks) {
  require every unit: Segment {
    one.mistakes.get(unit) == other.mistakes.get(unit)
      and one.right.get(unit) == other.right.get(unit)
  }

  claim one.mistakes.size == other.mistakes.size and one.right.size == other.right.size
}
