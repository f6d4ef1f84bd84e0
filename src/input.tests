import ./line_file
import ./solid_file

// Everything that Unicode counts as the end of a line.
table Ending | text: Str {
  lf         | "\n"
  cr_lf      | "\r\n"
  cr         | "\r"
  line_tab   | "\u{b}"
  form_feed  | "\u{c}"
  next_line  | "\u{85}"
  line       | "\u{2028}"
  paragraph  | "\u{2029}"
}

// Returns the cubes in a solid, or none if it's refused.
fn cubes_in(text: Str) -> Int? {
  solid = solid_file.parse(text) catch _ { return none }
  solid.cubes.size
}

// Returns the units of line in an attempt, or none if it's refused.
fn units_in(text: Str) -> Int? {
  attempt = line_file.parse(text, 3) catch _ { return none }
  attempt.styles.size
}

test "however its lines end, a file is read in full or is refused" {
  (first, second) = (each(Ending.all), each(Ending.all))
  comment = each("", " // note", "\n// note", "\n\n// note")
  (one, two) = (comment + first.text, comment + second.text)
  cubes = cubes_in("#{one}#{two}#")
  units = units_in("top hidden 0,0 1,0{one}top hidden 1,0 2,0{two}top hidden 2,0 3,0")
  expected: Int? = if first is :lf | :cr_lf and second is :lf | :cr_lf { 3 } else { none }
  expect units == expected

  // Only an attempt may have a comment's line directly between two others.
  expect cubes == if comment == "\n// note" { none } else { expected }
}
