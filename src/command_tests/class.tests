// The table comes first, and then the common mistakes, `--csv` and `--anywhere`.
import server/scenarios { CommandResult, read_file, run_command, write_file }
import ../main { with_tool }
import ../samples { with_view_moved }
import ./fixtures {
  channel, joined, left_facing_step, lines_of, loose, pieces_line, plate, refused, refused_usage,
  scattered, step_lines, swapped_front, with_long_floor,
}

const puzzle_results = """
  Class results

  File          Front  Top    Side   Hidden  Total  Result
  same.solid    19/19  16/16  15/15  6/6     50/50  correct
  loose.solid   19/19  16/16  15/15  6/6     50/50  in pieces
  short.solid   -      -      -      -       -      refused
  none.solid    0/19   0/16   0/15   0/6     0/50   not yet
  absent.solid  -      -      -      -       -      refused

  Correct: 1 of 3 marked.

  """

test "a class has a row for each file, and a refused file doesn't stop the others" with scenarios {
  with_tool(() => {
    write_file("key", joined)
    write_file("same.solid", joined)
    write_file("loose.solid", loose)
    write_file("short.solid", "###\n###\n")
    write_file("none.solid", "...\n...\n\n...\n...\n\n...\n...\n")
    expect run_command(
      "class key same.solid loose.solid short.solid none.solid absent.solid --puzzle"
    )
      == CommandResult {
        exit_code: 2,
        stdout: puzzle_results,
        stderr: run_command("mark key short.solid --puzzle").stderr
          + "threeview: absent.solid: no such file or folder\n",
      }
  })
}

const results_with_a_given_view = """
  Class results

  File     Front  Top  Side  Hidden  Total  Result
  ./Zoë    8/8    -    7/7   0/0     15/15  correct
  李小龙   8/8    -    7/7   0/0     15/15  correct
  ./Zoë    8/8    -    7/7   0/0     15/15  correct
  ././Zoë  8/8    -    7/7   0/0     15/15  correct

  Correct: 4 of 4 marked.

  """

test "files keep their order and names, the columns line up, and a given view has no score"
    with scenarios {
  with_tool(() => {
    write_file("Zoë", step_lines)
    write_file("李小龙", step_lines.replace("top visible", "top hidden"))
    expect run_command("class step ./Zoë 李小龙 ./Zoë ././Zoë --given top")
      == CommandResult { stdout: results_with_a_given_view }
  })
}

// Returns the score and the result that a file's row needs, from what `mark` says of it.
fn row_ending(marked: CommandResult) -> Text {
  if marked.exit_code == 2 { return "- refused" }
  numbers = marked.stdout.lines()[2].words().filter_map(word => word.to_int())
  result = if marked.stdout.contains(pieces_line) {
    "in pieces"
  } else {
    ["correct", "not yet"][marked.exit_code]
  }

  "{numbers[0]}/{numbers[1]} {result}"
}

test "each row is what mark says of that file alone, and the exit code is the worst of mark's"
    with scenarios {
  set_time_limit(120s)
  with_tool(() => {
    files: List<(Text, Text)> = [
      ("right", step_lines),
      ("no_top", step_lines.replace("top visible", "side hidden")),
      ("slid", with_view_moved(step_lines, "top", 1, 2)),
      ("blank", ""),
      ("apart", ".#\n\n#.\n"),
      ("moved", ".#\n\n.#\n"),
    ]
    for (name, text) in files { write_file(name, text) }
    write_file("binary", [u8(255)])

    options = each("", " --given top", " --given side --given front", " --puzzle", " --anywhere")
    names = files.map(file => copy file.0) + ["step", "binary", "absent", "."]
    alone = names.map(name => run_command("mark step {name}{options}"))
    for first, one in alone {
      for second, other in alone {
        both = run_command("class step {names[first]} {names[second]}{options}")
        expect both.exit_code == max(one.exit_code, other.exit_code)
        expect both.stderr == one.stderr + other.stderr
        expect both.stdout.lines()[3..5].map(row => row.words().list()[5..].join(" "))
          == [row_ending(one), row_ending(other)]
      }
    }
  })
}

test "a class isn't marked with a bad solid, no file or options that don't go together"
    with scenarios {
  with_tool(() => {
    write_file("right", step_lines)
    (arguments, expected) = each(
      ("absent right", refused("absent: no such file or folder")),
      ("right right", refused("right:1: expected only # for a cube and . for a gap")),
      ("step", refused_usage("too few arguments for SOLID FILES...: expected at least 2")),
      ("step right --svg", refused_usage("--svg can't be used with class")),
      ("step step --puzzle --given top", refused_usage("--puzzle can't be used with --given")),
      (
        "step right --given front --given top --given side",
        refused_usage("--given leaves no view to draw"),
      ),
    )
    expect run_command("class {arguments}") == expected
  })
}

const channel_attempts = embed "../../examples/class/"

fn write_channel_attempts() {
  for (name, bytes) in channel_attempts { write_file(name, bytes) }
}

const channel_results = """
  Class results

  File         Front  Top    Side   Hidden  Total  Result
  ann.attempt  12/12  14/14  10/10  2/2     36/36  correct
  bo.attempt   12/13  14/14  8/10   0/2     34/37  not yet
  cy.attempt   12/13  12/14  8/10   0/2     32/37  not yet
  di.attempt   12/12  12/14  9/10   1/2     33/36  not yet
  ed.attempt   12/12  14/14  8/10   0/2     34/36  not yet

  Correct: 1 of 5 marked.

  Common mistakes
  3 students: M  side 1,1 to 2,1: a hidden line is missing
  2 students: X  front 0,1 to 1,1: there's no edge here
  2 students: M  top 2,0 to 2,2: a visible line is missing
  2 students: M  side 0,1 to 1,1: a hidden line is missing

  """

test "lists the common mistakes of the class in README.md's example" with scenarios {
  with_tool(() => {
    write_file("channel", channel)
    write_channel_attempts()
    expect run_command("class channel ann.attempt bo.attempt cy.attempt di.attempt ed.attempt")
      == CommandResult { exit_code: 1, stdout: channel_results }
  })
}

const blank_results = """
  Class results

  File       Front  Top  Side  Hidden  Total  Result
  a.attempt  0/8    -    0/7   0/0     0/15   not yet
  b.attempt  0/8    -    0/7   0/0     0/15   not yet

  Correct: 0 of 2 marked.

  Common mistakes
  2 students: M  front 0,0 to 2,0: a visible line is missing
  2 students: M  front 1,1 to 2,1: a visible line is missing
  2 students: M  front 0,2 to 1,2: a visible line is missing
  2 students: M  front 0,0 to 0,2: a visible line is missing
  2 students: M  front 1,1 to 1,2: a visible line is missing
  2 students: M  front 2,0 to 2,1: a visible line is missing
  2 students: M  side 0,0 to 1,0: a visible line is missing
  2 students: M  side 0,1 to 1,1: a visible line is missing
  2 students: M  side 0,2 to 1,2: a visible line is missing
  2 students: M  side 0,0 to 0,2: a visible line is missing
  And 1 more.

  """

test "only ten common mistakes are listed" with scenarios {
  with_tool(() => {
    write_file("a.attempt", "")
    write_file("b.attempt", "// blank\n")
    expect run_command("class step a.attempt b.attempt --given top")
      == CommandResult { exit_code: 1, stdout: blank_results }

    write_file("a.attempt", "side visible 0,0 0,2\n")
    expect run_command("class step a.attempt b.attempt --given top").stdout
      .ends_with("2 students: M  side 1,0 to 1,2: a visible line is missing\n")
  })
}

test "a refused file has no part in the common mistakes" with scenarios {
  with_tool(() => {
    write_file("blank", "")
    write_file("slant", "front visible 0,0 1,1\n")
    expect run_command("class step slant blank slant absent").stdout
      .ends_with("refused\n\nCorrect: 0 of 1 marked.\n")
    expect run_command("class step slant slant").stdout
      .ends_with("refused\n\nCorrect: 0 of 0 marked.\n")
    expect run_command("class step blank slant blank").stdout
      .contains("Common mistakes\n2 students: M  front 0,0 to 2,0")
  })
}

const named_twice = """
  Class results

  File        Front  Top  Side  Hidden  Total  Result
  bo.attempt  -      -    6/7   0/1     6/7    not yet
  bo.attempt  -      -    6/7   0/1     6/7    not yet

  Correct: 0 of 2 marked.

  Common mistakes
  2 students: S  side 0,1 to 1,1: this should be dashed, as the edge is hidden

  """

test "a file that's named twice counts as two students" with scenarios {
  with_tool(() => {
    write_file("step.solid", left_facing_step)
    write_file(
      "bo.attempt",
      "side visible 0,0 1,0 1,2 0,2 0,0\nside visible 0,1 1,1\nside hidden 0,1 1,1\n",
    )
    expect run_command("class step.solid bo.attempt bo.attempt --given front --given top")
      == CommandResult { exit_code: 1, stdout: named_twice }
  })
}

const gradebook = """
  file,front,front_of,top,top_of,side,side_of,hidden,hidden_of,total,total_of,result
  "Lee, Di.attempt",12,12,,,9,10,1,2,21,22,not yet
  slant.attempt,,,,,,,,,,,refused
  ann.attempt,12,12,,,10,10,2,2,22,22,correct

  """

test "--csv prints only the table, with two fields for each score" with scenarios {
  with_tool(() => {
    write_file("channel", channel)
    write_channel_attempts()
    write_file("Lee, Di.attempt", read_file("di.attempt") else panic("Di is in the class"))
    write_file("slant.attempt", "front visible 0,0 1,1\n")
    expect run_command(
      "class channel 'Lee, Di.attempt' slant.attempt ann.attempt --given top --csv"
    )
      == CommandResult {
        exit_code: 2,
        stdout: gradebook,
        stderr: "threeview: slant.attempt:1: 0,0 to 1,1 isn't a horizontal or vertical line\n",
      }
  })
}

const guarded_gradebook = """
  file,front,front_of,top,top_of,side,side_of,hidden,hidden_of,total,total_of,result
  ./=1+1,8,8,7,7,7,7,0,0,22,22,correct
  "./@bo, jr",8,8,7,7,7,7,0,0,22,22,correct
  cy-1.attempt,0,16,7,7,7,7,0,0,14,30,not yet

  """

test "only --csv guards a name that a spreadsheet would run" with scenarios {
  with_tool(() => {
    for name in ["=1+1", "@bo, jr", "-di"] { write_file(name, step_lines) }
    write_file("cy-1.attempt", with_view_moved(step_lines, "front", 1, 2))
    expect run_command("class step =1+1 '@bo, jr' cy-1.attempt --csv")
      == CommandResult { exit_code: 1, stdout: guarded_gradebook }
    expect run_command("class step --csv -- -di").stdout.contains("\n./-di,8,8,")
    expect run_command("class step =1+1").stdout.contains("\n=1+1  8/8")
  })
}

test "--csv guards a name that starts with a blank" with scenarios {
  with_tool(() => {
    write_file("cube", "#\n")
    (name, field) = each(
      (" =1+1", "./ =1+1"),
      ("\t=1+1", "./\t=1+1"),
      ("\n=1+1", "\"./\n=1+1\""),
      ("\r=1+1", "\"./\r=1+1\""),
      (" ann", "./ ann"),
      ("a =1", "a =1"),
    )
    write_file(name, "front visible 0,0 1,0 1,1 0,1 0,0\n")
    expect run_command("class cube '{name}' --given top --given side --csv")
      == CommandResult { stdout: "{gradebook.lines()[0]}\n{field},4,4,,,,,0,0,4,4,correct\n" }
  })
}

const slid_class = """
  Class results

  File         Front  Top    Side   Hidden  Total  Result
  ann.attempt  12/12  14/14  10/10  2/2     36/36  correct
  bo.attempt   12/12  14/14  8/10   0/2     34/36  not yet
  cy.attempt   12/13  14/14  8/10   0/2     34/37  not yet

  Correct: 1 of 3 marked.

  Common mistakes
  2 students: M  side 0,1 to 2,1: a hidden line is missing

  """

test "students who make the same slip share a mistake, wherever their views sit" with scenarios {
  with_tool(() => {
    write_file("channel", channel)
    right = lines_of("channel")
    no_dashes = right.replace("side hidden 0,1 2,1", "")
    write_file("ann.attempt", scattered(right, (1, 1), (1, 1), (1, 1)))
    write_file("bo.attempt", with_view_moved(no_dashes, "side", 3, 0))
    write_file("cy.attempt", scattered(with_long_floor(no_dashes), (0, 3), (0, 0), (1, 2)))
    expect run_command("class channel ann.attempt bo.attempt cy.attempt --anywhere")
      == CommandResult { exit_code: 1, stdout: slid_class }
  })
}

const only_front_anywhere = "--given top --given side --anywhere"

const swapped_class = """
  Class results

  File         Front  Top  Side  Hidden  Total  Result
  ann.attempt  0/13   -    -     0/2     0/13   not yet
  bo.attempt   0/13   -    -     0/2     0/13   not yet
  cy.attempt   0/13   -    -     0/2     0/13   not yet
  di.attempt   13/13  -    -     2/2     13/13  correct

  Correct: 1 of 4 marked.

  Common mistakes
  3 students: S  front 0,0 to 4,0: this should be solid, as the edge is visible
  3 students: S  front 0,1 to 3,1: this should be solid, as the edge is visible
  3 students: S  front 0,0 to 0,1: this should be solid, as the edge is visible
  3 students: S  front 2,0 to 2,1: this should be solid, as the edge is visible
  3 students: S  front 4,0 to 4,1: this should be solid, as the edge is visible
  3 students: S  front 1,0 to 1,1: this should be dashed, as the edge is hidden
  3 students: S  front 3,0 to 3,1: this should be dashed, as the edge is hidden
  2 students: S  front 3,1 to 4,1: this should be solid, as the edge is visible

  """

test "students who swap the styles share those mistakes, and earn no hidden line" with scenarios {
  with_tool(() => {
    write_file("plate", plate)
    with_a_gap = swapped_front.replace("4,1 0,1", "4,1\nfront hidden 3,1 0,1")
    write_file("ann.attempt", swapped_front)
    write_file("bo.attempt", with_view_moved(swapped_front, "front", 2, 3))
    write_file("cy.attempt", with_view_moved(with_a_gap, "front", 1, 1))
    write_file("di.attempt", with_view_moved(lines_of("plate"), "front", 1, 4))
    files = "ann.attempt bo.attempt cy.attempt di.attempt"
    expect run_command("class plate {files} {only_front_anywhere}")
      == CommandResult { exit_code: 1, stdout: swapped_class }
  })
}

const only_dashes = """
  Class results

  File        Front  Top  Side  Hidden  Total  Result
  ed.attempt  2/13   -    -     2/2     2/13   not yet

  Correct: 0 of 1 marked.

  """

test "style decides between places that have as many units on the lines" with scenarios {
  with_tool(() => {
    write_file("plate", plate)
    write_file("ed.attempt", "front hidden 3,2 3,3\nfront hidden 5,2 5,3\n")
    expect run_command("class plate ed.attempt {only_front_anywhere}")
      == CommandResult { exit_code: 1, stdout: only_dashes }
  })
}
