// These tests run the real main on a simulated machine, and so do each command's own, which are in
// command_tests/.
import server/scenarios { CommandResult, read_file, run_command, start_command, write_file }
import ./samples { moved }
import ./command_tests/fixtures {
  ambiguous, channel, full_marks, joined, lines_of, loose, pieces_line, plate, refused,
  refused_usage, scattered, step, step_lines, swapped_front, with_long_floor,
}

// The machine starts with one solid, in the file `step`.
pub fn with_tool(scene: fn()) {
  scenarios.run(main, autostart: false, files: [("step", step)], scene)
}

test "only a sheet can be printed as SVG" with scenarios {
  with_tool(() => {
    expect run_command("views step --svg").stdout.starts_with("<svg ")
    for command in ["lines step --svg", "ambiguity step --bare --svg"] {
      expect run_command(command) == refused_usage("--svg can't be used with lines or --bare")
    }
  })
}

const step_corrections = """
  Corrections

  Not yet correct: 20 of 23 units of line are right.

  M  front 1,1 to 1,2: a visible line is missing
  X  front 1,0 to 1,1: there's no edge here
  S  side 0,1 to 1,1: this should be solid, as the edge is visible

  The correct views follow. M is missing, S is the wrong style and X is extra.

    Top
  4 .   .   .   .   .

  3 .   .   .   .   .

  2 .   .   .   .   .

  1 +---+---+   .   .
    |   |   |
  0 +---+---+   .   .
    0   1   2   3   4

    Front                  Right side
  4 .   .   .   .   .    4 .   .   .   .   .

  3 .   .   .   .   .    3 .   .   .   .   .

  2 +---+   .   .   .    2 +---+   .   .   .
    |   M                  |   |
  1 |   +---+   .   .    1 +-S-+   .   .   .
    |   X   |              |   |
  0 +-------+   .   .    0 +---+   .   .   .
    0   1   2   3   4      0   1   2   3   4

  Third-angle projection. Visible: --- and |. Hidden: - - and :.

  """

test "marks an attempt" with scenarios {
  with_tool(() => {
    write_file("right", step_lines)
    expect run_command("mark step right") == full_marks(22)

    write_file(
      "wrong",
      step_lines
        .replace("front visible 1,1 1,2", "front visible 1,0 1,1")
        .replace("side visible 0,1", "side hidden 0,1"),
    )
    expect run_command("mark step wrong")
      == CommandResult { exit_code: 1, stdout: step_corrections }
    expect run_command("mark step wrong --given front --given side") == full_marks(7)

    write_file("blank", "")
    expect run_command("mark step blank").stdout.contains("Not yet correct: 0 of 22 units")
  })
}

test "a reader that goes away ends the tool with 141" with scenarios {
  with_tool(() => {
    process = start_command("views step")
    process.close_output()
    expect process.wait_for_exit(1m) == 141
  })
}

const bracket: [u8] = embed "../examples/bracket.solid"
const bracket_attempt: [u8] = embed "../examples/bracket.attempt"

const bracket_corrections = """
  Not yet correct: 66 of 70 units of line are right.

  M  top 2,2 to 2,3: a hidden line is missing
  X  top 0,1 to 2,1: there's no edge here
  S  side 2,3 to 3,3: this should be dashed, as the edge is hidden
  """

test "marks the attempt in README.md's example" with scenarios {
  with_tool(() => {
    write_file("solid", bracket)
    write_file("attempt", bracket_attempt)
    result = run_command("mark solid attempt")
    expect result.exit_code == 1 and result.stdout.contains(bracket_corrections)
  })
}

const twin: [u8] = embed "../examples/ambiguous.answer"

test "a puzzle's answer is correct whether it's the teacher's solid or a second one"
    with scenarios {
  with_tool(() => {
    write_file("key", ambiguous)
    write_file("answer", each(ambiguous.bytes, twin))
    expect run_command("mark key answer --puzzle") == full_marks(49)
  })
}

test "an answer in pieces isn't correct, even with every line right" with scenarios {
  with_tool(() => {
    write_file("key", joined)
    write_file("answer", loose)
    expect run_command("mark key answer --puzzle") == CommandResult {
      exit_code: 1,
      stdout: "Corrections\n\nNot yet correct: 50 of 50 units of line are right.\n{pieces_line}\n",
    }

    page = run_command("mark key answer --puzzle --svg")
    expect page.exit_code == 1 and page.stdout.contains("joined face to face in one piece.</text>")
  })
}

const moved_corrections = """
  Corrections

  Not yet correct: 13 of 25 units of line are right.

  M  front 0,0 to 1,0: a visible line is missing
  M  front 1,1 to 2,1: a visible line is missing
  M  front 0,2 to 1,2: a visible line is missing
  M  front 0,0 to 0,2: a visible line is missing
  X  front 1,2 to 2,2: there's no edge here
  X  front 1,0 to 1,1: there's no edge here
  X  front 2,1 to 2,2: there's no edge here
  M  top 0,0 to 1,0: a visible line is missing
  M  top 0,1 to 1,1: a visible line is missing
  M  top 0,0 to 0,1: a visible line is missing
  M  side 0,1 to 1,1: a visible line is missing

  The correct views follow. M is missing, S is the wrong style and X is extra.

    Top
  4 .   .   .   .   .

  3 .   .   .   .   .

  2 .   .   .   .   .

  1 +-M-+---+   .   .
    M   |   |
  0 +-M-+---+   .   .
    0   1   2   3   4

    Front                  Right side
  4 .   .   .   .   .    4 .   .   .   .   .

  3 .   .   .   .   .    3 .   .   .   .   .

  2 +-M-+ X .   .   .    2 +---+   .   .   .
    M   |   X              |   |
  1 |   +-M-+   .   .    1 +-M-+   .   .   .
    M   X   |              |   |
  0 +-M-----+   .   .    0 +---+   .   .   .
    0   1   2   3   4      0   1   2   3   4

  Third-angle projection. Visible: --- and |. Hidden: - - and :.

  """

test "an answer is marked where it stands, as an attempt with its lines would be" with scenarios {
  with_tool(() => {
    write_file("answer", ".#\n\n.#\n")
    expect run_command("mark step answer --puzzle")
      == CommandResult { exit_code: 1, stdout: moved_corrections }

    write_file(
      "attempt",
      """
        front visible 1,0 2,0 2,2 1,2 1,0
        top visible 1,0 2,0 2,1 1,1 1,0
        side visible 0,0 1,0 1,2 0,2 0,0
        """,
    )
    options = each("", " --svg", " --first-angle")
    expect run_command("mark step answer --puzzle{options}")
      == run_command("mark step attempt{options}")
  })
}

test "loose cubes, or none, are a mistake and not bad input" with scenarios {
  with_tool(() => {
    write_file("none", "..\n\n..\n")
    write_file("blank", "")
    expect run_command("mark step none --puzzle") == run_command("mark step blank")

    write_file("apart", ".#\n\n#.\n")
    result = run_command("mark step apart --puzzle")
    expect result.exit_code == 1
    expect result.stdout.contains("20 of 24 units of line are right.\n{pieces_line}\n\nM  front")
  })
}

test "--puzzle is refused with --given, and on a worksheet" with scenarios {
  with_tool(() => {
    expect run_command("mark step step --puzzle --given top")
      == refused_usage("--puzzle can't be used with --given")
    expect run_command("worksheet step --puzzle") == refused_usage("unknown option --puzzle")
  })
}

const puzzle_results = """
  Class results

  File          Front  Top    Side   Hidden  Total  Result
  same.solid    19/19  16/16  15/15  6/6     50/50  correct
  loose.solid   19/19  16/16  15/15  6/6     50/50  in pieces
  short.solid   -      -      -      -       -      refused
  none.solid    0/19   0/16   0/15   0/6     0/50   not yet
  absent.solid  -      -      -      -       -      refused

  Correct: 1 of 3 marked.

  """

test "a class has a row for each file, and a refused file doesn't stop the others" with scenarios {
  with_tool(() => {
    write_file("key", joined)
    write_file("same.solid", joined)
    write_file("loose.solid", loose)
    write_file("short.solid", "###\n###\n")
    write_file("none.solid", "...\n...\n\n...\n...\n\n...\n...\n")
    expect run_command(
      "class key same.solid loose.solid short.solid none.solid absent.solid --puzzle"
    )
      == CommandResult {
        exit_code: 2,
        stdout: puzzle_results,
        stderr: run_command("mark key short.solid --puzzle").stderr
          + "threeview: absent.solid: no such file or folder\n",
      }
  })
}

const results_with_a_given_view = """
  Class results

  File     Front  Top  Side  Hidden  Total  Result
  ./Zoë    8/8    -    7/7   0/0     15/15  correct
  李小龙   8/8    -    7/7   0/0     15/15  correct
  ./Zoë    8/8    -    7/7   0/0     15/15  correct
  ././Zoë  8/8    -    7/7   0/0     15/15  correct

  Correct: 4 of 4 marked.

  """

test "files keep their order and names, the columns line up, and a given view has no score"
    with scenarios {
  with_tool(() => {
    write_file("Zoë", step_lines)
    write_file("李小龙", step_lines.replace("top visible", "top hidden"))
    expect run_command("class step ./Zoë 李小龙 ./Zoë ././Zoë --given top")
      == CommandResult { stdout: results_with_a_given_view }
  })
}

// Returns the score and the result that a file's row needs, from what `mark` says of it.
fn row_ending(marked: CommandResult) -> Text {
  if marked.exit_code == 2 { return "- refused" }
  numbers = marked.stdout.lines()[2].words().filter_map(word => word.to_int())
  result = if marked.stdout.contains(pieces_line) {
    "in pieces"
  } else {
    ["correct", "not yet"][marked.exit_code]
  }

  "{numbers[0]}/{numbers[1]} {result}"
}

test "each row is what mark says of that file alone, and the exit code is the worst of mark's"
    with scenarios {
  set_time_limit(120s)
  with_tool(() => {
    files: List<(Text, Text)> = [
      ("right", step_lines),
      ("no_top", step_lines.replace("top visible", "side hidden")),
      ("slid", moved(step_lines, "top", 1, 2)),
      ("blank", ""),
      ("apart", ".#\n\n#.\n"),
      ("moved", ".#\n\n.#\n"),
    ]
    for (name, text) in files { write_file(name, text) }
    write_file("binary", [u8(255)])

    options = each("", " --given top", " --given side --given front", " --puzzle", " --anywhere")
    names = files.map(file => copy file.0) + ["step", "binary", "absent", "."]
    alone = names.map(name => run_command("mark step {name}{options}"))
    for first, one in alone {
      for second, other in alone {
        both = run_command("class step {names[first]} {names[second]}{options}")
        expect both.exit_code == max(one.exit_code, other.exit_code)
        expect both.stderr == one.stderr + other.stderr
        expect both.stdout.lines()[3..5].map(row => row.words().list()[5..].join(" "))
          == [row_ending(one), row_ending(other)]
      }
    }
  })
}

test "a class isn't marked with a bad solid, no file or options that don't go together"
    with scenarios {
  with_tool(() => {
    write_file("right", step_lines)
    (arguments, expected) = each(
      ("absent right", refused("absent: no such file or folder")),
      ("right right", refused("right:1: expected only # for a cube and . for a gap")),
      ("step", refused_usage("too few arguments for SOLID FILES...: expected at least 2")),
      ("step right --svg", refused_usage("--svg can't be used with class")),
      ("step step --puzzle --given top", refused_usage("--puzzle can't be used with --given")),
      (
        "step right --given front --given top --given side",
        refused_usage("--given leaves no view to draw"),
      ),
    )
    expect run_command("class {arguments}") == expected
  })
}

const channel_attempts = embed "../examples/class/"

fn write_channel_attempts() {
  for (name, bytes) in channel_attempts { write_file(name, bytes) }
}

const gradebook = """
  file,front,front_of,top,top_of,side,side_of,hidden,hidden_of,total,total_of,result
  "Lee, Di.attempt",12,12,,,9,10,1,2,21,22,not yet
  slant.attempt,,,,,,,,,,,refused
  ann.attempt,12,12,,,10,10,2,2,22,22,correct

  """

test "--csv prints only the table, with two fields for each score" with scenarios {
  with_tool(() => {
    write_file("channel", channel)
    write_channel_attempts()
    write_file("Lee, Di.attempt", read_file("di.attempt") else panic("Di is in the class"))
    write_file("slant.attempt", "front visible 0,0 1,1\n")
    expect run_command(
      "class channel 'Lee, Di.attempt' slant.attempt ann.attempt --given top --csv"
    )
      == CommandResult {
        exit_code: 2,
        stdout: gradebook,
        stderr: "threeview: slant.attempt:1: 0,0 to 1,1 isn't a horizontal or vertical line\n",
      }
  })
}

const guarded_gradebook = """
  file,front,front_of,top,top_of,side,side_of,hidden,hidden_of,total,total_of,result
  ./=1+1,8,8,7,7,7,7,0,0,22,22,correct
  "./@bo, jr",8,8,7,7,7,7,0,0,22,22,correct
  cy-1.attempt,0,16,7,7,7,7,0,0,14,30,not yet

  """

test "only --csv guards a name that a spreadsheet would run" with scenarios {
  with_tool(() => {
    for name in ["=1+1", "@bo, jr", "-di"] { write_file(name, step_lines) }
    write_file("cy-1.attempt", moved(step_lines, "front", 1, 2))
    expect run_command("class step =1+1 '@bo, jr' cy-1.attempt --csv")
      == CommandResult { exit_code: 1, stdout: guarded_gradebook }
    expect run_command("class step --csv -- -di").stdout.contains("\n./-di,8,8,")
    expect run_command("class step =1+1").stdout.contains("\n=1+1  8/8")
  })
}

test "--csv guards a name that starts with a blank" with scenarios {
  with_tool(() => {
    write_file("cube", "#\n")
    (name, field) = each(
      (" =1+1", "./ =1+1"),
      ("\t=1+1", "./\t=1+1"),
      ("\n=1+1", "\"./\n=1+1\""),
      ("\r=1+1", "\"./\r=1+1\""),
      (" ann", "./ ann"),
      ("a =1", "a =1"),
    )
    write_file(name, "front visible 0,0 1,0 1,1 0,1 0,0\n")
    expect run_command("class cube '{name}' --given top --given side --csv")
      == CommandResult { stdout: "{gradebook.lines()[0]}\n{field},4,4,,,,,0,0,4,4,correct\n" }
  })
}

const channel_results = """
  Class results

  File         Front  Top    Side   Hidden  Total  Result
  ann.attempt  12/12  14/14  10/10  2/2     36/36  correct
  bo.attempt   12/13  14/14  8/10   0/2     34/37  not yet
  cy.attempt   12/13  12/14  8/10   0/2     32/37  not yet
  di.attempt   12/12  12/14  9/10   1/2     33/36  not yet
  ed.attempt   12/12  14/14  8/10   0/2     34/36  not yet

  Correct: 1 of 5 marked.

  Common mistakes
  3 students: M  side 1,1 to 2,1: a hidden line is missing
  2 students: X  front 0,1 to 1,1: there's no edge here
  2 students: M  top 2,0 to 2,2: a visible line is missing
  2 students: M  side 0,1 to 1,1: a hidden line is missing

  """

test "lists the common mistakes of the class in README.md's example" with scenarios {
  with_tool(() => {
    write_file("channel", channel)
    write_channel_attempts()
    expect run_command("class channel ann.attempt bo.attempt cy.attempt di.attempt ed.attempt")
      == CommandResult { exit_code: 1, stdout: channel_results }
  })
}

const blank_results = """
  Class results

  File       Front  Top  Side  Hidden  Total  Result
  a.attempt  0/8    -    0/7   0/0     0/15   not yet
  b.attempt  0/8    -    0/7   0/0     0/15   not yet

  Correct: 0 of 2 marked.

  Common mistakes
  2 students: M  front 0,0 to 2,0: a visible line is missing
  2 students: M  front 1,1 to 2,1: a visible line is missing
  2 students: M  front 0,2 to 1,2: a visible line is missing
  2 students: M  front 0,0 to 0,2: a visible line is missing
  2 students: M  front 1,1 to 1,2: a visible line is missing
  2 students: M  front 2,0 to 2,1: a visible line is missing
  2 students: M  side 0,0 to 1,0: a visible line is missing
  2 students: M  side 0,1 to 1,1: a visible line is missing
  2 students: M  side 0,2 to 1,2: a visible line is missing
  2 students: M  side 0,0 to 0,2: a visible line is missing
  And 1 more.

  """

test "only ten common mistakes are listed" with scenarios {
  with_tool(() => {
    write_file("a.attempt", "")
    write_file("b.attempt", "// blank\n")
    expect run_command("class step a.attempt b.attempt --given top")
      == CommandResult { exit_code: 1, stdout: blank_results }

    write_file("a.attempt", "side visible 0,0 0,2\n")
    expect run_command("class step a.attempt b.attempt --given top").stdout
      .ends_with("2 students: M  side 1,0 to 1,2: a visible line is missing\n")
  })
}

test "a refused file has no part in the common mistakes" with scenarios {
  with_tool(() => {
    write_file("blank", "")
    write_file("slant", "front visible 0,0 1,1\n")
    expect run_command("class step slant blank slant absent").stdout
      .ends_with("refused\n\nCorrect: 0 of 1 marked.\n")
    expect run_command("class step slant slant").stdout
      .ends_with("refused\n\nCorrect: 0 of 0 marked.\n")
    expect run_command("class step blank slant blank").stdout
      .contains("Common mistakes\n2 students: M  front 0,0 to 2,0")
  })
}

const slid_step = """
  Corrections

  Correct: 22 of 22 units of line are right.
  Your front view is marked from 1,2, as if that were 0,0.
  Your top view is marked from 2,0, as if that were 0,0.
  Your side view is marked from 0,1, as if that were 0,0.

  """

test "with --anywhere, each view may sit somewhere different" with scenarios {
  with_tool(() => {
    write_file("ann", scattered(step_lines, (1, 2), (2, 0), (0, 1)))
    expect run_command("mark step ann --anywhere") == CommandResult { stdout: slid_step }
    expect run_command("mark step ann").exit_code == 1

    page = run_command("mark step ann --anywhere --svg").stdout
    expect page.lines().filter_map(row => row.strip_suffix("</text>")?.cut('>').1)
      == slid_step.lines().filter(row => not row.is_empty())

    write_file("right", step_lines)
    expect run_command("mark step right --anywhere") == full_marks(22)
  })
}

const slid_channel = """
  Corrections

  Not yet correct: 33 of 37 units of line are right.
  Your front view is marked from 2,1, as if that were 0,0.
  Your side view is marked from 3,3, as if that were 0,0.

  X  front 0,1 to 1,1: there's no edge here
  S  top 2,0 to 2,2: this should be solid, as the edge is visible
  M  side 0,1 to 1,1: a hidden line is missing

  The correct views follow. M is missing, S is the wrong style and X is extra.

    Top
  5 .   .   .   .   .   .

  4 .   .   .   .   .   .

  3 .   .   .   .   .   .

  2 +---+---+---+   .   .
    |   |   S   |
  1 |   |   |   |   .   .
    |   |   S   |
  0 +---+---+---+   .   .
    0   1   2   3   4   5

    Front                      Right side
  5 .   .   .   .   .   .    5 .   .   .   .   .   .

  4 .   .   .   .   .   .    4 .   .   .   .   .   .

  3 .   .   .   .   .   .    3 .   .   .   .   .   .

  2 +---+   +---+   .   .    2 +-------+   .   .   .
    |   |   |   |              |       |
  1 | X +---+   |   .   .    1 + M - - +   .   .   .
    |           |              |       |
  0 +-----------+   .   .    0 +-------+   .   .   .
    0   1   2   3   4   5      0   1   2   3   4   5

  Third-angle projection. Visible: --- and |. Hidden: - - and :.

  """

test "a slid view's corrections use the correct drawing's numbers" with scenarios {
  with_tool(() => {
    write_file("channel", channel)
    attempt = with_long_floor(lines_of("channel"))
      .replace("top visible 2,0", "top hidden 2,0")
      .replace("side hidden 0,1", "side hidden 1,1")
    write_file("ann", scattered(attempt, (2, 1), (0, 0), (3, 3)))
    expect run_command("mark channel ann --anywhere")
      == CommandResult { exit_code: 1, stdout: slid_channel }
  })
}

const mirrored_step = """
  Corrections

  Not yet correct: 5 of 18 units of line are right.
  Your front view is marked from 1,1, as if that were 0,0.

  M  front 1,1 to 2,1: a visible line is missing
  M  front 0,2 to 1,2: a visible line is missing
  M  front 0,1 to 0,2: a visible line is missing
  X  front 0,1 to 1,1: there's no edge here
  X  front 1,2 to 2,2: there's no edge here
  X  front 2,1 to 2,2: there's no edge here
  M  side 0,0 to 1,0: a visible line is missing
  M  side 0,1 to 1,1: a visible line is missing
  M  side 0,2 to 1,2: a visible line is missing
  M  side 0,0 to 0,2: a visible line is missing
  M  side 1,0 to 1,2: a visible line is missing

  The correct views follow. M is missing, S is the wrong style and X is extra.

    Top
  4 .   .   .   .   .

  3 .   .   .   .   .

  2 .   .   .   .   .

  1 +---+---+   .   .
    |   |   |
  0 +---+---+   .   .
    0   1   2   3   4

    Front                  Right side
  4 .   .   .   .   .    4 .   .   .   .   .

  3 .   .   .   .   .    3 .   .   .   .   .

  2 +-M-+ X .   .   .    2 +-M-+   .   .   .
    M   |   X              M   M
  1 | X +-M-+   .   .    1 +-M-+   .   .   .
    |       |              M   M
  0 +-------+   .   .    0 +-M-+   .   .   .
    0   1   2   3   4      0   1   2   3   4

  Third-angle projection. Visible: --- and |. Hidden: - - and :.

  """

test "a view isn't mirrored, and one that's given or left out isn't slid" with scenarios {
  with_tool(() => {
    write_file(
      "ann",
      "front visible 1,1 3,1 3,3 2,3 2,2 1,2 1,1\ntop visible 3,2 4,2 4,3 2,3 2,2 3,2 3,3\n",
    )
    expect run_command("mark step ann --anywhere --given top")
      == CommandResult { exit_code: 1, stdout: mirrored_step }
  })
}

const overshoot = """
  Not yet correct: 22 of 23 units of line are right.
  Your front view is marked from 1,1, as if that were 0,0.

  X  front -1,0 to 0,0: there's no edge here

  """

test "a line that overshoots to the left is a slid view's only mistake" with scenarios {
  with_tool(() => {
    write_file("ann", moved(step_lines, "front", 1, 1) + "front visible 0,1 1,1\n")
    result = run_command("mark step ann --anywhere")
    expect result.exit_code == 1 and result.stdout.contains(overshoot)
    expect result.stdout.contains("\n 0 . X +-------+   .   .")
  })
}

const slid_class = """
  Class results

  File         Front  Top    Side   Hidden  Total  Result
  ann.attempt  12/12  14/14  10/10  2/2     36/36  correct
  bo.attempt   12/12  14/14  8/10   0/2     34/36  not yet
  cy.attempt   12/13  14/14  8/10   0/2     34/37  not yet

  Correct: 1 of 3 marked.

  Common mistakes
  2 students: M  side 0,1 to 2,1: a hidden line is missing

  """

test "students who make the same slip share a mistake, wherever their views sit" with scenarios {
  with_tool(() => {
    write_file("channel", channel)
    right = lines_of("channel")
    no_dashes = right.replace("side hidden 0,1 2,1", "")
    write_file("ann.attempt", scattered(right, (1, 1), (1, 1), (1, 1)))
    write_file("bo.attempt", moved(no_dashes, "side", 3, 0))
    write_file("cy.attempt", scattered(with_long_floor(no_dashes), (0, 3), (0, 0), (1, 2)))
    expect run_command("class channel ann.attempt bo.attempt cy.attempt --anywhere")
      == CommandResult { exit_code: 1, stdout: slid_class }
  })
}

test "--anywhere is refused with a point off the grid, and with --puzzle" with scenarios {
  with_tool(() => {
    write_file("far", moved(step_lines, "front", 3, 0))
    expect run_command("mark step far --anywhere")
      == refused("far:1: 5,0 isn't a point of the grid, which runs from 0,0 to 4,4")

    expect run_command("{each("mark", "class")} step step --puzzle --anywhere")
      == refused_usage("--puzzle can't be used with --anywhere")
  })
}

const only_front_anywhere = "--given top --given side --anywhere"

const swapped_corrections = """
  Corrections

  Not yet correct: 0 of 13 units of line are right.

  S  front 0,0 to 4,0: this should be solid, as the edge is visible
  S  front 0,1 to 4,1: this should be solid, as the edge is visible
  S  front 0,0 to 0,1: this should be solid, as the edge is visible
  S  front 2,0 to 2,1: this should be solid, as the edge is visible
  S  front 4,0 to 4,1: this should be solid, as the edge is visible
  S  front 1,0 to 1,1: this should be dashed, as the edge is hidden
  S  front 3,0 to 3,1: this should be dashed, as the edge is hidden

  The correct views follow. M is missing, S is the wrong style and X is extra.

    Top
  6 .   .   .   .   .   .   .

  5 .   .   .   .   .   .   .

  4 .   .   .   .   .   .   .

  3 .   +-------+   .   .   .
        |       |
  2 +---+   .   +---+   .   .
    |               |
  1 |   .   +-------+   .   .
    |       |
  0 +-------+   .   .   .   .
    0   1   2   3   4   5   6

    Front                          Right side
  6 .   .   .   .   .   .   .    6 .   .   .   .   .   .   .

  5 .   .   .   .   .   .   .    5 .   .   .   .   .   .   .

  4 .   .   .   .   .   .   .    4 .   .   .   .   .   .   .

  3 .   .   .   .   .   .   .    3 .   .   .   .   .   .   .

  2 .   .   .   .   .   .   .    2 .   .   .   .   .   .   .

  1 +-S-+-S-+-S-+-S-+   .   .    1 +---+---+---+   .   .   .
    S   S   S   S   S              |   |   |   |
  0 +-S-+-S-+-S-+-S-+   .   .    0 +---+---+---+   .   .   .
    0   1   2   3   4   5   6      0   1   2   3   4   5   6

  Third-angle projection. Visible: --- and |. Hidden: - - and :.

  """

test "a view whose styles are swapped gets only corrections of style" with scenarios {
  with_tool(() => {
    write_file("plate", plate)
    write_file("ann", swapped_front)
    expect run_command("mark plate ann --given top --given side{each("", " --anywhere")}")
      == CommandResult { exit_code: 1, stdout: swapped_corrections }
  })
}

const swapped_class = """
  Class results

  File         Front  Top  Side  Hidden  Total  Result
  ann.attempt  0/13   -    -     0/2     0/13   not yet
  bo.attempt   0/13   -    -     0/2     0/13   not yet
  cy.attempt   0/13   -    -     0/2     0/13   not yet
  di.attempt   13/13  -    -     2/2     13/13  correct

  Correct: 1 of 4 marked.

  Common mistakes
  3 students: S  front 0,0 to 4,0: this should be solid, as the edge is visible
  3 students: S  front 0,1 to 3,1: this should be solid, as the edge is visible
  3 students: S  front 0,0 to 0,1: this should be solid, as the edge is visible
  3 students: S  front 2,0 to 2,1: this should be solid, as the edge is visible
  3 students: S  front 4,0 to 4,1: this should be solid, as the edge is visible
  3 students: S  front 1,0 to 1,1: this should be dashed, as the edge is hidden
  3 students: S  front 3,0 to 3,1: this should be dashed, as the edge is hidden
  2 students: S  front 3,1 to 4,1: this should be solid, as the edge is visible

  """

test "students who swap the styles share those mistakes, and earn no hidden line" with scenarios {
  with_tool(() => {
    write_file("plate", plate)
    with_a_gap = swapped_front.replace("4,1 0,1", "4,1\nfront hidden 3,1 0,1")
    write_file("ann.attempt", swapped_front)
    write_file("bo.attempt", moved(swapped_front, "front", 2, 3))
    write_file("cy.attempt", moved(with_a_gap, "front", 1, 1))
    write_file("di.attempt", moved(lines_of("plate"), "front", 1, 4))
    files = "ann.attempt bo.attempt cy.attempt di.attempt"
    expect run_command("class plate {files} {only_front_anywhere}")
      == CommandResult { exit_code: 1, stdout: swapped_class }
  })
}

const only_dashes = """
  Class results

  File        Front  Top  Side  Hidden  Total  Result
  ed.attempt  2/13   -    -     2/2     2/13   not yet

  Correct: 0 of 1 marked.

  """

test "style decides between places that have as many units on the lines" with scenarios {
  with_tool(() => {
    write_file("plate", plate)
    write_file("ed.attempt", "front hidden 3,2 3,3\nfront hidden 5,2 5,3\n")
    expect run_command("class plate ed.attempt {only_front_anywhere}")
      == CommandResult { exit_code: 1, stdout: only_dashes }
  })
}
