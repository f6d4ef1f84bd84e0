// These tests run the real main on a simulated machine, and so do each command's own, which are in
// command_tests/.
import server/scenarios { CommandResult, run_command, start_command, write_file }
import ./samples { moved }
import ./command_tests/fixtures {
  ambiguous, channel, full_marks, joined, lines_of, loose, pieces_line, plate, refused,
  refused_usage, scattered, step, step_lines, swapped_front, with_long_floor,
}

// The machine starts with one solid, in the file `step`.
pub fn with_tool(scene: fn()) {
  scenarios.run(main, autostart: false, files: [("step", step)], scene)
}

test "only a sheet can be printed as SVG" with scenarios {
  with_tool(() => {
    expect run_command("views step --svg").stdout.starts_with("<svg ")
    for command in ["lines step --svg", "ambiguity step --bare --svg"] {
      expect run_command(command) == refused_usage("--svg can't be used with lines or --bare")
    }
  })
}

const step_corrections = """
  Corrections

  Not yet correct: 20 of 23 units of line are right.

  M  front 1,1 to 1,2: a visible line is missing
  X  front 1,0 to 1,1: there's no edge here
  S  side 0,1 to 1,1: this should be solid, as the edge is visible

  The correct views follow. M is missing, S is the wrong style and X is extra.

    Top
  4 .   .   .   .   .

  3 .   .   .   .   .

  2 .   .   .   .   .

  1 +---+---+   .   .
    |   |   |
  0 +---+---+   .   .
    0   1   2   3   4

    Front                  Right side
  4 .   .   .   .   .    4 .   .   .   .   .

  3 .   .   .   .   .    3 .   .   .   .   .

  2 +---+   .   .   .    2 +---+   .   .   .
    |   M                  |   |
  1 |   +---+   .   .    1 +-S-+   .   .   .
    |   X   |              |   |
  0 +-------+   .   .    0 +---+   .   .   .
    0   1   2   3   4      0   1   2   3   4

  Third-angle projection. Visible: --- and |. Hidden: - - and :.

  """

test "marks an attempt" with scenarios {
  with_tool(() => {
    write_file("right", step_lines)
    expect run_command("mark step right") == full_marks(22)

    write_file(
      "wrong",
      step_lines
        .replace("front visible 1,1 1,2", "front visible 1,0 1,1")
        .replace("side visible 0,1", "side hidden 0,1"),
    )
    expect run_command("mark step wrong")
      == CommandResult { exit_code: 1, stdout: step_corrections }
    expect run_command("mark step wrong --given front --given side") == full_marks(7)

    write_file("blank", "")
    expect run_command("mark step blank").stdout.contains("Not yet correct: 0 of 22 units")
  })
}

test "a reader that goes away ends the tool with 141" with scenarios {
  with_tool(() => {
    process = start_command("views step")
    process.close_output()
    expect process.wait_for_exit(1m) == 141
  })
}

const bracket: [u8] = embed "../examples/bracket.solid"
const bracket_attempt: [u8] = embed "../examples/bracket.attempt"

const bracket_corrections = """
  Not yet correct: 66 of 70 units of line are right.

  M  top 2,2 to 2,3: a hidden line is missing
  X  top 0,1 to 2,1: there's no edge here
  S  side 2,3 to 3,3: this should be dashed, as the edge is hidden
  """

test "marks the attempt in README.md's example" with scenarios {
  with_tool(() => {
    write_file("solid", bracket)
    write_file("attempt", bracket_attempt)
    result = run_command("mark solid attempt")
    expect result.exit_code == 1 and result.stdout.contains(bracket_corrections)
  })
}

const twin: [u8] = embed "../examples/ambiguous.answer"

test "a puzzle's answer is correct whether it's the teacher's solid or a second one"
    with scenarios {
  with_tool(() => {
    write_file("key", ambiguous)
    write_file("answer", each(ambiguous.bytes, twin))
    expect run_command("mark key answer --puzzle") == full_marks(49)
  })
}

test "an answer in pieces isn't correct, even with every line right" with scenarios {
  with_tool(() => {
    write_file("key", joined)
    write_file("answer", loose)
    expect run_command("mark key answer --puzzle") == CommandResult {
      exit_code: 1,
      stdout: "Corrections\n\nNot yet correct: 50 of 50 units of line are right.\n{pieces_line}\n",
    }

    page = run_command("mark key answer --puzzle --svg")
    expect page.exit_code == 1 and page.stdout.contains("joined face to face in one piece.</text>")
  })
}

const moved_corrections = """
  Corrections

  Not yet correct: 13 of 25 units of line are right.

  M  front 0,0 to 1,0: a visible line is missing
  M  front 1,1 to 2,1: a visible line is missing
  M  front 0,2 to 1,2: a visible line is missing
  M  front 0,0 to 0,2: a visible line is missing
  X  front 1,2 to 2,2: there's no edge here
  X  front 1,0 to 1,1: there's no edge here
  X  front 2,1 to 2,2: there's no edge here
  M  top 0,0 to 1,0: a visible line is missing
  M  top 0,1 to 1,1: a visible line is missing
  M  top 0,0 to 0,1: a visible line is missing
  M  side 0,1 to 1,1: a visible line is missing

  The correct views follow. M is missing, S is the wrong style and X is extra.

    Top
  4 .   .   .   .   .

  3 .   .   .   .   .

  2 .   .   .   .   .

  1 +-M-+---+   .   .
    M   |   |
  0 +-M-+---+   .   .
    0   1   2   3   4

    Front                  Right side
  4 .   .   .   .   .    4 .   .   .   .   .

  3 .   .   .   .   .    3 .   .   .   .   .

  2 +-M-+ X .   .   .    2 +---+   .   .   .
    M   |   X              |   |
  1 |   +-M-+   .   .    1 +-M-+   .   .   .
    M   X   |              |   |
  0 +-M-----+   .   .    0 +---+   .   .   .
    0   1   2   3   4      0   1   2   3   4

  Third-angle projection. Visible: --- and |. Hidden: - - and :.

  """

test "an answer is marked where it stands, as an attempt with its lines would be" with scenarios {
  with_tool(() => {
    write_file("answer", ".#\n\n.#\n")
    expect run_command("mark step answer --puzzle")
      == CommandResult { exit_code: 1, stdout: moved_corrections }

    write_file(
      "attempt",
      """
        front visible 1,0 2,0 2,2 1,2 1,0
        top visible 1,0 2,0 2,1 1,1 1,0
        side visible 0,0 1,0 1,2 0,2 0,0
        """,
    )
    options = each("", " --svg", " --first-angle")
    expect run_command("mark step answer --puzzle{options}")
      == run_command("mark step attempt{options}")
  })
}

test "loose cubes, or none, are a mistake and not bad input" with scenarios {
  with_tool(() => {
    write_file("none", "..\n\n..\n")
    write_file("blank", "")
    expect run_command("mark step none --puzzle") == run_command("mark step blank")

    write_file("apart", ".#\n\n#.\n")
    result = run_command("mark step apart --puzzle")
    expect result.exit_code == 1
    expect result.stdout.contains("20 of 24 units of line are right.\n{pieces_line}\n\nM  front")
  })
}

test "--puzzle is refused with --given, and on a worksheet" with scenarios {
  with_tool(() => {
    expect run_command("mark step step --puzzle --given top")
      == refused_usage("--puzzle can't be used with --given")
    expect run_command("worksheet step --puzzle") == refused_usage("unknown option --puzzle")
  })
}

const slid_step = """
  Corrections

  Correct: 22 of 22 units of line are right.
  Your front view is marked from 1,2, as if that were 0,0.
  Your top view is marked from 2,0, as if that were 0,0.
  Your side view is marked from 0,1, as if that were 0,0.

  """

test "with --anywhere, each view may sit somewhere different" with scenarios {
  with_tool(() => {
    write_file("ann", scattered(step_lines, (1, 2), (2, 0), (0, 1)))
    expect run_command("mark step ann --anywhere") == CommandResult { stdout: slid_step }
    expect run_command("mark step ann").exit_code == 1

    page = run_command("mark step ann --anywhere --svg").stdout
    expect page.lines().filter_map(row => row.strip_suffix("</text>")?.cut('>').1)
      == slid_step.lines().filter(row => not row.is_empty())

    write_file("right", step_lines)
    expect run_command("mark step right --anywhere") == full_marks(22)
  })
}

const slid_channel = """
  Corrections

  Not yet correct: 33 of 37 units of line are right.
  Your front view is marked from 2,1, as if that were 0,0.
  Your side view is marked from 3,3, as if that were 0,0.

  X  front 0,1 to 1,1: there's no edge here
  S  top 2,0 to 2,2: this should be solid, as the edge is visible
  M  side 0,1 to 1,1: a hidden line is missing

  The correct views follow. M is missing, S is the wrong style and X is extra.

    Top
  5 .   .   .   .   .   .

  4 .   .   .   .   .   .

  3 .   .   .   .   .   .

  2 +---+---+---+   .   .
    |   |   S   |
  1 |   |   |   |   .   .
    |   |   S   |
  0 +---+---+---+   .   .
    0   1   2   3   4   5

    Front                      Right side
  5 .   .   .   .   .   .    5 .   .   .   .   .   .

  4 .   .   .   .   .   .    4 .   .   .   .   .   .

  3 .   .   .   .   .   .    3 .   .   .   .   .   .

  2 +---+   +---+   .   .    2 +-------+   .   .   .
    |   |   |   |              |       |
  1 | X +---+   |   .   .    1 + M - - +   .   .   .
    |           |              |       |
  0 +-----------+   .   .    0 +-------+   .   .   .
    0   1   2   3   4   5      0   1   2   3   4   5

  Third-angle projection. Visible: --- and |. Hidden: - - and :.

  """

test "a slid view's corrections use the correct drawing's numbers" with scenarios {
  with_tool(() => {
    write_file("channel", channel)
    attempt = with_long_floor(lines_of("channel"))
      .replace("top visible 2,0", "top hidden 2,0")
      .replace("side hidden 0,1", "side hidden 1,1")
    write_file("ann", scattered(attempt, (2, 1), (0, 0), (3, 3)))
    expect run_command("mark channel ann --anywhere")
      == CommandResult { exit_code: 1, stdout: slid_channel }
  })
}

const mirrored_step = """
  Corrections

  Not yet correct: 5 of 18 units of line are right.
  Your front view is marked from 1,1, as if that were 0,0.

  M  front 1,1 to 2,1: a visible line is missing
  M  front 0,2 to 1,2: a visible line is missing
  M  front 0,1 to 0,2: a visible line is missing
  X  front 0,1 to 1,1: there's no edge here
  X  front 1,2 to 2,2: there's no edge here
  X  front 2,1 to 2,2: there's no edge here
  M  side 0,0 to 1,0: a visible line is missing
  M  side 0,1 to 1,1: a visible line is missing
  M  side 0,2 to 1,2: a visible line is missing
  M  side 0,0 to 0,2: a visible line is missing
  M  side 1,0 to 1,2: a visible line is missing

  The correct views follow. M is missing, S is the wrong style and X is extra.

    Top
  4 .   .   .   .   .

  3 .   .   .   .   .

  2 .   .   .   .   .

  1 +---+---+   .   .
    |   |   |
  0 +---+---+   .   .
    0   1   2   3   4

    Front                  Right side
  4 .   .   .   .   .    4 .   .   .   .   .

  3 .   .   .   .   .    3 .   .   .   .   .

  2 +-M-+ X .   .   .    2 +-M-+   .   .   .
    M   |   X              M   M
  1 | X +-M-+   .   .    1 +-M-+   .   .   .
    |       |              M   M
  0 +-------+   .   .    0 +-M-+   .   .   .
    0   1   2   3   4      0   1   2   3   4

  Third-angle projection. Visible: --- and |. Hidden: - - and :.

  """

test "a view isn't mirrored, and one that's given or left out isn't slid" with scenarios {
  with_tool(() => {
    write_file(
      "ann",
      "front visible 1,1 3,1 3,3 2,3 2,2 1,2 1,1\ntop visible 3,2 4,2 4,3 2,3 2,2 3,2 3,3\n",
    )
    expect run_command("mark step ann --anywhere --given top")
      == CommandResult { exit_code: 1, stdout: mirrored_step }
  })
}

const overshoot = """
  Not yet correct: 22 of 23 units of line are right.
  Your front view is marked from 1,1, as if that were 0,0.

  X  front -1,0 to 0,0: there's no edge here

  """

test "a line that overshoots to the left is a slid view's only mistake" with scenarios {
  with_tool(() => {
    write_file("ann", moved(step_lines, "front", 1, 1) + "front visible 0,1 1,1\n")
    result = run_command("mark step ann --anywhere")
    expect result.exit_code == 1 and result.stdout.contains(overshoot)
    expect result.stdout.contains("\n 0 . X +-------+   .   .")
  })
}

test "--anywhere is refused with a point off the grid, and with --puzzle" with scenarios {
  with_tool(() => {
    write_file("far", moved(step_lines, "front", 3, 0))
    expect run_command("mark step far --anywhere")
      == refused("far:1: 5,0 isn't a point of the grid, which runs from 0,0 to 4,4")

    expect run_command("{each("mark", "class")} step step --puzzle --anywhere")
      == refused_usage("--puzzle can't be used with --anywhere")
  })
}

const swapped_corrections = """
  Corrections

  Not yet correct: 0 of 13 units of line are right.

  S  front 0,0 to 4,0: this should be solid, as the edge is visible
  S  front 0,1 to 4,1: this should be solid, as the edge is visible
  S  front 0,0 to 0,1: this should be solid, as the edge is visible
  S  front 2,0 to 2,1: this should be solid, as the edge is visible
  S  front 4,0 to 4,1: this should be solid, as the edge is visible
  S  front 1,0 to 1,1: this should be dashed, as the edge is hidden
  S  front 3,0 to 3,1: this should be dashed, as the edge is hidden

  The correct views follow. M is missing, S is the wrong style and X is extra.

    Top
  6 .   .   .   .   .   .   .

  5 .   .   .   .   .   .   .

  4 .   .   .   .   .   .   .

  3 .   +-------+   .   .   .
        |       |
  2 +---+   .   +---+   .   .
    |               |
  1 |   .   +-------+   .   .
    |       |
  0 +-------+   .   .   .   .
    0   1   2   3   4   5   6

    Front                          Right side
  6 .   .   .   .   .   .   .    6 .   .   .   .   .   .   .

  5 .   .   .   .   .   .   .    5 .   .   .   .   .   .   .

  4 .   .   .   .   .   .   .    4 .   .   .   .   .   .   .

  3 .   .   .   .   .   .   .    3 .   .   .   .   .   .   .

  2 .   .   .   .   .   .   .    2 .   .   .   .   .   .   .

  1 +-S-+-S-+-S-+-S-+   .   .    1 +---+---+---+   .   .   .
    S   S   S   S   S              |   |   |   |
  0 +-S-+-S-+-S-+-S-+   .   .    0 +---+---+---+   .   .   .
    0   1   2   3   4   5   6      0   1   2   3   4   5   6

  Third-angle projection. Visible: --- and |. Hidden: - - and :.

  """

test "a view whose styles are swapped gets only corrections of style" with scenarios {
  with_tool(() => {
    write_file("plate", plate)
    write_file("ann", swapped_front)
    expect run_command("mark plate ann --given top --given side{each("", " --anywhere")}")
      == CommandResult { exit_code: 1, stdout: swapped_corrections }
  })
}
