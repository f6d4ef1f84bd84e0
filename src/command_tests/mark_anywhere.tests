import server/scenarios { CommandResult, run_command, write_file }
import ../main { with_tool }
import ../samples { with_view_moved }
import ./fixtures {
  channel, full_marks, left_facing_step, lines_of, plate, refused, refused_usage, scattered,
  step_lines, swapped_front, with_long_floor,
}

const slid_step = """
  Corrections

  Correct: 22 of 22 units of line are right.
  Your front view is marked from 1,2, as if that were 0,0.
  Your top view is marked from 2,0, as if that were 0,0.
  Your side view is marked from 0,1, as if that were 0,0.

  """

test "with --anywhere, each view may sit somewhere different" with scenarios {
  with_tool(() => {
    write_file("ann", scattered(step_lines, (1, 2), (2, 0), (0, 1)))
    expect run_command("mark step ann --anywhere") == CommandResult { stdout: slid_step }
    expect run_command("mark step ann").exit_code == 1

    page = run_command("mark step ann --anywhere --svg").stdout
    expect page.lines().filter_map(row => row.strip_suffix("</text>")?.cut('>').1)
      == slid_step.lines().filter(row => not row.is_empty())

    write_file("right", step_lines)
    expect run_command("mark step right --anywhere") == full_marks(22)
  })
}

const slid_channel = """
  Corrections

  Not yet correct: 33 of 37 units of line are right.
  Your front view is marked from 2,1, as if that were 0,0.
  Your side view is marked from 3,3, as if that were 0,0.

  X  front 0,1 to 1,1: there's no edge here
  S  top 2,0 to 2,2: this should be solid, as the edge is visible
  M  side 0,1 to 1,1: a hidden line is missing

  The correct views follow. M is missing, S is the wrong style and X is extra.

    Top
  5 .   .   .   .   .   .

  4 .   .   .   .   .   .

  3 .   .   .   .   .   .

  2 +---+---+---+   .   .
    |   |   S   |
  1 |   |   |   |   .   .
    |   |   S   |
  0 +---+---+---+   .   .
    0   1   2   3   4   5

    Front                      Right side
  5 .   .   .   .   .   .    5 .   .   .   .   .   .

  4 .   .   .   .   .   .    4 .   .   .   .   .   .

  3 .   .   .   .   .   .    3 .   .   .   .   .   .

  2 +---+   +---+   .   .    2 +-------+   .   .   .
    |   |   |   |              |       |
  1 | X +---+   |   .   .    1 + M - - +   .   .   .
    |           |              |       |
  0 +-----------+   .   .    0 +-------+   .   .   .
    0   1   2   3   4   5      0   1   2   3   4   5

  Third-angle projection. Visible: --- and |. Hidden: - - and :.

  """

test "a slid view's corrections use the correct drawing's numbers" with scenarios {
  with_tool(() => {
    write_file("channel", channel)
    attempt = with_long_floor(lines_of("channel"))
      .replace("top visible 2,0", "top hidden 2,0")
      .replace("side hidden 0,1", "side hidden 1,1")
    write_file("ann", scattered(attempt, (2, 1), (0, 0), (3, 3)))
    expect run_command("mark channel ann --anywhere")
      == CommandResult { exit_code: 1, stdout: slid_channel }
  })
}

const mirrored_step = """
  Corrections

  Not yet correct: 5 of 18 units of line are right.
  Your front view is marked from 1,1, as if that were 0,0.

  M  front 1,1 to 2,1: a visible line is missing
  M  front 0,2 to 1,2: a visible line is missing
  M  front 0,1 to 0,2: a visible line is missing
  X  front 0,1 to 1,1: there's no edge here
  X  front 1,2 to 2,2: there's no edge here
  X  front 2,1 to 2,2: there's no edge here
  M  side 0,0 to 1,0: a visible line is missing
  M  side 0,1 to 1,1: a visible line is missing
  M  side 0,2 to 1,2: a visible line is missing
  M  side 0,0 to 0,2: a visible line is missing
  M  side 1,0 to 1,2: a visible line is missing

  The correct views follow. M is missing, S is the wrong style and X is extra.

    Top
  4 .   .   .   .   .

  3 .   .   .   .   .

  2 .   .   .   .   .

  1 +---+---+   .   .
    |   |   |
  0 +---+---+   .   .
    0   1   2   3   4

    Front                  Right side
  4 .   .   .   .   .    4 .   .   .   .   .

  3 .   .   .   .   .    3 .   .   .   .   .

  2 +-M-+ X .   .   .    2 +-M-+   .   .   .
    M   |   X              M   M
  1 | X +-M-+   .   .    1 +-M-+   .   .   .
    |       |              M   M
  0 +-------+   .   .    0 +-M-+   .   .   .
    0   1   2   3   4      0   1   2   3   4

  Third-angle projection. Visible: --- and |. Hidden: - - and :.

  """

test "a view isn't mirrored, and one that's given or left out isn't slid" with scenarios {
  with_tool(() => {
    write_file(
      "ann",
      "front visible 1,1 3,1 3,3 2,3 2,2 1,2 1,1\ntop visible 3,2 4,2 4,3 2,3 2,2 3,2 3,3\n",
    )
    expect run_command("mark step ann --anywhere --given top")
      == CommandResult { exit_code: 1, stdout: mirrored_step }
  })
}

const overshoot = """
  Not yet correct: 22 of 23 units of line are right.
  Your front view is marked from 1,1, as if that were 0,0.

  X  front -1,0 to 0,0: there's no edge here

  """

test "a line that overshoots to the left is a slid view's only mistake" with scenarios {
  with_tool(() => {
    write_file("ann", with_view_moved(step_lines, "front", 1, 1) + "front visible 0,1 1,1\n")
    result = run_command("mark step ann --anywhere")
    expect result.exit_code == 1 and result.stdout.contains(overshoot)
    expect result.stdout.contains("\n 0 . X +-------+   .   .")
  })
}

const grown_corrections = """
  Corrections

  Not yet correct: 8 of 9 units of line are right.
  Your front view is marked from 1,1, as if that were 0,0.

  X  front -1,0 to 0,0: there's no edge here

  The correct views follow. M is missing, S is the wrong style and X is extra.

     Top
   4 .   .   .   .   .   .

   3 .   .   .   .   .   .

   2 .   .   .   .   .   .

   1 .   +---+---+   .   .
         |   |   |
   0 .   +---+---+   .   .

  -1 .   .   .   .   .   .
     -1  0   1   2   3   4

     Front                       Right side
   4 .   .   .   .   .   .     4 .   .   .   .   .   .

   3 .   .   .   .   .   .     3 .   .   .   .   .   .

   2 .   .   +---+   .   .     2 .   +---+   .   .   .
             |   |                   |   |
   1 .   +---+   |   .   .     1 .   + - +   .   .   .
         |       |                   |   |
   0 . X +-------+   .   .     0 .   +---+   .   .   .

  -1 .   .   .   .   .   .    -1 .   .   .   .   .   .
     -1  0   1   2   3   4       -1  0   1   2   3   4

  Third-angle projection. Visible: --- and |. Hidden: - - and :.

  """

test "the grids grow to show an extra line at a negative point" with scenarios {
  with_tool(() => {
    write_file("step.solid", left_facing_step)
    write_file("cy.attempt", "front visible 0,1 3,1 3,3 2,3 2,2 1,2 1,1\n")
    expect run_command("mark step.solid cy.attempt --given top --given side --anywhere")
      == CommandResult { exit_code: 1, stdout: grown_corrections }
  })
}

const swapped_corrections = """
  Corrections

  Not yet correct: 0 of 13 units of line are right.

  S  front 0,0 to 4,0: this should be solid, as the edge is visible
  S  front 0,1 to 4,1: this should be solid, as the edge is visible
  S  front 0,0 to 0,1: this should be solid, as the edge is visible
  S  front 2,0 to 2,1: this should be solid, as the edge is visible
  S  front 4,0 to 4,1: this should be solid, as the edge is visible
  S  front 1,0 to 1,1: this should be dashed, as the edge is hidden
  S  front 3,0 to 3,1: this should be dashed, as the edge is hidden

  The correct views follow. M is missing, S is the wrong style and X is extra.

    Top
  6 .   .   .   .   .   .   .

  5 .   .   .   .   .   .   .

  4 .   .   .   .   .   .   .

  3 .   +-------+   .   .   .
        |       |
  2 +---+   .   +---+   .   .
    |               |
  1 |   .   +-------+   .   .
    |       |
  0 +-------+   .   .   .   .
    0   1   2   3   4   5   6

    Front                          Right side
  6 .   .   .   .   .   .   .    6 .   .   .   .   .   .   .

  5 .   .   .   .   .   .   .    5 .   .   .   .   .   .   .

  4 .   .   .   .   .   .   .    4 .   .   .   .   .   .   .

  3 .   .   .   .   .   .   .    3 .   .   .   .   .   .   .

  2 .   .   .   .   .   .   .    2 .   .   .   .   .   .   .

  1 +-S-+-S-+-S-+-S-+   .   .    1 +---+---+---+   .   .   .
    S   S   S   S   S              |   |   |   |
  0 +-S-+-S-+-S-+-S-+   .   .    0 +---+---+---+   .   .   .
    0   1   2   3   4   5   6      0   1   2   3   4   5   6

  Third-angle projection. Visible: --- and |. Hidden: - - and :.

  """

test "a view whose styles are swapped gets only corrections of style" with scenarios {
  with_tool(() => {
    write_file("plate", plate)
    write_file("ann", swapped_front)
    expect run_command("mark plate ann --given top --given side{each("", " --anywhere")}")
      == CommandResult { exit_code: 1, stdout: swapped_corrections }
  })
}

test "--anywhere is refused with a point off the grid, and with --puzzle" with scenarios {
  with_tool(() => {
    write_file("far", with_view_moved(step_lines, "front", 3, 0))
    expect run_command("mark step far --anywhere")
      == refused("far:1: 5,0 isn't a point of the grid, which runs from 0,0 to 4,4")

    expect run_command("{each("mark", "class")} step step --puzzle --anywhere")
      == refused_usage("--puzzle can't be used with --anywhere")
  })
}
