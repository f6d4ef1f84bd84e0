// `--anywhere` is tested in mark_anywhere.tests, and `--puzzle` in mark_puzzle.tests.
import server/scenarios { CommandResult, run_command, write_file }
import ../main { with_tool }
import ./fixtures { full_marks, left_facing_step, refused_usage, step_lines }

const step_corrections = """
  Corrections

  Not yet correct: 20 of 23 units of line are right.

  M  front 1,1 to 1,2: a visible line is missing
  X  front 1,0 to 1,1: there's no edge here
  S  side 0,1 to 1,1: this should be solid, as the edge is visible

  The correct views follow. M is missing, S is the wrong style and X is extra.

    Top
  4 .   .   .   .   .

  3 .   .   .   .   .

  2 .   .   .   .   .

  1 +---+---+   .   .
    |   |   |
  0 +---+---+   .   .
    0   1   2   3   4

    Front                  Right side
  4 .   .   .   .   .    4 .   .   .   .   .

  3 .   .   .   .   .    3 .   .   .   .   .

  2 +---+   .   .   .    2 +---+   .   .   .
    |   M                  |   |
  1 |   +---+   .   .    1 +-S-+   .   .   .
    |   X   |              |   |
  0 +-------+   .   .    0 +---+   .   .   .
    0   1   2   3   4      0   1   2   3   4

  Third-angle projection. Visible: --- and |. Hidden: - - and :.

  """

test "marks an attempt" with scenarios {
  with_tool(() => {
    write_file("right", step_lines)
    expect run_command("mark step right") == full_marks(22)

    write_file(
      "wrong",
      step_lines
        .replace("front visible 1,1 1,2", "front visible 1,0 1,1")
        .replace("side visible 0,1", "side hidden 0,1"),
    )
    expect run_command("mark step wrong")
      == CommandResult { exit_code: 1, stdout: step_corrections }
    expect run_command("mark step wrong --given front --given side") == full_marks(7)

    write_file("blank", "")
    expect run_command("mark step blank").stdout.contains("Not yet correct: 0 of 22 units")
  })
}

const untidy_attempt = """
  FRONT Visible 2,2 2,1 2,0 1,0
  front visible 0,0 2,0
  front hidden 0,0 0,1
  front visible 0,0 0,1 1,1 1,2 2,2
  front hidden 1,2 2,2
  top hidden 0,4 4,4
  side visible 0,0 1,0 1,2 0,2 0,0
  side hidden 1,1 0,1
  side hidden 0,1 1,1

  """

test "lines count the same in parts, twice or in capitals, and a given view's are ignored"
    with scenarios {
  with_tool(() => {
    write_file("step.solid", left_facing_step)
    write_file("ann.attempt", untidy_attempt)
    expect run_command("mark step.solid ann.attempt --given top") == full_marks(15)
  })
}

const bracket: [u8] = embed "../../examples/bracket.solid"
const bracket_attempt: [u8] = embed "../../examples/bracket.attempt"

const bracket_corrections = """
  Not yet correct: 66 of 70 units of line are right.

  M  top 2,2 to 2,3: a hidden line is missing
  X  top 0,1 to 2,1: there's no edge here
  S  side 2,3 to 3,3: this should be dashed, as the edge is hidden
  """

test "finds the three mistakes in examples/bracket.attempt" with scenarios {
  with_tool(() => {
    write_file("solid", bracket)
    write_file("attempt", bracket_attempt)
    result = run_command("mark solid attempt")
    expect result.exit_code == 1 and result.stdout.contains(bracket_corrections)
  })
}

test "at least one view has to be left to mark" with scenarios {
  with_tool(() => {
    write_file("right", step_lines)
    expect run_command("mark step right --given front --given top --given side")
      == refused_usage("--given leaves no view to draw")
  })
}
