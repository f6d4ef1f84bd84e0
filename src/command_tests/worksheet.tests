import server/scenarios { CommandResult, run_command, write_file }
import ../main { with_tool }
import ./fixtures { left_facing_step }

const step_worksheet = """
  Draw the views

  Name: ______________________________

  Layer 1 is the bottom. Each is seen from above, with its front edge lowest.

  Layer 1    Layer 2
  # #        # .

  Draw each missing view with its left and bottom edges on the 0 lines.
  Use solid lines for visible edges, and dashes for hidden ones.

    Top
  4 .   .   .   .   .

  3 .   .   .   .   .

  2 .   .   .   .   .

  1 +---+---+   .   .
    |   |   |
  0 +---+---+   .   .
    0   1   2   3   4

    Front                  Right side
  4 .   .   .   .   .    4 .   .   .   .   .

  3 .   .   .   .   .    3 .   .   .   .   .

  2 .   .   .   .   .    2 .   .   .   .   .

  1 .   .   .   .   .    1 .   .   .   .   .

  0 .   .   .   .   .    0 .   .   .   .   .
    0   1   2   3   4      0   1   2   3   4

  Third-angle projection. Visible: --- and |. Hidden: - - and :.

  """

test "a worksheet shows only the views that are given" with scenarios {
  with_tool(() => {
    expect run_command("worksheet step --given top") == CommandResult { stdout: step_worksheet }

    blank = run_command("worksheet step")
    expect blank.exit_code == 0 and not blank.stdout.contains("+")
  })
}

const two_given_views = """
  Draw the views

  Name: ______________________________

  Layer 1 is the bottom. Each is seen from above, with its front edge lowest.

  Layer 1    Layer 2
  # #        . #

  Draw each missing view with its left and bottom edges on the 0 lines.
  Use solid lines for visible edges, and dashes for hidden ones.

    Top
  4 .   .   .   .   .

  3 .   .   .   .   .

  2 .   .   .   .   .

  1 .   .   .   .   .

  0 .   .   .   .   .
    0   1   2   3   4

    Front                  Right side
  4 .   .   .   .   .    4 .   .   .   .   .

  3 .   .   .   .   .    3 .   .   .   .   .

  2 .   +---+   .   .    2 +---+   .   .   .
        |   |              |   |
  1 +---+   |   .   .    1 + - +   .   .   .
    |       |              |   |
  0 +-------+   .   .    0 +---+   .   .   .
    0   1   2   3   4      0   1   2   3   4

  Third-angle projection. Visible: --- and |. Hidden: - - and :.

  """

test "a worksheet can give two views" with scenarios {
  with_tool(() => {
    write_file("step.solid", left_facing_step)
    expect run_command("worksheet step.solid --given front --given side")
      == CommandResult { stdout: two_given_views }
  })
}
