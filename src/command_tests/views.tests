import server/scenarios { CommandResult, run_command, write_file }
import ../main { with_tool }
import ./fixtures { left_facing_step }

test "draws the views in either layout" with scenarios {
  with_tool(() => {
    expect run_command("views step").stdout.contains("  Front          Right side\n")
    expect run_command("views step --first-angle").stdout.contains("  Right side      Front\n")
  })
}

const first_angle_views = """
  Three views

  Layer 1 is the bottom. Each is seen from above, with its front edge lowest.

  Layer 1    Layer 2
  # #        . #

    Right side      Front
  2 +---+         2 .   +---+
    |   |               |   |
  1 + - +         1 +---+   |
    |   |           |       |
  0 +---+         0 +-------+
    0   1           0   1   2

                    Top
                  1 +---+---+
                    |   |   |
                  0 +---+---+
                    0   1   2

  First-angle projection. Visible: --- and |. Hidden: - - and :.

  """

test "in first angle, the side is left of the front and the top is below it" with scenarios {
  with_tool(() => {
    write_file("step.solid", left_facing_step)
    expect run_command("views step.solid --first-angle")
      == CommandResult { stdout: first_angle_views }
  })
}
