// puzzle.tests checks that `ambiguity` and `puzzle` agree.
import server/scenarios { CommandResult, run_command, write_file }
import ../main { with_tool }
import ./fixtures { ambiguous, refused_usage }

const changed_layers = """
  This one differs by 2 cubes: + is added and - is removed.

  Layer 1    Layer 2    Layer 3
  + # #      - # #      # # .
  # . #      # . .      . . .
  """

test "shows a second solid, whose lines are the same" with scenarios {
  with_tool(() => {
    write_file("first", ambiguous)
    report = run_command("ambiguity first")
    expect report.exit_code == 1 and report.stdout.contains(changed_layers)

    second = run_command("ambiguity first --bare")
    expect second == CommandResult { exit_code: 1, stdout: "###\n#.#\n\n.##\n#..\n\n##.\n...\n" }
    write_file("second", second.stdout)
    expect run_command("lines second") == run_command("lines first")
  })
}

const full_report = """
  These views are ambiguous

  This is the solid that was given.
  Layer 1 is the bottom. Each is seen from above, with its front edge lowest.

  Layer 1    Layer 2    Layer 3
  . # #      # # #      # # .
  # . #      # . .      . . .

  This one differs by 2 cubes: + is added and - is removed.

  Layer 1    Layer 2    Layer 3
  + # #      - # #      # # .
  # . #      # . .      . . .

  Both have these views.

    Top
  2 +---+---+---+
    |   :   |   |
  1 +---+---+---+
    |   |   |   |
  0 +---+   +---+
    0   1   2   3

    Front              Right side
  3 +-------+   .    3 .   +---+
    |       |              |   |
  2 +---+   +---+    2 +---+---+
    |   |       |      |   |   |
  1 + - +   +---+    1 +---+ - +
    |   |   |   |      |   :   |
  0 +---+---+---+    0 +---+---+
    0   1   2   3      0   1   2

  Third-angle projection. Visible: --- and |. Hidden: - - and :.

  """

test "the report has both solids and their views" with scenarios {
  with_tool(() => {
    write_file("key.solid", ambiguous)
    expect run_command("ambiguity key.solid") == CommandResult { exit_code: 1, stdout: full_report }
  })
}

test "says how far it looked when there's no second solid" with scenarios {
  with_tool(() => {
    write_file("first", ambiguous)
    expect run_command("ambiguity first --changes 1") == CommandResult {
      stdout: "No second solid found\n\nNo solid that differs by up to 1 cube has the same three views.\n",
    }

    expect run_command("ambiguity step").stdout.contains("up to 3 cubes")
    expect run_command("ambiguity step --bare") == CommandResult {}
    expect run_command("ambiguity step --changes 0")
      == refused_usage("--changes must be at least 1")
  })
}
