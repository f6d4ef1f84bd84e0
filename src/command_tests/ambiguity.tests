// puzzle.tests checks that `ambiguity` and `puzzle` agree.
import server/scenarios { CommandResult, run_command, write_file }
import ../main { with_tool }
import ./fixtures { ambiguous, refused_usage }

const changed_layers = """
  This one differs by 2 cubes: + is added and - is removed.

  Layer 1    Layer 2    Layer 3
  + # #      - # #      # # .
  # . #      # . .      . . .
  """

test "shows a second solid, whose lines are the same" with scenarios {
  with_tool(() => {
    write_file("first", ambiguous)
    report = run_command("ambiguity first")
    expect report.exit_code == 1 and report.stdout.contains(changed_layers)

    second = run_command("ambiguity first --bare")
    expect second == CommandResult { exit_code: 1, stdout: "###\n#.#\n\n.##\n#..\n\n##.\n...\n" }
    write_file("second", second.stdout)
    expect run_command("lines second") == run_command("lines first")
  })
}

test "says how far it looked when there's no second solid" with scenarios {
  with_tool(() => {
    write_file("first", ambiguous)
    expect run_command("ambiguity first --changes 1") == CommandResult {
      stdout: "No second solid found\n\nNo solid that differs by up to 1 cube has the same three views.\n",
    }

    expect run_command("ambiguity step").stdout.contains("up to 3 cubes")
    expect run_command("ambiguity step --bare") == CommandResult {}
    expect run_command("ambiguity step --changes 0")
      == refused_usage("--changes must be at least 1")
  })
}
