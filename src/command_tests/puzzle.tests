import server/scenarios { CommandResult, run_command, write_file }
import ../main { with_tool }
import ./fixtures { ambiguous, far_from_a_twin, refused_usage }

test "a puzzle keeps its solid secret, and the teacher is warned of a second answer"
    with scenarios {
  with_tool(() => {
    fair = run_command("puzzle step")
    expect (fair.exit_code, fair.stderr) == (0, "")
    expect fair.stdout.contains("1 |   +---+") and not fair.stdout.contains("#")

    write_file("first", ambiguous)
    unfair = run_command("puzzle first")
    expect unfair.exit_code == 1 and unfair.stdout.starts_with("Find the solid")
    expect unfair.stderr
      == "threeview: this puzzle has a second answer, which the ambiguity command shows\n"
  })
}

test "a puzzle's warning and the usual search both go as far as three changes" with scenarios {
  with_tool(() => {
    write_file("three", ".###\n#.##\n###.\n\n###.\n...#\n..##\n")
    write_file("four", "..#\n##.\n\n###\n#.#\n\n...\n.##\n\n..#\n###\n")
    command = each("puzzle", "ambiguity")
    expect run_command("{command} three").exit_code == 1
    expect run_command("{command} four").exit_code == 0
  })
}

const far_puzzle = """
  Find the solid

  Name: ______________________________

    Top
  4 +---+---+---+
    |   |   |   |
  3 +---+---+   |
    |   |   |   |
  2 +---+---+---+
        |   |
  1 +---+---+   .
    |       |
  0 +-------+   .
    0   1   2   3

    Front              Right side
  3 .   +---+---+    3 .   +---+-------+
        |   |   |          |   |       |
  2 +---+ - +   |    2 .   |   + - + - +
    |   |   |   |          |   |   :   |
  1 +---+---+   |    1 +---+   + - + - +
    |   :   |   |      |   :   |       |
  0 +---+---+---+    0 +---+---+-------+
    0   1   2   3      0   1   2   3   4

  Third-angle projection. Visible: --- and |. Hidden: - - and :.

  Mark the cubes in each layer. They're joined face to face, in one piece.
  Layer 1 is the bottom. Each is seen from above, with its front edge lowest.

  Layer 1    Layer 2    Layer 3
  . . .      . . .      . . .
  . . .      . . .      . . .
  . . .      . . .      . . .
  . . .      . . .      . . .

  """

const usual_warning =
  "threeview: this puzzle has a second answer, which the ambiguity command shows"

test "a puzzle can look further, and its warning says how far it was asked to" with scenarios {
  with_tool(() => {
    write_file("far", far_from_a_twin)
    expect run_command("puzzle far") == CommandResult { stdout: far_puzzle }
    expect run_command("puzzle far --changes 4") == CommandResult {
      exit_code: 1,
      stdout: far_puzzle,
      stderr: "{usual_warning} with --changes 4\n",
    }
  })
}

test "a puzzle warns exactly when ambiguity finds a second solid, and its sheet stays the same"
    with scenarios {
  set_time_limit(120s)
  with_tool(() => {
    (text, nearest) = each((ambiguous, 2), (far_from_a_twin, 4))
    write_file("solid", text)
    puzzle = each("puzzle solid", "puzzle solid --svg")
    page = run_command(puzzle).stdout
    for changes in 1..=5 {
      option = "--changes {changes}"
      stderr = if changes > 3 { "{usual_warning} with {option}\n" } else { "{usual_warning}\n" }
      expected = if changes < nearest {
        CommandResult { stdout: page }
      } else {
        CommandResult { exit_code: 1, stdout: page, stderr }
      }

      expect run_command("{puzzle} {option}") == expected
      expect run_command("ambiguity solid {option}").exit_code == expected.exit_code
    }
  })
}

test "puzzle and ambiguity refuse the same numbers of changes" with scenarios {
  with_tool(() => {
    command = each("puzzle", "ambiguity")
    for (changes, reason) in [
      ("0", "must be at least 1"),
      ("-1", "must be at least 1"),
      ("1.5", "has to be an integer"),
      ("few", "has to be an integer"),
      ("9223372036854775808", "is out of range"),
      ("", "needs a value after it: N"),
    ] {
      expect run_command("{command} step --changes {changes}")
        == refused_usage("--changes {reason}")
    }

    expect run_command("{command} step --changes 9223372036854775807").exit_code == 0
    expect run_command("puzzle step --bare") == refused_usage("unknown option --bare")
  })
}
