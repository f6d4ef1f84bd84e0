import server/scenarios { CommandResult, run_command, write_file }
import ../main { with_tool }
import ./fixtures { ambiguous, full_marks, joined, loose, pieces_line, refused_usage }

const twin: [u8] = embed "../../examples/ambiguous.answer"

test "a puzzle's answer is correct whether it's the teacher's solid or a second one"
    with scenarios {
  with_tool(() => {
    write_file("key", ambiguous)
    write_file("answer", each(ambiguous.bytes, twin))
    expect run_command("mark key answer --puzzle") == full_marks(49)
  })
}

test "an answer in pieces isn't correct, even with every line right" with scenarios {
  with_tool(() => {
    write_file("key", joined)
    write_file("answer", loose)
    expect run_command("mark key answer --puzzle") == CommandResult {
      exit_code: 1,
      stdout: "Corrections\n\nNot yet correct: 50 of 50 units of line are right.\n{pieces_line}\n",
    }

    page = run_command("mark key answer --puzzle --svg")
    expect page.exit_code == 1 and page.stdout.contains("joined face to face in one piece.</text>")
  })
}

const moved_corrections = """
  Corrections

  Not yet correct: 13 of 25 units of line are right.

  M  front 0,0 to 1,0: a visible line is missing
  M  front 1,1 to 2,1: a visible line is missing
  M  front 0,2 to 1,2: a visible line is missing
  M  front 0,0 to 0,2: a visible line is missing
  X  front 1,2 to 2,2: there's no edge here
  X  front 1,0 to 1,1: there's no edge here
  X  front 2,1 to 2,2: there's no edge here
  M  top 0,0 to 1,0: a visible line is missing
  M  top 0,1 to 1,1: a visible line is missing
  M  top 0,0 to 0,1: a visible line is missing
  M  side 0,1 to 1,1: a visible line is missing

  The correct views follow. M is missing, S is the wrong style and X is extra.

    Top
  4 .   .   .   .   .

  3 .   .   .   .   .

  2 .   .   .   .   .

  1 +-M-+---+   .   .
    M   |   |
  0 +-M-+---+   .   .
    0   1   2   3   4

    Front                  Right side
  4 .   .   .   .   .    4 .   .   .   .   .

  3 .   .   .   .   .    3 .   .   .   .   .

  2 +-M-+ X .   .   .    2 +---+   .   .   .
    M   |   X              |   |
  1 |   +-M-+   .   .    1 +-M-+   .   .   .
    M   X   |              |   |
  0 +-M-----+   .   .    0 +---+   .   .   .
    0   1   2   3   4      0   1   2   3   4

  Third-angle projection. Visible: --- and |. Hidden: - - and :.

  """

test "an answer is marked where it stands, as an attempt with its lines would be" with scenarios {
  with_tool(() => {
    write_file("answer", ".#\n\n.#\n")
    expect run_command("mark step answer --puzzle")
      == CommandResult { exit_code: 1, stdout: moved_corrections }

    write_file(
      "attempt",
      """
        front visible 1,0 2,0 2,2 1,2 1,0
        top visible 1,0 2,0 2,1 1,1 1,0
        side visible 0,0 1,0 1,2 0,2 0,0
        """,
    )
    options = each("", " --svg", " --first-angle")
    expect run_command("mark step answer --puzzle{options}")
      == run_command("mark step attempt{options}")
  })
}

test "loose cubes, or none, are a mistake and not bad input" with scenarios {
  with_tool(() => {
    write_file("none", "..\n\n..\n")
    write_file("blank", "")
    expect run_command("mark step none --puzzle") == run_command("mark step blank")

    write_file("apart", ".#\n\n#.\n")
    result = run_command("mark step apart --puzzle")
    expect result.exit_code == 1
    expect result.stdout.contains("20 of 24 units of line are right.\n{pieces_line}\n\nM  front")
  })
}

test "--puzzle is refused with --given, and on a worksheet" with scenarios {
  with_tool(() => {
    expect run_command("mark step step --puzzle --given top")
      == refused_usage("--puzzle can't be used with --given")
    expect run_command("worksheet step --puzzle") == refused_usage("unknown option --puzzle")
  })
}
