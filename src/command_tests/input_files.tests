// Which solids, attempts and answers the commands refuse, and with what message.
import server/scenarios { CommandResult, run_command, write_file }
import ../main { with_tool }
import ./fixtures { full_marks, refused, step_lines }

test "a solid that can't be used is refused" with scenarios {
  with_tool(() => {
    write_file("ragged", "##\n#\n")
    write_file("empty", "")
    expect run_command("lines absent") == refused("absent: no such file or folder")
    expect run_command("lines empty") == refused("empty: there are no cubes")
    expect run_command("lines ragged")
      == refused("ragged:2: this row is 1 wide, but the first is 2")
  })
}

test "a solid whose cubes meet only along an edge is refused" with scenarios {
  with_tool(() => {
    write_file("apart.solid", "#.\n.#\n")
    expect run_command("views apart.solid")
      == refused("apart.solid:2: the cube in column 2 isn't joined face to face to the first cube")
  })
}

// Runs one of the commands that read a solid on this text. A test that calls it tries them all.
fn run_each_reader(text: Str) -> CommandResult {
  write_file("solid", text)
  write_file("attempt", step_lines)
  command = each("views", "lines", "worksheet", "puzzle", "mark", "ambiguity")
  run_command(if command == "mark" { "mark solid attempt" } else { "{command} solid" })
}

test "layers that have only a label between them aren't read as one" with scenarios {
  with_tool(() => {
    (text, line) = each(
      ("// bottom\n##\n// top\n#.\n", 3),
      ("##\r\n##\r\n\r\n##\r\n  // next\r\n// layer\r\n#.\r\n", 5),
    )
    expect run_each_reader(text)
      == refused("solid:{line}: this comment is between two rows. A blank line separates layers")
  })
}

test "an indented layer isn't moved back" with scenarios {
  with_tool(() => {
    expect run_each_reader("##\n\n ##\n")
      == refused("solid:3: this row isn't indented like the file's first row. Use . for a gap")
  })
}

test "a solid may have comments around its layers, and an attempt anywhere" with scenarios {
  with_tool(() => {
    write_file(
      "solid",
      "// a step\n  ## // bottom\n// that was the bottom\n \n    // now the top\n  #.\n// end\n",
    )
    expect run_command("lines solid") == CommandResult { stdout: step_lines }

    var attempt = "// Ann\n"
    for at, line in step_lines.lines() { attempt.add("  ".repeat(at % 2) + "{line}\n// next\n") }
    write_file("attempt", attempt)
    expect run_command("mark step attempt") == full_marks(22)
  })
}

test "a comment doesn't swallow the lines after a lone carriage return" with scenarios {
  with_tool(() => {
    write_file("attempt", "// Ann\n{step_lines}".replace("\n", "\r"))
    write_file("solid", "## // bottom\r\r#.\r")
    expect run_command("mark step attempt")
      == refused("attempt:1: expected this line to end with LF or CR LF")
    expect run_command("lines solid")
      == refused("solid:1: expected this line to end with LF or CR LF")
  })
}

test "an attempt that can't be marked is refused" with scenarios {
  with_tool(() => {
    write_file("far", "top visible 0,0 5,0")
    expect run_command("mark step far")
      == refused("far:1: 5,0 isn't a point of the grid, which runs from 0,0 to 4,4")
  })
}

test "an answer has to have the size of the sheet, and not of the teacher's file" with scenarios {
  with_tool(() => {
    size = "but the puzzle has 2 layers, 1 row and 2 columns"
    write_file("short", "##\n")
    expect run_command("mark step short --puzzle")
      == refused("short: this answer has 1 layer, {size}")

    write_file("padded", "##.\n\n#..\n")
    expect run_command("mark padded step --puzzle") == full_marks(22)
    expect run_command("mark padded padded --puzzle")
      == refused("padded:1: this row is 3 wide, {size}")
  })
}
