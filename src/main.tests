// These tests run the real main on a simulated machine.
import server/scenarios { CommandResult, run_command, start_command, write_file }

fn with_tool(scene: fn()) {
  scenarios.run(main, autostart: false, files: [("step", "##\n\n#.\n")], scene)
}

fn refused(message: Str) -> CommandResult {
  CommandResult { exit_code: 2, stderr: "threeview: {message}\n" }
}

const step_lines = """
  front visible 0,0 2,0
  front visible 1,1 2,1
  front visible 0,2 1,2
  front visible 0,0 0,2
  front visible 1,1 1,2
  front visible 2,0 2,1
  top visible 0,0 2,0
  top visible 0,1 2,1
  top visible 0,0 0,1
  top visible 1,0 1,1
  top visible 2,0 2,1
  side visible 0,0 1,0
  side visible 0,1 1,1
  side visible 0,2 1,2
  side visible 0,0 0,2
  side visible 1,0 1,2

  """

test "lists the lines of the views" with scenarios {
  with_tool(() => {
    expect run_command("step") == CommandResult { stdout: step_lines }
  })
}

test "a solid that can't be used is refused" with scenarios {
  with_tool(() => {
    write_file("ragged", "##\n#\n")
    write_file("empty", "")
    expect run_command("absent") == refused("absent: no such file or folder")
    expect run_command("empty") == refused("empty: there are no cubes")
    expect run_command("ragged") == refused("ragged:2: this row is 1 wide, but the first is 2")
  })
}

test "a reader that goes away ends the tool with 141" with scenarios {
  with_tool(() => {
    process = start_command("step")
    process.close_output()
    expect process.wait_for_exit(1m) == 141
  })
}
