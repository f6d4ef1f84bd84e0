import server/scenarios { CommandResult, run_command }
import ../main { with_tool }
import ./fixtures { step_lines }

test "lists the lines of the views" with scenarios {
  with_tool(() => {
    expect run_command("lines step") == CommandResult { stdout: step_lines }
  })
}
