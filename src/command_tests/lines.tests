import server/scenarios { CommandResult, run_command, write_file }
import ../main { with_tool }
import ./fixtures { step_lines }

test "lists the lines of the views" with scenarios {
  with_tool(() => {
    expect run_command("lines step") == CommandResult { stdout: step_lines }
  })
}

const hollow_lines = """
  front visible 0,0 3,0
  front visible 0,3 3,3
  front visible 0,0 0,3
  front visible 3,0 3,3
  front hidden 1,1 2,1
  front hidden 1,2 2,2
  front hidden 1,1 1,2
  front hidden 2,1 2,2
  top visible 0,0 3,0
  top visible 0,3 3,3
  top visible 0,0 0,3
  top visible 3,0 3,3
  top hidden 1,1 2,1
  top hidden 1,2 2,2
  top hidden 1,1 1,2
  top hidden 2,1 2,2
  side visible 0,0 3,0
  side visible 0,3 3,3
  side visible 0,0 0,3
  side visible 3,0 3,3
  side hidden 1,1 2,1
  side hidden 1,2 2,2
  side hidden 1,1 1,2
  side hidden 2,1 2,2

  """

test "a sealed hollow is dashed, and the empty space around a solid is dropped" with scenarios {
  with_tool(() => {
    layers = [
      "....\r\n....\r\n....\r\n....\r\n",
      "....\r\n.###\r\n.###\r\n.###\r\n",
      "....\r\n.###\r\n.#.#\r\n.###\r\n",
      "....\r\n.###\r\n.###\r\n.###\r\n",
    ]
    write_file("hollow.solid", layers.join("\r\n"))
    expect run_command("lines hollow.solid") == CommandResult { stdout: hollow_lines }
  })
}
