// These tests run the real main on a simulated machine, and so do each command's own, which are in
// command_tests/.
import server/scenarios { run_command, start_command, write_file }
import ./command_tests/fixtures { channel, refused_usage, step }

// The machine starts with one solid, in the file `step`.
pub fn with_tool(scene: fn()) {
  scenarios.run(main, autostart: false, files: [("step", step)], scene)
}

test "only a sheet can be printed as SVG" with scenarios {
  with_tool(() => {
    expect run_command("views step --svg").stdout.starts_with("<svg ")
    for command in ["lines step --svg", "ambiguity step --bare --svg"] {
      expect run_command(command) == refused_usage("--svg can't be used with lines or --bare")
    }
  })
}

test "a reader that goes away ends the tool with 141" with scenarios {
  with_tool(() => {
    process = start_command("views step")
    process.close_output()
    expect process.wait_for_exit(1m) == 141
  })
}

const readme: [u8] = embed "../README.md"
const bo_attempt: [u8] = embed "../examples/class/bo.attempt"

fn is_block_in_readme(text: [u8]) -> Bool {
  rows = text.utf8_lossy().lines().map(line => if line.is_empty() { "" } else { "    {line}" })
  readme.contains("\n\n{rows.join("\n")}\n\n")
}

test "README.md's example runs as it's shown" with scenarios {
  with_tool(() => {
    (solid, attempt) = ("examples/channel.solid", "examples/class/bo.attempt")
    write_file(solid, channel)
    write_file(attempt, bo_attempt)
    expect is_block_in_readme(channel) and is_block_in_readme(bo_attempt)
    for command in ["views {solid}", "mark {solid} {attempt}"] {
      expect is_block_in_readme("tmp/threeview {command}")
      expect is_block_in_readme(run_command(command).stdout)
    }
  })
}
