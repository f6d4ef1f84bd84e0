// These tests run the real main on a simulated machine, and so do each command's own, which are in
// command_tests/.
import server/scenarios { run_command, start_command }
import ./command_tests/fixtures { refused_usage, step }

// The machine starts with one solid, in the file `step`.
pub fn with_tool(scene: fn()) {
  scenarios.run(main, autostart: false, files: [("step", step)], scene)
}

test "only a sheet can be printed as SVG" with scenarios {
  with_tool(() => {
    expect run_command("views step --svg").stdout.starts_with("<svg ")
    for command in ["lines step --svg", "ambiguity step --bare --svg"] {
      expect run_command(command) == refused_usage("--svg can't be used with lines or --bare")
    }
  })
}

test "a reader that goes away ends the tool with 141" with scenarios {
  with_tool(() => {
    process = start_command("views step")
    process.close_output()
    expect process.wait_for_exit(1m) == 141
  })
}
