import server/scenarios { run_command }
import ../main { with_tool }

test "draws the views in either layout" with scenarios {
  with_tool(() => {
    expect run_command("views step").stdout.contains("  Front          Right side\n")
    expect run_command("views step --first-angle").stdout.contains("  Right side      Front\n")
  })
}
