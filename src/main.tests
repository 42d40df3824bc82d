// These tests run the real main on a simulated machine.
import server/scenarios { CommandResult, run_command }

const example: Str = embed "../examples/farm.json"

fn with_tool(scene: fn()) {
  scenarios.run(main, autostart: false, files: [("farm.json", example)], scene)
}

test "a farm is read, and a missing one is reported" with scenarios {
  with_tool(() => {
    expect run_command("farm.json") == CommandResult { stdout: "12 turbines\n" }
    expect run_command("x")
      == CommandResult { exit_code: 2, stderr: "wakesteer: \"x\": no such file or folder\n" }
  })
}
