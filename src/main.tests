// These tests run the real main on a simulated machine.
import server/scenarios { CommandResult, run_command }

const example: Str = embed "../examples/farm.json"
const record = "direction_deg,speed_ms\n270,8\n90,30\n"

fn with_tool(scene: fn()) {
  scenarios.run(
    main,
    autostart: false,
    files: [("farm.json", example), ("wind.csv", record)],
    scene,
  )
}

test "the inputs are read, and a missing one is reported" with scenarios {
  with_tool(() => {
    expect run_command("farm.json wind.csv")
      == CommandResult { stdout: "turbines 12, wind readings 2\n" }
    expect run_command("farm.json x")
      == CommandResult { exit_code: 2, stderr: "wakesteer: \"x\": no such file or folder\n" }
  })
}
