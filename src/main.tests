// These tests run the real main on a simulated machine.
import server/scenarios { CommandResult, run_command }

fn with_tool(scene: fn()) {
  scenarios.run(main, autostart: false, files: [("checks", "ab\nba\n")], scene)
}

fn refusal(exit_code: u8, message: Str) -> CommandResult {
  CommandResult { exit_code, stderr: "quilt: {message}\n" }
}

test "a sample comes from a file or from standard input" with scenarios {
  with_tool(() => {
    expect run_command("checks") == CommandResult { stdout: "ab\nba\n" }
    expect run_command("-", input: "xy") == CommandResult { stdout: "xy\n" }
  })
}

test "a sample that can't be read is refused" with scenarios {
  with_tool(() => {
    expect run_command("x") == refusal(2, "\"x\": no such file or folder")
    expect run_command("-", input: "") == refusal(2, "the sample has no rows of patches")
    expect run_command("-", input: "ab\nc")
      == refusal(2, "line 2 of the sample: this row isn't as long as the first")
  })
}
