// These tests run the real main on a simulated machine. The scripts in test/ use real commands.
import server/scenarios { CommandResult, run_command }

fn with_tool(scene: fn()) {
  scenarios.run(main, autostart: false, files: [("in", "a\nb\n")], scene)
}

test "a wrong command line or a missing sample exits with 2" with scenarios {
  with_tool(() => {
    expect run_command("--help").stdout.contains("usage")
    expect run_command("cat").exit_code == 2
    expect run_command("-i in").exit_code == 2
    expect run_command("-i in --timeout 0s cat").exit_code == 2
    expect run_command("-i x cat")
      == CommandResult { exit_code: 2, stderr: "pipetest: \"x\": no such file or folder\n" }
  })
}
