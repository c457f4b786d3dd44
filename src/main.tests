// These tests run the real main on a simulated machine.
import server/scenarios { CommandResult, run_command }

fn with_tool(scene: fn()) { scenarios.run(main, autostart: false, scene) }

fn printed(lines: Str) -> CommandResult { CommandResult { stdout: "{lines}\n" } }

fn refused(message: Str) -> CommandResult {
  CommandResult { exit_code: 2, stderr: "cancellation: {message}\n" }
}

test "normalize prints a line for each code" with scenarios {
  with_tool(() => {
    expect run_command("normalize ns100p_3d50p_14d1n 7D1N_3D1N")
      == printed("14D1N_3D50P_NS100P\n7D1N_NS1N")
  })
}

test "a bad code is named, and nothing else is printed" with scenarios {
  with_tool(() => {
    expect run_command("normalize 7D1N 7D1N_3D150P")
      == refused(`in the code "7D1N_3D150P", "3D150P" is more than 100 percent`)
    expect run_command("normalize 3D1N_3D2N")
      == refused(`in the code "3D1N_3D2N", 3D has two different penalties`)
  })
}
