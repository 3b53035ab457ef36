// These tests run the real main on a simulated machine.
import server/scenarios { CommandResult, run_command }

test "prints a tile's size" with scenarios {
  scenarios.run(main, autostart: false, files: [("0_0.tile", "1 2 3\n4 5 6\n")], () => {
    expect run_command("0_0.tile") == CommandResult { stdout: "3 by 2\n" }
  })
}
