// These tests run the real main on a simulated machine.
import server/scenarios { CommandResult, run_command }

test "the requirements are listed" with scenarios {
  scenarios.run(main, autostart: false, files: [("requirements.md", "## SW-1: Dose limit")], () => {
    expect run_command(".") == CommandResult { stdout: "SW-1: Dose limit\n" }
  })
}
