// These tests run the real main and the real Python on a simulated machine.
import server/scenarios { CommandResult, read_file, run_command, write_file }

const document: [u8] = embed "../example/requirements.md"
const code: [u8] = embed "../example/pump/safety.py"
const tests: [u8] = embed "../example/tests/test_safety.py"

// Runs a test's commands on a machine that has the example project in the folder p.
fn with_example(scene: fn()) {
  scenarios.run(
    main,
    autostart: false,
    files: [
      ("p/requirements.md", document),
      ("p/pump/safety.py", code),
      ("p/tests/test_safety.py", tests),
    ],
    scene,
  )
}

fn change(file: Str, before: Str, after: Str) {
  text = read_file("p/{file}") else panic("the example has no such file")
  expect text.contains(before)
  write_file("p/{file}", text.replace(before, after))
}

test "a new project has everything in the queue" with scenarios {
  expected = """
    ID     Parent  Wording     Code        Tests       Children  Result      Title
    SYS-1  -       unreviewed  -           -           0/2       incomplete  Safe infusion
    SW-1   SYS-1   unreviewed  unreviewed  unreviewed  -         incomplete  Dose limit
    SW-2   SYS-1   unreviewed  unreviewed  missing     -         incomplete  Occlusion alarm

    Review queue:
      1. SW-1: Dose limit
         never reviewed
      2. SW-2: Occlusion alarm
         never reviewed
         missing: a tagged test
      3. SYS-1: Safe infusion
         never reviewed

    0 of 3 complete, 0 problems.

    """
  with_example(() => {
    expect run_command("p status") == CommandResult { exit_code: 1, stdout: expected }
  })
}

test "an unknown requirement is reported, and can't control the terminal" with scenarios {
  with_example(() => {
    change("pump/safety.py", "@req SW-1", "@req SW-1, SW-9\u{1b}[2K")
    expect run_command("p status").stdout
      .contains("Problems:\n  pump/safety.py:8: unknown requirement SW-9\u{fffd}[2K\n")
  })
}

test "requirements that are missing or wrong stop the run" with scenarios {
  with_example(() => {
    expect run_command("q status") == CommandResult {
      exit_code: 2,
      stderr: "reqlink: \"q/requirements.md\": no such file or folder\n",
    }

    change("requirements.md", "## SW-2", "## SW-1")
    expect run_command("p status") == CommandResult {
      exit_code: 2,
      stderr: "reqlink: requirements.md: \"SW-1\" is defined twice\n",
    }
  })
}
