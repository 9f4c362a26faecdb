// Runs the real main and the real Python on a simulated machine, for the tests of any subject.
import server/scenarios { CommandResult, read_file, run_command, write_file }
import ../main
import ../samples

const document: [u8] = embed "../../example/requirements.md"
const code: [u8] = embed "../../example/pump/safety.py"
const tests: [u8] = embed "../../example/tests/test_safety.py"

pub const three_requirements =
  "## SW-1: Dose\nText.\n\n## SW-2: Rate\nText.\n\n## SW-3: Alarm\nText.\n"

// Runs a test's commands on a machine that has the example project in the folder p.
pub fn with_example(scene: fn()) {
  scenarios.run(
    main.main,
    autostart: false,
    files: [
      ("p/requirements.md", document),
      ("p/pump/safety.py", code),
      ("p/tests/test_safety.py", tests),
    ],
    scene,
  )
}

// Runs a test's commands on a machine that has these files in the folder p.
pub fn with_project(files: [(Str, Str)], scene: fn()) {
  scenarios.run(main.main, autostart: false, () => {
    for (name, text) in files { write_file("p/{name}", text) }
    scene()
  })
}

// Replaces some text in one of the project's files.
pub fn change(file: Str, before: Str, after: Str) {
  text = read_file("p/{file}") else panic("the project has no such file")
  expect text.contains(before)
  write_file("p/{file}", text.replace(before, after))
}

// Gives the example its missing test, and approves all of it.
pub fn complete_example() {
  write_file("p/tests/test_alarm.py", "# @req SW-2\ndef test_alarm(): pass\n")
  expect run_command("p approve SW-1 SW-2 SYS-1 --by Ann").exit_code == 0
  expect run_command("p status").exit_code == 0
}

// Takes cases from `samples.case`.
pub fn write_report(file: Str, cases: [Text]) { write_file("p/{file}", samples.report(cases)) }

// Checks all that a command prints, and its exit code.
pub fn expect_output(command: Str, exit_code: Int, stdout: Str, stderr: Str = "") {
  expect run_command(command) == CommandResult { exit_code, stdout, stderr }
}

pub fn approve_as_complete(ids: [Str]) {
  stdout = ids.map(id => "Approved {id}, which is complete.\n").join("")
  expect_output("p approve {ids.join(" ")} --by Ann", 0, stdout)
}

// Takes the lines below the heading.
pub fn expect_matrix(lines: Str, options: Str = "", stderr: Str = "") {
  stdout = "ID,Title,Parent,Result,Review,Reviewer,Date,Kind,Evidence,Run\n{lines}\n"
  expect_output("{options} p matrix", 0, stdout, stderr)
}
