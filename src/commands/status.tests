// What `status` prints, and its exit code.
import server/scenarios { run_command, write_file }
import ../samples { case }
import ./machine { change, complete_example, expect_output, with_example, write_report }

test "a new project has everything in the queue" with scenarios {
  expected = """
    ID     Parent  Wording     Code        Tests       Children  Result      Title
    SYS-1  -       unreviewed  -           -           0/2       incomplete  Safe infusion
    SW-1   SYS-1   unreviewed  unreviewed  unreviewed  -         incomplete  Dose limit
    SW-2   SYS-1   unreviewed  unreviewed  missing     -         incomplete  Occlusion alarm

    Review queue:
      1. SW-1: Dose limit
         never reviewed
      2. SW-2: Occlusion alarm
         never reviewed
         missing: a tagged test
      3. SYS-1: Safe infusion
         never reviewed

    0 of 3 complete, 0 problems.

    """
  with_example(() => { expect_output("p status", 1, expected) })
}

test "an unknown requirement is reported, and can't control the terminal" with scenarios {
  with_example(() => {
    change("pump/safety.py", "@req SW-1", "@req SW-1, SW-9\u{1b}[2K")
    expect run_command("p status").stdout
      .contains("Problems:\n  pump/safety.py:8: unknown requirement SW-9\u{fffd}[2K\n")
  })
}

test "an unknown tag fails a project that's otherwise complete" with scenarios {
  with_example(() => {
    complete_example()
    write_file("p/extra.py", "# @req SW-9")
    result = run_command("p status")
    expect result.exit_code == 1 and result.stdout.ends_with("3 of 3 complete, 1 problem.\n")
    expect run_command("p approve SW-1 --by Ann").stdout.contains("unknown requirement SW-9")
  })
}

test "requirements that are missing or wrong stop the run" with scenarios {
  with_example(() => {
    expect_output("q status", 2, "", "reqlink: \"q/requirements.md\": no such file or folder\n")

    change("requirements.md", "## SW-2", "## SW-1")
    expect_output("p status", 2, "", "reqlink: requirements.md: \"SW-1\" is defined twice\n")
  })
}

table Edit       | file: Str              | before: Str     | after: Str                      | reopened: Str? {
  wording        | "requirements.md"      | "2 mg"          | "3 mg"                          | "SW-1"
  title          | "requirements.md"      | "Occlusion"     | "Blockage"                      | "SW-2"
  parent_wording | "requirements.md"      | "shall protect" | "should protect"                | "SYS-1"
  document_title | "requirements.md"      | "# Infusion"    | "# Syringe"                     | none
  function       | "pump/safety.py"       | ">="            | ">"                             | "SW-2"
  helper         | "pump/safety.py"       | "2 *"           | "20 *"                          | "SW-1"
  constant       | "pump/safety.py"       | "300"           | "900"                           | "SW-2"
  assertion      | "tests/test_safety.py" | "141"           | "999"                           | "SW-1"
  lost_tag       | "pump/safety.py"       | "@req SW-2"     | ""                              | "SW-2"
  indentation    | "pump/safety.py"       | "    "          | "\t"                            | none
  wrapping       | "pump/safety.py"       | "(weight_kg)"   | "(  # In kg.\n weight_kg,\n)"   | none
  line_ends      | "tests/test_safety.py" | "\n"            | "\r\n"                          | none
  other_code     | "pump/safety.py"       | "def max_dose"  | "def log(): pass\ndef max_dose" | none
}

test "any mix of edits reopens just the reviews that it touches" (edits: Set<Edit>) with scenarios {
  with_example(() => {
    complete_example()
    for made in edits { change(made.file, made.before, made.after) }
    reopened: List<Text> = edits.filter_map(made => "{try made.reopened}")
    result = run_command("p status")
    for id in ["SYS-1", "SW-1", "SW-2"] {
      expect result.stdout.contains(". {id}: ") == reopened.has(id)
    }

    expect result.stdout.contains("incomplete  Safe infusion") == not reopened.is_empty()
    expect result.exit_code == if reopened.is_empty() { 0 } else { 1 }
  })
}

test "the Run column has the first of failed, outdated, skipped, missing and passed"
    with scenarios {
  states = ["failed", "outdated", "skipped", "missing", "passed"]
  first = each(0..states.size)
  present = states[first..]
  with_example(() => {
    lines = present.map(state => "def test_{state}(): pass  # @req SW-1")
    write_file("p/tests/test_safety.py", lines.join("\n"))
    write_report("old.xml", [
      case("tests.test_safety", "test_outdated"),
      case("tests.test_safety", "test_passed"),
    ])
    expect run_command("p record old.xml").exit_code == 0
    change("pump/safety.py", "2 *", "3 *")
    write_report("new.xml", [
      case("tests.test_safety", "test_failed", "<error/>"),
      case("tests.test_safety", "test_skipped", "<skipped/>"),
      case("tests.test_safety", "test_passed"),
    ])
    expect run_command("p record new.xml").exit_code == 0
    expect run_command("p status").stdout.lines()[2].words().get(5) == states[first]
  })
}
