// reviews.json and runs.json, when they are damaged, old, shared between commands or cut short.
import server/scenarios {
  check_all_or_nothing, check_concurrent, read_file, run_command, write_file,
}
import ../samples { case }
import ./machine { expect_output, with_example, with_project, write_report }

test "damaged reviews are neither trusted nor overwritten" with scenarios {
  with_example(() => {
    write_file("p/reviews.json", "<<<<<<< HEAD")
    expect run_command("p status").exit_code == 2
    expect run_command("p approve SW-1 --by Ann").stderr.contains("reviews.json is damaged")
    expect read_file("p/reviews.json") == "<<<<<<< HEAD"
  })
}

test "damaged results stop any command, and nothing is saved" with scenarios {
  command = each("status", "show SW-1", "matrix", "approve SW-1 --by Ann", "record a.xml")
  damage = each("", "\{}", "<<<<<<< HEAD")
  with_example(() => {
    write_report("a.xml", [case("tests.test_safety", "test_dose_limit")])
    write_file("p/runs.json", damage)
    result = run_command("p {command}")
    expect result.exit_code == 2 and result.stderr.contains("runs.json is damaged")
    expect read_file("p/runs.json") == damage and read_file("p/reviews.json") is none
  })
}

// These reviews were saved before a helper's constants were covered.
const older_reviews = """
  \{"reviews": \{
    "SW-1": \{"reviewer": "Ann", "time": "2027-01-08T03:45:58.647641Z", "snapshot": \{
      "wording": "Dose limit\\n", "children": [],
      "code": \{
        "tagged": \{"dose.py::is_allowed": "def is_allowed(mg, kg):\\n    return mg <= max_dose(kg)"},
        "helpers": \{"dose.py::max_dose": "def max_dose(kg):\\n    return MG_PER_KG * kg"}},
      "tests": \{"tagged": \{"tests/a.py::test_dose": "def test_dose():\\n    pass"}, "helpers": \{}}}},
    "SW-2": \{"reviewer": "Ann", "time": "2027-01-08T03:45:58.647641Z", "snapshot": \{
      "wording": "Rounding\\n", "children": [],
      "code": \{
        "tagged": \{"dose.py::rounded": "def rounded(mg):\\n    return down(mg)"},
        "helpers": \{"dose.py::down": "def down(mg):\\n    return math.floor(mg)"}},
      "tests": \{"tagged": \{"tests/a.py::test_dose": "def test_dose():\\n    pass"}, "helpers": \{}}}}
  }}
  """

test "an older review reopens only if it lacks something that's now covered" with scenarios {
  dose = """
    import math
    MG_PER_KG = 2
    def max_dose(kg): return MG_PER_KG * kg
    def is_allowed(mg, kg): return mg <= max_dose(kg)  # @req SW-1
    def down(mg): return math.floor(mg)
    def rounded(mg): return down(mg)  # @req SW-2
    """
  with_project(
    [
      ("requirements.md", "## SW-1: Dose limit\n## SW-2: Rounding\n"),
      ("dose.py", dose),
      ("tests/a.py", "def test_dose(): pass  # @req SW-1, SW-2"),
      ("reviews.json", older_reviews),
    ],
    () => {
      expect run_command("p status").stdout.cut_text("\n\n").1 == """
        Review queue:
          1. SW-1: Dose limit
             added: code helper dose.py::MG_PER_KG

        1 of 2 complete, 0 problems.

        """
    },
  )
}

test "two commands at once act as if one ran after the other" with scenarios {
  other = each("p approve SW-2 --by Bob", "p status", "p matrix")
  with_example(() => check_concurrent("p approve SW-1 --by Ann", other, reads: ["p status"]))
}

test "whatever fails, approvals are saved whole or not at all" with scenarios {
  with_example(() => {
    expect run_command("p approve SW-1 --by Ann").exit_code == 0
    check_all_or_nothing("p approve SW-2 SYS-1 --by Bob", reads: ["p status"])
  })
}

// Gives each of the example's two tests a report in which it fails.
fn prepare_failing_runs() {
  write_file("p/tests/test_alarm.py", "def test_alarm(): pass  # @req SW-2")
  write_report("alarm.xml", [case("", "tests.test_alarm", "<error/>")])
  write_report("dose.xml", [case("tests.test_safety", "test_dose_limit", "<failure/>")])
}

test "a run that's recorded during another command acts as if it came before or after"
    with scenarios {
  (first, second) = each(
    ("record dose.xml", "record alarm.xml"),
    ("record dose.xml", "approve SW-1 --by Ann"),
    ("approve SW-1 --by Ann", "record dose.xml"),
    ("record dose.xml", "status"),
    ("record dose.xml", "matrix"),
  )
  with_example(() => {
    prepare_failing_runs()
    check_concurrent("p {first}", "p {second}", reads: ["p status"])
  })
}

test "whatever fails, a run is saved whole or not at all" with scenarios {
  with_example(() => {
    prepare_failing_runs()
    write_report("earlier.xml", [case("tests.test_safety", "test_dose_limit")])
    expect run_command("p record earlier.xml").exit_code == 0
    check_all_or_nothing("p record dose.xml alarm.xml", reads: ["p status"])
  })
}

test "an older result under a numbered key still counts, and is shown by its name" with scenarios {
  source = """
    if BENCH:
        # @req SW-1
        def test_limit():
            assert False
    else:
        def test_limit():
            assert True
    """
  older_runs = """
    \{"results": \{"SW-1": \{"tests/test_a.py::test_limit#1": \{
      "outcome": "failed", "time": "2027-01-05T09:30:00.250Z", "files": ["out/ci.xml"],
      "fingerprint": "8d3dea650edde882fba788a3896d618b1f4cae239efa1772b2b59b924e8a970a"}}}}
    """
  expected = """
    SW-1: Dose (incomplete)

    To do:
      never reviewed
      missing: tagged code
      run failed: tests/test_a.py::test_limit

    Test results:
      tests/test_a.py::test_limit: failed, recorded at 2027-01-05T09:30:00.250Z from out/ci.xml

    Now, wording:
      Dose
      Text.

    Now, test tests/test_a.py::test_limit:
      if BENCH:

          def test_limit():
              assert False
      else:

          def test_limit():
              assert True

    """
  with_project(
    [
      ("requirements.md", "## SW-1: Dose\nText.\n"),
      ("tests/test_a.py", source),
      ("runs.json", older_runs),
    ],
    () => { expect_output("p show SW-1", 0, expected) },
  )
}
