// What `record` counts, when it refuses, and what its results do to a report.
import server/scenarios { read_file, run_command, write_file }
import ../samples { case }
import ./machine { change, expect_output, with_example, with_project, write_report }

test "record counts each tagged test once, and then prints any problems" with scenarios {
  source = """
    def test_a(): pass  # @req SW-1, SW-2
    def test_b(): pass  # @req SW-1
    def test_untagged(): pass
    def test_unknown(): pass  # @req SW-9
    """
  stdout = """
    Recorded 1 passed, 0 failed, 1 skipped.

    Problems:
      tests/test_safety.py:4: unknown requirement SW-9

    """
  with_example(() => {
    write_file("p/tests/test_safety.py", source)
    write_report("a.xml", [
      case("tests.test_safety", "test_a[1]"),
      case("tests.test_safety", "test_a[2]"),
      case("tests.test_safety", "test_b"),
    ])
    write_report(".out/b.xml", [
      case("tests.test_safety", "test_b", "<skipped/>"),
      case("tests.test_safety", "test_untagged"),
      case("tests.test_safety", "test_unknown"),
    ])
    expect_output("p record ./a.xml .out/b.xml", 0, stdout)
    expect read_file("p/reviews.json") is none
  })
}

test "a refused run saves nothing" with scenarios {
  (file, text, reason) = each(
    ("other.xml", "", "no such file"),
    ("second.xml", "<testsuite>", "isn't well-formed XML: "),
    ("broken.py", "def f(:", "broken.py can't be read"),
    ("reviews.json", "<<<<<<< HEAD", "reviews.json is damaged"),
  )
  has_run = each(false, true)
  with_example(() => {
    write_report("first.xml", [case("tests.test_safety", "test_dose_limit")])
    if has_run { expect run_command("p record first.xml").exit_code == 0 }
    before = read_file("p/runs.json")
    if file != "other.xml" { write_report("second.xml", []) }
    write_file("p/{file}", text)
    result = run_command("p record first.xml second.xml")
    expect result.exit_code == 2 and result.stdout == "" and result.stderr.contains(reason)
    expect read_file("p/runs.json") == before
  })
}

test "a run has to be below the project, and to mention a tagged test" with scenarios {
  with_example(() => {
    write_report("a.xml", [case("tests.test_safety", "test_dose_limit")])
    write_report("b.xml", [case("tests.test_safety", "test_other")])
    expect run_command("p record {each("", "../p/a.xml", "tests", "b.xml")}").exit_code == 2
    expect read_file("p/runs.json") is none
  })
}

const pump_document = """
  # Pump

  ## SYS-1: Safe infusion
  The pump shall protect the patient.

  ## SW-1: Dose limit
  Parent: SYS-1
  It shall refuse a dose above 2 mg for each kg.

  ## SW-2: Occlusion alarm
  Parent: SYS-1
  It shall raise an alarm at 300 mmHg.

  ## SW-3: Stop
  Parent: SYS-1
  Every model shall stop on request.

  ## SW-4: Event log
  Parent: SYS-1
  It shall log each event on a line.
  """

const pump_code = """
  def max_dose(kg):
      return 2 * kg

  # @req SW-1
  def is_allowed(mg, kg):
      return mg <= max_dose(kg)

  # @req SW-2
  def should_alarm(mmhg):
      return mmhg >= 300

  # @req SW-3
  def stop(rate):
      return 0 * rate

  # @req SW-4
  def log_line(event):
      return event + ";"
  """

const pump_tests_to_run = """
  import pytest
  import pump

  # @req SW-1
  @pytest.mark.parametrize("mg", [1.5, 140])
  def test_limit(mg):
      assert pump.is_allowed(mg, 70)

  def test_limit_text():
      assert False

  # @req SW-2
  def test_bench(bench):
      assert pump.should_alarm(bench.pressure)

  class Contract:
      # @req SW-3
      def test_stop(self):
          assert pump.stop(self.rate) == 0

  class TestAdult(Contract):
      def setup_method(self):
          self.rate = 100

  class TestChild(Contract):
      def setup_method(self):
          self.rate = 10

  """

const log_tests = """
  import pump

  # @req SW-4
  class TestLog:
      def test_start(self):
          assert pump.log_line("start") == "start;"

      def test_end(self):
          assert pump.log_line("end") == "end;"
  """

// These two are written out as pytest would write them.
const ci_report = """
  <?xml version="1.0" encoding="utf-8"?>
  <testsuites>
    <testsuite name="pytest">
      <testcase classname="tests.test_pump" name="test_limit[1.5]" time="0.001" />
      <testcase classname="tests.test_pump" name="test_limit[140]" time="0.001"><system-out>no failure</system-out></testcase>
      <testcase classname="tests.test_pump" name="test_limit_text" time="0.001"><failure message="assert False">assert False</failure></testcase>
      <testcase classname="tests.test_pump" name="test_bench" time="0.001"><skipped type="pytest.skip" message="needs the bench" /></testcase>
      <testcase classname="tests.test_pump.TestAdult" name="test_stop" time="0.001" />
      <testcase classname="tests.test_pump.TestChild" name="test_stop" time="0.001"><skipped type="pytest.xfail" message="known" /></testcase>
      <testcase classname="tests.test_log.TestLog" name="test_start" time="0.001" />
      <testcase classname="old.tests.test_log.TestLog" name="test_end" time="0.001" />
    </testsuite>
  </testsuites>
  """

const nightly_report = """
  <?xml version="1.0" encoding="utf-8"?>
  <testsuites>
    <testsuite name="pytest">
      <testcase classname="" name="tests.test_log" time="0.001"><error message="collection failure">ImportError</error></testcase>
      <testcase classname="tests.test_pump" name="test_limit[1.5]" time="0.001"><failure message="assert False">assert False</failure></testcase>
      <testcase classname="tests.test_pump" name="test_limit[140]" time="0.001" />
      <testcase classname="tests.test_pump" name="test_bench" time="0.001"><skipped type="pytest.skip" message="needs the bench" /></testcase>
    </testsuite>
  </testsuites>
  """

test "a pump is complete only as far as its recorded tests have passed" with scenarios {
  with_project(
    [
      ("requirements.md", pump_document),
      ("pump.py", pump_code),
      ("tests/test_pump.py", pump_tests_to_run),
      ("tests/test_log.py", log_tests),
      ("out/ci.xml", ci_report),
      ("out/nightly.xml", nightly_report),
    ],
    () => {
      expect_output("p record out/ci.xml", 0, "Recorded 2 passed, 1 failed, 1 skipped.\n")
      expect_output("p approve SYS-1 SW-1 SW-2 SW-3 SW-4 --by Ann", 0, """
        Approved SYS-1, which is incomplete.
          waiting for: SW-2
          waiting for: SW-3
          waiting for: SW-4
        Approved SW-1, which is complete.
        Approved SW-2, which is incomplete.
          run skipped: tests/test_pump.py::test_bench
        Approved SW-3, which is incomplete.
          run failed: tests/test_pump.py::Contract.test_stop
        Approved SW-4, which is incomplete.
          run missing: tests/test_log.py::TestLog.test_end

        """)

      expect_output("p status", 1, """
        ID     Parent  Wording  Code     Tests    Run      Children  Result      Title
        SYS-1  -       current  -        -        -        1/4       incomplete  Safe infusion
        SW-1   SYS-1   current  current  current  passed   -         complete    Dose limit
        SW-2   SYS-1   current  current  current  skipped  -         incomplete  Occlusion alarm
        SW-3   SYS-1   current  current  current  failed   -         incomplete  Stop
        SW-4   SYS-1   current  current  current  missing  -         incomplete  Event log

        Review queue:
          1. SW-2: Occlusion alarm
             run skipped: tests/test_pump.py::test_bench
          2. SW-3: Stop
             run failed: tests/test_pump.py::Contract.test_stop
          3. SW-4: Event log
             run missing: tests/test_log.py::TestLog.test_end

        1 of 5 complete, 0 problems.

        """)

      write_report("out/bench.xml", [
        case("tests.test_pump", "test_bench"),
        case("tests.test_pump.TestAdult", "test_stop"),
      ])
      write_report("out/again.xml", [
        case("tests.test_pump.TestChild", "test_stop"),
        case("tests.test_log.TestLog", "test_end"),
      ])
      expect_output(
        "p record out/bench.xml out/again.xml",
        0,
        "Recorded 3 passed, 0 failed, 0 skipped.\n",
      )
      expect_output("p record out/nightly.xml", 0, "Recorded 0 passed, 3 failed, 1 skipped.\n")

      // Rewording and reformatting outdate no result, but an heir's setup does.
      change("requirements.md", "an alarm", "a loud alarm")
      change("pump.py", "mmhg >= 300", "(\n        mmhg>=300  # the bench's limit\n    )")
      change("pump.py", `";"`, "';'")
      change("tests/test_pump.py", "self.rate = 10\n", "self.rate = 0\n")
      expect_output("p status", 1, """
        ID     Parent  Wording   Code     Tests     Run       Children  Result      Title
        SYS-1  -       current   -        -         -         0/4       incomplete  Safe infusion
        SW-1   SYS-1   current   current  current   failed    -         incomplete  Dose limit
        SW-2   SYS-1   outdated  current  current   passed    -         incomplete  Occlusion alarm
        SW-3   SYS-1   current   current  outdated  outdated  -         incomplete  Stop
        SW-4   SYS-1   current   current  current   failed    -         incomplete  Event log

        Review queue:
          1. SW-1: Dose limit
             run failed: tests/test_pump.py::test_limit
          2. SW-2: Occlusion alarm
             changed: wording
          3. SW-3: Stop
             changed: test helper tests/test_pump.py::TestChild.setup_method
             run outdated: tests/test_pump.py::Contract.test_stop
          4. SW-4: Event log
             run failed: tests/test_log.py::TestLog.test_end
             run failed: tests/test_log.py::TestLog.test_start

        0 of 5 complete, 0 problems.

        """)

      write_report("out/log.xml", [
        case("tests.test_log.TestLog", "test_start"),
        case("tests.test_log.TestLog", "test_end"),
      ])
      write_file(
        "p/out/cut.xml",
        "<testsuites>" + samples.report([case("tests.test_pump", "test_bench")]),
      )
      refused = run_command("p record out/log.xml out/cut.xml")
      expect refused.exit_code == 2 and refused.stdout == "" and refused.stderr.contains("cut.xml")

      // Undoing a change restores the result.
      write_file("p/requirements.md", pump_document)
      write_file("p/tests/test_pump.py", pump_tests_to_run)
      change("pump.py", "2 * kg", "3 * kg")
      expect_output("p status", 1, """
        ID     Parent  Wording  Code      Tests    Run       Children  Result      Title
        SYS-1  -       current  -         -        -         2/4       incomplete  Safe infusion
        SW-1   SYS-1   current  outdated  current  outdated  -         incomplete  Dose limit
        SW-2   SYS-1   current  current   current  passed    -         complete    Occlusion alarm
        SW-3   SYS-1   current  current   current  passed    -         complete    Stop
        SW-4   SYS-1   current  current   current  failed    -         incomplete  Event log

        Review queue:
          1. SW-1: Dose limit
             changed: code helper pump.py::max_dose
             run outdated: tests/test_pump.py::test_limit
          2. SW-4: Event log
             run failed: tests/test_log.py::TestLog.test_end
             run failed: tests/test_log.py::TestLog.test_start

        2 of 5 complete, 0 problems.

        """)
    },
  )
}
