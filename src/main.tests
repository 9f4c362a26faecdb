// These tests run the real main and the real Python on a simulated machine.
import server/scenarios { read_file, run_command, write_file }
import ./commands/machine {
  approve_as_complete, change, expect_matrix, expect_output, with_example, with_project,
  write_report,
}
import ./samples { case }

test "a limit that a helper or a constructor names is reviewed" with scenarios {
  pump = """
    from limits import MAX_RATE, MG_PER_KG

    def rounded(mg):
        return round(mg, 1)

    def max_dose(kg):
        return rounded(MG_PER_KG * kg)

    # @req SW-1
    def is_allowed(mg, kg):
        return mg <= max_dose(kg)

    class Pump:
        def __init__(self):
            self.top = MAX_RATE

        # @req SW-2
        def accepts(self, rate):
            return rate <= self.top
    """
  pump_tests = """
    from pump import Pump, is_allowed

    # @req SW-1
    def test_dose():
        assert is_allowed(140, 70)

    # @req SW-2
    def test_rate():
        assert Pump().accepts(500)
    """
  outdated = """
    ID    Parent  Wording  Code      Tests     Children  Result      Title
    SW-1  -       current  outdated  current   -         incomplete  Dose limit
    SW-2  -       current  outdated  outdated  -         incomplete  Rate limit

    Review queue:
      1. SW-1: Dose limit
         changed: code helper limits.py::MG_PER_KG
      2. SW-2: Rate limit
         changed: code helper limits.py::MAX_RATE
         changed: test helper limits.py::MAX_RATE

    0 of 2 complete, 0 problems.

    """
  complete = """
    ID    Parent  Wording  Code     Tests    Children  Result    Title
    SW-1  -       current  current  current  -         complete  Dose limit
    SW-2  -       current  current  current  -         complete  Rate limit

    2 of 2 complete, 0 problems.

    """
  with_project(
    [
      ("requirements.md", "## SW-1: Dose limit\n## SW-2: Rate limit\n"),
      ("limits.py", "MG_PER_KG = 2\nMAX_RATE = 500\n"),
      ("pump.py", pump),
      ("tests/test_pump.py", pump_tests),
    ],
    () => {
      expect run_command("p approve SW-1 SW-2 --by Ann").exit_code == 0
      write_file("p/limits.py", "MG_PER_KG = 20\nMAX_RATE = 5000\n")
      expect_output("p status", 1, outdated)

      // Only a helper calls `rounded`.
      write_file("p/limits.py", "MG_PER_KG = 2\nMAX_RATE = 500\n")
      change("pump.py", "round(mg, 1)", "round(mg, 2)")
      expect_output("p status", 0, complete)
    },
  )
}

test "a fixture that's renamed, in a plugin or asked for by a mark is reviewed" with scenarios {
  conftest = """
    import pytest

    pytest_plugins = ["tests.patients"]

    @pytest.fixture(name="pump")
    def make_pump():
        return 140

    @pytest.fixture
    def primed(monkeypatch):
        monkeypatch.setenv("PRIMED", "yes")
    """
  dose_tests = """
    import pytest
    from dose import is_allowed

    # @req SW-1
    def test_named(pump):
        assert is_allowed(pump)

    # @req SW-2
    def test_listed(adult):
        assert is_allowed(adult)

    # @req SW-3
    @pytest.mark.usefixtures("primed")
    def test_marked():
        assert is_allowed(1)
    """
  outdated = """
    ID    Parent  Wording  Code     Tests     Children  Result      Title
    SW-1  -       current  current  outdated  -         incomplete  Named
    SW-2  -       current  current  outdated  -         incomplete  Listed
    SW-3  -       current  current  outdated  -         incomplete  Marked

    Review queue:
      1. SW-1: Named
         changed: test helper conftest.py::make_pump
      2. SW-2: Listed
         changed: test helper tests/patients.py::adult
      3. SW-3: Marked
         changed: test helper conftest.py::primed

    0 of 3 complete, 0 problems.

    """
  with_project(
    [
      ("requirements.md", "## SW-1: Named\n## SW-2: Listed\n## SW-3: Marked\n"),
      ("dose.py", "# @req SW-1, SW-2, SW-3\ndef is_allowed(mg):\n    return mg <= 140\n"),
      ("conftest.py", conftest),
      ("tests/patients.py", "import pytest\n\n@pytest.fixture\ndef adult():\n    return 70\n"),
      ("tests/test_dose.py", dose_tests),
    ],
    () => {
      expect run_command("p approve SW-1 SW-2 SW-3 --by Ann").exit_code == 0
      change("conftest.py", "140", "0")
      change("conftest.py", "yes", "no")
      change("tests/patients.py", "70", "7")
      expect_output("p status", 1, outdated)
    },
  )
}

test "an import under an `if` reopens a review only if its source changes" with scenarios {
  dose = """
    from __future__ import annotations
    from typing import TYPE_CHECKING

    if TYPE_CHECKING:
        from units import Rate, Dose

    # @req SW-1
    def is_allowed(dose: Dose):
        return dose <= 140
    """
  dose_tests = """
    from dose import is_allowed

    # @req SW-1
    def test_dose():
        assert is_allowed(140)
    """
  complete = """
    ID    Parent  Wording  Code     Tests    Children  Result    Title
    SW-1  -       current  current  current  -         complete  Dose limit

    1 of 1 complete, 0 problems.

    """
  outdated = """
    ID    Parent  Wording  Code      Tests    Children  Result      Title
    SW-1  -       current  outdated  current  -         incomplete  Dose limit

    Review queue:
      1. SW-1: Dose limit
         changed: code helper dose.py::Dose

    0 of 1 complete, 0 problems.

    """
  with_project(
    [
      ("requirements.md", "## SW-1: Dose limit\n"),
      ("dose.py", dose),
      ("tests/test_dose.py", dose_tests),
    ],
    () => {
      expect run_command("p approve SW-1 --by Ann").exit_code == 0
      change(
        "dose.py",
        "units import Rate, Dose",
        "alarms import Alarm\n    from units import Dose, Rate",
      )
      expect_output("p status", 0, complete)

      change("dose.py", "alarms import Alarm", "old_units import Dose")
      change("dose.py", "Dose, Rate", "Rate")
      expect_output("p status", 1, outdated)
    },
  )
}

test "a parent waits for a child that names it in a numbered list" with scenarios {
  with_example(() => {
    change("requirements.md", "Occlusion alarm\nParent:", "Occlusion alarm\n1. Parent:")
    expect run_command("p approve SW-1 SYS-1 --by Ann").stdout.contains("waiting for: SW-2")
  })
}

test "a fixture called test_line doesn't complete a requirement that has no test" with scenarios {
  with_example(() => {
    write_file("p/conftest.py", "# @req SW-2\n@pytest.fixture\ndef test_line(): return 300")
    expect run_command("p approve SW-2 --by Ann").stdout.contains("missing: a tagged test")
  })
}

test "a line that begins with # hides neither the wording nor the parent below it" with scenarios {
  requirements = """
    # Pump

    ## SYS-1: Safe infusion
    The pump shall protect the patient.

    # Software

    This chapter is a draft.

    ## SW-1: Bolus limit
    Parent: SYS-1

    # of boluses: 2
    Each is at most 5 mg.

    ## SW-2: Daily limit
    Limits:
    # of doses: 4
    Parent: SYS-1

    """
  approved = """
    Approved SYS-1, which is incomplete.
      waiting for: SW-2
    Approved SW-1, which is complete.

    """
  outdated = """
    ID     Parent  Wording     Code     Tests    Children  Result      Title
    SYS-1  -       current     -        -        0/2       incomplete  Safe infusion
    SW-1   SYS-1   outdated    current  current  -         incomplete  Bolus limit
    SW-2   SYS-1   unreviewed  missing  missing  -         incomplete  Daily limit

    Review queue:
      1. SW-1: Bolus limit
         changed: wording
      2. SW-2: Daily limit
         never reviewed
         missing: tagged code
         missing: a tagged test

    0 of 3 complete, 0 problems.

    """
  pump_tests = "from pump import allows\n\n# @req SW-1\ndef test_bolus():\n    assert allows(2)\n"
  with_project(
    [
      ("requirements.md", requirements),
      ("pump.py", "# @req SW-1\ndef allows(boluses):\n    return boluses <= 2\n"),
      ("tests/test_pump.py", pump_tests),
    ],
    () => {
      expect_output("p approve SYS-1 SW-1 --by Ann", 0, approved)
      change("requirements.md", "a draft", "final")
      change("requirements.md", "5 mg", "50 mg")
      expect_output("p status", 1, outdated)
    },
  )
}

test "a limit that a call or another file sets is reviewed" with scenarios {
  limits = """
    LIMITS = \{}
    MAX_RATE = 100
    MAX_VOLUME = 250

    def register(table, drug, mg):
        table[drug] = mg

    register(LIMITS, "morphine", 2)
    """
  pump = """
    import limits

    # @req SW-1
    def allows_dose(drug, mg):
        return mg <= limits.LIMITS[drug]

    # @req SW-2
    def allows_rate(rate):
        return rate <= limits.MAX_RATE

    # @req SW-3
    def allows_volume(ml):
        return ml <= limits.MAX_VOLUME
    """
  outdated = """
    ID    Parent  Wording  Code      Tests    Children  Result      Title
    SW-1  -       current  outdated  current  -         incomplete  Drug limit
    SW-2  -       current  outdated  current  -         incomplete  Rate limit
    SW-3  -       current  current   current  -         complete    Volume limit

    Review queue:
      1. SW-1: Drug limit
         changed: code helper limits.py::LIMITS
      2. SW-2: Rate limit
         changed: code helper ward.py::limits

    1 of 3 complete, 0 problems.

    """
  with_project(
    [
      ("requirements.md", "## SW-1: Drug limit\n## SW-2: Rate limit\n## SW-3: Volume limit\n"),
      ("limits.py", limits),
      ("ward.py", "import limits\n\nlimits.MAX_RATE = 50\n"),
      ("display.py", "from limits import MAX_VOLUME\n\nMAX_VOLUME = 30\n"),
      ("pump.py", pump),
      ("tests/test_pump.py", "# @req SW-1, SW-2, SW-3\ndef test_pump():\n    pass\n"),
      ("tests/small.py", "import limits\n\nlimits.MAX_VOLUME = 1\n"),
    ],
    () => {
      approve_as_complete(["SW-1", "SW-2", "SW-3"])
      change("limits.py", ", 2)", ", 20)")
      change("ward.py", "50", "500")
      change("display.py", "30", "300")
      change("tests/small.py", "1", "10")
      expect_output("p status", 1, outdated)
    },
  )
}

test "a test's teardown, and its file's setup, are reviewed" with scenarios {
  pump_tests = """
    import rig
    from base import Checked

    def setup_module():
        rig.power(12)

    def setup_function():
        rig.prime(5)

    # @req SW-1
    def test_start():
        pass

    class TestStop(Checked):
        # @req SW-2
        def test_stop(self):
            pass
    """
  outdated = """
    ID    Parent  Wording  Code     Tests     Children  Result      Title
    SW-1  -       current  current  outdated  -         incomplete  Start
    SW-2  -       current  current  outdated  -         incomplete  Stop

    Review queue:
      1. SW-1: Start
         changed: test helper tests/test_pump.py::setup_function
         changed: test helper tests/test_pump.py::setup_module
      2. SW-2: Stop
         changed: test helper tests/base.py::Checked.tearDown
         changed: test helper tests/test_pump.py::setup_module

    0 of 2 complete, 0 problems.

    """
  base = "class Checked:\n    def tearDown(self):\n        assert self.alarms == 0\n"
  with_project(
    [
      ("requirements.md", "## SW-1: Start\n## SW-2: Stop\n"),
      ("pump.py", "# @req SW-1, SW-2\ndef run(on):\n    return on\n"),
      ("tests/base.py", base),
      ("tests/test_pump.py", pump_tests),
    ],
    () => {
      approve_as_complete(["SW-1", "SW-2"])
      change("tests/base.py", "==", ">=")
      change("tests/test_pump.py", "power(12)", "power(24)")
      change("tests/test_pump.py", "prime(5)", "prime(0)")
      expect_output("p status", 1, outdated)
    },
  )
}

test "a constant that only a helper names brings constants, but no function" with scenarios {
  pump = """
    def scaled(amount):
        return amount * 70

    BASE = 2
    CAP = scaled(BASE)
    WARNING = CAP - 10
    BASE_RATE = 5
    TOP = scaled(BASE_RATE)

    def max_dose():
        return CAP

    def max_rate():
        return TOP

    # @req SW-1
    def allows_dose(mg):
        return mg <= max_dose()

    # @req SW-2
    def warns(mg):
        return mg > WARNING

    # @req SW-3
    def allows_rate(rate):
        return rate <= max_rate()
    """
  outdated = """
    ID    Parent  Wording  Code      Tests    Children  Result      Title
    SW-1  -       current  current   current  -         complete    Dose limit
    SW-2  -       current  outdated  current  -         incomplete  Dose warning
    SW-3  -       current  outdated  current  -         incomplete  Rate limit

    Review queue:
      1. SW-2: Dose warning
         changed: code helper pump.py::scaled
      2. SW-3: Rate limit
         changed: code helper pump.py::BASE_RATE

    1 of 3 complete, 0 problems.

    """
  with_project(
    [
      ("requirements.md", "## SW-1: Dose limit\n## SW-2: Dose warning\n## SW-3: Rate limit\n"),
      ("pump.py", pump),
      ("tests/test_pump.py", "# @req SW-1, SW-2, SW-3\ndef test_pump():\n    pass\n"),
    ],
    () => {
      approve_as_complete(["SW-1", "SW-2", "SW-3"])
      change("pump.py", "70", "80")
      change("pump.py", "BASE_RATE = 5", "BASE_RATE = 50")
      expect_output("p status", 1, outdated)
    },
  )
}

test "a tagged class that only inherits tests counts as a test" with scenarios {
  file = each("tests/test_alarm.py", "test_alarm.py")
  with_example(() => {
    write_file("p/tests/base.py", "class Contract:\n def test_alarm(self): pass")
    write_file("p/{file}", "from tests.base import *\nclass TestA(Contract): pass  # @req SW-2")
    approve_as_complete(["SW-2"])
    expect run_command("p show SW-2").stdout.contains("Now, test {file}::TestA:")
  })
}

test "record counts each tagged test once, and then prints any problems" with scenarios {
  source = """
    def test_a(): pass  # @req SW-1, SW-2
    def test_b(): pass  # @req SW-1
    def test_untagged(): pass
    def test_unknown(): pass  # @req SW-9
    """
  stdout = """
    Recorded 1 passed, 0 failed, 1 skipped.

    Problems:
      tests/test_safety.py:4: unknown requirement SW-9

    """
  with_example(() => {
    write_file("p/tests/test_safety.py", source)
    write_report("a.xml", [
      case("tests.test_safety", "test_a[1]"),
      case("tests.test_safety", "test_a[2]"),
      case("tests.test_safety", "test_b"),
    ])
    write_report(".out/b.xml", [
      case("tests.test_safety", "test_b", "<skipped/>"),
      case("tests.test_safety", "test_untagged"),
      case("tests.test_safety", "test_unknown"),
    ])
    expect_output("p record ./a.xml .out/b.xml", 0, stdout)
    expect read_file("p/reviews.json") is none
  })
}

test "a refused run saves nothing" with scenarios {
  (file, text, reason) = each(
    ("other.xml", "", "no such file"),
    ("second.xml", "<testsuite>", "isn't well-formed XML: "),
    ("broken.py", "def f(:", "broken.py can't be read"),
    ("reviews.json", "<<<<<<< HEAD", "reviews.json is damaged"),
  )
  has_run = each(false, true)
  with_example(() => {
    write_report("first.xml", [case("tests.test_safety", "test_dose_limit")])
    if has_run { expect run_command("p record first.xml").exit_code == 0 }
    before = read_file("p/runs.json")
    if file != "other.xml" { write_report("second.xml", []) }
    write_file("p/{file}", text)
    result = run_command("p record first.xml second.xml")
    expect result.exit_code == 2 and result.stdout == "" and result.stderr.contains(reason)
    expect read_file("p/runs.json") == before
  })
}

test "a run has to be below the project, and to mention a tagged test" with scenarios {
  with_example(() => {
    write_report("a.xml", [case("tests.test_safety", "test_dose_limit")])
    write_report("b.xml", [case("tests.test_safety", "test_other")])
    expect run_command("p record {each("", "../p/a.xml", "tests", "b.xml")}").exit_code == 2
    expect read_file("p/runs.json") is none
  })
}

const pump_document = """
  # Pump

  ## SYS-1: Safe infusion
  The pump shall protect the patient.

  ## SW-1: Dose limit
  Parent: SYS-1
  It shall refuse a dose above 2 mg for each kg.

  ## SW-2: Occlusion alarm
  Parent: SYS-1
  It shall raise an alarm at 300 mmHg.

  ## SW-3: Stop
  Parent: SYS-1
  Every model shall stop on request.

  ## SW-4: Event log
  Parent: SYS-1
  It shall log each event on a line.
  """

const pump_code = """
  def max_dose(kg):
      return 2 * kg

  # @req SW-1
  def is_allowed(mg, kg):
      return mg <= max_dose(kg)

  # @req SW-2
  def should_alarm(mmhg):
      return mmhg >= 300

  # @req SW-3
  def stop(rate):
      return 0 * rate

  # @req SW-4
  def log_line(event):
      return event + ";"
  """

const pump_tests_to_run = """
  import pytest
  import pump

  # @req SW-1
  @pytest.mark.parametrize("mg", [1.5, 140])
  def test_limit(mg):
      assert pump.is_allowed(mg, 70)

  def test_limit_text():
      assert False

  # @req SW-2
  def test_bench(bench):
      assert pump.should_alarm(bench.pressure)

  class Contract:
      # @req SW-3
      def test_stop(self):
          assert pump.stop(self.rate) == 0

  class TestAdult(Contract):
      def setup_method(self):
          self.rate = 100

  class TestChild(Contract):
      def setup_method(self):
          self.rate = 10

  """

const log_tests = """
  import pump

  # @req SW-4
  class TestLog:
      def test_start(self):
          assert pump.log_line("start") == "start;"

      def test_end(self):
          assert pump.log_line("end") == "end;"
  """

// These two are written out as pytest would write them.
const ci_report = """
  <?xml version="1.0" encoding="utf-8"?>
  <testsuites>
    <testsuite name="pytest">
      <testcase classname="tests.test_pump" name="test_limit[1.5]" time="0.001" />
      <testcase classname="tests.test_pump" name="test_limit[140]" time="0.001"><system-out>no failure</system-out></testcase>
      <testcase classname="tests.test_pump" name="test_limit_text" time="0.001"><failure message="assert False">assert False</failure></testcase>
      <testcase classname="tests.test_pump" name="test_bench" time="0.001"><skipped type="pytest.skip" message="needs the bench" /></testcase>
      <testcase classname="tests.test_pump.TestAdult" name="test_stop" time="0.001" />
      <testcase classname="tests.test_pump.TestChild" name="test_stop" time="0.001"><skipped type="pytest.xfail" message="known" /></testcase>
      <testcase classname="tests.test_log.TestLog" name="test_start" time="0.001" />
      <testcase classname="old.tests.test_log.TestLog" name="test_end" time="0.001" />
    </testsuite>
  </testsuites>
  """

const nightly_report = """
  <?xml version="1.0" encoding="utf-8"?>
  <testsuites>
    <testsuite name="pytest">
      <testcase classname="" name="tests.test_log" time="0.001"><error message="collection failure">ImportError</error></testcase>
      <testcase classname="tests.test_pump" name="test_limit[1.5]" time="0.001"><failure message="assert False">assert False</failure></testcase>
      <testcase classname="tests.test_pump" name="test_limit[140]" time="0.001" />
      <testcase classname="tests.test_pump" name="test_bench" time="0.001"><skipped type="pytest.skip" message="needs the bench" /></testcase>
    </testsuite>
  </testsuites>
  """

test "a pump is complete only as far as its recorded tests have passed" with scenarios {
  with_project(
    [
      ("requirements.md", pump_document),
      ("pump.py", pump_code),
      ("tests/test_pump.py", pump_tests_to_run),
      ("tests/test_log.py", log_tests),
      ("out/ci.xml", ci_report),
      ("out/nightly.xml", nightly_report),
    ],
    () => {
      expect_output("p record out/ci.xml", 0, "Recorded 2 passed, 1 failed, 1 skipped.\n")
      expect_output("p approve SYS-1 SW-1 SW-2 SW-3 SW-4 --by Ann", 0, """
        Approved SYS-1, which is incomplete.
          waiting for: SW-2
          waiting for: SW-3
          waiting for: SW-4
        Approved SW-1, which is complete.
        Approved SW-2, which is incomplete.
          run skipped: tests/test_pump.py::test_bench
        Approved SW-3, which is incomplete.
          run failed: tests/test_pump.py::Contract.test_stop
        Approved SW-4, which is incomplete.
          run missing: tests/test_log.py::TestLog.test_end

        """)

      expect_output("p status", 1, """
        ID     Parent  Wording  Code     Tests    Run      Children  Result      Title
        SYS-1  -       current  -        -        -        1/4       incomplete  Safe infusion
        SW-1   SYS-1   current  current  current  passed   -         complete    Dose limit
        SW-2   SYS-1   current  current  current  skipped  -         incomplete  Occlusion alarm
        SW-3   SYS-1   current  current  current  failed   -         incomplete  Stop
        SW-4   SYS-1   current  current  current  missing  -         incomplete  Event log

        Review queue:
          1. SW-2: Occlusion alarm
             run skipped: tests/test_pump.py::test_bench
          2. SW-3: Stop
             run failed: tests/test_pump.py::Contract.test_stop
          3. SW-4: Event log
             run missing: tests/test_log.py::TestLog.test_end

        1 of 5 complete, 0 problems.

        """)

      write_report("out/bench.xml", [
        case("tests.test_pump", "test_bench"),
        case("tests.test_pump.TestAdult", "test_stop"),
      ])
      write_report("out/again.xml", [
        case("tests.test_pump.TestChild", "test_stop"),
        case("tests.test_log.TestLog", "test_end"),
      ])
      expect_output(
        "p record out/bench.xml out/again.xml",
        0,
        "Recorded 3 passed, 0 failed, 0 skipped.\n",
      )
      expect_output("p record out/nightly.xml", 0, "Recorded 0 passed, 3 failed, 1 skipped.\n")

      // Rewording and reformatting outdate no result, but an heir's setup does.
      change("requirements.md", "an alarm", "a loud alarm")
      change("pump.py", "mmhg >= 300", "(\n        mmhg>=300  # the bench's limit\n    )")
      change("pump.py", `";"`, "';'")
      change("tests/test_pump.py", "self.rate = 10\n", "self.rate = 0\n")
      expect_output("p status", 1, """
        ID     Parent  Wording   Code     Tests     Run       Children  Result      Title
        SYS-1  -       current   -        -         -         0/4       incomplete  Safe infusion
        SW-1   SYS-1   current   current  current   failed    -         incomplete  Dose limit
        SW-2   SYS-1   outdated  current  current   passed    -         incomplete  Occlusion alarm
        SW-3   SYS-1   current   current  outdated  outdated  -         incomplete  Stop
        SW-4   SYS-1   current   current  current   failed    -         incomplete  Event log

        Review queue:
          1. SW-1: Dose limit
             run failed: tests/test_pump.py::test_limit
          2. SW-2: Occlusion alarm
             changed: wording
          3. SW-3: Stop
             changed: test helper tests/test_pump.py::TestChild.setup_method
             run outdated: tests/test_pump.py::Contract.test_stop
          4. SW-4: Event log
             run failed: tests/test_log.py::TestLog.test_end
             run failed: tests/test_log.py::TestLog.test_start

        0 of 5 complete, 0 problems.

        """)

      write_report("out/log.xml", [
        case("tests.test_log.TestLog", "test_start"),
        case("tests.test_log.TestLog", "test_end"),
      ])
      write_file(
        "p/out/cut.xml",
        "<testsuites>" + samples.report([case("tests.test_pump", "test_bench")]),
      )
      refused = run_command("p record out/log.xml out/cut.xml")
      expect refused.exit_code == 2 and refused.stdout == "" and refused.stderr.contains("cut.xml")

      // Undoing a change restores the result.
      write_file("p/requirements.md", pump_document)
      write_file("p/tests/test_pump.py", pump_tests_to_run)
      change("pump.py", "2 * kg", "3 * kg")
      expect_output("p status", 1, """
        ID     Parent  Wording  Code      Tests    Run       Children  Result      Title
        SYS-1  -       current  -         -        -         2/4       incomplete  Safe infusion
        SW-1   SYS-1   current  outdated  current  outdated  -         incomplete  Dose limit
        SW-2   SYS-1   current  current   current  passed    -         complete    Occlusion alarm
        SW-3   SYS-1   current  current   current  passed    -         complete    Stop
        SW-4   SYS-1   current  current   current  failed    -         incomplete  Event log

        Review queue:
          1. SW-1: Dose limit
             changed: code helper pump.py::max_dose
             run outdated: tests/test_pump.py::test_limit
          2. SW-4: Event log
             run failed: tests/test_log.py::TestLog.test_end
             run failed: tests/test_log.py::TestLog.test_start

        2 of 5 complete, 0 problems.

        """)
    },
  )
}

const audited_document = """
  # Pump

  ## SYS-1: Safe infusion
  The pump shall infuse safely.

  ## SW-2: Stop, then "alarm"
  Parent: SYS-1, SYS-2
  The pump shall stop on an occlusion.

  ## SW-1: Dose limit
  Parent: SYS-1
  The pump shall refuse more than 2 mg for each kg.

  ## SYS-2: Alarms
  The pump shall warn of danger.

  ## SW-3: -20 C storage, "cold"
  The pump shall log its temperature.
  """

const audited_code = """
  PER_KG = 2

  def limit(kg):
      return PER_KG * kg

  # @req SW-1
  def is_allowed(mg, kg):
      return mg <= limit(kg)

  # @req SW-2
  def stop(motor):
      motor.clear()

  class Alarm:
      # @req SW-2, SYS-2
      def sound(self):
          return "beep"
  """

const audited_tests = """
  from pump import Alarm, is_allowed, stop

  # @req SW-1
  def make_patient():
      return 10

  # @req SW-1
  def test_limit():
      assert not is_allowed(21, make_patient())

  class Contract:
      def test_sound(self):
          assert Alarm().sound()

  # @req SW-2
  class TestStop(Contract):
      # @req SW-2, SW-3
      def test_stop(self):
          stop([])
  """

const audited_reviews = """
  \{"reviews": \{
    "SYS-1": \{"reviewer": "Ann Lee", "time": "2027-01-06T00:00:00Z", "snapshot": \{
      "wording": "Safe infusion\\nThe pump shall infuse safely.",
      "children": ["SW-1", "SW-2"],
      "code": \{"tagged": \{}, "helpers": \{}},
      "tests": \{"tagged": \{}, "helpers": \{}}}},
    "SW-1": \{"reviewer": "Ann Lee", "time": "2027-01-05T09:30:00Z", "snapshot": \{
      "wording": "Dose limit\\nParent: SYS-1\\nThe pump shall refuse more than 2 mg for each kg.",
      "children": [],
      "code": \{
        "tagged": \{
          "pump.py::is_allowed": "def is_allowed(mg, kg):\\n    return mg <= limit(kg)"},
        "helpers": \{
          "pump.py::PER_KG": "PER_KG = 2",
          "pump.py::limit": "def limit(kg):\\n    return PER_KG * kg"}},
      "tests": \{
        "tagged": \{
          "tests/test_pump.py::test_limit": "def test_limit():\\n    assert not is_allowed(21, make_patient())"},
        "helpers": \{
          "pump.py::is_allowed": "def is_allowed(mg, kg):\\n    return mg <= limit(kg)",
          "tests/test_pump.py::is_allowed": "from pump import is_allowed",
          "tests/test_pump.py::make_patient": "def make_patient():\\n    return 10"}}}},
    "SW-3": \{"reviewer": "Ann Lee", "time": "2027-01-05T09:30:00Z", "snapshot": \{
      "wording": "-20 C storage, \\"cold\\"\\nThe pump shall log its temperature.",
      "children": [],
      "code": \{"tagged": \{}, "helpers": \{}},
      "tests": \{
        "tagged": \{
          "tests/test_pump.py::TestStop.test_stop": "def test_stop(self):\\n    stop([])"},
        "helpers": \{
          "pump.py::stop": "def stop(motor):\\n    motor.clear()",
          "tests/test_pump.py::Contract.<class>": "class Contract:\\n    pass",
          "tests/test_pump.py::TestStop.<class>": "class TestStop(Contract):\\n    pass",
          "tests/test_pump.py::stop": "from pump import stop"}}}},
    "SW-2": \{"reviewer": "Diaz, Bo", "time": "2026-12-31T23:59:59.5Z", "snapshot": \{
      "wording": "Stop, then \\"alarm\\"\\nParent: SYS-1, SYS-2\\nThe pump shall stop on an occlusion.",
      "children": [],
      "code": \{
        "tagged": \{
          "pump.py::Alarm.sound": "def sound(self):\\n    return 'beep'",
          "pump.py::stop": "def stop(motor):\\n    motor.clear()"},
        "helpers": \{
          "pump.py::Alarm.<class>": "class Alarm:\\n    pass"}},
      "tests": \{
        "tagged": \{
          "tests/test_pump.py::TestStop": "class TestStop(Contract):\\n\\n    def test_stop(self):\\n        stop([])",
          "tests/test_pump.py::TestStop.test_stop": "def test_stop(self):\\n    stop([])"},
        "helpers": \{
          "pump.py::stop": "def stop(motor):\\n    motor.clear()",
          "tests/test_pump.py::Contract": "class Contract:\\n\\n    def test_sound(self):\\n        assert Alarm().sound()",
          "tests/test_pump.py::stop": "from pump import stop"}}}}
  }}
  """

test "the matrix follows a pump through approvals, a run and edits" with scenarios {
  with_project(
    [
      ("requirements.md", audited_document),
      ("pump.py", audited_code),
      ("tests/test_pump.py", audited_tests),
    ],
    () => {
      expect_matrix("""
        SYS-1,Safe infusion,,incomplete,unreviewed,,,,,
        SW-2,"Stop, then ""alarm""\","SYS-1,SYS-2",incomplete,unreviewed,,,code,pump.py::Alarm.sound,
        SW-2,"Stop, then ""alarm""\","SYS-1,SYS-2",incomplete,unreviewed,,,code,pump.py::stop,
        SW-2,"Stop, then ""alarm""\","SYS-1,SYS-2",incomplete,unreviewed,,,test,tests/test_pump.py::TestStop.test_sound,
        SW-2,"Stop, then ""alarm""\","SYS-1,SYS-2",incomplete,unreviewed,,,test,tests/test_pump.py::TestStop.test_stop,
        SW-1,Dose limit,SYS-1,incomplete,unreviewed,,,code,pump.py::is_allowed,
        SW-1,Dose limit,SYS-1,incomplete,unreviewed,,,test,tests/test_pump.py::test_limit,
        SYS-2,Alarms,,incomplete,unreviewed,,,code,pump.py::Alarm.sound,
        SW-3,"'-20 C storage, ""cold""\",,incomplete,unreviewed,,,test,tests/test_pump.py::TestStop.test_stop,
        """)

      write_file("p/reviews.json", audited_reviews)
      expect_matrix("""
        SYS-1,Safe infusion,,complete,current,Ann Lee,2027-01-06,,,
        SW-2,"Stop, then ""alarm""\","SYS-1,SYS-2",complete,current,"Diaz, Bo",2026-12-31,code,pump.py::Alarm.sound,
        SW-2,"Stop, then ""alarm""\","SYS-1,SYS-2",complete,current,"Diaz, Bo",2026-12-31,code,pump.py::stop,
        SW-2,"Stop, then ""alarm""\","SYS-1,SYS-2",complete,current,"Diaz, Bo",2026-12-31,test,tests/test_pump.py::TestStop.test_sound,
        SW-2,"Stop, then ""alarm""\","SYS-1,SYS-2",complete,current,"Diaz, Bo",2026-12-31,test,tests/test_pump.py::TestStop.test_stop,
        SW-1,Dose limit,SYS-1,complete,current,Ann Lee,2027-01-05,code,pump.py::is_allowed,
        SW-1,Dose limit,SYS-1,complete,current,Ann Lee,2027-01-05,test,tests/test_pump.py::test_limit,
        SYS-2,Alarms,,incomplete,unreviewed,,,code,pump.py::Alarm.sound,
        SW-3,"'-20 C storage, ""cold""\",,incomplete,current,Ann Lee,2027-01-05,test,tests/test_pump.py::TestStop.test_stop,
        """)

      write_report("out/ci.xml", [
        case("tests.test_pump", "test_limit"),
        case("tests.test_pump.TestStop", "test_sound", "<failure/>"),
      ])
      expect_output("p record out/ci.xml", 0, "Recorded 1 passed, 1 failed, 0 skipped.\n")
      expect_matrix("""
        SYS-1,Safe infusion,,incomplete,current,Ann Lee,2027-01-06,,,
        SW-2,"Stop, then ""alarm""\","SYS-1,SYS-2",incomplete,current,"Diaz, Bo",2026-12-31,code,pump.py::Alarm.sound,
        SW-2,"Stop, then ""alarm""\","SYS-1,SYS-2",incomplete,current,"Diaz, Bo",2026-12-31,code,pump.py::stop,
        SW-2,"Stop, then ""alarm""\","SYS-1,SYS-2",incomplete,current,"Diaz, Bo",2026-12-31,test,tests/test_pump.py::TestStop.test_sound,failed
        SW-2,"Stop, then ""alarm""\","SYS-1,SYS-2",incomplete,current,"Diaz, Bo",2026-12-31,test,tests/test_pump.py::TestStop.test_stop,missing
        SW-1,Dose limit,SYS-1,complete,current,Ann Lee,2027-01-05,code,pump.py::is_allowed,
        SW-1,Dose limit,SYS-1,complete,current,Ann Lee,2027-01-05,test,tests/test_pump.py::test_limit,passed
        SYS-2,Alarms,,incomplete,unreviewed,,,code,pump.py::Alarm.sound,
        SW-3,"'-20 C storage, ""cold""\",,incomplete,current,Ann Lee,2027-01-05,test,tests/test_pump.py::TestStop.test_stop,missing
        """)

      change("pump.py", "PER_KG = 2", "PER_KG = 3")
      change("requirements.md", "\"cold\"\n", "\"cold\"\nParent: SYS-1\n")
      expect_matrix("""
        SYS-1,Safe infusion,,incomplete,outdated,Ann Lee,2027-01-06,,,
        SW-2,"Stop, then ""alarm""\","SYS-1,SYS-2",incomplete,current,"Diaz, Bo",2026-12-31,code,pump.py::Alarm.sound,
        SW-2,"Stop, then ""alarm""\","SYS-1,SYS-2",incomplete,current,"Diaz, Bo",2026-12-31,code,pump.py::stop,
        SW-2,"Stop, then ""alarm""\","SYS-1,SYS-2",incomplete,current,"Diaz, Bo",2026-12-31,test,tests/test_pump.py::TestStop.test_sound,failed
        SW-2,"Stop, then ""alarm""\","SYS-1,SYS-2",incomplete,current,"Diaz, Bo",2026-12-31,test,tests/test_pump.py::TestStop.test_stop,missing
        SW-1,Dose limit,SYS-1,incomplete,outdated,Ann Lee,2027-01-05,code,pump.py::is_allowed,
        SW-1,Dose limit,SYS-1,incomplete,outdated,Ann Lee,2027-01-05,test,tests/test_pump.py::test_limit,outdated
        SYS-2,Alarms,,incomplete,unreviewed,,,code,pump.py::Alarm.sound,
        SW-3,"'-20 C storage, ""cold""\",SYS-1,incomplete,outdated,Ann Lee,2027-01-05,test,tests/test_pump.py::TestStop.test_stop,missing
        """)

      write_file("p/runs.json", "\{")
      result = run_command("p matrix")
      expect result.exit_code == 2 and result.stdout == "" and result.stderr.contains("damaged")
    },
  )
}

test "the matrix marks a formula, quotes a file's name and leaves out what's skipped"
    with scenarios {
  lines = """
    SW-1,'=1+1,,incomplete,unreviewed,,,code,"a,b.py::Motor",
    SW-2,Rate at +5 °C,,incomplete,unreviewed,,,,,
    """
  with_project(
    [
      ("requirements.md", "## SW-1: =1+1\nText.\n\n## SW-2: Rate at +5 °C\nText.\n"),
      ("a,b.py", "# @req SW-1\nclass Motor:\n    def run(self):\n        pass\n"),
      ("build/copy.py", "# @req SW-2\ndef rate():\n    pass\n"),
    ],
    () => expect_matrix(lines, options: "--skip build"),
  )
}

test "the matrix reports problems on standard error, and still exits with 0" with scenarios {
  with_project(
    [
      ("requirements.md", "## SW-1: Stop"),
      ("a.py", "def stop(): pass  # @req SW-1, SW-9\nRATE = 1  # @req SW-1"),
      ("broken.py", "def f(:"),
    ],
    () => {
      (_, some(problems)) =
        run_command("p status").stdout.cut_text("Problems:\n") else panic("status reports them")
      stderr = "Problems:\n{problems.cut_text("\n\n").0}\n"
      expect stderr.contains("broken.py can't be read")
      expect stderr.contains("a.py:1: unknown requirement SW-9")
      expect stderr.contains("a.py:2: the tag for SW-1 isn't on a function or class")
      expect_matrix("SW-1,Stop,,incomplete,unreviewed,,,code,a.py::stop,", stderr: stderr)
    },
  )
}

test "the matrix prints nothing where status can't be carried out" with scenarios {
  (file, text) = each(("reviews.json", "<<<<<<< HEAD"), ("requirements.md", "## SW 1: Dose"))
  with_example(() => {
    write_file("p/{file}", text)
    result = run_command("p matrix")
    expect result.exit_code == 2 and result.stdout == "" and result == run_command("p status")
  })
}

const three_requirements = "## SW-1: Dose\nText.\n\n## SW-2: Rate\nText.\n\n## SW-3: Alarm\nText.\n"

test "a test that never ran doesn't get the pass of another with its name" with scenarios {
  source = """
    import os


    # @req SW-1
    def test_limit():
        assert False


    # @req SW-2
    def test_limit():
        assert True


    class TestAlarm:
        if os.environ.get("BENCH"):
            # @req SW-3
            def test_tone(self):
                assert False
        else:
            def test_tone(self):
                assert True
    """
  with_project(
    [
      ("requirements.md", three_requirements),
      ("tests/test_a.py", source),
      (
        "r.xml",
        samples.report([
          case("tests.test_a", "test_limit"),
          case("tests.test_a.TestAlarm", "test_tone"),
        ]),
      ),
    ],
    () => {
      expect_output("p record r.xml", 0, "Recorded 1 passed, 0 failed, 0 skipped.\n")
      expect_matrix("""
        SW-1,Dose,,incomplete,unreviewed,,,test,tests/test_a.py::test_limit,missing
        SW-2,Rate,,incomplete,unreviewed,,,test,tests/test_a.py::test_limit,passed
        SW-3,Alarm,,incomplete,unreviewed,,,test,tests/test_a.py::TestAlarm.test_tone,missing
        """)
    },
  )
}

// Lists each test's line in the matrix, by its requirement, its name in its file and its Run.
fn runs_in_matrix() -> Text {
  lines = run_command("p matrix").stdout
    .lines()
    .filter(line => line.contains(",test,"))
    .map(line => { "{line.cut(',').0} {line.cut_last(':').1 else line}" })

  lines.join(" ")
}

// Two tests with one name, the case that runs one of them, and the matrix after a pass or a
// failure.
table Namesakes | source: Str | class: Str | passed: Str | failed: Str | failures: Int {
  same_tag      | "def test_a(): 1  # @req SW-1\ndef test_a(): 2  # @req SW-1" | "" | "SW-1 test_a,missing" | "SW-1 test_a,failed" | 1
  methods       | "class T:\n def test_a(s): 1  # @req SW-1\n def test_a(s): 2  # @req SW-2" | ".T" | "SW-1 T.test_a,missing SW-2 T.test_a,passed" | "SW-1 T.test_a,missing SW-2 T.test_a,failed" | 1
  in_class      | "class T:  # @req SW-1\n def test_a(s): 1\n def test_a(s): 2" | ".T" | "SW-1 T.test_a,missing" | "SW-1 T.test_a,failed" | 1
  classes       | "class T:  # @req SW-1\n def test_a(s): 1\n def test_b(s): 1\nclass T:  # @req SW-2\n def test_a(s): 2" | ".T" | "SW-1 T.test_a,missing SW-1 T.test_b,missing SW-2 T.test_a,passed" | "SW-1 T.test_a,missing SW-1 T.test_b,missing SW-2 T.test_a,failed" | 1
  inner         | "class T:\n class I:  # @req SW-1\n  def test_a(s): 1\nclass T:  # @req SW-2\n class I:\n  def test_a(s): 2" | ".T.I" | "SW-1 T.I.test_a,missing SW-2 T.I.test_a,passed" | "SW-1 T.I.test_a,missing SW-2 T.I.test_a,failed" | 1
  chosen        | "if A:\n def test_a(): 1  # @req SW-1\nelse:\n def test_a(): 2  # @req SW-2" | "" | "SW-1 test_a,missing SW-2 test_a,missing" | "SW-1 test_a,failed SW-2 test_a,failed" | 2
  inherited     | "class B:\n if A:\n  def test_a(s): 1\n else:\n  def test_a(s): 2\nclass T(B): pass  # @req SW-1" | ".T" | "SW-1 T.test_a,missing" | "SW-1 T.test_a,failed" | 1
}

test "a case counts for just those tests of its name that it may have run" with scenarios {
  namesakes = each(Namesakes.all)
  has_failed = each(false, true)
  body = if has_failed { "<failure/>" } else { "" }
  report =
    samples.report([case("tests.b", "test_b"), case("tests.a{namesakes.class}", "test_a", body)])
  with_project(
    [
      ("requirements.md", three_requirements),
      ("tests/a.py", namesakes.source),
      ("tests/b.py", "def test_b(): pass  # @req SW-3"),
      ("r.xml", report),
    ],
    () => {
      failures = if has_failed { namesakes.failures } else { 0 }
      expect run_command("p record r.xml").stdout.contains(", {failures} failed, ")
      expected = if has_failed { namesakes.failed } else { namesakes.passed }
      expect runs_in_matrix() == "{expected} SW-3 test_b,passed"
    },
  )
}

test "a pass doesn't follow its tag to a hidden test, and a namesake is no evidence"
    with scenarios {
  source = "def test_a(): 1  # old\ndef test_a(): 2  # @req SW-1\n"
    + "class T: pass  # @req SW-2\nclass T:\n def test_b(s): pass"
  with_project(
    [
      ("requirements.md", three_requirements),
      ("pump.py", "def run(): pass  # @req SW-1, SW-2"),
      ("tests/a.py", source),
      ("r.xml", samples.report([case("tests.a", "test_a"), case("tests.a.T", "test_b")])),
    ],
    () => {
      expect_output("p record r.xml", 0, "Recorded 1 passed, 0 failed, 0 skipped.\n")
      approve_as_complete(["SW-1"])
      change("tests/a.py", "# old", "# @req SW-1")
      expect_output("p approve SW-1 SW-2 --by Ann", 0, """
        Approved SW-1, which is incomplete.
          run missing: tests/a.py::test_a
        Approved SW-2, which is incomplete.
          missing: a tagged test

        """)
    },
  )
}

test "a class stands for an inherited test, unless it surely hides it" with scenarios {
  source = """
    import sys


    class Base:
        def test_start(self):
            pass

        def test_limit(self):
            assert False


    # @req SW-1
    class TestPump(Base):
        if sys.platform == "win32":
            test_limit = None


    # @req SW-2
    class TestValve(Base):
        pass


    TestValve.test_limit.slow = True


    # @req SW-3
    class TestHorn(Base):
        test_limit = None
    """
  report = samples.report([
    case("tests.test_a.TestPump", "test_start"),
    case("tests.test_a.TestPump", "test_limit", "<failure/>"),
    case("tests.test_a.TestValve", "test_start"),
    case("tests.test_a.TestValve", "test_limit", "<failure/>"),
    case("tests.test_a.TestHorn", "test_start"),
  ])
  with_project(
    [("requirements.md", three_requirements), ("tests/test_a.py", source), ("r.xml", report)],
    () => {
      expect_output("p record r.xml", 0, "Recorded 3 passed, 2 failed, 0 skipped.\n")
      expect_matrix("""
        SW-1,Dose,,incomplete,unreviewed,,,test,tests/test_a.py::TestPump.test_limit,failed
        SW-1,Dose,,incomplete,unreviewed,,,test,tests/test_a.py::TestPump.test_start,passed
        SW-2,Rate,,incomplete,unreviewed,,,test,tests/test_a.py::TestValve.test_limit,failed
        SW-2,Rate,,incomplete,unreviewed,,,test,tests/test_a.py::TestValve.test_start,passed
        SW-3,Alarm,,incomplete,unreviewed,,,test,tests/test_a.py::TestHorn.test_start,passed
        """)
    },
  )
}

test "a commented-out test doesn't hand its tag to what's around it" with scenarios {
  source = """
    # def test_limit():
    #     # @req SW-1
    #     assert not is_allowed(50)


    ## @req SW-2
    # Checks the label (see def 3).

    def test_version():
        assert True


    class TestAlarm:
        def test_tone(self):
            assert True

        # @req SW-3
        # def test_volume(self):
        #     assert True
    """
  with_project(
    [("requirements.md", three_requirements.replace("Rate", "Label")), ("tests/test_a.py", source)],
    () => expect_output("p status", 1, """
      ID    Parent  Wording     Code     Tests       Children  Result      Title
      SW-1  -       unreviewed  missing  missing     -         incomplete  Dose
      SW-2  -       unreviewed  missing  unreviewed  -         incomplete  Label
      SW-3  -       unreviewed  missing  missing     -         incomplete  Alarm

      Review queue:
        1. SW-1: Dose
           never reviewed
           missing: tagged code
           missing: a tagged test
        2. SW-2: Label
           never reviewed
           missing: tagged code
        3. SW-3: Alarm
           never reviewed
           missing: tagged code
           missing: a tagged test

      Problems:
        tests/test_a.py:2: the tag for SW-1 isn't on a function or class
        tests/test_a.py:17: the tag for SW-3 isn't on a function or class

      0 of 3 complete, 2 problems.

      """),
  )
}

test "changing the special method behind self[drug] reopens the review" with scenarios {
  pump = """
    class Table:
        def __getitem__(self, drug):
            return 2


    class Limits(Table):
        unit = "mg"

        # @req SW-1
        def allows(self, drug, dose):
            return dose <= self[drug]

        # @req SW-2
        def label(self):
            return self.unit
    """
  with_project(
    [
      ("requirements.md", "## SW-1: Dose\nText.\n\n## SW-2: Label\nText.\n"),
      ("pump.py", pump),
      ("tests/test_a.py", "# @req SW-1, SW-2\ndef test_a():\n    pass\n"),
    ],
    () => {
      approve_as_complete(["SW-1", "SW-2"])
      change("pump.py", "return 2", "return 20")
      expect_output("p status", 1, """
        ID    Parent  Wording  Code      Tests    Children  Result      Title
        SW-1  -       current  outdated  current  -         incomplete  Dose
        SW-2  -       current  current   current  -         complete    Label

        Review queue:
          1. SW-1: Dose
             changed: code helper pump.py::Table.__getitem__

        1 of 2 complete, 0 problems.

        """)
    },
  )
}

test "indented tildes hide no requirement, and needn't be closed" with scenarios {
  wording = "Parent: SYS-1\n\n    Flow\n    ~~~~\n    steady\n\n"
  requirements = "## SYS-1: Safe\n\n## SW-1: Dose\n{wording}## SW-2: Alarm\n{wording}"
    + "## SW-3: Rate\n{wording}~~~\n## SW-9: Only an example\n~~~\n"
  with_project([("requirements.md", requirements)], () => expect_matrix("""
    SYS-1,Safe,,incomplete,unreviewed,,,,,
    SW-1,Dose,SYS-1,incomplete,unreviewed,,,,,
    SW-2,Alarm,SYS-1,incomplete,unreviewed,,,,,
    SW-3,Rate,SYS-1,incomplete,unreviewed,,,,,
    """))
}
