// These tests run the real main and the real Python on a simulated machine.
import server/scenarios { run_command, write_file }
import ./commands/machine {
  approve_as_complete, change, expect_matrix, expect_output, with_example, with_project,
}
import ./samples { case }

test "a parent waits for a child that names it in a numbered list" with scenarios {
  with_example(() => {
    change("requirements.md", "Occlusion alarm\nParent:", "Occlusion alarm\n1. Parent:")
    expect run_command("p approve SW-1 SYS-1 --by Ann").stdout.contains("waiting for: SW-2")
  })
}

test "a fixture called test_line doesn't complete a requirement that has no test" with scenarios {
  with_example(() => {
    write_file("p/conftest.py", "# @req SW-2\n@pytest.fixture\ndef test_line(): return 300")
    expect run_command("p approve SW-2 --by Ann").stdout.contains("missing: a tagged test")
  })
}

test "a line that begins with # hides neither the wording nor the parent below it" with scenarios {
  requirements = """
    # Pump

    ## SYS-1: Safe infusion
    The pump shall protect the patient.

    # Software

    This chapter is a draft.

    ## SW-1: Bolus limit
    Parent: SYS-1

    # of boluses: 2
    Each is at most 5 mg.

    ## SW-2: Daily limit
    Limits:
    # of doses: 4
    Parent: SYS-1

    """
  approved = """
    Approved SYS-1, which is incomplete.
      waiting for: SW-2
    Approved SW-1, which is complete.

    """
  outdated = """
    ID     Parent  Wording     Code     Tests    Children  Result      Title
    SYS-1  -       current     -        -        0/2       incomplete  Safe infusion
    SW-1   SYS-1   outdated    current  current  -         incomplete  Bolus limit
    SW-2   SYS-1   unreviewed  missing  missing  -         incomplete  Daily limit

    Review queue:
      1. SW-1: Bolus limit
         changed: wording
      2. SW-2: Daily limit
         never reviewed
         missing: tagged code
         missing: a tagged test

    0 of 3 complete, 0 problems.

    """
  pump_tests = "from pump import allows\n\n# @req SW-1\ndef test_bolus():\n    assert allows(2)\n"
  with_project(
    [
      ("requirements.md", requirements),
      ("pump.py", "# @req SW-1\ndef allows(boluses):\n    return boluses <= 2\n"),
      ("tests/test_pump.py", pump_tests),
    ],
    () => {
      expect_output("p approve SYS-1 SW-1 --by Ann", 0, approved)
      change("requirements.md", "a draft", "final")
      change("requirements.md", "5 mg", "50 mg")
      expect_output("p status", 1, outdated)
    },
  )
}

test "a tagged class that only inherits tests counts as a test" with scenarios {
  file = each("tests/test_alarm.py", "test_alarm.py")
  with_example(() => {
    write_file("p/tests/base.py", "class Contract:\n def test_alarm(self): pass")
    write_file("p/{file}", "from tests.base import *\nclass TestA(Contract): pass  # @req SW-2")
    approve_as_complete(["SW-2"])
    expect run_command("p show SW-2").stdout.contains("Now, test {file}::TestA:")
  })
}

const three_requirements = "## SW-1: Dose\nText.\n\n## SW-2: Rate\nText.\n\n## SW-3: Alarm\nText.\n"

test "a test that never ran doesn't get the pass of another with its name" with scenarios {
  source = """
    import os


    # @req SW-1
    def test_limit():
        assert False


    # @req SW-2
    def test_limit():
        assert True


    class TestAlarm:
        if os.environ.get("BENCH"):
            # @req SW-3
            def test_tone(self):
                assert False
        else:
            def test_tone(self):
                assert True
    """
  with_project(
    [
      ("requirements.md", three_requirements),
      ("tests/test_a.py", source),
      (
        "r.xml",
        samples.report([
          case("tests.test_a", "test_limit"),
          case("tests.test_a.TestAlarm", "test_tone"),
        ]),
      ),
    ],
    () => {
      expect_output("p record r.xml", 0, "Recorded 1 passed, 0 failed, 0 skipped.\n")
      expect_matrix("""
        SW-1,Dose,,incomplete,unreviewed,,,test,tests/test_a.py::test_limit,missing
        SW-2,Rate,,incomplete,unreviewed,,,test,tests/test_a.py::test_limit,passed
        SW-3,Alarm,,incomplete,unreviewed,,,test,tests/test_a.py::TestAlarm.test_tone,missing
        """)
    },
  )
}

// Lists each test's line in the matrix, by its requirement, its name in its file and its Run.
fn runs_in_matrix() -> Text {
  lines = run_command("p matrix").stdout
    .lines()
    .filter(line => line.contains(",test,"))
    .map(line => { "{line.cut(',').0} {line.cut_last(':').1 else line}" })

  lines.join(" ")
}

// Two tests with one name, the case that runs one of them, and the matrix after a pass or a
// failure.
table Namesakes | source: Str | class: Str | passed: Str | failed: Str | failures: Int {
  same_tag      | "def test_a(): 1  # @req SW-1\ndef test_a(): 2  # @req SW-1" | "" | "SW-1 test_a,missing" | "SW-1 test_a,failed" | 1
  methods       | "class T:\n def test_a(s): 1  # @req SW-1\n def test_a(s): 2  # @req SW-2" | ".T" | "SW-1 T.test_a,missing SW-2 T.test_a,passed" | "SW-1 T.test_a,missing SW-2 T.test_a,failed" | 1
  in_class      | "class T:  # @req SW-1\n def test_a(s): 1\n def test_a(s): 2" | ".T" | "SW-1 T.test_a,missing" | "SW-1 T.test_a,failed" | 1
  classes       | "class T:  # @req SW-1\n def test_a(s): 1\n def test_b(s): 1\nclass T:  # @req SW-2\n def test_a(s): 2" | ".T" | "SW-1 T.test_a,missing SW-1 T.test_b,missing SW-2 T.test_a,passed" | "SW-1 T.test_a,missing SW-1 T.test_b,missing SW-2 T.test_a,failed" | 1
  inner         | "class T:\n class I:  # @req SW-1\n  def test_a(s): 1\nclass T:  # @req SW-2\n class I:\n  def test_a(s): 2" | ".T.I" | "SW-1 T.I.test_a,missing SW-2 T.I.test_a,passed" | "SW-1 T.I.test_a,missing SW-2 T.I.test_a,failed" | 1
  chosen        | "if A:\n def test_a(): 1  # @req SW-1\nelse:\n def test_a(): 2  # @req SW-2" | "" | "SW-1 test_a,missing SW-2 test_a,missing" | "SW-1 test_a,failed SW-2 test_a,failed" | 2
  inherited     | "class B:\n if A:\n  def test_a(s): 1\n else:\n  def test_a(s): 2\nclass T(B): pass  # @req SW-1" | ".T" | "SW-1 T.test_a,missing" | "SW-1 T.test_a,failed" | 1
}

test "a case counts for just those tests of its name that it may have run" with scenarios {
  namesakes = each(Namesakes.all)
  has_failed = each(false, true)
  body = if has_failed { "<failure/>" } else { "" }
  report =
    samples.report([case("tests.b", "test_b"), case("tests.a{namesakes.class}", "test_a", body)])
  with_project(
    [
      ("requirements.md", three_requirements),
      ("tests/a.py", namesakes.source),
      ("tests/b.py", "def test_b(): pass  # @req SW-3"),
      ("r.xml", report),
    ],
    () => {
      failures = if has_failed { namesakes.failures } else { 0 }
      expect run_command("p record r.xml").stdout.contains(", {failures} failed, ")
      expected = if has_failed { namesakes.failed } else { namesakes.passed }
      expect runs_in_matrix() == "{expected} SW-3 test_b,passed"
    },
  )
}

test "a pass doesn't follow its tag to a hidden test, and a namesake is no evidence"
    with scenarios {
  source = "def test_a(): 1  # old\ndef test_a(): 2  # @req SW-1\n"
    + "class T: pass  # @req SW-2\nclass T:\n def test_b(s): pass"
  with_project(
    [
      ("requirements.md", three_requirements),
      ("pump.py", "def run(): pass  # @req SW-1, SW-2"),
      ("tests/a.py", source),
      ("r.xml", samples.report([case("tests.a", "test_a"), case("tests.a.T", "test_b")])),
    ],
    () => {
      expect_output("p record r.xml", 0, "Recorded 1 passed, 0 failed, 0 skipped.\n")
      approve_as_complete(["SW-1"])
      change("tests/a.py", "# old", "# @req SW-1")
      expect_output("p approve SW-1 SW-2 --by Ann", 0, """
        Approved SW-1, which is incomplete.
          run missing: tests/a.py::test_a
        Approved SW-2, which is incomplete.
          missing: a tagged test

        """)
    },
  )
}

test "a class stands for an inherited test, unless it surely hides it" with scenarios {
  source = """
    import sys


    class Base:
        def test_start(self):
            pass

        def test_limit(self):
            assert False


    # @req SW-1
    class TestPump(Base):
        if sys.platform == "win32":
            test_limit = None


    # @req SW-2
    class TestValve(Base):
        pass


    TestValve.test_limit.slow = True


    # @req SW-3
    class TestHorn(Base):
        test_limit = None
    """
  report = samples.report([
    case("tests.test_a.TestPump", "test_start"),
    case("tests.test_a.TestPump", "test_limit", "<failure/>"),
    case("tests.test_a.TestValve", "test_start"),
    case("tests.test_a.TestValve", "test_limit", "<failure/>"),
    case("tests.test_a.TestHorn", "test_start"),
  ])
  with_project(
    [("requirements.md", three_requirements), ("tests/test_a.py", source), ("r.xml", report)],
    () => {
      expect_output("p record r.xml", 0, "Recorded 3 passed, 2 failed, 0 skipped.\n")
      expect_matrix("""
        SW-1,Dose,,incomplete,unreviewed,,,test,tests/test_a.py::TestPump.test_limit,failed
        SW-1,Dose,,incomplete,unreviewed,,,test,tests/test_a.py::TestPump.test_start,passed
        SW-2,Rate,,incomplete,unreviewed,,,test,tests/test_a.py::TestValve.test_limit,failed
        SW-2,Rate,,incomplete,unreviewed,,,test,tests/test_a.py::TestValve.test_start,passed
        SW-3,Alarm,,incomplete,unreviewed,,,test,tests/test_a.py::TestHorn.test_start,passed
        """)
    },
  )
}

test "a commented-out test doesn't hand its tag to what's around it" with scenarios {
  source = """
    # def test_limit():
    #     # @req SW-1
    #     assert not is_allowed(50)


    ## @req SW-2
    # Checks the label (see def 3).

    def test_version():
        assert True


    class TestAlarm:
        def test_tone(self):
            assert True

        # @req SW-3
        # def test_volume(self):
        #     assert True
    """
  with_project(
    [("requirements.md", three_requirements.replace("Rate", "Label")), ("tests/test_a.py", source)],
    () => expect_output("p status", 1, """
      ID    Parent  Wording     Code     Tests       Children  Result      Title
      SW-1  -       unreviewed  missing  missing     -         incomplete  Dose
      SW-2  -       unreviewed  missing  unreviewed  -         incomplete  Label
      SW-3  -       unreviewed  missing  missing     -         incomplete  Alarm

      Review queue:
        1. SW-1: Dose
           never reviewed
           missing: tagged code
           missing: a tagged test
        2. SW-2: Label
           never reviewed
           missing: tagged code
        3. SW-3: Alarm
           never reviewed
           missing: tagged code
           missing: a tagged test

      Problems:
        tests/test_a.py:2: the tag for SW-1 isn't on a function or class
        tests/test_a.py:17: the tag for SW-3 isn't on a function or class

      0 of 3 complete, 2 problems.

      """),
  )
}

test "indented tildes hide no requirement, and needn't be closed" with scenarios {
  wording = "Parent: SYS-1\n\n    Flow\n    ~~~~\n    steady\n\n"
  requirements = "## SYS-1: Safe\n\n## SW-1: Dose\n{wording}## SW-2: Alarm\n{wording}"
    + "## SW-3: Rate\n{wording}~~~\n## SW-9: Only an example\n~~~\n"
  with_project([("requirements.md", requirements)], () => expect_matrix("""
    SYS-1,Safe,,incomplete,unreviewed,,,,,
    SW-1,Dose,SYS-1,incomplete,unreviewed,,,,,
    SW-2,Alarm,SYS-1,incomplete,unreviewed,,,,,
    SW-3,Rate,SYS-1,incomplete,unreviewed,,,,,
    """))
}
