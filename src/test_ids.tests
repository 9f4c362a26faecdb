import server/scenarios { run_command }
import ./commands/machine {
  approve_as_complete, change, expect_matrix, expect_output, three_requirements, with_project,
  write_report,
}
import ./samples { case }

fn id(name: Text) -> TestId { TestId(Site { file: "a#1.py", name }) }

// A change to this would lose the results that have been recorded.
test "a key has each number after its own part, and a name has none" {
  test = id("T").numbered(1).member("test_a").numbered(0)
  expect test.key == "a#1.py::T#2.test_a#1" and test.name() == "a#1.py::T.test_a"
}

test "tests of one name share a line, and the lines are sorted by name" {
  (first, second) = (id("T").numbered(0), id("T").numbered(1))
  lines = by_name([first.member("test_b"), second.member("test_a"), second.member("test_b")])
  expect lines.keys() == ["a#1.py::T.test_a", "a#1.py::T.test_b"]
  expect lines["a#1.py::T.test_b"] == [first.member("test_b"), second.member("test_b")]
}

test "a test that never ran doesn't get the pass of another with its name" with scenarios {
  source = """
    import os


    # @req SW-1
    def test_limit():
        assert False


    # @req SW-2
    def test_limit():
        assert True


    class TestAlarm:
        if os.environ.get("BENCH"):
            # @req SW-3
            def test_tone(self):
                assert False
        else:
            def test_tone(self):
                assert True
    """
  with_project(
    [
      ("requirements.md", three_requirements),
      ("tests/test_a.py", source),
      (
        "r.xml",
        samples.report([
          case("tests.test_a", "test_limit"),
          case("tests.test_a.TestAlarm", "test_tone"),
        ]),
      ),
    ],
    () => {
      expect_output("p record r.xml", 0, "Recorded 1 passed, 0 failed, 0 skipped.\n")
      expect_matrix("""
        SW-1,Dose,,incomplete,unreviewed,,,test,tests/test_a.py::test_limit,missing
        SW-2,Rate,,incomplete,unreviewed,,,test,tests/test_a.py::test_limit,passed
        SW-3,Alarm,,incomplete,unreviewed,,,test,tests/test_a.py::TestAlarm.test_tone,missing
        """)
    },
  )
}

// Lists each test's line in the matrix, by its requirement, its name in its file and its Run.
fn runs_in_matrix() -> Text {
  lines = run_command("p matrix").stdout
    .lines()
    .filter(line => line.contains(",test,"))
    .map(line => { "{line.cut(',').0} {line.cut_last(':').1 else line}" })

  lines.join(" ")
}

// Two tests with one name, the case that runs one of them, and the matrix after a pass or a
// failure.
table Namesakes | source: Str | class: Str | passed: Str | failed: Str | failures: Int {
  same_tag      | "def test_a(): 1  # @req SW-1\ndef test_a(): 2  # @req SW-1" | "" | "SW-1 test_a,missing" | "SW-1 test_a,failed" | 1
  methods       | "class T:\n def test_a(s): 1  # @req SW-1\n def test_a(s): 2  # @req SW-2" | ".T" | "SW-1 T.test_a,missing SW-2 T.test_a,passed" | "SW-1 T.test_a,missing SW-2 T.test_a,failed" | 1
  in_class      | "class T:  # @req SW-1\n def test_a(s): 1\n def test_a(s): 2" | ".T" | "SW-1 T.test_a,missing" | "SW-1 T.test_a,failed" | 1
  classes       | "class T:  # @req SW-1\n def test_a(s): 1\n def test_b(s): 1\nclass T:  # @req SW-2\n def test_a(s): 2" | ".T" | "SW-1 T.test_a,missing SW-1 T.test_b,missing SW-2 T.test_a,passed" | "SW-1 T.test_a,missing SW-1 T.test_b,missing SW-2 T.test_a,failed" | 1
  inner         | "class T:\n class I:  # @req SW-1\n  def test_a(s): 1\nclass T:  # @req SW-2\n class I:\n  def test_a(s): 2" | ".T.I" | "SW-1 T.I.test_a,missing SW-2 T.I.test_a,passed" | "SW-1 T.I.test_a,missing SW-2 T.I.test_a,failed" | 1
  chosen        | "if A:\n def test_a(): 1  # @req SW-1\nelse:\n def test_a(): 2  # @req SW-2" | "" | "SW-1 test_a,missing SW-2 test_a,missing" | "SW-1 test_a,failed SW-2 test_a,failed" | 2
  inherited     | "class B:\n if A:\n  def test_a(s): 1\n else:\n  def test_a(s): 2\nclass T(B): pass  # @req SW-1" | ".T" | "SW-1 T.test_a,missing" | "SW-1 T.test_a,failed" | 1
}

test "a case counts for just those tests of its name that it may have run" with scenarios {
  namesakes = each(Namesakes.all)
  has_failed = each(false, true)
  body = if has_failed { "<failure/>" } else { "" }
  report =
    samples.report([case("tests.b", "test_b"), case("tests.a{namesakes.class}", "test_a", body)])
  with_project(
    [
      ("requirements.md", three_requirements),
      ("tests/a.py", namesakes.source),
      ("tests/b.py", "def test_b(): pass  # @req SW-3"),
      ("r.xml", report),
    ],
    () => {
      failures = if has_failed { namesakes.failures } else { 0 }
      expect run_command("p record r.xml").stdout.contains(", {failures} failed, ")
      expected = if has_failed { namesakes.failed } else { namesakes.passed }
      expect runs_in_matrix() == "{expected} SW-3 test_b,passed"
    },
  )
}

test "a pass doesn't follow its tag to a hidden test, and a namesake is no evidence"
    with scenarios {
  source = "def test_a(): 1  # old\ndef test_a(): 2  # @req SW-1\n"
    + "class T: pass  # @req SW-2\nclass T:\n def test_b(s): pass"
  with_project(
    [
      ("requirements.md", three_requirements),
      ("pump.py", "def run(): pass  # @req SW-1, SW-2"),
      ("tests/a.py", source),
      ("r.xml", samples.report([case("tests.a", "test_a"), case("tests.a.T", "test_b")])),
    ],
    () => {
      expect_output("p record r.xml", 0, "Recorded 1 passed, 0 failed, 0 skipped.\n")
      approve_as_complete(["SW-1"])
      change("tests/a.py", "# old", "# @req SW-1")
      expect_output("p approve SW-1 SW-2 --by Ann", 0, """
        Approved SW-1, which is incomplete.
          run missing: tests/a.py::test_a
        Approved SW-2, which is incomplete.
          missing: a tagged test

        """)
    },
  )
}

test "tests of one name share a line and are counted once, with the worse result" with scenarios {
  source = """
    import os


    # @req SW-1
    class TestPump:
        def test_limit(self):
            assert False

        def test_limit(self):
            assert True

        def test_start(self):
            assert True


    if os.environ.get("BENCH"):
        # @req SW-2
        def test_tone():
            assert True
    else:
        # @req SW-2
        def test_tone():
            assert False
    """
  lines = """
    SW-1,Dose,,incomplete,unreviewed,,,test,tests/test_a.py::TestPump.test_limit,missing
    SW-1,Dose,,incomplete,unreviewed,,,test,tests/test_a.py::TestPump.test_start,passed
    SW-2,Alarm,,incomplete,unreviewed,,,test,tests/test_a.py::test_tone,failed
    """
  with_project(
    [
      ("requirements.md", "## SW-1: Dose\nText.\n\n## SW-2: Alarm\nText.\n"),
      ("tests/test_a.py", source),
    ],
    () => {
      write_report("r.xml", [
        case("tests.test_a.TestPump", "test_limit"),
        case("tests.test_a.TestPump", "test_start"),
        case("tests.test_a", "test_tone", "<failure/>"),
      ])
      expect_output("p record r.xml", 0, "Recorded 2 passed, 1 failed, 0 skipped.\n")
      expect_matrix(lines)
    },
  )
}
