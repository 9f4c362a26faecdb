import server/scenarios { run_command, write_file }
import ./commands/machine {
  approve_as_complete, expect_matrix, expect_output, three_requirements, with_example, with_project,
}
import ./samples { case }

const base = """
  class Base:
      def test_a(self): pass
      def check(self): pass
      @fixture
      def test_line(self): pass
  class Outer:
      class Inner(Base): pass
  """

fn suite_with(file: Str, source: Str) -> (Codebase, Suite) {
  samples.code_and_suite([
    (file, "from base import *\nfrom pump import Pump\n{source}"),
    ("tests/base.py", base),
    ("pump.py", "class Pump:\n def test_battery(self): pass"),
  ])
}

fn class_t(file: Str) -> Version { Version { site: Site { file, name: "T" }, number: 0 } }

table Holder | source: Str                                        | tests: Str {
  own        | "class T:\n def test_b(s): pass\n def check(s): 1" | "T.test_b"
  heir       | "class T(Base): pass"                              | "T.test_a"
  both       | "class T(Base):\n def test_b(s): pass"             | "T.test_a T.test_b"
  overriding | "class T(Base):\n def test_a(s): pass"             | "T.test_a"
  hiding     | "class T(Base): test_a = None"                     | ""
  borrowing  | "class T: test_b = Base.test_a"                    | "T.test_b"
  nested     | "class T:\n class TestIn(Base): pass"              | "T.TestIn.test_a"
  outer_heir | "class T(Outer): pass"                             | "T.Inner.test_a"
  setting    | "class T: test_class = Base"                       | ""
  fake       | "class T(Pump): pass"                              | ""
  unit_test  | "class T(Pump, unittest.TestCase): pass"           | "T.test_battery"
  circular   | "class T:\n class In(T): pass"                     | ""
}

test "a class stands for each test that it has or inherits" {
  holder = each(Holder.all)
  file = each("tests/a.py", "test_a.py", "a_test.py")
  (code, suite) = suite_with(file, holder.source)
  tests = suite.tests_of(code, class_t(file))
  expect tests.map(key_in_file).sorted().join(" ") == holder.tests
  expect suite.files.has(file) == (file == "tests/a.py" or not tests.is_empty())
}

test "product code has no tests, whatever it inherits" {
  (code, suite) = suite_with("a.py", each(Holder.all).source)
  expect suite.tests_of(code, class_t("a.py")) == []
}

const shared = """
  def test_f(): pass
  class Mixin:
      def test_m(self): pass
  class TestOther(Mixin): pass
  """

fn key_in_file(test: TestId) -> Text { testing.last_part(test.key, ':') }

// Lists the keys of the tests that a case counts for, with a ? after each that's in doubt.
fn credited(source: Str, classname: Str, name: Str, file: Str = "tests/test_a.py") -> Text {
  (code, suite) = samples.code_and_suite([(file, source), ("tests/shared.py", shared)])
  credit = suite.credit_for(code, classname, name)
  expect credit.possible.has_all(credit.certain)
  names =
    credit.possible.map(test => key_in_file(test) + if credit.certain.has(test) { "" } else { "?" })
  names.sorted().join(" ")
}

test "a case's name counts up to a bracket or a space, and has to match whole" {
  source = "def test_a(): pass\nclass T:\n def test_b(s): pass"
  for name in ["test_a", "test_a[1.5-x y]", "test_a (mg=[1])"] {
    expect credited(source, "tests.test_a", name) == "test_a"
  }

  expect credited(source, "v1.2.tests.test_a.T", "test_b", "v1.2/tests/test_a.py") == "T.test_b"
  (classname, name) = each(
    ("tests.test_a", "test_ab"),
    ("tests.test_a", "test_b"),
    ("tests.test_a", "T"),
    ("tests.test_a", "T.test_b"),
    ("tests.test_a", ""),
    ("tests.test_a.T", "test_a"),
    ("tests.test_a.", "test_a"),
    ("test_a", "test_a"),
    ("old.tests.test_a", "test_a"),
    ("", "test_a"),
    ("", "tests"),
    ("", ""),
  )
  expect credited(source, classname, name) == ""
}

// Each way for tests/test_a.py to have a test, the case that runs it, and what that counts for.
table Runner  | source: Str                           | case: Str                                      | credited: Str {
  imported    | "from shared import test_f as test_g" | "test_g"                                       | "test_f"
  class       | "from shared import TestOther"        | "TestOther.test_m"                             | "Mixin.test_m TestOther.test_m"
  heir        | "from shared import Mixin\nclass TestA(Mixin): pass" | "TestA.test_m"                  | "Mixin.test_m TestA.test_m"
  heirs_heir  | "import shared\nclass TestA(shared.TestOther): pass" | "TestA.test_m"                  | "Mixin.test_m TestA.test_m TestOther.test_m"
  overriding  | "from shared import Mixin\nclass TestA(Mixin):\n def test_m(s): pass" | "TestA.test_m" | "TestA.test_m"
  nested      | "import shared\nclass O:\n class TestI(shared.Mixin): pass\nclass TestA(O): pass" | "TestA.TestI.test_m" | "Mixin.test_m O.TestI.test_m TestA.TestI.test_m"
  configured  | "class Checks:\n def test_c(s): pass" | "Checks.test_c"                                | "Checks.test_c"
  either      | "if A: from shared import test_f as test_g\nelse:\n def test_g(): pass" | "test_g"     | "test_f? test_g#1?"
  either_base | "from shared import Mixin\nclass M:\n def test_m(s): pass\nclass TestA(M if A else Mixin): pass" | "TestA.test_m" | "M.test_m? Mixin.test_m? TestA.test_m"
}

test "a case counts for the test that it runs, and so does its file's" {
  runner = each(Runner.all)
  case = "tests.test_a.{runner.case}"
  (classname, some(name)) = case.cut_last('.') else panic("it has a dot")
  expect credited(runner.source, classname, name) == runner.credited
  expect credited(runner.source, "", "tests.test_a") == runner.credited
}

test "a test can fail but not pass by a case that may have run something that isn't a test" {
  choice = each(
    "def test_a(): pass\nif A: test_a = stub",
    "def test_a(): pass\nif A: test_a = lambda: 1",
    "def test_a(): pass\ntest_a = make(9) if A else test_a",
    "try: from library import test_a\nexcept:\n def test_a(): pass",
  )
  expect credited("def stub(): pass\n{choice}", "tests.test_a", "test_a") == "test_a#1?"
}

test "a base that may be left out leaves its tests in doubt" {
  first = each("M if A else object", "*([M] if A else [])")
  source =
    "from shared import Mixin\nclass M:\n def test_m(s): pass\nclass TestA({first}, Mixin): pass"
  expect credited(source, "tests.test_a.TestA", "test_m") == "M.test_m? Mixin.test_m? TestA.test_m"
}

test "what can't run in a test's place leaves it in no doubt" {
  below = each(
    "if A: test_a = None",
    "test_a = None if A else test_a",
    "test_a: Callable",
    "if A: test_a = wrap(test_a, stub, LIMIT, error=Error)",
    "test_a = test_a.marked()",
  )
  source = "def stub(): pass\nclass Error: pass\nLIMIT = make()\ndef test_a(): pass\n{below}"
  expect credited(source, "tests.test_a", "test_a") == "test_a"
}

test "a file's case counts for all that it brings in, and for nothing that it only uses" {
  expect credited(
    "from shared import *\ndef test_a(): pass",
    "",
    "my tests.test_a",
    "my tests/test_a.py",
  ) == "Mixin.test_m TestOther.test_m test_a test_f"
  source = each("import shared", "from shared import Mixin, test_f as f, TestOther as Other")
  expect credited(source, "", "tests.test_a") == ""
}

test "a tagged class that only inherits tests counts as a test" with scenarios {
  file = each("tests/test_alarm.py", "test_alarm.py")
  with_example(() => {
    write_file("p/tests/base.py", "class Contract:\n def test_alarm(self): pass")
    write_file("p/{file}", "from tests.base import *\nclass TestA(Contract): pass  # @req SW-2")
    approve_as_complete(["SW-2"])
    expect run_command("p show SW-2").stdout.contains("Now, test {file}::TestA:")
  })
}

test "a class stands for an inherited test, unless it surely hides it" with scenarios {
  source = """
    import sys


    class Base:
        def test_start(self):
            pass

        def test_limit(self):
            assert False


    # @req SW-1
    class TestPump(Base):
        if sys.platform == "win32":
            test_limit = None


    # @req SW-2
    class TestValve(Base):
        pass


    TestValve.test_limit.slow = True


    # @req SW-3
    class TestHorn(Base):
        test_limit = None
    """
  report = samples.report([
    case("tests.test_a.TestPump", "test_start"),
    case("tests.test_a.TestPump", "test_limit", "<failure/>"),
    case("tests.test_a.TestValve", "test_start"),
    case("tests.test_a.TestValve", "test_limit", "<failure/>"),
    case("tests.test_a.TestHorn", "test_start"),
  ])
  with_project(
    [("requirements.md", three_requirements), ("tests/test_a.py", source), ("r.xml", report)],
    () => {
      expect_output("p record r.xml", 0, "Recorded 3 passed, 2 failed, 0 skipped.\n")
      expect_matrix("""
        SW-1,Dose,,incomplete,unreviewed,,,test,tests/test_a.py::TestPump.test_limit,failed
        SW-1,Dose,,incomplete,unreviewed,,,test,tests/test_a.py::TestPump.test_start,passed
        SW-2,Rate,,incomplete,unreviewed,,,test,tests/test_a.py::TestValve.test_limit,failed
        SW-2,Rate,,incomplete,unreviewed,,,test,tests/test_a.py::TestValve.test_start,passed
        SW-3,Alarm,,incomplete,unreviewed,,,test,tests/test_a.py::TestHorn.test_start,passed
        """)
    },
  )
}
