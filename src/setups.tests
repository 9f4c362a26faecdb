// Which setups, teardowns and marks a test's review covers.
import server/scenarios
import ./commands/machine { approve_as_complete, change, expect_output, with_project }
import ./fixtures { Request }
import ./samples { helper_names, reopened_by_changing_111, snapshot_of }

// Each kind of tagged definition in tests/a.py, where the class B is a base from base.py.
table Tagged | source: Str                                        | is_test: Bool {
  function   | "def test_f(): pass  # @req A-1"                   | true
  method     | "class T(B):\n def test_f(self): pass  # @req A-1" | true
  class      | "class T(B):  # @req A-1\n def test_f(self): pass" | true
  heir       | "class S(B):\n def test_f(self): pass\nclass T(S): pass  # @req A-1" | true
  fixture    | "@fixture\ndef test_f(): pass  # @req A-1"         | false
  support    | "class T(B):\n def check(self): pass  # @req A-1"  | false
  fake       | "class T: pass  # @req A-1"                        | false
}

// Each way to define a function that the test runner calls by the name HOOK.
fn each_hook() -> Str {
  each(
    "def HOOK(it): 111",
    "N = 111\ndef HOOK(it, n=N): pass",
    "def verify(it): 111\nHOOK = verify",
    "from kit import verify as HOOK",
  )
}

fn each_class_hook() -> Str {
  each(
    "setUp",
    "setUpClass",
    "asyncSetUp",
    "setup_method",
    "setup_class",
    "tearDown",
    "tearDownClass",
    "asyncTearDown",
    "teardown_method",
    "teardown_class",
  )
}

test "a test has all that unittest and pytest call around it in its class" {
  name = each_class_hook()
  tagged = each(Tagged.all)
  (source, hook) = ("from base import B\n{tagged.source}", each_hook().replace("HOOK", name))
  base = "class A:\n {hook.replace("\n", "\n ")}\nclass B(A): pass"
  found = reopened_by_changing_111([
    ("tests/a.py", source),
    ("base.py", base),
    ("kit.py", "def verify(it): 111"),
  ])

  // Any method has its class's setup, as it has its constructor.
  is_setup = name.lower_ascii().contains("setup")
  is_run = if tagged == :support { is_setup } else { tagged.is_test and tagged != :function }
  expect found.size == if is_run { 1 } else { 0 }
}

// Each class in another file that has the setup or teardown HOOK, where T is in tests/a.py.
table Relative | source: Str                                | inherits: Bool {
  heir         | "class H(T):\n HOOK"                       | true
  heirs_heir   | "class G(T): pass\nclass H(G):\n HOOK"     | true
  heirs_mixin  | "class M:\n HOOK\nclass H(M, T): pass"     | true
  overriding   | "class H(T):\n HOOK\n def test_f(s): pass" | false
  outranked    | "class M:\n def test_f(s): pass\nclass H(M, T):\n HOOK" | false
  sibling      | "class H(B):\n HOOK"                       | false
}

test "a test has the setup and teardown of each class that inherits it" {
  tagged = each(Tagged.all.filter(each => each.source.contains("class T")))
  relative = each(Relative.all)
  hook = "def {each_class_hook()}(it): 111"
  other = "from a import *\n{relative.source.replace("HOOK", hook)}"
  source = "class B: pass\n{tagged.source}"
  found = reopened_by_changing_111([("tests/a.py", source), ("other.py", other)])
  expect found.size == if tagged.is_test and relative.inherits { 1 } else { 0 }
}

test "a test has all that unittest and pytest call around it in each file that runs it" {
  name = each(
    "setUpModule",
    "setup_module",
    "setup_function",
    "tearDownModule",
    "teardown_module",
    "teardown_function",
  )
  tagged = each(Tagged.all)
  hook = each_hook().replace("HOOK", name)
  (file, start) = each(
    ("tests/a.py", tagged.source),
    ("tests/suite.py", "from a import *"),
    ("tests/other.py", "import a"),
  )
  source = "{start}\n{hook}"
  found = reopened_by_changing_111([
    ("tests/a.py", tagged.source),
    (file, source),
    ("kit.py", "def verify(it): 111"),
  ])
  is_run = if name.ends_with("_function") { tagged == :function } else { tagged.is_test }
  expect found.size == if is_run and file != "tests/other.py" { 1 } else { 0 }
}

test "an `import *` is reviewed with a test only if it brings a setup or a teardown" {
  (kit, expected) = each(
    ("def other(): pass", ""),
    ("def teardown_module(): pass", "kit.py::teardown_module tests/a.py::*"),
  )
  source = "from kit import *\n{Tagged.function.source}"
  expect snapshot_of([("tests/a.py", source), ("kit.py", kit)]).tests.helpers.keys().join(" ")
    == expected
}

test "product code has no teardown" {
  source =
    "def setup_module(): 111\nclass C:\n def tearDown(s): 111\n def test(s): pass  # @req A-1"
  expect reopened_by_changing_111([("a.py", source)]) == []
}

test "a test's teardown, and its file's setup, are reviewed" with scenarios {
  pump_tests = """
    import rig
    from base import Checked

    def setup_module():
        rig.power(12)

    def setup_function():
        rig.prime(5)

    # @req SW-1
    def test_start():
        pass

    class TestStop(Checked):
        # @req SW-2
        def test_stop(self):
            pass
    """
  outdated = """
    ID    Parent  Wording  Code     Tests     Children  Result      Title
    SW-1  -       current  current  outdated  -         incomplete  Start
    SW-2  -       current  current  outdated  -         incomplete  Stop

    Review queue:
      1. SW-1: Start
         changed: test helper tests/test_pump.py::setup_function
         changed: test helper tests/test_pump.py::setup_module
      2. SW-2: Stop
         changed: test helper tests/base.py::Checked.tearDown
         changed: test helper tests/test_pump.py::setup_module

    0 of 2 complete, 0 problems.

    """
  base = "class Checked:\n    def tearDown(self):\n        assert self.alarms == 0\n"
  with_project(
    [
      ("requirements.md", "## SW-1: Start\n## SW-2: Stop\n"),
      ("pump.py", "# @req SW-1, SW-2\ndef run(on):\n    return on\n"),
      ("tests/base.py", base),
      ("tests/test_pump.py", pump_tests),
    ],
    () => {
      approve_as_complete(["SW-1", "SW-2"])
      change("tests/base.py", "==", ">=")
      change("tests/test_pump.py", "power(12)", "power(24)")
      change("tests/test_pump.py", "prime(5)", "prime(0)")
      expect_output("p status", 1, outdated)
    },
  )
}

test "changing a mark that applies to a tagged test reopens the review, wherever the mark is" {
  marked = Request.all.filter(request => request.source.contains("MARK"))
  source = each(marked).source.replace("MARK", "pytest.mark.skipif(VERSION > 111)")
  expect not reopened_by_changing_111([("tests/a.py", source)]).is_empty()
}

test "changing the cases in a class's pytestmark reopens its tests' reviews" {
  source = """
    class T:
        pytestmark = parametrize("dose", [111])
        def test_f(self, dose): pass  # @req A-1
    """
  expect reopened_by_changing_111([("tests/a.py", source)])
    == ["changed: test helper tests/a.py::T.pytestmark"]
}

test "a mark applies only to the tests below it" {
  source = """
    @fixture
    def primed(): pass
    @usefixtures("primed")
    class TestA:
        def check(self): pass
    def test_b(): pass
    """
  expect not helper_names(each("TestA.check", "test_b"), [("tests/a.py", source)])
    .contains("primed")
}
