// Which fixtures a test's review covers.
import server/scenarios { run_command }
import ./commands/machine { change, expect_output, with_project }
import ./samples { helper_names, reopened_by_changing_111 }

// Each way to declare the fixture "pump", and the name of the definition that does so.
table Declaration | name: Str | source: Str {
  plain           | "pump"    | "@pytest.fixture\ndef pump(): return 111"
  named           | "make"    | "@pytest.fixture(scope='module', name='pump')\ndef make(): return 111"
  aliased         | "make"    | "@given(name='pump')\nasync def make(): return 111"
  called          | "make"    | "make = pytest.fixture(name='pump')(lambda: 111)"
  produced        | "pump"    | "pump = make_fixture(111)"
}

// Each place where pytest finds a fixture that's declared in lib/kit.py under the name NAME.
table Home       | file: Str           | source: Str {
  own_file       | "tests/test_a.py"   | "from lib.kit import NAME"
  conftest       | "tests/conftest.py" | "from lib.kit import NAME"
  upper_conftest | "conftest.py"       | "from lib.kit import *"
  plugin_list    | "conftest.py"       | "pytest_plugins = ['pytester', 'lib.kit']"
  plugin_text    | "conftest.py"       | "pytest_plugins = 'pytester,lib.kit'"
  plugin_added   | "conftest.py"       | "pytest_plugins = []\npytest_plugins.append('lib.kit')"
  tests_plugin   | "tests/test_a.py"   | "pytest_plugins = ('lib.kit',)"
  plugins_plugin | "conftest.py"       | "pytest_plugins = ['lib.listing']"
  plugins_import | "conftest.py"       | "pytest_plugins = ['lib']"
}

// Each way for a tagged test to ask for the fixture. MARK is a usefixtures mark.
pub table Request | source: Str {
  parameter       | "def test_f(pump): pass  # @req A-1"
  mark            | "@MARK\ndef test_f(): pass  # @req A-1"
  stored_mark     | "primed = MARK\n@primed\ndef test_f(): pass  # @req A-1"
  file_mark       | "pytestmark = MARK\ndef test_f(): pass  # @req A-1"
  file_marks      | "pytestmark = [slow, MARK]\nclass T:\n def test_f(self): pass  # @req A-1"
  class_mark      | "@MARK\nclass T:\n def test_f(self): pass  # @req A-1"
  class_variable  | "class T:\n pytestmark = MARK\n def test_f(self): pass  # @req A-1"
  base_mark       | "@MARK\nclass B: pass\nclass T(B):\n def test_f(self): pass  # @req A-1"
  outer_mark      | "@MARK\nclass O:\n class T:\n  def test_f(self): pass  # @req A-1"
  base_variable   | "class B: pytestmark = MARK\nclass T(B):\n def test_f(self): pass  # @req A-1"
  outer_variable  | "class O:\n pytestmark = MARK\n class T:  # @req A-1\n  def test_f(self): pass"
  tagged_class    | "class T:  # @req A-1\n @MARK\n def test_f(self): pass"
  inherited_test  | "class B:\n def test_f(self, pump): pass\nclass T(B): pass  # @req A-1"
  lookup          | "def test_f(request): request.getfixturevalue('pump')  # @req A-1"
}

const aliases = "from pytest import fixture as given\n"

fn Request.code(self) -> Text {
  @source.replace("MARK", "pytest.mark.usefixtures('tmp_path', 'pump')")
}

test "changing a fixture that a tagged test asks for by name reopens the review" {
  declaration = each(Declaration.all)
  home = each(Home.all)
  setup = home.source.replace("NAME", declaration.name)
  request = each(Request.all).code()
  source = if home.file == "tests/test_a.py" { "{setup}\n{request}" } else { request }
  kit = aliases + declaration.source
  files: List<(Str, Str)> = [
    (home.file, setup),
    ("tests/test_a.py", source),
    ("lib/kit.py", kit),
    ("lib/__init__.py", "from .kit import *"),
    ("lib/listing.py", if home == :plugins_plugin { "pytest_plugins = ['lib.kit']" } else { "" }),
    ("tests/other/conftest.py", kit),  // This one is out of the test's reach.
  ]
  expect reopened_by_changing_111(files) == ["changed: test helper lib/kit.py::{declaration.name}"]
}

test "a fixture brings its constants, but not its own fixtures" {
  conftest = """
    MAX = 111
    @pytest.fixture
    def line(): return 111
    @pytest.fixture(autouse=True)
    def always(): return 111
    @pytest.fixture(name="pump")
    def make(line): return MAX
    """
  source = each(Request.all).code()
  expect reopened_by_changing_111([("tests/a.py", source), ("conftest.py", conftest)])
    == ["changed: test helper conftest.py::MAX"]
}

test "a shared test has the fixture of the file that inherits it" {
  expect reopened_by_changing_111([
    ("tests/shared.py", "class B:\n def test_f(self, pump): pass  # @req A-1"),
    ("tests/test_a.py", "import shared\n@fixture\ndef pump(): 111\nclass T(shared.B): pass"),
  ]) == ["changed: test helper tests/test_a.py::pump"]
}

// Each way for tests/test_a.py to run the tests in test/shared.py, which are named NAME.
table Sharing | source: Str {
  imported    | "from shared import NAME"
  renamed     | "from shared import NAME as test_other"
  star        | "from shared import *"
  passed_on   | "from suite import *"
  inherited   | "import shared\nclass Own(shared.NAME): pass"
  heirs_heir  | "from heirs import Heir"
}

test "a test has the fixtures of every file that runs it, and of no other" {
  sharing = each(Sharing.all)
  home = each(Home.all)
  (name, shared) = each(
    ("test_f", "def test_f(pump): pass  # @req A-1"),
    ("T", "class T:\n @usefixtures('pump')\n def test_f(self): pass  # @req A-1"),
    ("T", "class T:  # @req A-1\n def test_f(self, pump): pass"),
  )
  if name != "T" and sharing is :inherited | :heirs_heir { return }  // It's no class.
  setup = home.source.replace("NAME", "pump")
  runner = sharing.source.replace("NAME", name)
  source = if home.file == "tests/test_a.py" { "{setup}\n{runner}" } else { runner }
  kit = Declaration.plain.source
  files: List<(Str, Str)> = [
    (home.file, setup),
    ("tests/test_a.py", source),
    ("test/shared.py", shared),
    ("test/suite.py", "from shared import *"),
    ("test/heirs.py", "import shared\nclass Heir(shared.T): pass"),
    ("lib/kit.py", kit),
    ("lib/__init__.py", "from .kit import *"),
    ("lib/listing.py", if home == :plugins_plugin { "pytest_plugins = ['lib.kit']" } else { "" }),
    ("tests/other/test_b.py", "import shared\nfrom lib.listing import *"),
    ("tests/other/conftest.py", kit),
  ]
  expect reopened_by_changing_111(files) == ["changed: test helper lib/kit.py::pump"]
}

test "a test has its fixtures and marks" {
  expect helper_names("test_a", [
    ("tests/unit/a.py", "pytestmark = 1\ndef dose(): pass\ndef test_a(dose, pump, door): pass"),
    ("tests/conftest.py", "def pump(): pass"),
    ("tests/other/conftest.py", "def door(): pass"),
  ]) == "dose pump pytestmark"
}

test "a fixture may be in any class that the test runs in" {
  source = """
    class Base:
        @fixture(name="pump")
        def inherited(self): pass
    class TestA(Base):
        def test_a(self, pump): pass
    class TestSyringe(TestA):
        @fixture
        def pump(self): pass
    class TestOther(Base):
        @fixture(name="pump")
        def other(self): pass
    """
  expect helper_names("TestA.test_a", [("tests/a.py", source)])
    == "Base.<class> Base.inherited TestA.<class> TestSyringe.pump"
}

test "a fixture keeps its declared name when it's imported as another" {
  expect helper_names("test_a", [
    ("tests/a.py", "from kit import make as other\ndef test_a(pump): pass"),
    ("kit.py", "@fixture(name='pump')\ndef make(): pass"),
  ]) == "make other"
}

test "what a plugin has under a fixture's name doesn't count, if it can't be a fixture" {
  plugin = each(
    "def pump(): pass",
    "pump = 5",
    "import pump",
    "from library import *",
    "@command(name='pump')\ndef run(): pass",
    "@fixture(name='door')\ndef pump(): pass",
  )
  expect helper_names("test_a", [
    ("tests/a.py", "pytest_plugins = ['kit']\ndef test_a(pump): pass"),
    ("kit.py", plugin),
    ("pump.py", "@cache\ndef rate(): pass"),
  ]) == ""
}

test "a fixture that's renamed, in a plugin or asked for by a mark is reviewed" with scenarios {
  conftest = """
    import pytest

    pytest_plugins = ["tests.patients"]

    @pytest.fixture(name="pump")
    def make_pump():
        return 140

    @pytest.fixture
    def primed(monkeypatch):
        monkeypatch.setenv("PRIMED", "yes")
    """
  dose_tests = """
    import pytest
    from dose import is_allowed

    # @req SW-1
    def test_named(pump):
        assert is_allowed(pump)

    # @req SW-2
    def test_listed(adult):
        assert is_allowed(adult)

    # @req SW-3
    @pytest.mark.usefixtures("primed")
    def test_marked():
        assert is_allowed(1)
    """
  outdated = """
    ID    Parent  Wording  Code     Tests     Children  Result      Title
    SW-1  -       current  current  outdated  -         incomplete  Named
    SW-2  -       current  current  outdated  -         incomplete  Listed
    SW-3  -       current  current  outdated  -         incomplete  Marked

    Review queue:
      1. SW-1: Named
         changed: test helper conftest.py::make_pump
      2. SW-2: Listed
         changed: test helper tests/patients.py::adult
      3. SW-3: Marked
         changed: test helper conftest.py::primed

    0 of 3 complete, 0 problems.

    """
  with_project(
    [
      ("requirements.md", "## SW-1: Named\n## SW-2: Listed\n## SW-3: Marked\n"),
      ("dose.py", "# @req SW-1, SW-2, SW-3\ndef is_allowed(mg):\n    return mg <= 140\n"),
      ("conftest.py", conftest),
      ("tests/patients.py", "import pytest\n\n@pytest.fixture\ndef adult():\n    return 70\n"),
      ("tests/test_dose.py", dose_tests),
    ],
    () => {
      expect run_command("p approve SW-1 SW-2 SW-3 --by Ann").exit_code == 0
      change("conftest.py", "140", "0")
      change("conftest.py", "yes", "no")
      change("tests/patients.py", "70", "7")
      expect_output("p status", 1, outdated)
    },
  )
}
