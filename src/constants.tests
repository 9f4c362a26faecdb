// Which constants a review covers, and what they bring along.
import server/scenarios { run_command, write_file }
import ./commands/machine { approve_as_complete, change, expect_output, with_project }
import ./samples { helper_names, reopened_by, reopened_by_changing_111, snapshot_of }
import ./snapshots

// Each way for a review to cover some code, which is written as USE.
pub table Route | source: Str {
  tagged        | "def test_f(): USE  # @req A-1"
  function      | "def g(): USE\ndef test_f(): g()  # @req A-1"
  argument      | "def g(n=USE): pass\ndef test_f(): g()  # @req A-1"
  decorator     | "def g(f): USE\n@g\ndef test_f(): pass  # @req A-1"
  method        | "class C:\n def g(self): USE\ndef test_f(c): c.g()  # @req A-1"
  constructor   | "class C:\n def __init__(self): self.n = USE\n def test_f(self): pass  # @req A-1"
  setup         | "class C:\n def setUp(self): USE\n def test_f(self): pass  # @req A-1"
  teardown      | "def teardown_module(): USE\ndef test_f(): pass  # @req A-1"
  header        | "@mark(USE)\nclass C:\n def test_f(self): pass  # @req A-1"
  class         | "class C:\n def g(self): USE\ndef test_f(): C()  # @req A-1"
  base          | "class B:\n def g(self): USE\nclass C(B): pass\ndef test_f(): C()  # @req A-1"
  ingredient    | "def h(): USE\nN = h()\nO = N\ndef test_f(): O  # @req A-1"
  constant      | "N = USE\ndef g(): N\ndef test_f(): g()  # @req A-1"
  condition     | "if USE:\n from library import g\ndef test_f(): g()  # @req A-1"
  fixture       | "@fixture\ndef g(): USE\ndef test_f(g): pass  # @req A-1"
}

pub const limits = """
  MAX = 111
  TWICE = MAX * 2
  def compute(): return 111
  COMPUTED = compute()
  class Limits:
      TOP = 111
      RAISED = 0
      def far(self): return 222
  Limits.RAISED = 111
  class Child(Limits): pass
  def far(): return 222
  """

// Each way to name a constant, and the definition that holds its value.
table Spelling | setup: Str                               | use: Str        | holder: Str {
  own          | "MAX = 111"                              | "MAX"           | "a.py::MAX"
  own_item     | "MAX = [0]\nMAX[0] = 111"                | "MAX[0]"        | "a.py::MAX"
  own_part     | "MAX = \{}\nMAX.setdefault(0, []).append(111)" | "MAX[0]"  | "a.py::MAX"
  own_passed   | "MAX = []\nfill(MAX, 111)"               | "MAX[0]"        | "a.py::MAX"
  imported     | "from limits import MAX as M"            | "M"             | "limits.py::MAX"
  star         | "from limits import *"                   | "MAX"           | "limits.py::MAX"
  module       | "import limits"                          | "limits.MAX"    | "limits.py::MAX"
  added        | "import limits\nlimits.NEW = 111"        | "limits.NEW"    | "a.py::limits"
  passed_on    | "from api import MAX"                    | "MAX"           | "limits.py::MAX"
  derived      | "from limits import TWICE"               | "TWICE"         | "limits.py::MAX"
  computed     | "from limits import COMPUTED"            | "COMPUTED"      | "limits.py::compute"
  of_class     | "from limits import Limits"              | "Limits.TOP"    | "limits.py::Limits"
  inherited    | "from limits import Child"               | "Child.TOP"     | "limits.py::Limits"
  of_value     | ""                                       | "make().TOP"    | "limits.py::Limits"
  in_class     | "class K:\n from limits import MAX"      | "K.MAX"         | "limits.py::MAX"
  matched      | "match \{0: 111}:\n case \{**MAX}: pass" | "MAX[0]"        | "a.py::MAX"
  reassigned   | "from limits import Limits"              | "Limits.RAISED" | "limits.py::Limits"
}

test "changing a constant that any covered code names reopens the review" {
  route = each(Route.all)
  spelling = each(Spelling.all)
  file = if route is :fixture | :teardown { "tests/a.py" } else { each("a.py", "tests/a.py") }
  source = "{spelling.setup}\n{route.source.replace("USE", spelling.use)}"
  found = reopened_by_changing_111([
    (file, source),
    ("limits.py", limits),
    ("api.py", "from limits import *"),
  ])

  // Every other constant changed too, and isn't covered. Nor is a function behind a helper's.
  if spelling == :computed and route is not :tagged | :condition {
    expect found == []
  } else {
    expect found.size == 1 and found[0].contains(spelling.holder)
  }
}

test "a function, a class or a library that only a helper names isn't covered, nor is its import" {
  route = each(Route.all[1..])
  setup = each(
    "from limits import far as it",
    "from limits import Limits as it",
    "from api import *",
    "import logging as it\nit.basicConfig()",
    "try:\n def it(): pass\nexcept ImportError: it = None",
  )
  source = "{setup}\n{route.source}"
  api = "from limits import far as it"
  found = reopened_by([("tests/a.py", source), ("limits.py", limits), ("api.py", api)], "USE", "it")
  expect found.size == 1 and found[0].starts_with("changed: test helper tests/a.py::")
}

test "changing a call that fills a constant reopens the review" {
  source = "LIMITS = \{}\nregister(LIMITS, 'morphine', 111)\ndef f(): LIMITS  # @req A-1"
  expect reopened_by_changing_111([("a.py", source)]) == ["changed: code helper a.py::LIMITS"]
}

// Each way for the constant CAP to be made from a function or a class.
table Ingredient | source: Str {
  function       | "def h(): 111\nCAP = h()"
  imported       | "from limits import compute\nCAP = compute()"
  chained        | "def h(): 111\nN = h()\nCAP = N"
  inside         | "N = 111\ndef h(): N\nCAP = h()"
  filler         | "def h(it): 111\nCAP = []\nh(CAP)"
  class          | "class C:\n def h(s): 111\nCAP = C()"
  mixin          | "class A:\n def h(s): 111\nclass C(A, B): pass\nCAP = C()"
  guessed        | "class C:\n def h(s): 111\nCAP = make().h()"
  numbered       | "class L(Enum):\n LOW = auto()\n def h(s): 111\nCAP = L.LOW"
  override       | "from settings import MAX as CAP"
}

test "a constant brings functions and classes only if it's reached without a helper function" {
  (reader, is_direct) = each(
    ("def f(): CAP", true),
    ("TOP = CAP\ndef f(): TOP", true),
    ("if CAP: import library\ndef f(): library", true),
    ("def g(): CAP\ndef f(): g(), CAP", true),
    ("class K: TOP = CAP", true),
    ("def g(): CAP\ndef f(): g()", false),
    ("def g(): CAP\nTOP = g()\ndef f(): TOP", false),
    ("class K: TOP = CAP\ndef f(): K()", false),
  )
  source = "{each(Ingredient.all).source}\n{reader}  # @req A-1"
  files: List<(Str, Str)> = [
    ("a.py", source),
    ("limits.py", "def compute(): 111"),
    ("settings.py", "MAX = 1"),
    ("ward.py", "import settings\ndef h(): 111\nsettings.MAX = h()"),
  ]
  expect reopened_by_changing_111(files).size == if is_direct { 1 } else { 0 }
}

// Swapping FIRST and SECOND changes the value that the tagged function gets from its helper.
table Swap | source: Str                                        | first: Str                   | second: Str                   | value: Str {
  override | "PER_KG = 2\nFIRST\nSECOND"                        | "MAX = PER_KG * 70"          | "PER_KG = 1"                  | "MAX"
  star     | "FIRST\nSECOND"                                    | "from limits import *"       | "MAX = 5"                     | "MAX"
  sorted   | "FIRST\nSECOND"                                    | "from limits import *"       | "from child import MAX"       | "MAX"
  numbered | "class Level(IntEnum):\n FIRST\n SECOND"           | "LOW = auto()"               | "HIGH = auto()"               | "Level.HIGH"
  methods  | "class L(Enum):\n FIRST\n SECOND\n def m(s): pass" | "LOW = auto()"               | "HIGH = auto()"               | "L.HIGH"
  listed   | "class L(Enum):\n FIRST\n SECOND\nALL = list(L)"   | "LOW = auto()"               | "HIGH = auto()"               | "ALL"
  imports  | "FIRST\nSECOND\nMAX = r(1.5)"                      | "from math import ceil as r" | "from math import floor as r" | "MAX"
  replaced | "FIRST\nSECOND\nMAX = far()"                       | "from limits import *"       | "from library import far"     | "MAX"
  instance | "class A: N = 1\nclass B: N = 2\nclass C(FIRST, SECOND): pass\nc = C()" | "A"     | "B"                           | "c.N"
  bases    | "class A: N = 1\nclass B: N = 2\nclass C(FIRST, SECOND): pass" | "A"              | "B"                           | "C.N"
}

fn Swap.snapshot(self, first: Str, second: Str) -> snapshots.Snapshot {
  setup = @source.replace("FIRST", first).replace("SECOND", second)
  source = "{setup}\ndef g(): return {@value}\ndef f(): return g()  # @req A-1"
  snapshot_of([("a.py", source), ("limits.py", limits), ("child.py", "MAX = 1")])
}

test "changing a constant by reordering code reopens the review" {
  swap = each(Swap.all)
  expect swap.snapshot(swap.first, swap.second) != swap.snapshot(swap.second, swap.first)
}

test "a helper's `auto()` member has its enum's variables in order, and none of its methods" {
  (method, holder) = each(("", "a.py::L"), (" def h(s): pass\n", "a.py::L.<members>"))
  enum = "class L(Enum):\n    LOW = auto()\n    HIGH = auto()"
  source = "{enum}\n   {method}\ndef g(): L.HIGH\ndef f(): g()  # @req A-1"
  expect snapshot_of([("a.py", source)]).code.helpers[holder].value == enum
}

test "a helper's constant comes with just the imports that lead to it" {
  expect helper_names("f", [
    ("a.py", "from b import TOP, Limits, far, pi\ndef g(): far(pi, TOP, Limits.LOW)\ndef f(): g()"),
    ("b.py", "from math import *\nfrom c import Limits, MAX as TOP\ndef far(): pass"),
    ("c.py", "MAX = 5\nclass Limits: LOW = 1"),
  ]) == "Limits Limits Limits.LOW MAX TOP TOP g"
}

test "a helper may import a constant for itself, or hide one" {
  source = "n = m = 1\ndef g(n):\n from b import MAX\n m = MAX + n\ndef f(): g()"
  expect helper_names("f", [("tests/a.py", source), ("b.py", "MAX = 5")]) == "MAX g"
}

test "a class inside a helper class has the constants that it inherits" {
  source = """
    class Base: MAX = 5
    class Pump:
        class Motor(Base):
            def top(self): return self.MAX
    def f(): Pump()
    """
  expect helper_names("f", [("a.py", source)]) == "Base.MAX Pump"
}

test "a limit that a helper or a constructor names is reviewed" with scenarios {
  pump = """
    from limits import MAX_RATE, MG_PER_KG

    def rounded(mg):
        return round(mg, 1)

    def max_dose(kg):
        return rounded(MG_PER_KG * kg)

    # @req SW-1
    def is_allowed(mg, kg):
        return mg <= max_dose(kg)

    class Pump:
        def __init__(self):
            self.top = MAX_RATE

        # @req SW-2
        def accepts(self, rate):
            return rate <= self.top
    """
  pump_tests = """
    from pump import Pump, is_allowed

    # @req SW-1
    def test_dose():
        assert is_allowed(140, 70)

    # @req SW-2
    def test_rate():
        assert Pump().accepts(500)
    """
  outdated = """
    ID    Parent  Wording  Code      Tests     Children  Result      Title
    SW-1  -       current  outdated  current   -         incomplete  Dose limit
    SW-2  -       current  outdated  outdated  -         incomplete  Rate limit

    Review queue:
      1. SW-1: Dose limit
         changed: code helper limits.py::MG_PER_KG
      2. SW-2: Rate limit
         changed: code helper limits.py::MAX_RATE
         changed: test helper limits.py::MAX_RATE

    0 of 2 complete, 0 problems.

    """
  complete = """
    ID    Parent  Wording  Code     Tests    Children  Result    Title
    SW-1  -       current  current  current  -         complete  Dose limit
    SW-2  -       current  current  current  -         complete  Rate limit

    2 of 2 complete, 0 problems.

    """
  with_project(
    [
      ("requirements.md", "## SW-1: Dose limit\n## SW-2: Rate limit\n"),
      ("limits.py", "MG_PER_KG = 2\nMAX_RATE = 500\n"),
      ("pump.py", pump),
      ("tests/test_pump.py", pump_tests),
    ],
    () => {
      expect run_command("p approve SW-1 SW-2 --by Ann").exit_code == 0
      write_file("p/limits.py", "MG_PER_KG = 20\nMAX_RATE = 5000\n")
      expect_output("p status", 1, outdated)

      // Only a helper calls `rounded`.
      write_file("p/limits.py", "MG_PER_KG = 2\nMAX_RATE = 500\n")
      change("pump.py", "round(mg, 1)", "round(mg, 2)")
      expect_output("p status", 0, complete)
    },
  )
}

test "a constant that only a helper names brings constants, but no function" with scenarios {
  pump = """
    def scaled(amount):
        return amount * 70

    BASE = 2
    CAP = scaled(BASE)
    WARNING = CAP - 10
    BASE_RATE = 5
    TOP = scaled(BASE_RATE)

    def max_dose():
        return CAP

    def max_rate():
        return TOP

    # @req SW-1
    def allows_dose(mg):
        return mg <= max_dose()

    # @req SW-2
    def warns(mg):
        return mg > WARNING

    # @req SW-3
    def allows_rate(rate):
        return rate <= max_rate()
    """
  outdated = """
    ID    Parent  Wording  Code      Tests    Children  Result      Title
    SW-1  -       current  current   current  -         complete    Dose limit
    SW-2  -       current  outdated  current  -         incomplete  Dose warning
    SW-3  -       current  outdated  current  -         incomplete  Rate limit

    Review queue:
      1. SW-2: Dose warning
         changed: code helper pump.py::scaled
      2. SW-3: Rate limit
         changed: code helper pump.py::BASE_RATE

    1 of 3 complete, 0 problems.

    """
  with_project(
    [
      ("requirements.md", "## SW-1: Dose limit\n## SW-2: Dose warning\n## SW-3: Rate limit\n"),
      ("pump.py", pump),
      ("tests/test_pump.py", "# @req SW-1, SW-2, SW-3\ndef test_pump():\n    pass\n"),
    ],
    () => {
      approve_as_complete(["SW-1", "SW-2", "SW-3"])
      change("pump.py", "70", "80")
      change("pump.py", "BASE_RATE = 5", "BASE_RATE = 50")
      expect_output("p status", 1, outdated)
    },
  )
}
