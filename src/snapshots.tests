import random
import ./samples { reopened_by, reopened_by_changing_111, snapshot_of }

const code = "MAX = 5\n# @req A-1\ndef f(): return MAX"

const tests = """
  from a import f
  # @req A-1
  def fixture(): pass
  # @req A-1
  class TestF:
      def test_f(self): self.check(f())
      def check(self, n): assert n
  """

fn snapshot(source: Str, document: Str = "## A-1: a") -> Snapshot {
  snapshot_of([("a.py", source), ("test_a.py", tests)], document)
}

test "a snapshot has the tagged definitions and their helpers" {
  expect snapshot(code).parts().keys() == [
    "wording",
    "code a.py::f",
    "code helper a.py::MAX",
    "test test_a.py::TestF",
    "test helper a.py::MAX",
    "test helper a.py::f",
    "test helper test_a.py::f",
    "test helper test_a.py::fixture",
  ]
}

test "moving definitions within a file, or adding others, changes nothing" {
  expect snapshot("def g(): pass\ndef f():  # @req A-1\n return MAX\nMAX = 5") == snapshot(code)
}

test "each difference is named" {
  now = snapshot(code.replace("return MAX", "return 5"), "## A-1: a\n## B-1: b\nParent: A-1")
  before = "def f():\n    return MAX"
  after = "def f():\n    return 5"
  expect changes(snapshot(code), now) == [
    Change { kind: :added, label: "children", after: "B-1" },
    Change { kind: :changed, label: "code a.py::f", before, after },
    Change { kind: :changed, label: "test helper a.py::f", before, after },
    Change { kind: :removed, label: "code helper a.py::MAX", before: "MAX = 5" },
    Change { kind: :removed, label: "test helper a.py::MAX", before: "MAX = 5" },
  ]
}

// Each way for a review to cover some code, which is written as USE.
table Route   | source: Str {
  tagged      | "def test_f(): USE  # @req A-1"
  function    | "def g(): USE\ndef test_f(): g()  # @req A-1"
  argument    | "def g(n=USE): pass\ndef test_f(): g()  # @req A-1"
  decorator   | "def g(f): USE\n@g\ndef test_f(): pass  # @req A-1"
  method      | "class C:\n def g(self): USE\ndef test_f(c): c.g()  # @req A-1"
  constructor | "class C:\n def __init__(self): self.n = USE\n def test_f(self): pass  # @req A-1"
  setup       | "class C:\n def setUp(self): USE\n def test_f(self): pass  # @req A-1"
  teardown    | "def teardown_module(): USE\ndef test_f(): pass  # @req A-1"
  header      | "@mark(USE)\nclass C:\n def test_f(self): pass  # @req A-1"
  class       | "class C:\n def g(self): USE\ndef test_f(): C()  # @req A-1"
  base        | "class B:\n def g(self): USE\nclass C(B): pass\ndef test_f(): C()  # @req A-1"
  ingredient  | "def h(): USE\nN = h()\nO = N\ndef test_f(): O  # @req A-1"
  constant    | "N = USE\ndef g(): N\ndef test_f(): g()  # @req A-1"
  condition   | "if USE:\n from library import g\ndef test_f(): g()  # @req A-1"
  fixture     | "@fixture\ndef g(): USE\ndef test_f(g): pass  # @req A-1"
}

const limits = """
  MAX = 111
  TWICE = MAX * 2
  def compute(): return 111
  COMPUTED = compute()
  class Limits:
      TOP = 111
      RAISED = 0
      def far(self): return 222
  Limits.RAISED = 111
  class Child(Limits): pass
  def far(): return 222
  """

// Each way to name a constant, and the definition that holds its value.
table Spelling | setup: Str                               | use: Str        | holder: Str {
  own          | "MAX = 111"                              | "MAX"           | "a.py::MAX"
  own_item     | "MAX = [0]\nMAX[0] = 111"                | "MAX[0]"        | "a.py::MAX"
  own_part     | "MAX = \{}\nMAX.setdefault(0, []).append(111)" | "MAX[0]"  | "a.py::MAX"
  own_passed   | "MAX = []\nfill(MAX, 111)"               | "MAX[0]"        | "a.py::MAX"
  imported     | "from limits import MAX as M"            | "M"             | "limits.py::MAX"
  star         | "from limits import *"                   | "MAX"           | "limits.py::MAX"
  module       | "import limits"                          | "limits.MAX"    | "limits.py::MAX"
  added        | "import limits\nlimits.NEW = 111"        | "limits.NEW"    | "a.py::limits"
  passed_on    | "from api import MAX"                    | "MAX"           | "limits.py::MAX"
  derived      | "from limits import TWICE"               | "TWICE"         | "limits.py::MAX"
  computed     | "from limits import COMPUTED"            | "COMPUTED"      | "limits.py::compute"
  of_class     | "from limits import Limits"              | "Limits.TOP"    | "limits.py::Limits"
  inherited    | "from limits import Child"               | "Child.TOP"     | "limits.py::Limits"
  of_value     | ""                                       | "make().TOP"    | "limits.py::Limits"
  in_class     | "class K:\n from limits import MAX"      | "K.MAX"         | "limits.py::MAX"
  matched      | "match \{0: 111}:\n case \{**MAX}: pass" | "MAX[0]"        | "a.py::MAX"
  reassigned   | "from limits import Limits"              | "Limits.RAISED" | "limits.py::Limits"
}

test "changing a constant that any covered code names reopens the review" {
  route = each(Route.all)
  spelling = each(Spelling.all)
  file = if route is :fixture | :teardown { "tests/a.py" } else { each("a.py", "tests/a.py") }
  source = "{spelling.setup}\n{route.source.replace("USE", spelling.use)}"
  found = reopened_by_changing_111([
    (file, source),
    ("limits.py", limits),
    ("api.py", "from limits import *"),
  ])

  // Every other constant changed too, and isn't covered. Nor is a function behind a helper's.
  if spelling == :computed and route is not :tagged | :condition {
    expect found == []
  } else {
    expect found.size == 1 and found[0].contains(spelling.holder)
  }
}

test "a function, a class or a library that only a helper names isn't covered, nor is its import" {
  route = each(Route.all[1..])
  setup = each(
    "from limits import far as it",
    "from limits import Limits as it",
    "from api import *",
    "import logging as it\nit.basicConfig()",
    "try:\n def it(): pass\nexcept ImportError: it = None",
  )
  source = "{setup}\n{route.source}"
  api = "from limits import far as it"
  found = reopened_by([("tests/a.py", source), ("limits.py", limits), ("api.py", api)], "USE", "it")
  expect found.size == 1 and found[0].starts_with("changed: test helper tests/a.py::")
}

test "a helper class's copy is enough for the settings in a class inside it" {
  source = "class Pump:\n class Meta: table = 'pumps'\ndef f(): Pump()  # @req A-1"
  expect snapshot_of([("a.py", source)]).code.helpers.keys() == ["a.py::Pump"]
}

// Each place for imports under an `if`. The tagged function names Dose, units and beside.
table Branch | source: Str {
  first      | "if A: IMPORTS"
  second     | "if A: pass\nelif B: IMPORTS"
  last       | "if A: from old import Dose\nelse: IMPORTS"
  nested     | "if A:\n if B: IMPORTS"
  fallback   | "if A: IMPORTS\nelse: Dose = float"
  variable   | "if A: IMPORTS; beside = 1"
  function   | "if A:\n IMPORTS\n def beside(): pass"
  class      | "if A:\n IMPORTS\n class beside: N = 1  # @req A-1"
  beside_try | "if A:\n IMPORTS\n try: import beside\n except ImportError: pass"
}

// Imports that may be added anywhere, without changing what Dose or units means.
table Neighbor | line: Str {
  module       | "import os"
  submodules   | "import units.time, os, units.mass"
  same_module  | "from units import Rate"
  other_module | "from alarms import Alarm"
  joined       | "from units import Rate, Dose"
  sorted       | "from units import Dose, Rate"
}

type Neighbors = List<Neighbor> where it.size <= 4

const own_imports = "from units import Dose; import units.mass"

fn Branch.code(self) -> Text {
  @source.replace("IMPORTS", own_imports) + "\ndef f(): Dose, units, beside  # @req A-1"
}

test "rearranging the imports under an `if` reopens nothing" (before: Neighbors, after: Neighbors) {
  lines = before.map(each => each.line)
    + ["import units.mass; from units import Dose"]
    + after.map(each => each.line)
  for branch in Branch.all {
    expect reopened_by([("a.py", branch.code())], own_imports, lines.join("; ")) == []
  }
}

// Each other place for imports that aren't under a `try`.
table Block   | source: Str {
  module      | "IMPORTS\ndef f(): Dose, units  # @req A-1"
  function    | "def f():  # @req A-1\n IMPORTS\n return Dose"
  helper      | "def g():\n if A: IMPORTS\ndef f(): g()  # @req A-1"
  class       | "class C:  # @req A-1\n IMPORTS"
  method      | "class C:\n def f(self):  # @req A-1\n  with A: IMPORTS"
  defined_try | "try:\n def f(): IMPORTS  # @req A-1\nfinally: pass"
}

test "imports may be sorted, split, joined or repeated in any block" (
  neighbors: Neighbors,
  seed: u64,
) {
  joined = ([own_imports[..]] + neighbors.map(each => each.line)).join("; ")
  var singles = List<Text>()
  for statement in joined.split_text("; ") {
    (start, some(names)) = statement.cut_text("import ") else panic("expected an import")
    for name in names.split_text(", ") { singles.push_unique("{start}import {name}") }
  }

  var rng = random.new(seed)
  rng.shuffle(edit singles)
  for block in Block.all {
    source = block.source.replace("IMPORTS", joined)
    expect reopened_by([("a.py", source)], joined, singles.join("; ")) == []
  }
}

test "changing the source or the condition of an import under an `if` reopens the review" {
  source = each(Branch.all).code()
  (before, after) = each(
    ("from units", "from other"),
    ("units import Dose", "units import Rate as Dose"),
    ("if A", "if not A"),
  )
  expect reopened_by([("a.py", source)], before, after).has("changed: code helper a.py::Dose")
}

// Each way for a tagged function to reach MEMBER through the bases of a class.
table Inheritance | source: Str {
  mixin           | "class A:\n MEMBER\nclass M:\n def f(self): super().it  # @req A-1\nclass P(M, A): pass"
  inner_base      | "class O:\n class A:\n  MEMBER\nclass B(O.A):\n def f(self): self.it  # @req A-1"
  inherited_base  | "class O:\n class A:\n  MEMBER\nclass P(O): pass\nclass B(P.A):\n def f(self): self.it  # @req A-1"
  sibling_base    | "class O:\n class A:\n  MEMBER\n class B(A):\n  def f(self): self.it  # @req A-1"
  inner_class     | "class A:\n MEMBER\nclass O:\n class B(A): pass\ndef f(): O.B()  # @req A-1"
  metaclass       | "class A(type):\n MEMBER\nclass B(metaclass=A): pass\ndef f(): B.it  # @req A-1"
}

fn each_member() -> Str { each("it = 111", "def it(self): return 111") }

test "changing a member that's inherited in any way reopens the review" {
  source = each(Inheritance.all).source.replace("MEMBER", each_member())
  unrelated = "class Other:\n it = 111"
  found = reopened_by_changing_111([("a.py", source), ("b.py", unrelated)])
  expect found.size == 1 and found[0].starts_with("changed: code helper a.py::")
}

test "a base that a function makes may have any class's members" {
  base = each("make()", "Made", "Heir", "Kit.make()")
  use = each("self.it", "super().it", "B.it")
  source = """
    class A:
        {each_member()}
    def make(): return A
    class Kit: make = make
    Made = make()
    class Heir(Made): pass
    class B({base}):
        def f(self): {use}  # @req A-1
    """
  expect reopened_by_changing_111([("a.py", source)]) == ["changed: code helper a.py::A.it"]
}

test "a class's own member hides its made base's, except from super()" {
  (use, count) = each(("self.it", 0), ("super().it", 1))
  source = """
    class A:
        {each_member()}
    def make(): return A
    class B(make()):
        def it(self): {use}  # @req A-1
    """
  expect reopened_by_changing_111([("a.py", source)]).size == count
}

test "a base that's only named beside a function isn't in doubt" {
  source = """
    class A:
        {each_member()}
    class Plain: pass
    def log(): pass
    try: Base = Plain; log()
    except NameError: pass
    class B(Base):
        def f(self): self.it  # @req A-1
    """
  expect reopened_by_changing_111([("a.py", source)]) == []
}

// Each way to reach b.py's `it` from a scope that's neither a module's nor a plain function's.
table Scope       | source: Str {
  class_import    | "class C:\n from b import it\n def f(self): self.it  # @req A-1"
  class_module    | "class C:\n import b\n def f(self): self.b.it  # @req A-1"
  tagged_class    | "class C:  # @req A-1\n from b import it"
  global_import   | "def f():  # @req A-1\n global b\n import b\n b.it"
  nonlocal_import | "def f():  # @req A-1\n import b\n def g():\n  nonlocal b\n  b = b.it"
}

test "changing what's imported in any scope reopens the review" {
  other = each("it = 111", "def it(): return 111")
  expect reopened_by_changing_111([("a.py", each(Scope.all).source), ("b.py", other)])
    == ["changed: code helper b.py::it"]
}

test "a class inside a method isn't taken for that method's class" {
  source = """
    class A:
        {each_member()}
    class C:
        def f(self, base):  # @req A-1
            class Local(base):
                def g(self): self.it
    """
  expect reopened_by_changing_111([("a.py", source)]) == ["changed: code helper a.py::A.it"]
}

// Each way for code outside a class to decide what one of its members is.
table Outside | source: Str {
  wrapped     | "class C:\n def f(self): pass  # @req A-1\nC.f = wrap(C.f, 111)"
  replaced    | "class C:\n def g(self): pass\n def f(self): self.g()  # @req A-1\nC.g = make(111)"
  inner_set   | "class O:\n class C: N = 0\nO.C.N = 111\ndef f(o): o.C.N  # @req A-1"
  method      | "if V > 111:\n class C:\n  def f(self): pass  # @req A-1"
  helper      | "if V > 111: pass\nelse:\n class C:\n  def g(self): pass\ndef f(c): c.g()  # @req A-1"
  constant    | "V = 111\nif V:\n class O:\n  class C: N = 5\ndef g(): O.C.N\ndef f(): g()  # @req A-1"
}

test "changing what rebinds a member, or the condition above its class, reopens the review" {
  found = reopened_by_changing_111([("a.py", each(Outside.all).source)])
  expect not found.is_empty() and found.all(reason => reason.starts_with("changed: code "))
}

// Swapping FIRST and SECOND changes the value that the tagged function gets from its helper.
table Swap | source: Str                                        | first: Str                   | second: Str                   | value: Str {
  override | "PER_KG = 2\nFIRST\nSECOND"                        | "MAX = PER_KG * 70"          | "PER_KG = 1"                  | "MAX"
  star     | "FIRST\nSECOND"                                    | "from limits import *"       | "MAX = 5"                     | "MAX"
  sorted   | "FIRST\nSECOND"                                    | "from limits import *"       | "from child import MAX"       | "MAX"
  numbered | "class Level(IntEnum):\n FIRST\n SECOND"           | "LOW = auto()"               | "HIGH = auto()"               | "Level.HIGH"
  methods  | "class L(Enum):\n FIRST\n SECOND\n def m(s): pass" | "LOW = auto()"               | "HIGH = auto()"               | "L.HIGH"
  listed   | "class L(Enum):\n FIRST\n SECOND\nALL = list(L)"   | "LOW = auto()"               | "HIGH = auto()"               | "ALL"
  imports  | "FIRST\nSECOND\nMAX = r(1.5)"                      | "from math import ceil as r" | "from math import floor as r" | "MAX"
  replaced | "FIRST\nSECOND\nMAX = far()"                       | "from limits import *"       | "from library import far"     | "MAX"
  instance | "class A: N = 1\nclass B: N = 2\nclass C(FIRST, SECOND): pass\nc = C()" | "A"     | "B"                           | "c.N"
  bases    | "class A: N = 1\nclass B: N = 2\nclass C(FIRST, SECOND): pass" | "A"              | "B"                           | "C.N"
}

fn Swap.snapshot(self, first: Str, second: Str) -> Snapshot {
  setup = @source.replace("FIRST", first).replace("SECOND", second)
  source = "{setup}\ndef g(): return {@value}\ndef f(): return g()  # @req A-1"
  snapshot_of([("a.py", source), ("limits.py", limits), ("child.py", "MAX = 1")])
}

test "changing a constant by reordering code reopens the review" {
  swap = each(Swap.all)
  expect swap.snapshot(swap.first, swap.second) != swap.snapshot(swap.second, swap.first)
}

test "moving code reopens nothing, unless it crosses a change to what it reads" {
  moved = each(
    "def g(n: PER_KG) -> PER_KG: return PER_KG",
    "g = lambda: PER_KG",
    "g: PER_KG = 1",
    "class g: PER_KG = 3",
    "class g:\n def h(self): PER_KG",
  )
  start = "PER_KG = 2\ndef f(): g  # @req A-1\n"
  expect snapshot_of([("a.py", "{start}{moved}\nPER_KG = 1")])
    == snapshot_of([("a.py", "{start}PER_KG = 1\n{moved}")])
}

test "sorting an import past an `import *` reopens nothing, if both give the same or only one does" {
  star = "from {each("math", "api", "other")} import *\n"
  named = "from limits import MAX\n"
  source = "{star}{named}def f(): MAX  # @req A-1"
  files: List<(Str, Str)> = [
    ("a.py", source),
    ("limits.py", limits),
    ("api.py", named),
    ("other.py", "MIN = 1"),
  ]
  expect reopened_by(files, star + named, named + star) == []
}

// Each further statement that has a say in what the tagged function does.
table Further | source: Str {
  registered  | "@singledispatch\ndef f(x): pass  # @req A-1\n@f.register\ndef _(x: int): return 111"
  wrapped     | "class C:\n def f(self): pass  # @req A-1\nC = wrap(C, 111)"
  instance    | "class c:\n def __init__(s): s.n = 111\nc = c()\ndef g(): c.n\ndef f(): g()  # @req A-1"
  default     | "def h(n=(MAX := 111)): pass\ndef f(): MAX  # @req A-1"
  class_body  | "RATES = \{}\nclass C:\n RATES['c'] = 111\ndef f(): RATES  # @req A-1"
}

test "changing a further statement that defines a covered name reopens the review" {
  expect not reopened_by_changing_111([("a.py", each(Further.all).source)]).is_empty()
}

test "a type that's named in quotes is reviewed" {
  source = "if TYPE_CHECKING: from units import Dose\ndef f(dose: 'Dose'): pass  # @req A-1"
  expect reopened_by_changing_111([
    ("a.py", source),
    ("units.py", "Dose = Annotated[int, Le(111)]"),
  ]) == ["changed: code helper units.py::Dose"]
}

test "sorting the imports inside a tagged function reopens nothing" {
  source = "def f():  # @req A-1\n from units import Rate, Dose\n return Dose, Rate"
  expect reopened_by([("a.py", source)], "Rate, Dose", "Dose, Rate") == []
}

test "tidying away a name that a constant was made from leaves the constant's copy alone" {
  source = "import math\nMAX = math.pi\ndef f(): MAX  # @req A-1\ndel math"
  expect snapshot_of([("a.py", source)]).code.helpers["a.py::MAX"].value == "MAX = math.pi"
}

test "changing a call that fills a constant reopens the review" {
  source = "LIMITS = \{}\nregister(LIMITS, 'morphine', 111)\ndef f(): LIMITS  # @req A-1"
  expect reopened_by_changing_111([("a.py", source)]) == ["changed: code helper a.py::LIMITS"]
}

const settings = """
  MAX = 1
  OTHER = 1
  class Limits:
      TOP = 1
      class Inner: LOW = 1
  class Child(Limits): pass
  def compute(): pass
  """

// Each kind of constant that pump/settings.py has, or that startup.py gives it.
table Setting  | name: Str | rest: Str {
  of_module    | "MAX"     | ""
  of_class     | "Limits"  | ".TOP"
  of_inner     | "Limits"  | ".Inner.LOW"
  inherited    | "Child"   | ".TOP"
  added        | "NEW"     | ""
  added_member | "Limits"  | ".NEW"
}

// Each way for ward.py to reach NAME in pump/settings.py, and the name that it has for that.
table Access | setup: Str                                      | use: Str             | holder: Str {
  module     | "from pump import settings"                     | "settings.NAME"      | "settings"
  package    | "import pump.settings"                          | "pump.settings.NAME" | "pump"
  renamed    | "import pump.settings as s"                     | "s.NAME"             | "s"
  tried      | "try: import settings\nexcept: settings = None" | "settings.NAME"      | "settings"
  passed_on  | "import api"                                    | "api.settings.NAME"  | "api"
  name       | "from pump.settings import NAME as it"          | "it"                 | "it"
  star       | "from pump.settings import *"                   | "NAME"               | "NAME"
}

// Each way to assign to IT, or to a part of it.
table Assignment | source: Str               | is_to_part: Bool {
  plain          | "IT = 111"                | false
  augmented      | "IT += 111"               | false
  annotated      | "IT: int = 111"           | false
  unpacked       | "(IT,) = [111]"           | false
  looped         | "for IT in [111]: pass"   | false
  conditional    | "if WARD == 111: IT = 0"  | false
  item           | "IT['a'][0] = 111"        | true
  attribute      | "IT.part.rate = 111"      | true
  deleted        | "del IT[111]"             | true
  extended       | "IT += [111]"             | true
  in_class       | "class Ward: IT[0] = 111" | true
}

fn reopened_by_ward(reader: Str, ward: Str, file: Str = "ward.py") -> List<Text> {
  needs_runner = reader.contains("@fixture") or reader.contains("teardown")
  files: List<(Str, Str)> = [
    (if needs_runner { "tests/a.py" } else { "a.py" }, reader),
    ("pump/settings.py", settings),
    ("api.py", "from pump import settings"),
    ("startup.py", "import settings\nsettings.NEW = settings.Limits.NEW = 1"),
    ("other.py", "MAX = 1"),
    (file, ward),
  ]
  reopened_by_changing_111(files)
}

test "any assignment to a covered constant reopens the review, unless it's in another test file" (
  route: Route,
  setting: Setting,
  access: Access,
  assignment: Assignment,
) {
  use = "settings.{setting.name}{setting.rest}"
  reader = "from pump import settings\n{route.source.replace("USE", use)}"
  target = access.use + setting.rest
  ward = "{access.setup}\n{assignment.source.replace("IT", target)}".replace("NAME", setting.name)
  found = reopened_by_ward(reader, ward)

  // Otherwise ward.py only rebinds a name of its own.
  if target.has('.') or assignment.is_to_part {
    holder = access.holder.replace("NAME", setting.name)
    expect found.size == 1 and found[0].starts_with("changed: ")
    expect found[0].contains(" helper ward.py::") and found[0].ends_with(holder)
  } else {
    expect found == []
  }

  expect reopened_by_ward(reader, ward, "tests/ward.py") == []
}

test "nothing else that another file does reopens the review" {
  ward = each(
    "import settings\nsettings.OTHER = 111",
    "import settings\nsettings.NEW = 111",
    "import settings\nsettings.compute = 111",
    "import settings\nsettings.compute().MAX = 111",
    "import settings\nsettings.MAX.append(111)",
    "import settings\ndef reset(): settings.MAX = 111",
    "import other\nother.MAX = 111",
    "import library\nlibrary.MAX = 111",
    "from settings import MAX\nfill(MAX, 111)",
    "from settings import MAX\nMAX = []\nMAX[0] = 111",
    "from settings import *\nfrom other import MAX\nMAX[0] = 111",
  )
  reader = "import library, settings\ndef f(): settings.MAX, settings.compute, library.MAX"
  expect reopened_by_ward("{reader}  # @req A-1", ward) == []
}

test "another file's assignment brings what its value is made from" {
  (ward, holder) = each(
    ("N = 111\nsettings.MAX = N", "N"),
    ("def h(): 111\nsettings.MAX = h()", "h"),
    ("class Ward:\n N = 111\n settings.MAX = N", "Ward"),
  )
  reader = "from settings import MAX\ndef f(): MAX  # @req A-1"
  expect reopened_by_ward(reader, "import settings\n{ward}")
    == ["changed: code helper ward.py::{holder}"]
}

test "a class that counts whole has the assignments to all that's in it" {
  ward = "from settings import Limits\nLimits.{each("TOP", "NEW", "Inner.LOW")} = 111"
  expect reopened_by_ward("import settings\ndef f(): settings.Child()  # @req A-1", ward)
    == ["changed: code helper ward.py::Limits"]
}

// Each way for the constant CAP to be made from a function or a class.
table Ingredient | source: Str {
  function       | "def h(): 111\nCAP = h()"
  imported       | "from limits import compute\nCAP = compute()"
  chained        | "def h(): 111\nN = h()\nCAP = N"
  inside         | "N = 111\ndef h(): N\nCAP = h()"
  filler         | "def h(it): 111\nCAP = []\nh(CAP)"
  class          | "class C:\n def h(s): 111\nCAP = C()"
  mixin          | "class A:\n def h(s): 111\nclass C(A, B): pass\nCAP = C()"
  guessed        | "class C:\n def h(s): 111\nCAP = make().h()"
  numbered       | "class L(Enum):\n LOW = auto()\n def h(s): 111\nCAP = L.LOW"
  override       | "from settings import MAX as CAP"
}

test "a constant brings functions and classes only if it's reached without a helper function" {
  (reader, is_direct) = each(
    ("def f(): CAP", true),
    ("TOP = CAP\ndef f(): TOP", true),
    ("if CAP: import library\ndef f(): library", true),
    ("def g(): CAP\ndef f(): g(), CAP", true),
    ("class K: TOP = CAP", true),
    ("def g(): CAP\ndef f(): g()", false),
    ("def g(): CAP\nTOP = g()\ndef f(): TOP", false),
    ("class K: TOP = CAP\ndef f(): K()", false),
  )
  source = "{each(Ingredient.all).source}\n{reader}  # @req A-1"
  files: List<(Str, Str)> = [
    ("a.py", source),
    ("limits.py", "def compute(): 111"),
    ("settings.py", "MAX = 1"),
    ("ward.py", "import settings\ndef h(): 111\nsettings.MAX = h()"),
  ]
  expect reopened_by_changing_111(files).size == if is_direct { 1 } else { 0 }
}

test "a helper's `auto()` member has its enum's variables in order, and none of its methods" {
  (method, holder) = each(("", "a.py::L"), (" def h(s): pass\n", "a.py::L.<members>"))
  enum = "class L(Enum):\n    LOW = auto()\n    HIGH = auto()"
  source = "{enum}\n   {method}\ndef g(): L.HIGH\ndef f(): g()  # @req A-1"
  expect snapshot_of([("a.py", source)]).code.helpers[holder].value == enum
}

// Each use of self that has Python call a special method.
table Unnamed | use: Str                        | special: Str {
  item        | "return self[1]"                | "__getitem__"
  assignment  | "self[1] = 2"                   | "__setitem__"
  comparison  | "return self <= 1"              | "__le__"
  reflected   | "return 1 + self"               | "__radd__"
  manager     | "with self: pass"               | "__enter__"
  iteration   | "return [n for n in self]"      | "__iter__"
  truth       | "if self: pass"                 | "__bool__"
  call        | "self().stop()"                 | "__call__"
  argument    | "return len(self)"              | "__len__"
  formatted   | "return f'\{self}'"             | "__format__"
  nested      | "def inner(): return 1 in self" | "__contains__"
}

// Each place for a method NAME that has a limit, where TAGGED is a method of C.
table Holder | source: Str                                         | is_reached: Bool {
  own        | "class C:\n TAGGED\n def NAME(s): 111"              | true
  inherited  | "class A:\n def NAME(s): 111\nclass B(A): pass\nclass C(B):\n TAGGED" | true
  heir       | "class C:\n TAGGED\nclass H(C):\n def NAME(s): 111" | true
  made_base  | "class B:\n def NAME(s): 111\ndef base(): return B\nclass C(base()):\n TAGGED" | true
  assigned   | "def limit(s): 111\nclass C:\n TAGGED\n NAME = limit" | true
  constant   | "MAX = 111\nclass C:\n TAGGED\n def NAME(s): MAX"   | true
  its_helper | "def limit(): 111\nclass C:\n TAGGED\n def NAME(s): limit()" | false
  sibling    | "class B: pass\nclass C(B):\n TAGGED\nclass D(B):\n def NAME(s): 111" | false
}

fn reopened_in(holder: Holder, name: Str, use: Str) -> List<Text> {
  tagged = "def f(self):  # @req A-1\n  {use}"
  reopened_by_changing_111([
    ("a.py", holder.source.replace("TAGGED", tagged).replace("NAME", name)),
  ])
}

test "a special method that self may reach is reviewed as if it were called by name" {
  holder = each(Holder.all)
  unnamed = each(Unnamed.all)
  found = reopened_in(holder, unnamed.special, unnamed.use)
  expect found == reopened_in(holder, unnamed.special, "self.{unnamed.special}()")
  expect found.is_empty() != holder.is_reached
}

test "an heir's made base doesn't bring other classes' special methods" {
  source = "class C:\n def f(self): self[1]  # @req A-1\ndef base(): pass\nclass H(C, base()): pass"
  expect reopened_by_changing_111([("a.py", "{source}\nclass Other:\n def __len__(s): 111")]) == []
}

test "only a tagged method's bare self brings special methods, and it brings no others" {
  holder = each(Holder.all)
  (name, use) = each(
    ("__getitem__", "return self.limits[1]"),
    ("__getitem__", "return self.g()\n def g(self): return self[1]"),
    ("__getitem__", "return 1"),
    ("__private", "return self[1]"),
    ("trailing__", "return self[1]"),
  )
  expect reopened_in(holder, name, use) == []
}
