import ./samples { reopened_by_changing_111, snapshot_of }

const code = "MAX = 5\n# @req A-1\ndef f(): return MAX"

const tests = """
  from a import f
  # @req A-1
  def fixture(): pass
  # @req A-1
  class TestF:
      def test_f(self): self.check(f())
      def check(self, n): assert n
  """

fn snapshot(source: Str, document: Str = "## A-1: a") -> Snapshot {
  snapshot_of([("a.py", source), ("test_a.py", tests)], document)
}

test "a snapshot has the tagged definitions and their helpers" {
  expect snapshot(code).parts().keys() == [
    "wording",
    "code a.py::f",
    "code helper a.py::MAX",
    "test test_a.py::TestF",
    "test helper a.py::MAX",
    "test helper a.py::f",
    "test helper test_a.py::f",
    "test helper test_a.py::fixture",
  ]
}

test "moving definitions within a file, or adding others, changes nothing" {
  expect snapshot("def g(): pass\ndef f():  # @req A-1\n return MAX\nMAX = 5") == snapshot(code)
}

test "each difference is named" {
  now = snapshot(code.replace("return MAX", "return 5"), "## A-1: a\n## B-1: b\nParent: A-1")
  before = "def f():\n    return MAX"
  after = "def f():\n    return 5"
  expect changes(snapshot(code), now) == [
    Change { kind: :added, label: "children", after: "B-1" },
    Change { kind: :changed, label: "code a.py::f", before, after },
    Change { kind: :changed, label: "test helper a.py::f", before, after },
    Change { kind: :removed, label: "code helper a.py::MAX", before: "MAX = 5" },
    Change { kind: :removed, label: "test helper a.py::MAX", before: "MAX = 5" },
  ]
}

test "a helper class's copy is enough for the settings in a class inside it" {
  source = "class Pump:\n class Meta: table = 'pumps'\ndef f(): Pump()  # @req A-1"
  expect snapshot_of([("a.py", source)]).code.helpers.keys() == ["a.py::Pump"]
}

// Each way for a tagged function to reach MEMBER through the bases of a class.
table Inheritance | source: Str {
  mixin           | "class A:\n MEMBER\nclass M:\n def f(self): super().it  # @req A-1\nclass P(M, A): pass"
  inner_base      | "class O:\n class A:\n  MEMBER\nclass B(O.A):\n def f(self): self.it  # @req A-1"
  inherited_base  | "class O:\n class A:\n  MEMBER\nclass P(O): pass\nclass B(P.A):\n def f(self): self.it  # @req A-1"
  sibling_base    | "class O:\n class A:\n  MEMBER\n class B(A):\n  def f(self): self.it  # @req A-1"
  inner_class     | "class A:\n MEMBER\nclass O:\n class B(A): pass\ndef f(): O.B()  # @req A-1"
  metaclass       | "class A(type):\n MEMBER\nclass B(metaclass=A): pass\ndef f(): B.it  # @req A-1"
}

fn each_member() -> Str { each("it = 111", "def it(self): return 111") }

test "changing a member that's inherited in any way reopens the review" {
  source = each(Inheritance.all).source.replace("MEMBER", each_member())
  unrelated = "class Other:\n it = 111"
  found = reopened_by_changing_111([("a.py", source), ("b.py", unrelated)])
  expect found.size == 1 and found[0].starts_with("changed: code helper a.py::")
}

test "a base that a function makes may have any class's members" {
  base = each("make()", "Made", "Heir", "Kit.make()")
  use = each("self.it", "super().it", "B.it")
  source = """
    class A:
        {each_member()}
    def make(): return A
    class Kit: make = make
    Made = make()
    class Heir(Made): pass
    class B({base}):
        def f(self): {use}  # @req A-1
    """
  expect reopened_by_changing_111([("a.py", source)]) == ["changed: code helper a.py::A.it"]
}

test "a class's own member hides its made base's, except from super()" {
  (use, count) = each(("self.it", 0), ("super().it", 1))
  source = """
    class A:
        {each_member()}
    def make(): return A
    class B(make()):
        def it(self): {use}  # @req A-1
    """
  expect reopened_by_changing_111([("a.py", source)]).size == count
}

test "a base that's only named beside a function isn't in doubt" {
  source = """
    class A:
        {each_member()}
    class Plain: pass
    def log(): pass
    try: Base = Plain; log()
    except NameError: pass
    class B(Base):
        def f(self): self.it  # @req A-1
    """
  expect reopened_by_changing_111([("a.py", source)]) == []
}

test "a class inside a method isn't taken for that method's class" {
  source = """
    class A:
        {each_member()}
    class C:
        def f(self, base):  # @req A-1
            class Local(base):
                def g(self): self.it
    """
  expect reopened_by_changing_111([("a.py", source)]) == ["changed: code helper a.py::A.it"]
}

// Each way for code outside a class to decide what one of its members is.
table Outside | source: Str {
  wrapped     | "class C:\n def f(self): pass  # @req A-1\nC.f = wrap(C.f, 111)"
  replaced    | "class C:\n def g(self): pass\n def f(self): self.g()  # @req A-1\nC.g = make(111)"
  inner_set   | "class O:\n class C: N = 0\nO.C.N = 111\ndef f(o): o.C.N  # @req A-1"
  method      | "if V > 111:\n class C:\n  def f(self): pass  # @req A-1"
  helper      | "if V > 111: pass\nelse:\n class C:\n  def g(self): pass\ndef f(c): c.g()  # @req A-1"
  constant    | "V = 111\nif V:\n class O:\n  class C: N = 5\ndef g(): O.C.N\ndef f(): g()  # @req A-1"
}

test "changing what rebinds a member, or the condition above its class, reopens the review" {
  found = reopened_by_changing_111([("a.py", each(Outside.all).source)])
  expect not found.is_empty() and found.all(reason => reason.starts_with("changed: code "))
}

test "moving code reopens nothing, unless it crosses a change to what it reads" {
  moved = each(
    "def g(n: PER_KG) -> PER_KG: return PER_KG",
    "g = lambda: PER_KG",
    "g: PER_KG = 1",
    "class g: PER_KG = 3",
    "class g:\n def h(self): PER_KG",
  )
  start = "PER_KG = 2\ndef f(): g  # @req A-1\n"
  expect snapshot_of([("a.py", "{start}{moved}\nPER_KG = 1")])
    == snapshot_of([("a.py", "{start}PER_KG = 1\n{moved}")])
}

// Each further statement that has a say in what the tagged function does.
table Further | source: Str {
  registered  | "@singledispatch\ndef f(x): pass  # @req A-1\n@f.register\ndef _(x: int): return 111"
  wrapped     | "class C:\n def f(self): pass  # @req A-1\nC = wrap(C, 111)"
  instance    | "class c:\n def __init__(s): s.n = 111\nc = c()\ndef g(): c.n\ndef f(): g()  # @req A-1"
  default     | "def h(n=(MAX := 111)): pass\ndef f(): MAX  # @req A-1"
  class_body  | "RATES = \{}\nclass C:\n RATES['c'] = 111\ndef f(): RATES  # @req A-1"
}

test "changing a further statement that defines a covered name reopens the review" {
  expect not reopened_by_changing_111([("a.py", each(Further.all).source)]).is_empty()
}

test "tidying away a name that a constant was made from leaves the constant's copy alone" {
  source = "import math\nMAX = math.pi\ndef f(): MAX  # @req A-1\ndel math"
  expect snapshot_of([("a.py", source)]).code.helpers["a.py::MAX"].value == "MAX = math.pi"
}

// Each use of self that has Python call a special method.
table Unnamed | use: Str                        | special: Str {
  item        | "return self[1]"                | "__getitem__"
  assignment  | "self[1] = 2"                   | "__setitem__"
  comparison  | "return self <= 1"              | "__le__"
  reflected   | "return 1 + self"               | "__radd__"
  manager     | "with self: pass"               | "__enter__"
  iteration   | "return [n for n in self]"      | "__iter__"
  truth       | "if self: pass"                 | "__bool__"
  call        | "self().stop()"                 | "__call__"
  argument    | "return len(self)"              | "__len__"
  formatted   | "return f'\{self}'"             | "__format__"
  nested      | "def inner(): return 1 in self" | "__contains__"
}

// Each place for a method NAME that has a limit, where TAGGED is a method of C.
table Holder | source: Str                                         | is_reached: Bool {
  own        | "class C:\n TAGGED\n def NAME(s): 111"              | true
  inherited  | "class A:\n def NAME(s): 111\nclass B(A): pass\nclass C(B):\n TAGGED" | true
  heir       | "class C:\n TAGGED\nclass H(C):\n def NAME(s): 111" | true
  made_base  | "class B:\n def NAME(s): 111\ndef base(): return B\nclass C(base()):\n TAGGED" | true
  assigned   | "def limit(s): 111\nclass C:\n TAGGED\n NAME = limit" | true
  constant   | "MAX = 111\nclass C:\n TAGGED\n def NAME(s): MAX"   | true
  its_helper | "def limit(): 111\nclass C:\n TAGGED\n def NAME(s): limit()" | false
  sibling    | "class B: pass\nclass C(B):\n TAGGED\nclass D(B):\n def NAME(s): 111" | false
}

fn reopened_in(holder: Holder, name: Str, use: Str) -> List<Text> {
  tagged = "def f(self):  # @req A-1\n  {use}"
  reopened_by_changing_111([
    ("a.py", holder.source.replace("TAGGED", tagged).replace("NAME", name)),
  ])
}

test "a special method that self may reach is reviewed as if it were called by name" {
  holder = each(Holder.all)
  unnamed = each(Unnamed.all)
  found = reopened_in(holder, unnamed.special, unnamed.use)
  expect found == reopened_in(holder, unnamed.special, "self.{unnamed.special}()")
  expect found.is_empty() != holder.is_reached
}

test "an heir's made base doesn't bring other classes' special methods" {
  source = "class C:\n def f(self): self[1]  # @req A-1\ndef base(): pass\nclass H(C, base()): pass"
  expect reopened_by_changing_111([("a.py", "{source}\nclass Other:\n def __len__(s): 111")]) == []
}

test "only a tagged method's bare self brings special methods, and it brings no others" {
  holder = each(Holder.all)
  (name, use) = each(
    ("__getitem__", "return self.limits[1]"),
    ("__getitem__", "return self.g()\n def g(self): return self[1]"),
    ("__getitem__", "return 1"),
    ("__private", "return self[1]"),
    ("trailing__", "return self[1]"),
  )
  expect reopened_in(holder, name, use) == []
}
