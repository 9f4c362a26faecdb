// Which statements are part of a definition's copy, and when moving one counts.
import ./samples { reopened_by_changing_111, snapshot_of }

// Each way for code outside a class to decide what one of its members is.
table Outside | source: Str {
  wrapped     | "class C:\n def f(self): pass  # @req A-1\nC.f = wrap(C.f, 111)"
  replaced    | "class C:\n def g(self): pass\n def f(self): self.g()  # @req A-1\nC.g = make(111)"
  inner_set   | "class O:\n class C: N = 0\nO.C.N = 111\ndef f(o): o.C.N  # @req A-1"
  method      | "if V > 111:\n class C:\n  def f(self): pass  # @req A-1"
  helper      | "if V > 111: pass\nelse:\n class C:\n  def g(self): pass\ndef f(c): c.g()  # @req A-1"
  constant    | "V = 111\nif V:\n class O:\n  class C: N = 5\ndef g(): O.C.N\ndef f(): g()  # @req A-1"
}

test "changing what rebinds a member, or the condition above its class, reopens the review" {
  found = reopened_by_changing_111([("a.py", each(Outside.all).source)])
  expect not found.is_empty() and found.all(reason => reason.starts_with("changed: code "))
}

// Each further statement that has a say in what the tagged function does.
table Further | source: Str {
  registered  | "@singledispatch\ndef f(x): pass  # @req A-1\n@f.register\ndef _(x: int): return 111"
  wrapped     | "class C:\n def f(self): pass  # @req A-1\nC = wrap(C, 111)"
  instance    | "class c:\n def __init__(s): s.n = 111\nc = c()\ndef g(): c.n\ndef f(): g()  # @req A-1"
  default     | "def h(n=(MAX := 111)): pass\ndef f(): MAX  # @req A-1"
  class_body  | "RATES = \{}\nclass C:\n RATES['c'] = 111\ndef f(): RATES  # @req A-1"
}

test "changing a further statement that defines a covered name reopens the review" {
  expect not reopened_by_changing_111([("a.py", each(Further.all).source)]).is_empty()
}

test "moving code reopens nothing, unless it crosses a change to what it reads" {
  moved = each(
    "def g(n: PER_KG) -> PER_KG: return PER_KG",
    "g = lambda: PER_KG",
    "g: PER_KG = 1",
    "class g: PER_KG = 3",
    "class g:\n def h(self): PER_KG",
  )
  start = "PER_KG = 2\ndef f(): g  # @req A-1\n"
  expect snapshot_of([("a.py", "{start}{moved}\nPER_KG = 1")])
    == snapshot_of([("a.py", "{start}PER_KG = 1\n{moved}")])
}

test "tidying away a name that a constant was made from leaves the constant's copy alone" {
  source = "import math\nMAX = math.pi\ndef f(): MAX  # @req A-1\ndel math"
  expect snapshot_of([("a.py", source)]).code.helpers["a.py::MAX"].value == "MAX = math.pi"
}
