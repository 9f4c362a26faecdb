import ./samples

// Lists what a name in the first file may hold, or an attribute of the class that it holds.
fn held(path: Str, files: [(Str, Str)]) -> Text {
  (code, suite) = samples.code_and_suite(files)
  (name, member) = path.cut('.')
  var found = suite.bindings.in_file(code, files[0].0, name).versions.keys()
  if member is some(attribute) {
    found = found.flat_map(class => suite.bindings.in_class(code, class, attribute).versions.keys())
  }

  found.map(version => "{version.site}").sorted().join(" ")
}

// Both b.py and c.py define f, passing.py passes on b's, and hiding.py has its own in place of b's.
table Naming  | source: Str                                       | held: Str {
  defined     | "def f(): pass"                                   | "a.py::f"
  imported    | "from b import f"                                 | "b.py::f"
  renamed     | "from b import g as f"                            | "b.py::g"
  assigned    | "import b\nf = b.g"                               | "b.py::g"
  wrapped     | "def f(): pass\nf = mark(f)"                      | "a.py::f"
  passed_on   | "from passing import *"                           | "b.py::f"
  hidden      | "from hiding import *"                            | "hiding.py::f"
  redefined   | "from b import f\ndef f(): pass"                  | "a.py::f"
  reimported  | "def f(): pass\nfrom b import f"                  | "b.py::f"
  after_star  | "from b import *\ndef f(): pass"                  | "a.py::f"
  before_star | "def f(): pass\nfrom b import *"                  | "b.py::f"
  other_star  | "def f(): pass\nfrom library import *"            | "a.py::f"
  two_stars   | "from c import *\nfrom passing import *"          | "b.py::f"
  kept        | "from b import g\nf = g\ndef g(): pass"           | "b.py::g"
  swapped     | "def f(): pass\ng = f\nf = g"                     | "a.py::f"
  disabled    | "from b import *\nf = None"                       | ""
  fallback    | "try: from b import f\nexcept: f = None"          | "b.py::f"
  chosen      | "if A: from b import f\nelse: from c import f"    | "b.py::f c.py::f"
  in_branch   | "if A:\n from b import f\n from c import f"       | "c.py::f"
  either_way  | "def f(): pass\nif A: from b import f\nelse: f = None" | "b.py::f"
  under_try   | "try:\n from b import f\n from c import f\nexcept: pass" | "b.py::f c.py::f"
  circular    | "import a\nfrom a import *\ng = a.f.x\nf = a.g.y" | ""
}

test "a name holds what was last bound to it" {
  naming = each(Naming.all)
  expect held("f", [
    ("a.py", naming.source),
    ("b.py", "def f(): pass\ndef g(): pass"),
    ("c.py", "def f(): pass"),
    ("passing.py", "from b import *"),
    ("hiding.py", "from b import *\ndef f(): pass"),
  ]) == naming.held
}

// The classes A and B in base.py each have a method f.
table Heir    | source: Str                                        | held: Str {
  first       | "class T(A, B): pass"                              | "base.py::A.f"
  second      | "class T(Library, B, A): pass"                     | "base.py::B.f"
  overriding  | "class T(A):\n def f(s): pass"                     | "a.py::T.f"
  disabling   | "class T(A): f = None"                             | ""
  borrowing   | "class T: g = B.f; f = g"                          | "base.py::B.f"
  diamond     | "class L(A): pass\nclass R(B, A): pass\nclass T(L, R): pass" | "base.py::B.f"
  generic     | "class T(A[B], metaclass=B): pass"                 | "base.py::A.f"
  variable    | "Base = B\nclass T(Base): pass"                    | "base.py::B.f"
  same_name   | "from base import B as T\nclass T(T): pass"        | "base.py::B.f"
  assigned    | "class U(B): pass\nclass V(U): pass\nT = V\nclass T(T): pass" | "base.py::B.f"
  maybe_none  | "class T(A):\n if X: f = None"                     | "base.py::A.f"
  maybe_own   | "class T(A):\n if X:\n  def f(s): pass"            | "a.py::T.f base.py::A.f"
  either_way  | "class T(A):\n if X: f = B.f\n else: f = None"     | "base.py::B.f"
  under_if    | "if X:\n class T(A): f = None"                     | ""
  annotated   | "class T(A): f: Callable"                          | "base.py::A.f"
  deleted     | "class T(A):\n def f(s): pass\ndel T.f"            | "base.py::A.f"
  marked      | "class T(A): pass\nT.f.slow = True"                | "base.py::A.f"
  wrapped     | "class T(A): pass\nT.f = skipIf(X, '')(T.f)"       | "base.py::A.f"
  none_below  | "class T(A): pass\nT.f = None"                     | ""
  maybe_below | "class T(A): pass\nif X: T.f = None"               | "base.py::A.f"
  replaced    | "class T:\n def f(s): pass\nT.f = B.f"             | "base.py::B.f"
  keyword     | "class T(wrap(cls=A)): pass"                       | "base.py::A.f"
  unpacked    | "BASES = (A, B)\nclass T(*BASES): pass"            | "base.py::A.f base.py::B.f"
  twice       | "class T(A if X else B, A): pass"                  | "base.py::A.f base.py::B.f"
  reordered   | "class L(A): pass\nclass R(A): pass\nclass T(L, B, *[R] * X): pass" | "base.py::A.f base.py::B.f"
  rebound     | "class T(A): pass\nfrom base import B as A\ndel A" | "base.py::A.f"
  sibling     | "class O:\n class A(B): pass\n class T(A): pass\nT = O.T" | "base.py::B.f"
  inner       | "class O: I = B\nclass P(O): pass\nclass T(P.I): pass" | "base.py::B.f"
  chosen      | "class T(A if X else B): pass"                     | "base.py::A.f base.py::B.f"
  circular    | "class T(U): pass\nU = T"                          | ""
}

test "a class has the member that's first in the order of its bases" {
  heir = each(Heir.all)
  source = "from base import *\n{heir.source}"
  base = "class A:\n def f(s): pass\nclass B:\n def f(s): pass"
  expect held("T.f", [("a.py", source), ("base.py", base)]) == heir.held
}

// What's in c.py, and what f may be after `from b import f` and `from c import *`.
table Export  | source: Str                           | held: Str {
  listed      | "def f(): pass\n__all__ = ['g', 'f']" | "c.py::f"
  unlisted    | "def f(): pass\n__all__ = ('g',)"     | "b.py::f"
  computed    | "def f(): pass\n__all__ = []\n__all__.extend(NAMES)" | "b.py::f c.py::f"
  conditional | "if A:\n def f(): pass"               | "b.py::f c.py::f"
  passed_on   | "from d import *"                     | "b.py::f"
}

test "an `import *` replaces a name only if it's sure to bring it" {
  export = each(Export.all)
  expect held("f", [
    ("a.py", "from b import f\nfrom c import *"),
    ("b.py", "def f(): pass"),
    ("c.py", export.source),
    ("d.py", "__all__ = []\ndef f(): pass"),
  ]) == export.held
}

test "an `import *` brings a private name only if it's listed" {
  (list, expected) = each(("", "a.py::_f"), ("__all__ = ['_f']", "b.py::_f"))
  expect held("_f", [("a.py", "def _f(): 1\nfrom b import *"), ("b.py", "def _f(): 2\n{list}")])
    == expected
}

test "an import means the nearest module above it that Python could find, or else any" {
  (file, marker, expected) = each(
    ("tests/adult/a.py", "x.py", "tests/adult/base.py::f"),
    ("tests/child/deep/a.py", "x.py", "tests/child/base.py::f"),
    ("tests/child/a.py", "tests/child/__init__.py", "tests/base.py::f"),
    ("a.py", "x.py", "tests/adult/base.py::f tests/base.py::f tests/child/base.py::f"),
  )
  expect held("f", [
    (file, "from base import f"),
    (marker, ""),
    ("tests/base.py", "def f(): pass"),
    ("tests/adult/base.py", "def f(): pass"),
    ("tests/child/base.py", "def f(): pass"),
  ]) == expected
}

test "a name may be reached through a package's modules" {
  start = each("import kit.tools\nf = kit.tools.f", "from kit import tools\nf = tools.f")
  package = each("", "from . import tools")
  expect held("f", [("a.py", start), ("kit/__init__.py", package), ("kit/tools.py", "def f(): 1")])
    == "kit/tools.py::f"
}
