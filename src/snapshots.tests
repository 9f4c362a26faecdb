import ./samples { snapshot_of }

const code = "MAX = 5\n# @req A-1\ndef f(): return MAX"

const tests = """
  from a import f
  # @req A-1
  def fixture(): pass
  # @req A-1
  class TestF:
      def test_f(self): self.check(f())
      def check(self, n): assert n
  """

fn snapshot(source: Str, document: Str = "## A-1: a") -> Snapshot {
  snapshot_of([("a.py", source), ("test_a.py", tests)], document)
}

test "a snapshot has the tagged definitions and their helpers" {
  expect snapshot(code).parts().keys() == [
    "wording",
    "code a.py::f",
    "code helper a.py::MAX",
    "test test_a.py::TestF",
    "test helper a.py::MAX",
    "test helper a.py::f",
    "test helper test_a.py::f",
    "test helper test_a.py::fixture",
  ]
}

test "moving definitions within a file, or adding others, changes nothing" {
  expect snapshot("def g(): pass\ndef f():  # @req A-1\n return MAX\nMAX = 5") == snapshot(code)
}

test "each difference is named" {
  now = snapshot(code.replace("return MAX", "return 5"), "## A-1: a\n## B-1: b\nParent: A-1")
  before = "def f():\n    return MAX"
  after = "def f():\n    return 5"
  expect changes(snapshot(code), now) == [
    Change { kind: :added, label: "children", after: "B-1" },
    Change { kind: :changed, label: "code a.py::f", before, after },
    Change { kind: :changed, label: "test helper a.py::f", before, after },
    Change { kind: :removed, label: "code helper a.py::MAX", before: "MAX = 5" },
    Change { kind: :removed, label: "test helper a.py::MAX", before: "MAX = 5" },
  ]
}

test "a helper class's copy is enough for the settings in a class inside it" {
  source = "class Pump:\n class Meta: table = 'pumps'\ndef f(): Pump()  # @req A-1"
  expect snapshot_of([("a.py", source)]).code.helpers.keys() == ["a.py::Pump"]
}
