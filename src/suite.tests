import ./helpers { Finder }
import ./samples

const base = """
  class Base:
      def test_a(self): pass
      def check(self): pass
      @fixture
      def test_line(self): pass
  class Outer:
      class Inner(Base): pass
  """

fn finder_with(file: Str, source: Str) -> Finder {
  Finder(Codebase(samples.outlines([
    (file, "from base import *\nfrom pump import Pump\n{source}"),
    ("tests/base.py", base),
    ("pump.py", "class Pump:\n def test_battery(self): pass"),
  ])))
}

table Holder | source: Str                                        | tests: Str {
  own        | "class T:\n def test_b(s): pass\n def check(s): 1" | "T.test_b"
  heir       | "class T(Base): pass"                              | "T.test_a"
  both       | "class T(Base):\n def test_b(s): pass"             | "T.test_a T.test_b"
  overriding | "class T(Base):\n def test_a(s): pass"             | "T.test_a"
  hiding     | "class T(Base): test_a = None"                     | ""
  borrowing  | "class T: test_b = Base.test_a"                    | "T.test_b"
  nested     | "class T:\n class TestIn(Base): pass"              | "T.TestIn.test_a"
  outer_heir | "class T(Outer): pass"                             | "T.Inner.test_a"
  setting    | "class T: test_class = Base"                       | ""
  fake       | "class T(Pump): pass"                              | ""
  unit_test  | "class T(Pump, unittest.TestCase): pass"           | "T.test_battery"
  circular   | "class T:\n class In(T): pass"                     | ""
}

test "a class stands for each test that it has or inherits" {
  holder = each(Holder.all)
  file = each("tests/a.py", "test_a.py", "a_test.py")
  finder = finder_with(file, holder.source)
  tests = finder.suite.tests_of(finder.code, Site { file, name: "T" })
  expect tests.map(each => each.name).sorted().join(" ") == holder.tests
  expect finder.test_files.has(file) == (file == "tests/a.py" or not tests.is_empty())
}

test "product code has no tests, whatever it inherits" {
  finder = finder_with("a.py", each(Holder.all).source)
  expect finder.suite.tests_of(finder.code, Site { file: "a.py", name: "T" }) == []
}
