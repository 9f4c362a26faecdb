// Which special methods, such as __getitem__, come with a tagged method.
import server/scenarios
import ./commands/machine { approve_as_complete, change, expect_output, with_project }
import ./samples { reopened_by_changing_111 }

// Each use of self that has Python call a special method.
table Unnamed | use: Str                        | special: Str {
  item        | "return self[1]"                | "__getitem__"
  assignment  | "self[1] = 2"                   | "__setitem__"
  comparison  | "return self <= 1"              | "__le__"
  reflected   | "return 1 + self"               | "__radd__"
  manager     | "with self: pass"               | "__enter__"
  iteration   | "return [n for n in self]"      | "__iter__"
  truth       | "if self: pass"                 | "__bool__"
  call        | "self().stop()"                 | "__call__"
  argument    | "return len(self)"              | "__len__"
  formatted   | "return f'\{self}'"             | "__format__"
  nested      | "def inner(): return 1 in self" | "__contains__"
}

// Each place for a method NAME that has a limit, where TAGGED is a method of C.
table Holder | source: Str                                         | is_reached: Bool {
  own        | "class C:\n TAGGED\n def NAME(s): 111"              | true
  inherited  | "class A:\n def NAME(s): 111\nclass B(A): pass\nclass C(B):\n TAGGED" | true
  heir       | "class C:\n TAGGED\nclass H(C):\n def NAME(s): 111" | true
  made_base  | "class B:\n def NAME(s): 111\ndef base(): return B\nclass C(base()):\n TAGGED" | true
  assigned   | "def limit(s): 111\nclass C:\n TAGGED\n NAME = limit" | true
  constant   | "MAX = 111\nclass C:\n TAGGED\n def NAME(s): MAX"   | true
  its_helper | "def limit(): 111\nclass C:\n TAGGED\n def NAME(s): limit()" | false
  sibling    | "class B: pass\nclass C(B):\n TAGGED\nclass D(B):\n def NAME(s): 111" | false
}

fn reopened_in(holder: Holder, name: Str, use: Str) -> List<Text> {
  tagged = "def f(self):  # @req A-1\n  {use}"
  reopened_by_changing_111([
    ("a.py", holder.source.replace("TAGGED", tagged).replace("NAME", name)),
  ])
}

test "a special method that self may reach is reviewed as if it were called by name" {
  holder = each(Holder.all)
  unnamed = each(Unnamed.all)
  found = reopened_in(holder, unnamed.special, unnamed.use)
  expect found == reopened_in(holder, unnamed.special, "self.{unnamed.special}()")
  expect found.is_empty() != holder.is_reached
}

test "an heir's made base doesn't bring other classes' special methods" {
  source = "class C:\n def f(self): self[1]  # @req A-1\ndef base(): pass\nclass H(C, base()): pass"
  expect reopened_by_changing_111([("a.py", "{source}\nclass Other:\n def __len__(s): 111")]) == []
}

test "only a tagged method's bare self brings special methods, and it brings no others" {
  holder = each(Holder.all)
  (name, use) = each(
    ("__getitem__", "return self.limits[1]"),
    ("__getitem__", "return self.g()\n def g(self): return self[1]"),
    ("__getitem__", "return 1"),
    ("__private", "return self[1]"),
    ("trailing__", "return self[1]"),
  )
  expect reopened_in(holder, name, use) == []
}

test "changing the special method behind self[drug] reopens the review" with scenarios {
  pump = """
    class Table:
        def __getitem__(self, drug):
            return 2


    class Limits(Table):
        unit = "mg"

        # @req SW-1
        def allows(self, drug, dose):
            return dose <= self[drug]

        # @req SW-2
        def label(self):
            return self.unit
    """
  with_project(
    [
      ("requirements.md", "## SW-1: Dose\nText.\n\n## SW-2: Label\nText.\n"),
      ("pump.py", pump),
      ("tests/test_a.py", "# @req SW-1, SW-2\ndef test_a():\n    pass\n"),
    ],
    () => {
      approve_as_complete(["SW-1", "SW-2"])
      change("pump.py", "return 2", "return 20")
      expect_output("p status", 1, """
        ID    Parent  Wording  Code      Tests    Children  Result      Title
        SW-1  -       current  outdated  current  -         incomplete  Dose
        SW-2  -       current  current   current  -         complete    Label

        Review queue:
          1. SW-1: Dose
             changed: code helper pump.py::Table.__getitem__

        1 of 2 complete, 0 problems.

        """)
    },
  )
}

test "an heir's special method reopens the review, and another class's doesn't" with scenarios {
  pump = """
    class Checked:
        # @req SW-1
        def allows(self, drug, dose):
            return dose <= self[drug]


    class Adult(Checked):
        def __getitem__(self, drug):
            return 2


    class Log:
        def __getitem__(self, at):
            return 0
    """
  outdated = """
    ID    Parent  Wording  Code      Tests    Children  Result      Title
    SW-1  -       current  outdated  current  -         incomplete  Dose

    Review queue:
      1. SW-1: Dose
         changed: code helper pump.py::Adult.__getitem__

    0 of 1 complete, 0 problems.

    """
  with_project(
    [
      ("requirements.md", "## SW-1: Dose\nText.\n"),
      ("pump.py", pump),
      ("tests/test_a.py", "# @req SW-1\ndef test_a():\n    pass\n"),
    ],
    () => {
      approve_as_complete(["SW-1"])
      change("pump.py", "return 2", "return 20")
      change("pump.py", "return 0", "return 1")
      expect_output("p status", 1, outdated)
    },
  )
}
