// Which changes to imports reopen a review, and which are only reformatting.
import random
import server/scenarios { run_command }
import ./commands/machine { change, expect_output, with_project }
import ./constants
import ./samples { helper_names, reopened_by, reopened_by_changing_111 }

// Each place for imports under an `if`. The tagged function names Dose, units and beside.
table Branch | source: Str {
  first      | "if A: IMPORTS"
  second     | "if A: pass\nelif B: IMPORTS"
  last       | "if A: from old import Dose\nelse: IMPORTS"
  nested     | "if A:\n if B: IMPORTS"
  fallback   | "if A: IMPORTS\nelse: Dose = float"
  variable   | "if A: IMPORTS; beside = 1"
  function   | "if A:\n IMPORTS\n def beside(): pass"
  class      | "if A:\n IMPORTS\n class beside: N = 1  # @req A-1"
  beside_try | "if A:\n IMPORTS\n try: import beside\n except ImportError: pass"
}

// Imports that may be added anywhere, without changing what Dose or units means.
table Neighbor | line: Str {
  module       | "import os"
  submodules   | "import units.time, os, units.mass"
  same_module  | "from units import Rate"
  other_module | "from alarms import Alarm"
  joined       | "from units import Rate, Dose"
  sorted       | "from units import Dose, Rate"
}

type Neighbors = List<Neighbor> where it.size <= 4

const own_imports = "from units import Dose; import units.mass"

fn Branch.code(self) -> Text {
  @source.replace("IMPORTS", own_imports) + "\ndef f(): Dose, units, beside  # @req A-1"
}

test "rearranging the imports under an `if` reopens nothing" (before: Neighbors, after: Neighbors) {
  lines = before.map(each => each.line)
    + ["import units.mass; from units import Dose"]
    + after.map(each => each.line)
  for branch in Branch.all {
    expect reopened_by([("a.py", branch.code())], own_imports, lines.join("; ")) == []
  }
}

// Each other place for imports that aren't under a `try`.
table Block   | source: Str {
  module      | "IMPORTS\ndef f(): Dose, units  # @req A-1"
  function    | "def f():  # @req A-1\n IMPORTS\n return Dose"
  helper      | "def g():\n if A: IMPORTS\ndef f(): g()  # @req A-1"
  class       | "class C:  # @req A-1\n IMPORTS"
  method      | "class C:\n def f(self):  # @req A-1\n  with A: IMPORTS"
  defined_try | "try:\n def f(): IMPORTS  # @req A-1\nfinally: pass"
}

test "imports may be sorted, split, joined or repeated in any block" (
  neighbors: Neighbors,
  seed: u64,
) {
  joined = ([own_imports[..]] + neighbors.map(each => each.line)).join("; ")
  var singles = List<Text>()
  for statement in joined.split_text("; ") {
    (start, some(names)) = statement.cut_text("import ") else panic("expected an import")
    for name in names.split_text(", ") { singles.push_unique("{start}import {name}") }
  }

  var rng = random.new(seed)
  rng.shuffle(edit singles)
  for block in Block.all {
    source = block.source.replace("IMPORTS", joined)
    expect reopened_by([("a.py", source)], joined, singles.join("; ")) == []
  }
}

test "changing the source or the condition of an import under an `if` reopens the review" {
  source = each(Branch.all).code()
  (before, after) = each(
    ("from units", "from other"),
    ("units import Dose", "units import Rate as Dose"),
    ("if A", "if not A"),
  )
  expect reopened_by([("a.py", source)], before, after).has("changed: code helper a.py::Dose")
}

test "sorting an import past an `import *` reopens nothing, if both give the same or only one does" {
  star = "from {each("math", "api", "other")} import *\n"
  named = "from limits import MAX\n"
  source = "{star}{named}def f(): MAX  # @req A-1"
  files: List<(Str, Str)> = [
    ("a.py", source),
    ("limits.py", constants.limits),
    ("api.py", named),
    ("other.py", "MIN = 1"),
  ]
  expect reopened_by(files, star + named, named + star) == []
}

test "sorting the imports inside a tagged function reopens nothing" {
  source = "def f():  # @req A-1\n from units import Rate, Dose\n return Dose, Rate"
  expect reopened_by([("a.py", source)], "Rate, Dose", "Dose, Rate") == []
}

// Each way to reach b.py's `it` from a scope that's neither a module's nor a plain function's.
table Scope       | source: Str {
  class_import    | "class C:\n from b import it\n def f(self): self.it  # @req A-1"
  class_module    | "class C:\n import b\n def f(self): self.b.it  # @req A-1"
  tagged_class    | "class C:  # @req A-1\n from b import it"
  global_import   | "def f():  # @req A-1\n global b\n import b\n b.it"
  nonlocal_import | "def f():  # @req A-1\n import b\n def g():\n  nonlocal b\n  b = b.it"
}

test "changing what's imported in any scope reopens the review" {
  other = each("it = 111", "def it(): return 111")
  expect reopened_by_changing_111([("a.py", each(Scope.all).source), ("b.py", other)])
    == ["changed: code helper b.py::it"]
}

test "a type that's named in quotes is reviewed" {
  source = "if TYPE_CHECKING: from units import Dose\ndef f(dose: 'Dose'): pass  # @req A-1"
  expect reopened_by_changing_111([
    ("a.py", source),
    ("units.py", "Dose = Annotated[int, Le(111)]"),
  ]) == ["changed: code helper units.py::Dose"]
}

test "an import doesn't bring the flag that says whether it worked" {
  source = "try:\n import fast\n OK = True\nexcept ImportError:\n OK = False\ndef f(): fast.go()"
  expect helper_names("f", [("a.py", source)]) == "fast"
}

test "an import under an `if` reopens a review only if its source changes" with scenarios {
  dose = """
    from __future__ import annotations
    from typing import TYPE_CHECKING

    if TYPE_CHECKING:
        from units import Rate, Dose

    # @req SW-1
    def is_allowed(dose: Dose):
        return dose <= 140
    """
  dose_tests = """
    from dose import is_allowed

    # @req SW-1
    def test_dose():
        assert is_allowed(140)
    """
  complete = """
    ID    Parent  Wording  Code     Tests    Children  Result    Title
    SW-1  -       current  current  current  -         complete  Dose limit

    1 of 1 complete, 0 problems.

    """
  outdated = """
    ID    Parent  Wording  Code      Tests    Children  Result      Title
    SW-1  -       current  outdated  current  -         incomplete  Dose limit

    Review queue:
      1. SW-1: Dose limit
         changed: code helper dose.py::Dose

    0 of 1 complete, 0 problems.

    """
  with_project(
    [
      ("requirements.md", "## SW-1: Dose limit\n"),
      ("dose.py", dose),
      ("tests/test_dose.py", dose_tests),
    ],
    () => {
      expect run_command("p approve SW-1 --by Ann").exit_code == 0
      change(
        "dose.py",
        "units import Rate, Dose",
        "alarms import Alarm\n    from units import Dose, Rate",
      )
      expect_output("p status", 0, complete)

      change("dose.py", "alarms import Alarm", "old_units import Dose")
      change("dose.py", "Dose, Rate", "Rate")
      expect_output("p status", 1, outdated)
    },
  )
}
