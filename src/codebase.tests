import ./samples

const library: List<(Text, Text)> = [
  ("src/pump/__init__.py", "from .dose import limit\nfrom .alarm import alarm"),
  ("src/pump/alarm.py", "def alarm(): pass"),
  ("src/pump/dose.py", "def limit(): pass\ndef other(): pass"),
  ("src/pump/loop.py", "from .loop import *\nfrom .dose import *"),
]

// Lists the functions that a function f in the package refers to.
fn functions_used(source: Str, folder: Str = "src/pump/") -> List<Text> {
  var outlines = samples.outlines([("{folder}user.py", source)])
  for (name, text) in library {
    outlines[name.replace("src/pump/", folder)] = python.Python.outline(text)
  }

  codebase = Codebase(outlines)
  user = Site { file: "{folder}user.py", name: "f" }
  targets =
    codebase.at(user).references.flat_map(each => codebase.candidate_targets(user.file, each))
  targets.filter(each => codebase.at(each.site).kind == :function).map(each => "{each.site}")
}

test "every form of import leads to the definition" {
  source = each(
    "from pump.dose import limit\ndef f(): limit()",
    "from pump.dose import limit as g\ndef f(): g()",
    "from pump import limit\ndef f(): limit()",
    "from pump import dose\ndef f(): dose.limit()",
    "import pump.dose\ndef f(): pump.dose.limit()",
    "import src.pump.dose as d\ndef f(): d.limit()",
    "from . import dose\ndef f(): dose.limit()",
    "from ..pump.dose import limit\ndef f(): limit()",
    "from .loop import *\ndef f(): limit()",
    "try:\n from fast import limit\nexcept ImportError:\n from .dose import limit\ndef f(): limit()",
    "def f():\n from .dose import limit\n limit()",
  )
  expect functions_used(source) == ["src/pump/dose.py::limit"]
}

test "the project may be a package itself" {
  expect functions_used("from pump import limit\ndef f(): limit()", folder: "")
    == ["dose.py::limit"]
}

test "the project may be a package inside another" {
  expect functions_used("from acme.pump.dose import limit\ndef f(): limit()", folder: "")
    == ["dose.py::limit"]
}

type Depth = Int where 0 <= it <= 3

test "an import leads to its module, wherever above it the project begins" (
  depth: Depth,
  has_init: Bool,
) {
  folder = ["acme/", "devices/", "pump/"][depth..].join("")
  for source in [
    "from acme.devices.pump.dose import limit\ndef f(): limit()",
    "from acme.devices.pump import dose\ndef f(): dose.limit()",
    "import acme.devices.pump.dose as d\ndef f(): d.limit()",
    "import acme.devices.pump.dose\ndef f(): acme.devices.pump.dose.limit()",
  ] {
    (user, dose) = ("{folder}user.py", "{folder}dose.py")
    var files: List<(Str, Str)> = [(user, source), (dose, "def limit(): pass")]
    if has_init { files.push(("__init__.py", "")) }
    codebase = Codebase(samples.outlines(files))
    references = codebase.at(Site { file: user, name: "f" }).references
    expect references
      .flat_map(each => codebase.candidate_targets(user, each))
      .any(target => target.site == Site { file: dose, name: "limit" })
  }
}

test "a function may have its module's name" {
  expect functions_used("from pump import alarm\ndef f(): alarm()").has("src/pump/alarm.py::alarm")
}

test "a module that's used as a value stands for all that's in it" {
  expect functions_used("from . import dose\ndef f(name): getattr(dose, name)()")
    == ["src/pump/dose.py::limit", "src/pump/dose.py::other"]
}

test "an import from outside the project leads nowhere" {
  module = each("numpy", ".....dose")
  expect functions_used("from {module} import limit\ndef f(): limit()") == []
}

test "a library's function isn't taken for the project's module of that name" {
  codebase = Codebase(samples.outlines([("a.py", "import unittest"), ("main.py", "x = 1")]))
  reference = Reference { origin: :top_level("unittest"), attributes: ["main"] }
  expect codebase.candidate_targets("a.py", reference).map(target => target.site.file) == ["a.py"]
}
