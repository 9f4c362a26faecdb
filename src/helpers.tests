import ./samples { helper_names }

test "a helper's own helpers don't count, but a constant's ingredients do" {
  source = """
    BASE = 5
    LIMIT = BASE * 2
    def far(): pass
    def near(): far()
    def f(): near(LIMIT); f()
    """
  expect helper_names("f", [("a.py", source)]) == "BASE LIMIT near"
}

const classes = """
  class Device:
      def __init__(self): self.limit = 5
      def check(self): pass
      def stop(self): pass
  class Pump(Device):
      def run(self): self.check()
      def stop(self): super().stop()
  class Syringe(Pump):
      def check(self): pass
      def stop(self): pass
  class Door:
      def check(self): pass
  def make(): return Pump()
  def inspect(thing): thing.part.check()
  """

const fakes = "from a import Pump\nclass Fake(Pump):\n def check(self): pass"

fn class_helpers(name: Str) -> Text {
  helper_names(name, [("a.py", classes), ("tests/b.py", fakes)])
}

test "a method has its class's setup, and the methods that its calls may reach" {
  expect class_helpers("Pump.run")
    == "Device.<class> Device.__init__ Device.check Pump.<class> Syringe.check"
  expect class_helpers("Pump.stop") == "Device.<class> Device.__init__ Device.stop Pump.<class>"
}

test "a class counts whole, with its bases" { expect class_helpers("make") == "Device Pump" }

test "a method of an unknown object may be any in the product with that name" {
  expect class_helpers("inspect") == "Device.check Door.check Syringe.check"
}

test "a library's function isn't taken for a method" {
  source = "import os\nclass Line:\n def join(self): pass\ndef f(): os.path.join()"
  expect helper_names("f", [("a.py", source)]) == "os"
}

test "circular definitions end" {
  source = "class A(B): pass\nclass B(A): pass\nx = y\ny = x, A\ndef f(): x"
  expect helper_names("f", [("a.py", source)]) == "A B x y"
}

type Number = Int where 0 <= it < 8

// Each definition has a file of its own, and each pair is a user and a definition that it names.
test "helpers match a model, however functions and constants name one another" (
  pairs: List<(Number, Number)>,
  constants: Set<Number>,
) {
  var sources = Map<Text, Text>()
  for number in 0..8 {
    named = pairs.filter(pair => pair.0 == number and pair.1 != number).map(pair => pair.1)
    imports = named.map(other => "from m{other} import d{other}\n").join("")
    start: Text = if constants.has(number) { "d{number} =" } else { "def d{number}(): return" }
    value = named.map(other => "d{other}").join(", ")
    sources["m{number}.py"] = "{imports}{start} [{value}]"
  }

  var files = List<(Str, Str)>()
  for file, source in sources { files.push((file, source)) }
  finder = samples.finder(files)
  for tagged in 0..8 {
    // Only the tagged definition, and the chains of constants that it starts, bring functions.
    var covered = Set.of([tagged]), direct = Set.of([tagged])
    for _ in 0..8 {
      for (user, named) in pairs {
        if direct.has(user) and constants.has(named) { direct.add(named) }
        if direct.has(user) or (covered.has(user) and constants.has(named)) { covered.add(named) }
      }
    }

    found = finder.helpers_of(numbered(tagged))
    for number in 0..8 { expect found.has(numbered(number)) == covered.has(number) }
  }
}

fn numbered(number: Int) -> Site { Site { file: "m{number}.py", name: "d{number}" } }
