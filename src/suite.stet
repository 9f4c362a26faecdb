// Finds the test files, and the tests that each definition stands for.
import ./bindings { Bindings }
import ./codebase { Codebase, Site }
import ./python { Reference }
import ./testing

pub type Suite {
  pub readonly files: Set<Text> = Set(),
  pub readonly bindings: Bindings = Bindings(),
  members: Map<Site, List<Text>> = Map(),  // Only the names that may be tests, or hold some.
}

// The names that lead to a test, such as TestInner and test_stop from the class around them.
type Route = List<Text>

// Each class has to come after its bases.
pub fn Suite.new(code: Codebase, classes: [Site]) -> Suite {
  var suite = Suite {}
  for file, definitions in code.files {
    if testing.is_test_file(file, definitions) { suite.files.add(file) }
    for name, definition in definitions {
      (class, some(member)) = name.cut_last('.') else continue
      if definition.kind == :class or member.lower_ascii().starts_with("test") {
        suite.members.get_or_insert(Site { file, name: class }, []).push(member)
      }
    }
  }

  for class in classes { suite.bindings.add(code, class) }

  // A file's only test may be one that it inherits.
  for class in classes {
    if testing.is_named_as_test_file(class.file) and not suite.routes_in(code, class).is_empty() {
      suite.files.add(class.file)
    }
  }

  suite
}

// Returns a test itself, or each test that a class has or inherits, named as that class's member.
pub fn Suite.tests_of(self, code: Codebase, site: Site) -> List<Site> {
  if not @files.has(site.file) { return [] }
  own = testing.tests_in(code.at(site), code.files[site.file]).map(name => Site { ..site, name })
  Set.of(own + @routes_in(code, site).map(route => site.member(route.join(".")))).keys()
}

// `outer` has the classes that this one was reached through, as one of them may be its base.
fn Suite.routes_in(self, code: Codebase, class: Site, outer: [Site] = []) -> List<Route> {
  var names = Set<Text>(), routes = List<Route>()
  for holder in @bindings.lineage(class).order { names.extend(@members.get(holder) else []) }
  for name in names {
    for held in @bindings.in_class(code, class, name) {
      if code.at(held).kind == :class {
        is_inner = name.starts_with("Test") or held.name.ends_with(".{name}")
        if not is_inner or outer.has(held) { continue }
        for route in @routes_in(code, held, outer + [class]) { routes.push([name] + route) }
      } else if name.starts_with("test") and testing.is_test_function(code.at(held)) {
        // A fake of a device may inherit a method such as test_battery.
        if @files.has(held.file) or @is_collected(code, class) { routes.push([name]) }
      }
    }
  }

  routes
}

// Whether pytest takes a class for tests, unless it's told otherwise.
fn Suite.is_collected(self, code: Codebase, class: Site) -> Bool {
  testing.last_part(class.name, '.').starts_with("Test")
    or @bindings.lineage(class).order.any(each => code.at(each).bases.any(is_test_case))
}

fn is_test_case(base: Reference) -> Bool {
  if base.attributes.last() is some(name) { return name.ends_with("TestCase") }
  base.origin is :top_level(name) and name.ends_with("TestCase")
}
