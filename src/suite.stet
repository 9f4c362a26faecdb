// Finds the test files, the tests that each definition stands for, and those that a case runs.
import ./bindings { Bindings }
import ./codebase { Codebase, Site, Target }
import ./python { Reference }
import ./testing

pub type Suite {
  pub readonly files: Set<Text> = Set(),
  pub readonly bindings: Bindings = Bindings(),
  members: Map<Site, List<Text>> = Map(),  // Only the names that may be tests, or hold some.
  files_by_dotted_path: Map<Text, List<Text>> = Map(),
  with_heirs: Set<Site> = Set(),
}

// The names that lead to a test, such as TestInner and test_stop from the class around them.
type Route = List<Text>

// Each class has to come after its bases.
pub fn Suite.new(code: Codebase, classes: [Site]) -> Suite {
  var suite = Suite {}
  for file, definitions in code.files {
    if testing.is_test_file(file, definitions) { suite.files.add(file) }
    dotted_path = file.trim_suffix(".py").replace("/", ".")
    suite.files_by_dotted_path.get_or_insert(dotted_path, []).push(file)
    for name, definition in definitions {
      (class, some(member)) = name.cut_last('.') else continue
      if definition.kind == :class or member.lower_ascii().starts_with("test") {
        suite.members.get_or_insert(Site { file, name: class }, []).push(member)
      }
    }
  }

  for class in classes {
    suite.bindings.add(code, class)
    suite.with_heirs.extend(suite.bindings.lineage(class).order[1..])
  }

  // A file's only test may be one that it inherits.
  for class in classes {
    if testing.is_named_as_test_file(class.file) and not suite.routes_in(code, class).is_empty() {
      suite.files.add(class.file)
    }
  }

  suite
}

// Returns a test itself, or each test that a class has or inherits, named as that class's member.
pub fn Suite.tests_of(self, code: Codebase, site: Site) -> List<Site> {
  if not @files.has(site.file) { return [] }
  own = testing.tests_in(code.at(site), code.files[site.file]).map(name => Site { ..site, name })
  Set.of(own + @routes_in(code, site).map(route => site.member(route.join(".")))).keys()
}

// `outer` has the classes that this one was reached through, as one of them may be its base.
fn Suite.routes_in(self, code: Codebase, class: Site, outer: [Site] = []) -> List<Route> {
  var names = Set<Text>(), routes = List<Route>()
  for holder in @bindings.lineage(class).order { names.extend(@members.get(holder) else []) }
  for name in names {
    for held in @bindings.in_class(code, class, name) {
      if code.at(held).kind == :class {
        is_inner = name.starts_with("Test") or held.name.ends_with(".{name}")
        if not is_inner or outer.has(held) { continue }
        for route in @routes_in(code, held, outer + [class]) { routes.push([name] + route) }
      } else if name.starts_with("test") and testing.is_test_function(code.at(held)) {
        // A fake of a device may inherit a method such as test_battery.
        if @files.has(held.file) or @is_collected(code, testing.last_part(class.name, '.'), class) {
          routes.push([name])
        }
      }
    }
  }

  routes
}

// Whether pytest takes a class of this name for tests, unless it's told otherwise.
fn Suite.is_collected(self, code: Codebase, name: Str, class: Site) -> Bool {
  name.starts_with("Test")
    or @bindings.lineage(class).order.any(each => code.at(each).bases.any(is_test_case))
}

fn is_test_case(base: Reference) -> Bool {
  if base.attributes.last() is some(name) { return name.ends_with("TestCase") }
  base.origin is :top_level(name) and name.ends_with("TestCase")
}

// The tests that a case may have run, named as `tests_of` names them, and those that it surely did.
pub data Credit { possible: Set<Site> = Set(), certain: Set<Site> = Set() }

// Takes the attributes of a JUnit `testcase`.
pub fn Suite.credit_for(self, code: Codebase, classname: Str, full_name: Str) -> Credit {
  name = full_name.cut('[').0.cut(' ').0
  if classname.is_empty() {
    // A file's path may have a space.
    files = @files_by_dotted_path.get(full_name) else @files_by_dotted_path.get(name) else []
    return any_one_of(files.map(file => @credit_for_file(code, file))) else Credit {}
  }

  if name.has('.') { return Credit {} }
  names: List<Text> = classname.split('.').map(part => part) + [name]
  var choices = List<Credit>()
  for end in 1..names.size {
    for file in @files_by_dotted_path.get(names[..end].join(".")) else [] {
      held = @bindings.in_file(code, file, names[end])
      if @credit_along(code, held, names[end + 1..]) is some(credit) { choices.push(credit) }
    }
  }

  any_one_of(choices) else Credit {}
}

// Returns none if the route leads to no test from any of these.
fn Suite.credit_along(self, code: Codebase, held: [Site], route: [Text]) -> Credit? {
  any_one_of(held.filter_map(site => {
    name = route.first() else {
      is_test = testing.is_test_function(code.at(site))
      return if is_test {
        Credit { possible: Set.of([site]), certain: Set.of([site]) }
      } else {
        none
      }
    }

    inner = @bindings.in_class(code, site, name)
    var credit = try @credit_along(code, inner, route[1..])

    // It's also the test of the class, and of each ancestor that has the same one.
    lineage = @bindings.lineage(site)
    for class in lineage.order {
      own = @bindings.in_class(code, class, name)
      test = class.member(route.join("."))
      if inner.any(each => own.has(each)) { credit.possible.add(test) }
      if inner.all(each => own.has(each)) and lineage.certain.has(class) {
        credit.certain.add(test)
      }
    }

    credit
  }))
}

fn any_one_of(choices: [Credit]) -> Credit? {
  var credit = copy try choices.first()
  for other in choices[1..] {
    credit.possible.add_all(other.possible)
    credit.certain = credit.certain.intersection(other.certain)
  }

  credit
}

fn Suite.credit_for_file(self, code: Codebase, file: Str) -> Credit {
  var names = Set.of(code.files[file].keys().filter(name => not name.has('.')))
  if names.has("*") {
    brought = code.imported_by(Target { site: Site { file, name: "*" }, attributes: [] })
    names.extend(brought.map(target => target.site.name))
  }

  var all = Credit {}
  for name in names {
    held = @bindings.in_file(code, file, name)
    for route in held.flat_map(site => @routes_run(code, file, name, site)) {
      credit = @credit_along(code, held, route) else panic("a route leads to a test")
      all.possible.add_all(credit.possible)
      all.certain.add_all(credit.certain)
    }
  }

  all
}

// Returns the routes to the tests that a file would run, in what it has under a name.
fn Suite.routes_run(self, code: Codebase, file: Str, name: Str, site: Site) -> List<Route> {
  if testing.is_test_function(code.at(site)) {
    return if name.starts_with("test") { [[]] } else { [] }
  }

  // A project may have pytest collect other classes, but hardly a mixin.
  may_be_configured = site.file == file and not @with_heirs.has(site)
  if may_be_configured or @is_collected(code, name, site) { @routes_in(code, site) } else { [] }
}
