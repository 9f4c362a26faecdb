// Finds the test files, the tests that each definition stands for, and those that a case runs.
import ./bindings { Bindings, Held }
import ./codebase { Codebase, Site, Target, Version }
import ./python { Reference }
import ./test_ids { TestId }
import ./testing

pub type Suite {
  pub readonly files: Set<Text> = Set(),
  pub readonly bindings: Bindings = Bindings(),
  members: Map<Site, List<Text>> = Map(),  // Only the names that may be tests, or hold some.
  files_by_dotted_path: Map<Text, List<Text>> = Map(),
  with_heirs: Set<Version> = Set(),
  contested: Set<Version> = Set(),  // The tests and classes whose names may hold something else.
}

// The names that lead to a test, such as TestInner and test_stop from the class around them.
type Route = List<Text>

pub fn Suite.new(code: Codebase) -> Suite {
  var suite = Suite {}, classes = List<Version>()
  for file, definitions in code.files {
    if testing.is_test_file(file, definitions) { suite.files.add(file) }
    dotted_path = file.trim_suffix(".py").replace("/", ".")
    suite.files_by_dotted_path.get_or_insert(dotted_path, []).push(file)
    for name, definition in definitions {
      if definition.kind == :class { classes.append(code.versions(Site { file, name })) }
      (class, some(member)) = name.cut_last('.') else continue
      if definition.kind == :class or member.lower_ascii().starts_with("test") {
        suite.members.get_or_insert(Site { file, name: class }, []).push(member)
      }
    }
  }

  for class in classes {
    suite.bindings.add(code, class)
    suite.with_heirs.extend(suite.bindings.runtime_lineage(class).order[1..])
  }

  // A file's only test may be one that it inherits.
  for class in classes {
    file = class.site.file
    if testing.is_named_as_test_file(file) and not suite.routes_in(code, class).is_empty() {
      suite.files.add(file)
    }
  }

  for file, definitions in code.files {
    for name, definition in definitions {
      if definition.kind == :class or testing.is_test_function(definition) {
        suite.contested.extend(suite.contested_at(code, Site { file, name }))
      }
    }
  }

  suite
}

fn Suite.contested_at(self, code: Codebase, site: Site) -> List<Version> {
  var contested = List<Version>()
  for namesakes in code.versions(site).chunks_by(version => code.class_of(version)) {
    held = match code.class_of(namesakes[0]) {
      some(class) => @bindings.in_class(code, class, testing.last_part(site.name, '.'))
      none => @bindings.in_file(code, site.file, site.name)
    }

    is_alone = if held.versions.is_empty() { namesakes.size == 1 } else { held.versions.size == 1 }
    contested.extend(namesakes.filter(version => {
      held.may_be_other or not is_alone or held.versions.any(each => each != version)
    }))
  }

  contested
}

fn Suite.id_of(self, code: Codebase, version: Version) -> TestId {
  id = match code.class_of(version) {
    some(class) => @id_of(code, class).member(testing.last_part(version.site.name, '.'))
    none => TestId(version.site)
  }

  if @contested.has(version) { id.numbered(version.number) } else { id }
}

// Returns a test itself, or each test that a class has or inherits.
pub fn Suite.tests_of(self, code: Codebase, version: Version) -> List<TestId> {
  site = version.site
  if not @files.has(site.file) { return [] }
  if testing.is_test_function(code.at(site)) { return [@id_of(code, version)] }
  written = Set.of(
    testing.tests_in(code.at(site), code.files[site.file])
      .flat_map(name => code.versions(Site { ..site, name }))
      .filter(test => is_within(code, test, version))
  )

  // Any other test is named as the class's member.
  var ids = Set.of(written.map(test => @id_of(code, test)))
  for (route, test) in @routes_in(code, version) {
    path = route.join(".")
    if not written.has(test) or test.site != site.member(path) {
      ids.add(@id_of(code, version).member(path))
    }
  }

  ids.keys()
}

// Whether a definition is a test, or a class that has or inherits one.
pub fn Suite.is_test(self, code: Codebase, version: Version) -> Bool {
  @files.has(version.site.file) and not @tests_of(code, version).is_empty()
}

fn is_within(code: Codebase, inner: Version, outer: Version) -> Bool {
  inner == outer or (code.class_of(inner) is some(class) and is_within(code, class, outer))
}

// Returns each route with the test that it leads to. `outer` has the classes that this one was
// reached through, as one of them may be its base.
fn Suite.routes_in(
  self,
  code: Codebase,
  class: Version,
  outer: [Version] = [],
) -> List<(Route, Version)> {
  var names = Set<Text>(), routes = List<(Route, Version)>()
  for holder in @bindings.runtime_lineage(class).order {
    names.extend(@members.get(holder.site) else [])
  }

  for name in names {
    for held in @bindings.in_class(code, class, name).versions {
      if code.body(held).is_class {
        is_inner = name.starts_with("Test") or held.site.name.ends_with(".{name}")
        if not is_inner or outer.has(held) { continue }
        for (route, test) in @routes_in(code, held, outer + [class]) {
          routes.push(([name] + route, test))
        }
      } else if name.starts_with("test") and testing.is_test_function(code.at(held.site)) {
        // A fake of a device may inherit a method such as test_battery.
        class_name = testing.last_part(class.site.name, '.')
        if @files.has(held.site.file) or @is_collected(code, class_name, class) {
          routes.push(([name], held))
        }
      }
    }
  }

  routes
}

// Whether pytest takes a class of this name for tests, unless it's told otherwise.
fn Suite.is_collected(self, code: Codebase, name: Str, class: Version) -> Bool {
  name.starts_with("Test")
    or @bindings.runtime_lineage(class).order
      .any(each => code.at(each.site).bases.any(is_test_case))
}

fn is_test_case(base: Reference) -> Bool {
  if base.attributes.last() is some(name) { return name.ends_with("TestCase") }
  base.origin is :top_level(name) and name.ends_with("TestCase")
}

// The tests that a case may have run, and those that it surely did.
pub data Credit { possible: Set<TestId> = Set(), certain: Set<TestId> = Set() }

// Takes the attributes of a JUnit `testcase`.
pub fn Suite.credit_for(self, code: Codebase, classname: Str, full_name: Str) -> Credit {
  name = full_name.cut('[').0.cut(' ').0
  if classname.is_empty() {
    // A file's path may have a space.
    files = @files_by_dotted_path.get(full_name) else @files_by_dotted_path.get(name) else []
    return any_one_of(files.map(file => @credit_for_file(code, file))) else Credit {}
  }

  if name.has('.') { return Credit {} }
  names: List<Text> = classname.split('.').map(part => part) + [name]
  var choices = List<Credit>()
  for end in 1..names.size {
    for file in @files_by_dotted_path.get(names[..end].join(".")) else [] {
      held = @bindings.in_file(code, file, names[end])
      if @credit_along(code, held, names[end + 1..]) is some(credit) { choices.push(credit) }
    }
  }

  any_one_of(choices) else Credit {}
}

// Returns none if the route leads to nothing that can be run.
fn Suite.credit_along(self, code: Codebase, held: Held, route: [Text]) -> Credit? {
  var choices = held.versions.filter_map(version => {
    name = route.first() else {
      if not testing.is_test_function(code.at(version.site)) { return none }
      own = Set.of([@id_of(code, version)])
      return some(Credit { possible: own, certain: own })
    }

    inner = @bindings.in_class(code, version, name)
    var credit = try @credit_along(code, inner, route[1..])

    // A class may stand for both of the tests that an `if` chooses between. But where it's a base
    // that's in doubt, the class has only one test, whichever that is.
    lineage = @bindings.runtime_lineage(version)
    is_base_in_doubt = lineage.certain.size < lineage.order.size
    is_one_test = not credit.certain.is_empty() or (is_base_in_doubt and not inner.may_be_other)

    // It's also the test of the class, and of each ancestor that has the same one.
    for class in lineage.order {
      own = @bindings.in_class(code, class, name).versions
      test = @id_of(code, class).member(route.join("."))
      if own.has_any(inner.versions) { credit.possible.add(test) }
      if is_one_test and own.has_all(inner.versions) and lineage.certain.has(class) {
        credit.certain.add(test)
      }
    }

    credit
  })

  if held.may_be_other { choices.push(Credit {}) }
  any_one_of(choices)
}

fn any_one_of(choices: [Credit]) -> Credit? {
  var credit = copy try choices.first()
  for other in choices[1..] {
    credit.possible.add_all(other.possible)
    credit.certain = credit.certain.intersection(other.certain)
  }

  credit
}

fn Suite.credit_for_file(self, code: Codebase, file: Str) -> Credit {
  var names = Set.of(code.files[file].keys().filter(name => not name.has('.')))
  if names.has("*") {
    brought = code.candidates_imported_by(Target { site: Site { file, name: "*" }, attributes: [] })
    names.extend(brought.map(target => target.site.name))
  }

  var all = Credit {}
  for name in names {
    held = @bindings.in_file(code, file, name)
    for route in held.versions.keys().flat_map(version => @routes_run(code, file, name, version)) {
      credit = @credit_along(code, held, route) else panic("a route leads to a test")
      all.possible.add_all(credit.possible)
      all.certain.add_all(credit.certain)
    }
  }

  all
}

// Returns the routes to the tests that a file would run, in what it has under a name.
fn Suite.routes_run(self, code: Codebase, file: Str, name: Str, held: Version) -> List<Route> {
  if testing.is_test_function(code.at(held.site)) {
    return if name.starts_with("test") { [[]] } else { [] }
  }

  // A project may have pytest collect other classes, but hardly a mixin.
  may_be_configured = held.site.file == file and not @with_heirs.has(held)
  if not may_be_configured and not @is_collected(code, name, held) { return [] }
  @routes_in(code, held).map(((route, _)) => route)
}
