// Finds what unittest and pytest put around a test: its setup and teardown, marks and fixtures.
import graph
import ./candidates { Candidates }
import ./codebase { Site }
import ./constants
import ./fixtures { Fixtures }
import ./testing

// What unittest and pytest call before and after a test.
pub const class_setup: List<Text> = [
  "setUp", "setUpClass", "asyncSetUp", "setup_method", "setup_class",
]

const class_teardown: List<Text> = [
  "tearDown", "tearDownClass", "asyncTearDown", "teardown_method", "teardown_class",
]

const file_hooks: List<Text> = ["setUpModule", "tearDownModule", "setup_module", "teardown_module"]
const function_hooks: List<Text> = ["setup_function", "teardown_function"]

// Returns the setup and the teardown of a test, or of a class that has or inherits one.
pub fn hooks_for(candidates: Candidates, fixtures: Fixtures, user: Site) -> List<Site> {
  if not candidates.suite.files.has(user.file) { return [] }
  code = candidates.code
  ancestors = candidates.families.ancestors
  lineage: List<Site> = ancestors.get(user) else [user]
  if not lineage.any(site => testing.is_test(code.at(site), code.files[site.file])) { return [] }

  own = if user.owner() is some(class) { lineage + ancestors[class] } else { lineage }
  classes = own + heirs_of_tests(candidates, user).keys().flat_map(heir => ancestors[heir])
  var sites =
    (class_setup + class_teardown).flat_map(name => candidates.members(user, classes, [name]))

  is_function = user.owner() is none and code.at(user).kind == :function
  names = if is_function { file_hooks + function_hooks } else { file_hooks }
  for file in files_running(candidates, fixtures, user) {
    for name in names {
      // An `import *` may bind any name, but only counts here if it leads to this one.
      found = candidates.top_level(file, name)
      if found.any(site => site.name == name) { sites.append(found) }
    }
  }

  sites
}

// Returns the classes that inherit one of a definition's tests, or a class around it.
fn heirs_of_tests(candidates: Candidates, user: Site) -> Set<Site> {
  code = candidates.code
  tests = code.versions(user).flat_map(version => candidates.suite.tests_of(code, version))
  var heirs = Set<Site>()
  for member in Set.of(tests.flat_map(test => test.site.owners() + [test.site])) {
    class = member.owner() else continue
    name = testing.last_part(member.name, '.')
    for heir in candidates.families.descendants.get(class) else [] {
      if heir != class and not candidates.suite.bindings.overrides(code, heir, class, name) {
        heirs.add(heir)
      }
    }
  }

  heirs
}

// Returns what holds the marks of a definition's file, and of each class around a test.
pub fn marks_for(candidates: Candidates, user: Site) -> List<Site> {
  var sites: List<Site> = [Site { file: user.file, name: "pytestmark" }]
  if candidates.suite.files.has(user.file) {
    for class in user.owners().flat_map(owner => candidates.families.ancestors[owner]) {
      sites.extend([class.member("<class>"), class.member("pytestmark")])
    }
  }

  sites.filter(site => candidates.code.has(site))
}

// Returns the fixtures that `user` asks for by name, in a parameter or a mark.
pub fn fixtures_for(candidates: Candidates, fixtures: Fixtures, user: Site) -> List<Site> {
  if not candidates.suite.files.has(user.file) { return [] }
  code = candidates.code
  classes = test_classes(candidates, user)
  files = files_running(candidates, fixtures, user)

  // A class runs the tests that it inherits.
  askers: List<Site> = candidates.families.ancestors.get(user) else [user]
  var names = Set<Text>()
  for asker in askers {
    for reference in code.at(asker).references {
      if reference.origin is :parameter(name) { names.add(name) }
    }
  }

  // A mark may be kept in a variable.
  marked = graph.reachable(askers + marks_asking(candidates, user, classes, files), site => {
    constants.only_constants(code, candidates.named_by(site))
  })

  for site in marked { names.extend(code.at(site).pytest.requested) }

  files.flat_map(file => names.keys().flat_map(name => fixtures.find(code, file, classes, name)))
}

// A test has the fixtures of whichever file runs it, which may be one that inherits or imports it.
fn files_running(candidates: Candidates, fixtures: Fixtures, user: Site) -> List<Text> {
  holders =
    (user.owners() + [user]).flat_map(site => candidates.families.descendants.get(site) else [site])
  outermost = Set.of(holders.map(site => site.owners().first() else site)).keys()
  Set.of(outermost.flat_map(site => fixtures.files_with(candidates.code, site))).keys()
}

// Returns the classes whose marks and fixtures may apply to a test.
fn test_classes(candidates: Candidates, user: Site) -> List<Site> {
  own: List<Site> = if candidates.code.at(user).kind == :class {
    candidates.family(user)
  } else {
    []
  }

  own + user.owners().flat_map(class => candidates.family(class))
}

// Returns what holds the marks that may ask for a test's fixtures, in any class or file that runs
// it. They don't apply to other functions.
fn marks_asking(candidates: Candidates, user: Site, classes: [Site], files: [Text]) -> List<Site> {
  definition = candidates.code.at(user)
  if definition.kind == :function and not testing.is_test_function(definition) { return [] }
  files.flat_map(file => candidates.top_level(file, "pytestmark"))
    + candidates.members(user, classes, ["pytestmark"])
    + candidates.members(user, classes, ["<class>"])
}
