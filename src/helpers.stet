// Finds a definition's direct helpers. Where Python leaves one in doubt, every candidate counts.
import graph
import ./candidates { Candidates }
import ./codebase { Codebase, Site, Target }
import ./families
import ./fixtures { Fixtures }
import ./suite { Suite }
import ./testing

// What unittest and pytest call before and after a test.
const class_setup: List<Text> = ["setUp", "setUpClass", "asyncSetUp", "setup_method", "setup_class"]

const class_teardown: List<Text> = [
  "tearDown", "tearDownClass", "asyncTearDown", "teardown_method", "teardown_class",
]

const file_hooks: List<Text> = ["setUpModule", "tearDownModule", "setup_module", "teardown_module"]
const function_hooks: List<Text> = ["setup_function", "teardown_function"]

// What a method depends on in its class without naming it.
const implicit_members: List<Text> =
  ["<class>", "__new__", "__init__", "__post_init__"] + class_setup

pub type Finder {
  pub readonly candidates: Candidates,
  fixtures: Fixtures,
  // What each site brings along, by its number. It's worked out once, as reviews share helpers.
  brings: graph.Graph = graph.Graph(),
  ingredients: graph.Graph = graph.Graph(),  // What else it brings as a direct helper.
  sites: List<Site> = [],
  numbers: Map<Site, Int> = Map(),
}
  claim every site, number in @numbers { @sites.get(number) == site }

pub fn Finder.new(take code: Codebase, take suite: Suite) -> Finder {
  claim identical(result.code(), old code) and identical(result.suite(), old suite)

  var finder = Finder { fixtures: Fixtures(code, suite.files), candidates: Candidates(code, suite) }
  for file, definitions in finder.candidates.code.files {
    for name, _ in definitions {
      site = Site { file, name }
      finder.numbers[site] = finder.sites.size
      finder.sites.push(site)
    }
  }

  finder.brings = finder.graph_of(site => finder.brought_by(site))
  finder.ingredients = finder.graph_of(site => finder.ingredients_of(site))
  finder
}

pub fn Finder.code(self) -> read Codebase { @candidates.code }
pub fn Finder.suite(self) -> read Suite { @candidates.suite }

fn Finder.graph_of(self, successors: fn(Site) -> List<Site>) -> graph.Graph {
  var lists = List<List<Int>>()
  for at, site in @sites {
    if at > 0 and @bring_alike(@sites[at - 1], site) {
      lists.push(lists[at - 1])
    } else {
      lists.push(successors(site).map(each => @numbers[each]))
    }
  }

  graph.Graph.of_lists(lists)
}

// The variables in a block all name one another, which is slow to follow again for each.
fn Finder.bring_alike(self, one: Site, other: Site) -> Bool {
  [one, other].all(
    site => @candidates.code.at(site).kind == :variable
      and @candidates.code.precedence_of(site) is none
  )
    and one.file == other.file
    and one.owner() == other.owner()
    and @candidates.code.at(one).references == @candidates.code.at(other).references
    and @candidates.patches_for(one) == @candidates.patches_for(other)
}

// Returns the definitions that `user` refers to, itself among them, and all that they bring along.
pub fn Finder.helpers_of(self, user: Site) -> Set<Site> {
  claim result.has(user)
  claim every site in @candidates.named_by(user) { result.has(site) }
  claim every site in @implied_for(user) { result.has(site) }
  claim every site in @hooks_for(user) { result.has(site) }
  claim every site in @fixtures_for(user) { result.has(site) }

  named = @candidates.named_by(user) + @candidates.patches_for(user)
  @with_all_they_bring([user] + named + @implied_for(user) + @hooks_for(user) + @fixtures_for(user))
}

fn Finder.with_all_they_bring(self, direct: [Site]) -> Set<Site> {
  claim every site in direct { result.has(site) }

  with_ingredients = @ingredients.reachable(direct.map(site => @numbers[site]))
  covered = @brings.reachable(with_ingredients.map(number => Int(number)))
  Set.of(covered.map(number => @sites[number]))
}

// Whether `helper` is among the helpers that are found for `user`.
pub spec fn Finder.finds(self, user: Site, helper: Site) -> Bool {
  opaque
  @helpers_of(user) returns _ and @helpers_of(user).has(helper)
}

pub fn Finder.helpers_of_all(self, users: [Site]) -> Set<Site> {
  claim every user in users { result.has(user) }
  claim every helper: Site {
    result.has(helper) == users.any(user => @finds(user, helper))
  }

  var found = Set<Site>()
  for at, user in users {
    invariant every helper: Site {
      found.has(helper) == users[..at].any(done => @finds(done, helper))
    }

    found.add_all(@helpers_of(user))
  }

  found
}

// A variable only names a value, so what a direct helper's value is made from counts as direct too.
fn Finder.ingredients_of(self, site: Site) -> List<Site> {
  if @is_variable(site) {
    return @candidates.named_by(site) + @candidates.patches_for(site)
  }

  if @candidates.code.at(site).kind == :imported { @constants_of(site) } else { [] }
}

// Anything that's covered brings its constants, its patches, and its place among the `import *`s
// that may replace it.
fn Finder.brought_by(self, site: Site) -> List<Site> {
  var sites = @constants_of(site) + @candidates.patches_for(site)
  if @is_variable(site) {
    sites.append(@candidates.named_by(site).flat_map(each => @orders_in(each)))
  }

  if @candidates.code.precedence_of(site) is some(precedence) { sites.push(precedence) }
  sites
}

fn Finder.is_variable(self, site: Site) -> Bool {
  @candidates.code.at(site).kind == :variable or @candidates.code.at(site).is_constant
}

// Returns what has the order of a name's imports, or of a class's bases and `auto()` members. A
// class's methods are left out.
fn Finder.orders_in(self, site: Site) -> List<Site> {
  definition = @candidates.code.at(site)
  if definition.kind is :imported | :variable {
    has_rivals = definition.imports.size > 1 or @candidates.code.precedence_of(site) is not none
    return if has_rivals { [site] } else { [] }
  }

  ancestors = @candidates.families.ancestors.get(site) else return []
  headers = families.headers_with_choice(@candidates.code, ancestors)
  members = site.member("<members>")
  if not @candidates.code.has(members) { return headers }
  is_whole_class = @candidates.code.at(members).logic == definition.logic
  headers + [if is_whole_class { site } else { members }]
}

fn Finder.implied_for(self, user: Site) -> List<Site> {
  var sites: List<Site> = [Site { file: user.file, name: "pytestmark" }]
  if user.owner() is some(class) {
    for name in implicit_members {
      sites.append(@candidates.families.ancestors[class].map(each => each.member(name)))
    }

    sites.append(@candidates.special_methods_for(user, class))
  }

  // A test also has the marks of each class around it.
  if @candidates.suite.files.has(user.file) {
    for class in user.owners().flat_map(owner => @candidates.families.ancestors[owner]) {
      sites.extend([class.member("<class>"), class.member("pytestmark")])
    }
  }

  sites.filter(site => @candidates.code.has(site))
}

// Returns the setup and the teardown of a test, or of a class that has or inherits one.
fn Finder.hooks_for(self, user: Site) -> List<Site> {
  if not @candidates.suite.files.has(user.file) { return [] }
  lineage: List<Site> = @candidates.families.ancestors.get(user) else [user]
  if not lineage.any(
    site => testing.is_test(@candidates.code.at(site), @candidates.code.files[site.file])
  ) {
    return []
  }

  own = if user.owner() is some(class) {
    lineage + @candidates.families.ancestors[class]
  } else {
    lineage
  }

  classes =
    own + @heirs_of_tests(user).keys().flat_map(heir => @candidates.families.ancestors[heir])
  var sites =
    (class_setup + class_teardown).flat_map(name => @candidates.members(user, classes, [name]))

  is_function = user.owner() is none and @candidates.code.at(user).kind == :function
  names = if is_function { file_hooks + function_hooks } else { file_hooks }
  for file in @files_running(user) {
    for name in names {
      // An `import *` may bind any name, but only counts here if it leads to this one.
      found = @candidates.top_level(file, name)
      if found.any(site => site.name == name) { sites.append(found) }
    }
  }

  sites
}

// Returns the classes that inherit one of a definition's tests, or a class around it.
fn Finder.heirs_of_tests(self, user: Site) -> Set<Site> {
  tests = @candidates.code.versions(user)
    .flat_map(version => @candidates.suite.tests_of(@candidates.code, version))
  var heirs = Set<Site>()
  for member in Set.of(tests.flat_map(test => test.site.owners() + [test.site])) {
    class = member.owner() else continue
    name = testing.last_part(member.name, '.')
    for heir in @candidates.families.descendants.get(class) else [] {
      if heir != class
          and not @candidates.suite.bindings.overrides(@candidates.code, heir, class, name) {
        heirs.add(heir)
      }
    }
  }

  heirs
}

// Returns the constants that a helper names, with the imports that lead to them.
fn Finder.constants_of(self, helper: Site) -> List<Site> {
  named = @candidates.code.at(helper).references.flat_map(reference => match reference.origin {
    :top_level(_) | :imported(_) => {
      targets = @candidates.code.candidate_targets(helper.file, reference)
      imports = targets.filter(target => @imports_constant(helper, target))
      orders = targets.flat_map(target => @base_orders(target.site, target.attributes))
      imports.map(target => target.site) + @constants_at(helper, targets) + orders
    }
    // A helper's own fixtures don't count.
    :parameter(_) => @only_constants(@candidates.any_members(helper, reference.attributes))
    :own_class | :base_class => {
      orders = @base_orders(@candidates.class_around(helper) else helper, reference.attributes)
      @only_constants(@candidates.meanings(helper, reference)) + orders
    }
    :class_body | :unknown => @only_constants(@candidates.meanings(helper, reference))
  })

  // A class's copy has the classes inside it, where `self` means something else.
  named + (@candidates.families.inner_methods.get(helper) else []).flat_map(
    method => @constants_of(method)
  )
}

// Returns the headers that choose among a class's inherited constants, if several have one name.
fn Finder.base_orders(self, class: Site, attributes: [Text]) -> List<Site> {
  name = attributes.first() else return []
  ancestors = @candidates.families.ancestors.get(class) else return []
  members = ancestors.map(each => each.member(name)).filter(site => @candidates.code.has(site))
  if @only_constants(members).size < 2 {
    []
  } else {
    families.headers_with_choice(@candidates.code, ancestors)
  }
}

fn Finder.imports_constant(self, helper: Site, target: Target) -> Bool {
  not @constants_at(helper, @candidates.code.candidates_imported_by(target)).is_empty()
}

fn Finder.constants_at(self, helper: Site, targets: [Target]) -> List<Site> {
  @only_constants(targets.flat_map(target => @candidates.expand(helper, target)))
}

fn Finder.only_constants(self, sites: [Site]) -> List<Site> {
  sites.filter(site => @candidates.code.at(site).is_constant)
}

// Returns the fixtures that `user` asks for by name, in a parameter or a mark.
fn Finder.fixtures_for(self, user: Site) -> List<Site> {
  if not @candidates.suite.files.has(user.file) { return [] }
  classes = @test_classes(user)
  files = @files_running(user)

  // A class runs the tests that it inherits.
  askers: List<Site> = @candidates.families.ancestors.get(user) else [user]
  var names = Set<Text>()
  for asker in askers {
    for reference in @candidates.code.at(asker).references {
      if reference.origin is :parameter(name) { names.add(name) }
    }
  }

  // A mark may be kept in a variable.
  marked = graph.reachable(askers + @marks_around(user, classes, files), site => {
    @only_constants(@candidates.named_by(site))
  })

  for site in marked { names.extend(@candidates.code.at(site).pytest.requested) }

  files.flat_map(
    file => names.keys().flat_map(name => @fixtures.find(@candidates.code, file, classes, name))
  )
}

// A test has the fixtures of whichever file runs it, which may be one that inherits or imports it.
fn Finder.files_running(self, user: Site) -> List<Text> {
  holders = (user.owners() + [user]).flat_map(
    site => @candidates.families.descendants.get(site) else [site]
  )
  outermost = Set.of(holders.map(site => site.owners().first() else site)).keys()
  Set.of(outermost.flat_map(site => @fixtures.files_with(@candidates.code, site))).keys()
}

// Returns the classes whose marks and fixtures may apply to a test.
fn Finder.test_classes(self, user: Site) -> List<Site> {
  own: List<Site> = if @candidates.code.at(user).kind == :class {
    @candidates.family(user)
  } else {
    []
  }

  own + user.owners().flat_map(class => @candidates.family(class))
}

// Returns what holds the marks of a test's classes and files. They don't apply to other functions.
fn Finder.marks_around(self, user: Site, classes: [Site], files: [Text]) -> List<Site> {
  definition = @candidates.code.at(user)
  if definition.kind == :function and not testing.is_test_function(definition) { return [] }
  files.flat_map(file => @candidates.top_level(file, "pytestmark"))
    + @candidates.members(user, classes, ["pytestmark"])
    + @candidates.members(user, classes, ["<class>"])
}
