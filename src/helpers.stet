// Finds a definition's direct helpers. Where Python leaves one in doubt, every candidate counts.
import graph
import ./codebase { Codebase, Site, Target }
import ./families { Families }
import ./fixtures { Fixtures }
import ./patches { Patches }
import ./python { Reference }
import ./suite { Suite }
import ./testing

// What unittest and pytest call before and after a test.
const class_setup: List<Text> = ["setUp", "setUpClass", "asyncSetUp", "setup_method", "setup_class"]

const class_teardown: List<Text> = [
  "tearDown", "tearDownClass", "asyncTearDown", "teardown_method", "teardown_class",
]

const file_hooks: List<Text> = ["setUpModule", "tearDownModule", "setup_module", "teardown_module"]
const function_hooks: List<Text> = ["setup_function", "teardown_function"]

// What a method depends on in its class without naming it.
const implicit_members: List<Text> =
  ["<class>", "__new__", "__init__", "__post_init__"] + class_setup

pub type Finder {
  pub readonly code: Codebase,
  pub readonly suite: Suite,
  fixtures: Fixtures,
  families: Families,
  patches: Patches,
  members_by_name: Map<Text, List<Site>> = Map(),
  special_names: Set<Text> = Set(),  // Those of them such as __getitem__.
  // What each site brings along, by its number. It's worked out once, as reviews share helpers.
  brings: graph.Graph = graph.Graph(),
  ingredients: graph.Graph = graph.Graph(),  // What else it brings as a direct helper.
  sites: List<Site> = [],
  numbers: Map<Site, Int> = Map(),
}
  claim every site, number in @numbers { @sites.get(number) == site }

pub fn Finder.new(take code: Codebase, take suite: Suite) -> Finder {
  claim identical(result.code, old code) and identical(result.suite, old suite)

  families = Families(code)
  patches = Patches(code, suite.files, families)
  var finder = Finder { fixtures: Fixtures(code, suite.files), families, patches, suite, code }

  for file, definitions in finder.code.files {
    for name, _ in definitions {
      site = Site { file, name }
      finder.numbers[site] = finder.sites.size
      finder.sites.push(site)
      if name.cut_last('.').1 is some(member) {
        finder.members_by_name.get_or_insert(member, []).push(site)
      }
    }
  }

  for member, adding in finder.patches.added_to_classes {
    if member.name.cut_last('.').1 is some(name) {
      finder.members_by_name.get_or_insert(name, []).extend(adding)
    }
  }

  for name, _ in finder.members_by_name {
    if name.starts_with("__") and name.ends_with("__") { finder.special_names.add(name) }
  }

  finder.brings = finder.graph_of(site => finder.brought_by(site))
  finder.ingredients = finder.graph_of(site => finder.ingredients_of(site))
  finder
}

fn Finder.graph_of(self, successors: fn(Site) -> List<Site>) -> graph.Graph {
  var lists = List<List<Int>>()
  for at, site in @sites {
    if at > 0 and @bring_alike(@sites[at - 1], site) {
      lists.push(lists[at - 1])
    } else {
      lists.push(successors(site).map(each => @numbers[each]))
    }
  }

  graph.Graph.of_lists(lists)
}

// The variables in a block all name one another, which is slow to follow again for each.
fn Finder.bring_alike(self, one: Site, other: Site) -> Bool {
  [one, other].all(site => @code.at(site).kind == :variable and @code.precedence_of(site) is none)
    and one.file == other.file
    and one.owner() == other.owner()
    and @code.at(one).references == @code.at(other).references
    and @patches.find(@code, one) == @patches.find(@code, other)
}

// Returns the definitions that `user` refers to, itself among them, and all that they bring along.
pub fn Finder.helpers_of(self, user: Site) -> Set<Site> {
  claim result.has(user)
  claim every site in @named_by(user) { result.has(site) }
  claim every site in @implied_for(user) { result.has(site) }
  claim every site in @hooks_for(user) { result.has(site) }
  claim every site in @fixtures_for(user) { result.has(site) }

  named = @named_by(user) + @patches.find(@code, user)
  @with_all_they_bring([user] + named + @implied_for(user) + @hooks_for(user) + @fixtures_for(user))
}

fn Finder.with_all_they_bring(self, direct: [Site]) -> Set<Site> {
  claim every site in direct { result.has(site) }

  with_ingredients = @ingredients.reachable(direct.map(site => @numbers[site]))
  covered = @brings.reachable(with_ingredients.map(number => Int(number)))
  Set.of(covered.map(number => @sites[number]))
}

// Whether `helper` is among the helpers that are found for `user`.
pub spec fn Finder.finds(self, user: Site, helper: Site) -> Bool {
  opaque
  @helpers_of(user) returns _ and @helpers_of(user).has(helper)
}

pub fn Finder.helpers_of_all(self, users: [Site]) -> Set<Site> {
  claim every user in users { result.has(user) }
  claim every helper: Site {
    result.has(helper) == users.any(user => @finds(user, helper))
  }

  var found = Set<Site>()
  for at, user in users {
    invariant every helper: Site {
      found.has(helper) == users[..at].any(done => @finds(done, helper))
    }

    found.add_all(@helpers_of(user))
  }

  found
}

// A variable only names a value, so what a direct helper's value is made from counts as direct too.
fn Finder.ingredients_of(self, site: Site) -> List<Site> {
  if @is_variable(site) { return @named_by(site) + @patches.find(@code, site) }
  if @code.at(site).kind == :imported { @constants_of(site) } else { [] }
}

// Anything that's covered brings its constants, its patches, and its place among the `import *`s
// that may replace it.
fn Finder.brought_by(self, site: Site) -> List<Site> {
  var sites = @constants_of(site) + @patches.find(@code, site)
  if @is_variable(site) {
    sites.append(@named_by(site).flat_map(each => @orders_in(each)))
  }

  if @code.precedence_of(site) is some(precedence) { sites.push(precedence) }
  sites
}

fn Finder.is_variable(self, site: Site) -> Bool {
  @code.at(site).kind == :variable or @code.at(site).is_constant
}

// Returns what has the order of a name's imports, or of a class's bases and `auto()` members. A
// class's methods are left out.
fn Finder.orders_in(self, site: Site) -> List<Site> {
  definition = @code.at(site)
  if definition.kind is :imported | :variable {
    has_rivals = definition.imports.size > 1 or @code.precedence_of(site) is not none
    return if has_rivals { [site] } else { [] }
  }

  ancestors = @families.ancestors.get(site) else return []
  headers = families.headers_with_choice(@code, ancestors)
  members = site.member("<members>")
  if not @code.has(members) { return headers }
  is_whole_class = @code.at(members).logic == definition.logic
  headers + [if is_whole_class { site } else { members }]
}

fn Finder.implied_for(self, user: Site) -> List<Site> {
  var sites: List<Site> = [Site { file: user.file, name: "pytestmark" }]
  if user.owner() is some(class) {
    for name in implicit_members {
      sites.append(@families.ancestors[class].map(each => each.member(name)))
    }

    sites.append(@special_methods_for(user, class))
  }

  // A test also has the marks of each class around it.
  if @suite.files.has(user.file) {
    for class in user.owners().flat_map(owner => @families.ancestors[owner]) {
      sites.extend([class.member("<class>"), class.member("pytestmark")])
    }
  }

  sites.filter(site => @code.has(site))
}

// Python may call any special method on a self that's used whole, as in `self[drug]` or
// `with self`.
fn Finder.special_methods_for(self, method: Site, class: Site) -> List<Site> {
  definition = @code.at(method)
  whole_self = Reference { origin: :own_class, attributes: [] }
  if definition.kind != :function or not definition.references.has(whole_self) { return [] }
  family = Set.of(@family(class)).keys()

  // An heir's unknown base isn't guessed at, as that would bring every constructor in the project.
  @special_names.keys().flat_map(name => {
    @members(method, family, [name]) + @attributes_of(method, [class], [name])
  })
}

// Returns the setup and the teardown of a test, or of a class that has or inherits one.
fn Finder.hooks_for(self, user: Site) -> List<Site> {
  if not @suite.files.has(user.file) { return [] }
  lineage: List<Site> = @families.ancestors.get(user) else [user]
  if not lineage.any(site => testing.is_test(@code.at(site), @code.files[site.file])) { return [] }

  own = if user.owner() is some(class) { lineage + @families.ancestors[class] } else { lineage }
  classes = own + @heirs_of_tests(user).keys().flat_map(heir => @families.ancestors[heir])
  var sites = (class_setup + class_teardown).flat_map(name => @members(user, classes, [name]))

  is_function = user.owner() is none and @code.at(user).kind == :function
  names = if is_function { file_hooks + function_hooks } else { file_hooks }
  for file in @files_running(user) {
    for name in names {
      // An `import *` may bind any name, but only counts here if it leads to this one.
      found = @top_level(file, name)
      if found.any(site => site.name == name) { sites.append(found) }
    }
  }

  sites
}

// Returns the classes that inherit one of a definition's tests, or a class around it.
fn Finder.heirs_of_tests(self, user: Site) -> Set<Site> {
  tests = @code.versions(user).flat_map(version => @suite.tests_of(@code, version))
  var heirs = Set<Site>()
  for member in Set.of(tests.flat_map(test => test.site.owners() + [test.site])) {
    class = member.owner() else continue
    name = testing.last_part(member.name, '.')
    for heir in @families.descendants.get(class) else [] {
      if heir != class and not @suite.bindings.overrides(@code, heir, class, name) {
        heirs.add(heir)
      }
    }
  }

  heirs
}

fn Finder.named_by(self, user: Site) -> List<Site> {
  named = @code.at(user).references.flat_map(reference => @meanings(user, reference))

  // A class comes with its bases, even if it was found as another's member.
  named.flat_map(site => @families.ancestors.get(site) else [site])
}

// Returns the constants that a helper names, with the imports that lead to them.
fn Finder.constants_of(self, helper: Site) -> List<Site> {
  named = @code.at(helper).references.flat_map(reference => match reference.origin {
    :top_level(_) | :imported(_) => {
      targets = @code.candidate_targets(helper.file, reference)
      imports = targets.filter(target => @imports_constant(helper, target))
      orders = targets.flat_map(target => @base_orders(target.site, target.attributes))
      imports.map(target => target.site) + @constants_at(helper, targets) + orders
    }
    // A helper's own fixtures don't count.
    :parameter(_) => @only_constants(@any_members(helper, reference.attributes))
    :own_class | :base_class => {
      orders = @base_orders(@class_around(helper) else helper, reference.attributes)
      @only_constants(@meanings(helper, reference)) + orders
    }
    :class_body | :unknown => @only_constants(@meanings(helper, reference))
  })

  // A class's copy has the classes inside it, where `self` means something else.
  named + (@families.inner_methods.get(helper) else []).flat_map(method => @constants_of(method))
}

// Returns the headers that choose among a class's inherited constants, if several have one name.
fn Finder.base_orders(self, class: Site, attributes: [Text]) -> List<Site> {
  name = attributes.first() else return []
  ancestors = @families.ancestors.get(class) else return []
  members = ancestors.map(each => each.member(name)).filter(site => @code.has(site))
  if @only_constants(members).size < 2 {
    []
  } else {
    families.headers_with_choice(@code, ancestors)
  }
}

fn Finder.imports_constant(self, helper: Site, target: Target) -> Bool {
  not @constants_at(helper, @code.candidates_imported_by(target)).is_empty()
}

fn Finder.constants_at(self, helper: Site, targets: [Target]) -> List<Site> {
  @only_constants(targets.flat_map(target => @expand(helper, target)))
}

fn Finder.only_constants(self, sites: [Site]) -> List<Site> {
  sites.filter(site => @code.at(site).is_constant)
}

fn Finder.meanings(self, user: Site, reference: Reference) -> List<Site> {
  attributes = reference.attributes
  match reference.origin {
    :top_level(_) | :imported(_) => {
      @code.candidate_targets(user.file, reference).flat_map(target => @expand(user, target))
    }
    :own_class | :class_body | :base_class => {
      // A class that's inside a function has no definition of its own.
      class = @class_around(user) else return @any_members(user, attributes)
      match reference.origin {
        :class_body => @members(user, @family(class), attributes)
        :base_class => @super_members(user, class, attributes)
        else => @attributes_of(user, @family(class), attributes)
      }
    }
    :parameter(name) => @namesakes(user, name) + @any_members(user, attributes)
    :unknown => @any_members(user, attributes)
  }
}

fn Finder.class_around(self, site: Site) -> Site? {
  if @code.at(site).kind == :class { site } else { site.owner() }
}

// Returns the classes that an instance of this one may get its members from.
fn Finder.family(self, class: Site) -> List<Site> {
  @families.descendants[class]
    .filter(heir => @can_see(class, heir))
    .flat_map(heir => @families.ancestors[heir])
}

// In an heir that has several bases, `super()` may lead on to one of the others.
fn Finder.super_members(self, user: Site, class: Site, attributes: [Text]) -> List<Site> {
  family = @family(class)
  if family.any(each => @families.with_unknown_bases.has(each)) {
    return @any_members(user, attributes)
  }

  others = family.filter(other => not @families.ancestors[other].has(class))
  @members(user, @families.ancestors[class] + others, attributes)
}

fn Finder.expand(self, user: Site, target: Target) -> List<Site> {
  match @code.at(target.site).kind {
    :imported | :precedence => [target.site]
    :function | :header | :variable => [target.site] + @any_members(user, target.attributes)
    :class => @families.ancestors[target.site]
      + @attributes_of(user, @families.ancestors[target.site], target.attributes)
  }
}

// Looks up the first attribute in these classes. The type of what it holds isn't known.
fn Finder.members(self, user: Site, classes: [Site], attributes: [Text]) -> List<Site> {
  name = attributes.first() else return []
  members = classes.map(class => class.member(name))
  added = members.flat_map(site => @patches.added_to_classes.get(site) else [])
  members.filter(site => @code.has(site)) + added + @any_members(user, attributes[1..])
}

// An unknown base may have any class's member of that name, unless the class's own hides it.
fn Finder.attributes_of(self, user: Site, classes: [Site], attributes: [Text]) -> List<Site> {
  name = attributes.first() else return []
  is_in_doubt = classes.any(
    class => @families.with_unknown_bases.has(class) and not @code.has(class.member(name))
  )
  guessed = if is_in_doubt { @any_members(user, [name]) } else { List<Site>() }
  @members(user, classes, attributes) + guessed
}

// An attribute of a value whose type isn't known may be any class's member of that name.
fn Finder.any_members(self, user: Site, attributes: [Text]) -> List<Site> {
  attributes.flat_map(name => {
    candidates = @members_by_name.get(name) else return []
    candidates.filter(site => @can_see(user, site))
  })
}

// Product code doesn't depend on the tests' fakes.
fn Finder.can_see(self, user: Site, other: Site) -> Bool {
  @suite.files.has(user.file) or not @suite.files.has(other.file)
}

// Whatever has the name of a test's parameter, in its class, its file or a conftest.py above it,
// counts as a fixture however it's declared.
fn Finder.namesakes(self, user: Site, name: Str) -> List<Site> {
  if not @suite.files.has(user.file) { return [] }
  in_files = fixtures.files_for(user.file).flat_map(file => @top_level(file, name))
  class = @class_around(user) else return in_files
  in_files + @members(user, @families.ancestors[class], [name])
}

fn Finder.top_level(self, file: Str, name: Str) -> List<Site> {
  reference = Reference { origin: :top_level(name), attributes: [] }
  @code.candidate_targets(file, reference).map(target => target.site)
}

// Returns the fixtures that `user` asks for by name, in a parameter or a mark.
fn Finder.fixtures_for(self, user: Site) -> List<Site> {
  if not @suite.files.has(user.file) { return [] }
  classes = @test_classes(user)
  files = @files_running(user)

  // A class runs the tests that it inherits.
  askers: List<Site> = @families.ancestors.get(user) else [user]
  var names = Set<Text>()
  for asker in askers {
    for reference in @code.at(asker).references {
      if reference.origin is :parameter(name) { names.add(name) }
    }
  }

  // A mark may be kept in a variable.
  marked = graph.reachable(askers + @marks_around(user, classes, files), site => {
    @only_constants(@named_by(site))
  })

  for site in marked { names.extend(@code.at(site).pytest.requested) }

  files.flat_map(file => names.keys().flat_map(name => @fixtures.find(@code, file, classes, name)))
}

// A test has the fixtures of whichever file runs it, which may be one that inherits or imports it.
fn Finder.files_running(self, user: Site) -> List<Text> {
  holders = (user.owners() + [user]).flat_map(site => @families.descendants.get(site) else [site])
  outermost = Set.of(holders.map(site => site.owners().first() else site)).keys()
  Set.of(outermost.flat_map(site => @fixtures.files_with(@code, site))).keys()
}

// Returns the classes whose marks and fixtures may apply to a test.
fn Finder.test_classes(self, user: Site) -> List<Site> {
  own: List<Site> = if @code.at(user).kind == :class { @family(user) } else { [] }
  own + user.owners().flat_map(class => @family(class))
}

// Returns what holds the marks of a test's classes and files. They don't apply to other functions.
fn Finder.marks_around(self, user: Site, classes: [Site], files: [Text]) -> List<Site> {
  definition = @code.at(user)
  if definition.kind == :function and not testing.is_test_function(definition) { return [] }
  files.flat_map(file => @top_level(file, "pytestmark"))
    + @members(user, classes, ["pytestmark"])
    + @members(user, classes, ["<class>"])
}
