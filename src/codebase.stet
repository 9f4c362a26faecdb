// All of a project's definitions, and which of them a name leads to through the imports. A review
// counts every candidate, which the `candidate` functions find. A run counts only what Python would
// find, which the `runtime` ones follow.
import graph
import ./python { Body, Definition, Import, Outline, Place, Reference }

// Where a definition is, such as "Pump.start" in "src/pump.py".
pub data Site { file: Text, name: Text }

pub Site is Shown {
  fn text(self) -> Text { "{@file}::{@name}" }
}

pub proof fn sites_are_shown_apart(one: Site, other: Site) {
  require not one.name.has(':'), not other.name.has(':')
  claim if "{one}" == "{other}" { one == other }
}

// Returns the class that this is a member of.
pub fn Site.owner(self) -> Site? {
  claim (result is none) == not @name.has('.')
  claim if result is some(class) { class.file == @file and @name.starts_with("{class.name}.") }

  (name, some(_)) = @name.cut_last('.') else return none
  Site { file: @file, name }
}

// Returns all the classes that this is inside.
pub fn Site.owners(self) -> List<Site> {
  class = @owner() else return []
  class.owners() + [class]
}

pub fn Site.member(self, name: Str) -> Site { Site { file: @file, name: "{@name}.{name}" } }

// One `def` or `class` of those that have a site's name. A review has them all in one copy, but
// each is a test of its own.
pub data Version { site: Site, number: Size }

// Each file's definitions, by their names.
pub type Files = Map<Text, Map<Text, Definition>>

// A module is known by its path, such as "src/pump" for src/pump.py or the folder src/pump/.
pub type Codebase {
  pub readonly files: Files,
  shared_logic: Map<Site, Frozen<Text>>,
  // Python's search path isn't known, so a module is listed under every ending of its path.
  modules_by_ending: Map<Text, List<Text>>,
}
  claim is_logic_of(@shared_logic, @files)

pub spec fn logic_at(files: Files, site: Site) -> Text? {
  files.get(site.file)?.get(site.name)?.logic
}

spec fn is_logic_of(shared: Map<Site, Frozen<Text>>, files: Files) -> Bool {
  every site, logic in shared {
    logic_at(files, site) == logic.value and not site.name.has(':')
  }
}

// Whether these have just the definitions that were found, each under its own file and name.
pub spec fn is_index_of(files: Files, outlines: Map<Text, Outline>) -> Bool {
  files.all((file, _) => outlines.has(file)) and every file, outline in outlines {
    files.has(file)
      and outline.definitions.all(found => files[file].has(found.name))
      and every name, kept in files[file] { kept.name == name and outline.definitions.has(kept) }
  }
}

pub fn Codebase.new(outlines: Map<Text, Outline>) -> Codebase {
  claim is_index_of(result.files, outlines)

  var files: Files = Map()
  for file, outline in outlines {
    files[file] = Map.of(outline.definitions, definition => (definition.name, definition))
  }

  Codebase { shared_logic: share_logic(files), modules_by_ending: list_modules(files), files }
}

fn share_logic(files: Files) -> Map<Site, Frozen<Text>> {
  proved require every _, definitions in files {
    every name, _ in definitions { not name.has(':') }
  }

  claim is_logic_of(result, files)

  var shared = Map<Site, Frozen<Text>>()
  for file, definitions in files {
    for name, definition in definitions {
      shared[Site { file, name }] = Frozen.of(definition.logic)
    }
  }

  shared
}

fn list_modules(files: Files) -> Map<Text, List<Text>> {
  var by_ending = Map<Text, List<Text>>()
  for file, _ in files {
    parts = module_of(file).split('/').list()
    for end in 1..=parts.size {
      for start in 0..end {
        edit modules = by_ending.get_or_insert(parts[start..end].join("/"), [])
        modules.push_unique(parts[..end].join("/"))
      }
    }
  }

  by_ending
}

pub fn Codebase.has(self, site: Site) -> Bool { @files.get(site.file)?.has(site.name) else false }

pub fn Codebase.at(self, site: Site) -> read Definition {
  @files.get(site.file)?.get(site.name) else panic("every site comes from this codebase")
}

pub fn Codebase.versions(self, site: Site) -> List<Version> {
  List.filled_by(@at(site).bodies.size, number => Version { site, number })
}

pub fn Codebase.body(self, version: Version) -> read Body {
  @at(version.site).bodies[version.number]
}

// Returns the class whose member a site is, at some place in its file.
pub fn Codebase.class_at(self, member: Site, place: Place) -> Version? {
  site = try member.owner()
  Version { site, number: try @at(site).bodies.find_last_where(body => body.start < place) }
}

pub fn Codebase.class_of(self, member: Version) -> Version? {
  @class_at(member.site, @body(member).start)
}

// The text is shared, since hundreds of snapshots may have the same large class.
pub fn Codebase.logic(self, site: Site) -> Frozen<Text> {
  claim logic_at(@files, site) == result.value and not site.name.has(':')

  @shared_logic[site]
}

// A definition that a reference leads to, and the attributes that it then takes from it.
pub data Target { site: Site, attributes: List<Text> }

// Attributes that are still to be looked up, starting in a module.
data ModuleLookup { module: Text, attributes: List<Text> }

// Finds what a reference that begins with a name in `file` may mean, including each import on the
// way. A module that's used as a value stands for all that's in it.
pub fn Codebase.candidate_targets(self, file: Str, reference: Reference) -> List<Target> {
  @reached_from(@first_lookups(file, reference))
}

// Finds each name of a module that a reference may pass through, even one that isn't defined there.
// Here a module that's used as a value stands for nothing.
pub fn Codebase.candidate_names(self, file: Str, reference: Reference) -> List<Target> {
  var targets = List<Target>()
  for lookup in graph.reachable(@first_lookups(file, reference), each => {
    if each.attributes.is_empty() { [] } else { @next_lookups(each) }
  }) {
    name = lookup.attributes.first() else continue
    for home in files_of(lookup.module).filter(each => @files.has(each)) {
      targets.push(Target { site: Site { file: home, name }, attributes: lookup.attributes[1..] })
    }
  }

  targets
}

// Finds each name of a module that an import and these attributes may reach first. Unlike
// `candidate_names`, it follows no further import, and prefers the module that Python would find.
pub fn Codebase.runtime_names(self, file: Str, source: Import, attributes: [Text]) -> List<Target> {
  var lookups = @follow(file, source, attributes), names = List<Target>()
  if @nearest_module(file, source) is some(nearest) {
    lookups.retain(lookup => lookup.module == nearest)
  }

  for lookup in lookups {
    var module = lookup.module
    for at, name in lookup.attributes {
      for home in files_of(module).filter(each => @files.has(each)) {
        rest = lookup.attributes[at + 1..]
        names.push(Target { site: Site { file: home, name }, attributes: rest })
      }

      module = inside(module, name)
    }
  }

  names
}

// A test runner puts a folder above the test on the search path, but never one that's a package.
fn Codebase.nearest_module(self, file: Str, source: Import) -> Text? {
  if source.level > 0 { return none }
  parts: List<Text> = file.split('/').map(part => part)
  for depth in reverse 0..parts.size {
    folder = parts[..depth].join("/")
    module = inside(folder, source.path.join("/"))
    is_package = @files.has(inside(folder, "__init__.py"))
    if not is_package and files_of(module).any(each => @files.has(each)) { return module }
  }

  none
}

fn Codebase.first_lookups(self, file: Str, reference: Reference) -> List<ModuleLookup> {
  match reference.origin {
    :top_level(name) => [
      ModuleLookup { module: module_of(file), attributes: [name] + reference.attributes },
    ]
    :imported(source) => @follow(file, source, reference.attributes)
    :parameter(_) | :own_class | :class_body | :base_class | :unknown => []
  }
}

// Finds what a target's imports lead to.
pub fn Codebase.candidates_imported_by(self, target: Target) -> List<Target> {
  @reached_from(@follow_imports(target))
}

// Returns a name's precedence, if an `import *` in its file may give it another meaning.
pub fn Codebase.precedence_of(self, site: Site) -> Site? {
  precedence = Site { file: site.file, name: "{site.name} or *" }
  if not @has(precedence) { return none }
  own = [site] + @candidates_imported_by(Target { site, attributes: [] }).map(target => target.site)
  rivals =
    @candidates_imported_by(Target { site: Site { ..site, name: "*" }, attributes: [site.name] })
  is_contested = rivals.any(rival => @at(rival.site).kind != :imported and not own.has(rival.site))
  if is_contested { precedence } else { none }
}

fn Codebase.reached_from(self, starts: [ModuleLookup]) -> List<Target> {
  graph
    .reachable(starts, lookup => @next_lookups(lookup))
    .keys()
    .flat_map(lookup => @targets(lookup))
}

fn Codebase.targets(self, lookup: ModuleLookup) -> List<Target> {
  var targets = List<Target>()
  for file in files_of(lookup.module) {
    definitions = @files.get(file) else continue
    if lookup.attributes.first() is some(name) {
      if definitions.has(name) {
        targets.push(Target { site: Site { file, name }, attributes: lookup.attributes[1..] })
      }

      // An `import *` may bind any name, even one that the file defines.
      if definitions.has("*") {
        targets.push(Target { site: Site { file, name: "*" }, attributes: lookup.attributes })
      }
    } else {
      for name, definition in definitions {
        if not name.has('.') and definition.kind != :precedence {
          targets.push(Target { site: Site { file, name }, attributes: [] })
        }
      }
    }
  }

  targets
}

fn Codebase.next_lookups(self, lookup: ModuleLookup) -> List<ModuleLookup> {
  var next = @targets(lookup).flat_map(target => @follow_imports(target))
  if lookup.attributes.first() is some(name) {
    submodule = inside(lookup.module, name)
    next.push(ModuleLookup { module: submodule, attributes: lookup.attributes[1..] })
  }

  next
}

fn Codebase.follow_imports(self, target: Target) -> List<ModuleLookup> {
  @at(target.site).imports.flat_map(source => @follow(target.site.file, source, target.attributes))
}

fn Codebase.follow(self, file: Str, source: Import, attributes: [Text]) -> List<ModuleLookup> {
  name: List<Text> = if source.name is some(imported) { [imported] } else { [] }
  wanted = name + attributes
  lookups = @modules_named(file, source).map(module => ModuleLookup { module, attributes: wanted })
  may_begin_above = source.level == 0 and (lookups.is_empty() or @files.has("__init__.py"))
  if may_begin_above { lookups + @from_above(source.path, wanted) } else { lookups }
}

fn Codebase.modules_named(self, file: Str, source: Import) -> List<Text> {
  if source.level == 0 { return @modules_by_ending.get(source.path.join("/")) else [] }
  parts: List<Text> = file.split('/').map(part => part)
  depth = Size.of(parts.size - source.level) else return []  // It's above the project.
  [(parts[..depth] + source.path).join("/")]
}

// The project's folder may itself be a package, anywhere along a name such as `acme.pump.dose.MAX`.
// Unless it has an __init__.py, both a module and a name in it have to match, so that a library's
// `unittest.main` isn't taken for main.py.
fn Codebase.from_above(self, path: [Text], attributes: [Text]) -> List<ModuleLookup> {
  var lookups = List<ModuleLookup>()
  for start in 1..=path.size {
    if @files.has("__init__.py") or path.size - start + attributes.size >= 2 {
      lookups.push(ModuleLookup { module: path[start..].join("/"), attributes })
    }
  }

  for start in 1..attributes.size - 1 {
    lookups.push(ModuleLookup { module: "", attributes: attributes[start..] })
  }

  lookups
}

fn module_of(file: Str) -> Str {
  if file == "__init__.py" {
    ""
  } else {
    file.strip_suffix("/__init__.py") else file.trim_suffix(".py")
  }
}

fn files_of(module: Str) -> [Text; 2] { ["{module}.py", inside(module, "__init__.py")] }

fn inside(folder: Str, name: Str) -> Text {
  if folder.is_empty() { name } else { "{folder}/{name}" }
}
