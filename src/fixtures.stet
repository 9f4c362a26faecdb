// Finds the pytest fixtures that go by a name.
import graph
import ./codebase { Codebase, Site, Target }
import ./python { Import, Origin, Pytest, Reference }

pub type Fixtures {
  declared: Map<Text, List<Site>> = Map(),     // By the name in `fixture(name=...)`.
  imported_as: Map<Text, List<Text>> = Map(),  // Has b under a, for `from m import a as b`.
  // The test files' imports, by what they import, or "*".
  importers: Map<Text, List<Site>> = Map(),
  plugins: List<List<Text>> = [],  // Whichever file lists a plugin, it serves every test.
}

pub fn Fixtures.new(code: Codebase, test_files: Set<Text>) -> Fixtures {
  var index = Fixtures {}
  for file, definitions in code.files {
    is_test_file = test_files.has(file)
    for name, definition in definitions {
      for path in definition.pytest.plugins { index.plugins.push_unique(path) }
      for declared in definition.pytest.declared {
        index.declared.get_or_insert(declared, []).push(Site { file, name })
      }

      for source in definition.imports {
        if is_test_file and not name.has('.') {
          index.importers.get_or_insert(source.name else name, []).push(Site { file, name })
        }

        if source.name is some(original) and original != name {
          index.imported_as.get_or_insert(original, []).push_unique(name)
        }
      }
    }
  }

  index
}

// Returns the file of a test or its class, and each test file that imports it, and so runs it too.
pub fn Fixtures.files_with(self, code: Codebase, test: Site) -> List<Text> {
  var files: List<Text> = [test.file]
  for name in graph.reachable([test.name], known => @imported_as.get(known) else []) {
    for site in (@importers.get(name) else []) + (@importers.get("*") else []) {
      attributes: List<Text> = if site.name == "*" { [name] } else { [] }
      if code.candidates_imported_by(Target { site, attributes })
          .any(target => target.site == test) {
        files.push_unique(site.file)
      }
    }
  }

  files
}

// Returns a test's own file, and each conftest.py that may be above it.
pub fn files_for(test_file: Str) -> List<Text> {
  var files: List<Text> = [test_file], folder = ""
  for part in test_file.split('/') {
    files.push("{folder}conftest.py")
    folder += "{part}/"
  }

  files
}

// Finds what a test in this file and these classes may get by a name, and the imports on the way.
pub fn Fixtures.find(self, code: Codebase, file: Str, classes: [Site], name: Str) -> List<Site> {
  var found = classes
    .map(class => class.member(name))
    .filter(site => code.has(site) and code.at(site).pytest.may_be_unnamed_fixture)
  found.append(@in_modules(code, file, name, facts => facts.may_be_unnamed_fixture))

  for site in @declared.get(name) else [] {
    if site.owner() is some(class) {
      if classes.has(class) { found.push(site) }
    } else {
      for alias in graph.reachable([site.name], known => @imported_as.get(known) else []) {
        found.append(@in_modules(code, file, alias, facts => facts.declared.has(name)))
      }
    }
  }

  found
}

// Looks up a Python name in each module whose fixtures the tests in `file` can use.
fn Fixtures.in_modules(
  self,
  code: Codebase,
  file: Str,
  name: Str,
  is_wanted: fn(Pytest) -> Bool,
) -> List<Site> {
  in_files = files_for(file).map(each => code.candidate_targets(each, called(:top_level(name))))
  in_plugins = @plugins.map(path => code.candidate_targets(file, called(imported(path, name))))
  (in_files + in_plugins)
    .filter(targets => targets.any(target => is_wanted(code.at(target.site).pytest)))
    .flat_map(targets => targets.map(target => target.site))
}

fn imported(path: [Text], name: Str) -> Origin { :imported(Import { level: 0, path, name }) }

// Without an attribute, a module that has a fixture's name would stand for all that's in it.
fn called(take origin: Origin) -> Reference { Reference { origin, attributes: ["__call__"] } }
