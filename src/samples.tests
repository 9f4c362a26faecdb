// Builds JUnit XML, and the parts of the program from a few Python files, for any module's tests.
import ./codebase { Codebase, Site }
import ./helpers { Finder }
import ./project { Project }
import ./python { Case, Outline, Python }
import ./requirements
import ./snapshots { Snapshot }
import ./suite { Suite }

// Here and below, `files` has each file's name and source.
pub fn outlines(files: [(Str, Str)]) -> Map<Text, Outline> {
  var found = Map<Text, Outline>()
  for (name, source) in files { found[name] = Python.outline(source) }
  found
}

pub fn code_and_suite(files: [(Str, Str)]) -> (Codebase, Suite) {
  code = Codebase(outlines(files))
  suite = Suite(code)
  (code, suite)
}

pub fn finder(files: [(Str, Str)]) -> Finder {
  (code, suite) = code_and_suite(files)
  Finder(code, suite)
}

pub fn project(document: Str, files: [(Str, Str)], cases: [Case] = []) -> Project {
  Project(requirements.parse(document), outlines(files), cases)
}

pub fn snapshot_of(files: [(Str, Str)], document: Str = "## A-1: a") -> Snapshot {
  project(document, files).snapshots["A-1"]
}

// Lists the names of the helpers of a definition in the first file.
pub fn helper_names(name: Str, files: [(Str, Str)]) -> Text {
  user = Site { file: files[0].0, name }
  sites = finder(files).helpers_of(user).keys()
  sites.filter(site => site != user).map(site => site.name).sorted().join(" ")
}

// Lists what reopens A-1's review when some text is replaced in all of these files.
pub fn reopened_by(files: [(Str, Str)], before: Str, after: Str) -> List<Text> {
  expect files.any(((_, source)) => source.contains(before))
  sources = files.map(((_, source)) => source.replace(before, after))
  var edited = List<(Str, Str)>()
  for index, file in files { edited.push((file.0, sources[index])) }
  changes = snapshots.changes(snapshot_of(files), snapshot_of(edited))
  changes.map(change => "{change.kind}: {change.label}")
}

// A sample has the number 111 wherever it's to be edited, which may also be in code that mustn't be
// covered. This makes each one 999, so the result has just those places that A-1's review covers.
pub fn reopened_by_changing_111(files: [(Str, Str)]) -> List<Text> {
  reopened_by(files, "111", "999")
}

// A case in JUnit XML, which passes unless it's given an element such as "<failure/>".
pub fn case(classname: Str, name: Str, elements: Str = "") -> Text {
  "<testcase classname='{classname}' name='{name}'>{elements}</testcase>"
}

pub fn report(cases: [Text]) -> Text { "<testsuite>{cases.join("\n")}</testsuite>" }
