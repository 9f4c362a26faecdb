// Builds JUnit XML, and the parts of the program from a few Python files, for any module's tests.
import ./codebase { Codebase }
import ./helpers { Finder }
import ./project { Project }
import ./python { Case, Outline, Python }
import ./requirements
import ./suite { Suite }

// Each of these takes each file's name and source.
pub fn outlines(files: [(Str, Str)]) -> Map<Text, Outline> {
  var found = Map<Text, Outline>()
  for (name, source) in files { found[name] = Python.outline(source) }
  found
}

pub fn code_and_suite(files: [(Str, Str)]) -> (Codebase, Suite) {
  code = Codebase(outlines(files))
  suite = Suite(code)
  (code, suite)
}

pub fn finder(files: [(Str, Str)]) -> Finder {
  (code, suite) = code_and_suite(files)
  Finder(code, suite)
}

pub fn project(document: Str, files: [(Str, Str)], cases: [Case] = []) -> Project {
  Project(requirements.parse(document), outlines(files), cases)
}

// A case in JUnit XML, which passes unless it's given an element such as "<failure/>".
pub fn case(classname: Str, name: Str, elements: Str = "") -> Text {
  "<testcase classname='{classname}' name='{name}'>{elements}</testcase>"
}

pub fn report(cases: [Text]) -> Text { "<testsuite>{cases.join("\n")}</testsuite>" }
