// Helpers that several modules' tests share.
import ./python { Outline, Python }

// Takes each file's name and source.
pub fn outlines(files: [(Str, Str)]) -> Map<Text, Outline> {
  var found = Map<Text, Outline>()
  for (name, source) in files { found[name] = Python.outline(source) }
  found
}
