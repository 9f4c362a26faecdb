// Tells tests from product code, by the names that pytest and unittest look for.
import ./python { Definition }

// Test files include those that only support the tests.
pub fn is_test_file(file: Str, definitions: Map<Text, Definition>) -> Bool {
  if last_part(file, '/') == "conftest.py" { return true }
  if file.split('/').any(part => part is "test" | "tests") { return true }

  // The name isn't enough, since a device may well have a self_test.py.
  is_named_as_test_file(file) and definitions.any((_, definition) => is_named_as_test(definition))
}

pub fn is_named_as_test_file(file: Str) -> Bool {
  last_part(file, '/').starts_with("test") or file.ends_with("_test.py")
}

// Whether a definition in a test file is a test, or a class that has one.
pub fn is_test(definition: Definition, neighbors: Map<Text, Definition>) -> Bool {
  not tests_in(definition, neighbors).is_empty()
}

// Returns the name of a test, or those of the tests that are written inside a class.
pub fn tests_in(definition: Definition, neighbors: Map<Text, Definition>) -> List<Text> {
  if is_test_function(definition) { return [definition.name] }
  prefix = "{definition.name}."
  neighbors.filter((name, member) => name.starts_with(prefix) and is_test_function(member)).keys()
}

pub fn is_test_function(definition: Definition) -> Bool {
  is_named_as_test(definition) and not definition.pytest.is_fixture
}

fn is_named_as_test(definition: Definition) -> Bool {
  definition.kind == :function and last_part(definition.name, '.').starts_with("test")
}

pub fn last_part(text: Str, separator: u8) -> Str { text.cut_last(separator).1 else text }
