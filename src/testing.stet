// Tells tests from product code, by the names that pytest and unittest look for.
import ./python { Definition }

// Test files include those that only support the tests.
pub fn is_test_file(file: Str, definitions: Map<Text, Definition>) -> Bool {
  name = last_part(file, '/')
  if name == "conftest.py" or file.split('/').any(part => part is "test" | "tests") { return true }

  // The name isn't enough, since a device may well have a self_test.py.
  (name.starts_with("test") or name.ends_with("_test.py"))
    and definitions.any((_, definition) => is_named_as_test(definition))
}

// Whether a definition in a test file is a test, or a class that has one.
pub fn is_test(definition: Definition, neighbors: Map<Text, Definition>) -> Bool {
  prefix = "{definition.name}."
  is_test_function(definition)
    or neighbors.any((name, member) => name.starts_with(prefix) and is_test_function(member))
}

pub fn is_test_function(definition: Definition) -> Bool {
  is_named_as_test(definition) and not definition.pytest.is_fixture
}

fn is_named_as_test(definition: Definition) -> Bool {
  definition.kind == :function and last_part(definition.name, '.').starts_with("test")
}

fn last_part(text: Str, separator: u8) -> Str { text.cut_last(separator).1 else text }
