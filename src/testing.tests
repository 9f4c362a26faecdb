fn defined(source: Str) -> Map<Text, Definition> {
  Map.of(python.Python.outline(source).definitions, each => (each.name, each))
}

test "a test file is in a test folder, or is named as one and has a test" {
  expect is_test_file(each("tests/fakes.py", "a/test/b.py", "conftest.py"), Map())
  expect is_test_file(each("a/test_dose.py", "dose_test.py"), defined("def test_limit(): pass"))
  expect not is_test_file("self_test.py", defined("def run(): pass"))
  expect not is_test_file("battery.py", defined("def test_voltage(): pass"))
}

test "a fixture or a fake isn't a test" {
  all = defined("test_data = 1\ndef pump(): pass\nclass Fake: pass\nclass A:\n def test_a(_): pass")
  expect all.filter((_, each) => is_test(each, all)).keys() == ["A", "A.test_a"]
}
