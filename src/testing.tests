import server/scenarios { run_command, write_file }
import ./commands/machine { with_example }

fn defined(source: Str) -> Map<Text, Definition> {
  Map.of(python.Python.outline(source).definitions, each => (each.name, each))
}

test "a test file is in a test folder, or is named as one and has a test" {
  expect is_test_file(each("tests/fakes.py", "a/test/b.py", "conftest.py"), Map())
  expect is_test_file(each("a/test_dose.py", "dose_test.py"), defined("def test_limit(): pass"))
  expect not is_test_file("self_test.py", defined("def run(): pass"))
  expect not is_test_file("battery.py", defined("def test_voltage(): pass"))
}

test "a fixture or a fake isn't a test" {
  all = defined("test_data = 1\ndef pump(): pass\nclass Fake: pass\nclass A:\n def test_a(_): pass")
  expect all.filter((_, each) => is_test(each, all)).keys() == ["A", "A.test_a"]
}

// Each decorator that makes a function a fixture, and some that leave it a test.
table Decorator | source: Str                          | is_fixture: Bool {
  plain         | "pytest.fixture"                     | true
  called        | "pytest.fixture(scope='module')"     | true
  renamed       | "fixture(name='pump')"               | true
  asynchronous  | "pytest_asyncio.fixture"             | true
  aliased       | "given()"                            | true
  mark          | "pytest.mark.usefixtures('pump')"    | false
  loader        | "load_fixture('pump.json')"          | false
  argument      | "parametrize('a', [fixture, given])" | false
}

test "a function is a test just when no decorator makes it a fixture" (above: List<Decorator>) {
  lines = above.map(each => "@{each.source}") + ["def test_a(self): pass"]
  all = defined(
    "from pytest import fixture as given\n{lines.join("\n")}\nclass A:\n {lines.join("\n ")}"
  )

  for name in ["test_a", "A", "A.test_a"] {
    expect is_test(all[name], all) == not above.any(each => each.is_fixture)
  }

  // Its file isn't product code either way.
  expect is_test_file("test_support.py", all)
}

test "a fixture called test_line doesn't complete a requirement that has no test" with scenarios {
  with_example(() => {
    write_file("p/conftest.py", "# @req SW-2\n@pytest.fixture\ndef test_line(): return 300")
    expect run_command("p approve SW-2 --by Ann").stdout.contains("missing: a tagged test")
  })
}
