// Tells tests apart, and puts together those that have one name.
import ./codebase { Site }

// A test, or a class that has some. It's no Version, since a class also has a test for each one
// that it inherits, which isn't written there.
pub type TestId {
  pub readonly site: Site,  // Where it's written, or would be. Tests of one name have the same.
  // What its results are kept under, as in runs.json. That's its name, with a number after each
  // part that may also mean something else, as in "tests/a.py::TestPump#2.test_stop".
  pub readonly key: Text,
}

pub fn TestId.new(site: Site) -> TestId { TestId { site, key: "{site}" } }

pub fn TestId.member(self, name: Str) -> TestId {
  TestId { site: @site.member(name), key: "{@key}.{name}" }
}

// Sets it apart from the others of its name, by its version's number.
pub fn TestId.numbered(self, number: Size) -> TestId {
  TestId { site: @site, key: "{@key}#{number + 1}" }
}

// What a report calls it, such as "tests/a.py::TestPump.test_stop".
pub fn TestId.name(self) -> Text { "{@site}" }

// Tests of one name share a line in a report. Returns each line's tests, in the order of the names.
pub fn by_name(tests: [TestId]) -> Map<Text, List<TestId>> {
  claim every test in tests { result.get(test.name()) is some(line) and line.has(test) }
  claim every name, line in result {
    not line.is_empty() and line.all(test => tests.has(test) and test.name() == name)
  }

  sorted = tests.sorted_by(test => test.name())
  var lines = Map<Text, List<TestId>>()
  for at, test in sorted {
    invariant every done in sorted[..at] { lines.get(done.name()) is some(line) and line.has(done) }

    lines.get_or_insert(test.name(), []).push(test)
  }

  lines
}
