import ./samples

// Lists the outcomes that a report gives to the tests in a.py.
fn outcomes_in(xml: [u8], source: Str = "def test_a(): pass") -> Text {
  (code, suite) = samples.code_and_suite([("a.py", source), ("b.py", "def test_b(): pass")])
  found = outcomes_by_key(Python.test_cases(xml), code, suite)
  found.map((test, outcome) => "{test.cut_last(':').1 else test} {outcome}").sorted().join(", ")
}

table Body  | xml: Str                          | outcome: Outcome {
  empty     | ""                                | :passed
  output    | "<system-out>&lt;failure/> <![CDATA[<error/>]]></system-out>" | :passed
  comment   | "<!-- <failure/> -->"             | :passed
  property  | `<properties><property name="error" type="pytest.xfail"/></properties>` | :passed
  skip      | `<skipped type="pytest.skip" message="pytest.xfail"/>` | :skipped
  bare_skip | "<skipped/>"                      | :skipped
  failure   | "<failure>assert False</failure>" | :failed
  error     | "<error/>"                        | :failed
  xfail     | `<skipped type="pytest.xfail"/>`  | :failed
  teardown  | "<skipped/><error/>"              | :failed
}

test "a test has the worst outcome of its cases, in any order" (first: Body, rest: List<Body>) {
  bodies = [first] + rest
  found = bodies.map(body => body.outcome)
  expected = [Outcome.failed, :skipped, :passed].filter(outcome => found.has(outcome))[0]
  cases = bodies.map(body => samples.case("a", "test_a", body.xml))
  expect outcomes_in(samples.report(cases + ["<error/>"])) == "test_a {expected}"
}

test "a case may be at any depth, in any element and in a default namespace" {
  depth = each(0, 1, 3, 20_000)
  (start, end) = each(
    ("<testsuite>", "</testsuite>"),
    (`<testsuite xmlns="urn:junit">`, "</testsuite>"),
    ("<testsuite><testcase/>", "</testsuite>"),
    ("<a>", "</a>"),
  )
  xml = start.repeat(depth) + samples.case("a", "test_a", "<failure/>") + end.repeat(depth)
  expect outcomes_in(xml) == "test_a failed"
}

test "a report may be in another encoding than UTF-8" {
  start = `<?xml version="1.0" encoding="ISO-8859-1"?><testcase classname="a" name="test_`
  expect outcomes_in(concat([start, [0xe9], `"/>`]), "def test_é(): pass") == "test_é passed"
}

test "a report that isn't well-formed is refused" {
  xml = each(
    "",
    "passed",
    `<testsuite><testcase classname="a" name="test_a"/>`,
    "<a/><a/>",
    "<a><b></a></b>",
    "<a>&nbsp;</a>",
    "<a>\u{1b}</a>",
    `<?xml version="1.0" encoding="unknown"?><a/>`,
    `<?xml version="1.0" encoding="shift_jis"?><a/>`,
  )
  expect Python.test_cases(xml) fails python.Malformed { .. }
}

test "a case that may be either of two tests can fail them both, but passes neither" {
  source = "if A: from b import test_b as test_a\nelse:\n def test_a(): pass"
  expect outcomes_in(samples.case("a", "test_a", ""), source) == ""
  expect outcomes_in(samples.case("a", "test_a", "<error/>"), source)
    == "test_a#1 failed, test_b failed"
}
