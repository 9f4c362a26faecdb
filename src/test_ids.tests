fn id(name: Text) -> TestId { TestId(Site { file: "a#1.py", name }) }

// A change to this would lose the results that have been recorded.
test "a key has each number after its own part, and a name has none" {
  test = id("T").numbered(1).member("test_a").numbered(0)
  expect test.key == "a#1.py::T#2.test_a#1" and test.name() == "a#1.py::T.test_a"
}

test "tests of one name share a line, and the lines are sorted by name" {
  (first, second) = (id("T").numbered(0), id("T").numbered(1))
  lines = by_name([first.member("test_b"), second.member("test_a"), second.member("test_b")])
  expect lines.keys() == ["a#1.py::T.test_a", "a#1.py::T.test_b"]
  expect lines["a#1.py::T.test_b"] == [first.member("test_b"), second.member("test_b")]
}
