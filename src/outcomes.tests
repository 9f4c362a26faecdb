type States = List<State> where it.size > 0

test "the worst is the first of failed, outdated, skipped, missing and passed" (states: States) {
  expected = [State.failed, :outdated, :skipped, :missing, :passed].filter(each => states.has(each))
  expect worst(states, state => state) == expected[0]
}

test "of two tests with the worst state, the first is shown" {
  tests: List<(State, Text)> = [(:passed, "a"), (:outdated, "b"), (:outdated, "c")]
  expect worst(tests, test => test.0).1 == "b"
}
