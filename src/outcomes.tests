test "the worst is the first of failed, outdated, skipped, missing and passed" (
  states: List<State>,
) {
  expected = [State.failed, :outdated, :skipped, :missing, :passed].filter(each => states.has(each))
  expect worst(states, state => state) == expected.first()
}

test "of two tests with the worst state, the first is shown" {
  tests: List<(State, Text)> = [(:passed, "a"), (:outdated, "b"), (:outdated, "c")]
  expect worst(tests, test => test.0)?.1 == "b"
}
