import ./python { Case, Element }
import ./samples

// In this run, test_a has these elements. It's tagged with both requirements.
fn project_after(limit: Int, elements: [Text]) -> Project {
  code = "def f(): return {limit}  # @req A-1\ndef g(): pass  # @req A-2"
  tests = "def test_a(): pass  # @req A-1, A-2"
  children = elements.map(name => Element { name, kind: "" })
  samples.project(
    "## A-1: a\n## A-2: b",
    [("a.py", code), ("test_a.py", tests)],
    [Case { classname: "test_a", name: "test_a", children }],
  )
}

table Ending | elements: List<Text> | outcome: Outcome {
  pass       | []                   | :passed
  skip       | ["skipped"]          | :skipped
  failure    | ["failure"]          | :failed
}

test "a result replaces the last, but a skip keeps a pass or a failure of the same code" {
  (first, second, limit) = (each(Ending.all), each(Ending.all), each(1, 2))
  saved = with_run(none, project_after(1, first.elements), ["first.xml"], Moment.epoch())
  later = Moment.epoch() + 1h
  runs = runs_in(with_run(saved, project_after(limit, second.elements), ["second.xml"], later))
  for id in ["A-1", "A-2"] {
    found = runs.result(id, "test_a.py::test_a") else panic("it was recorded")
    is_same_code = limit == 1 or id == "A-2"
    if second == :skip and first != :skip and is_same_code {
      expect found == runs_in(saved).result(id, "test_a.py::test_a")
    } else {
      expect found.outcome == second.outcome and found.time == later
      expect found.files == ["second.xml"]
    }
  }
}

// A change to this would outdate every result that has been recorded.
test "a fingerprint stays the same from one version to the next" {
  expect results.fingerprint(project_after(1, []).snapshots["A-1"])
    == "f43b70ba43df23244f5aa691c415a7b2c8ccf58ae542f4178dae4a7dd6b42d1c"
}
