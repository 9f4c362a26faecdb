import ./requirements
import ./samples

const document = "## SYS-1: a\n## SW-1: b\nParent: SYS-1\n## SW-2: c\nParent: SYS-1"
const code = "def f(): return 1  # @req SW-1\ndef g(): return 2  # @req SW-2"

fn project_of(text: Str, source: Str) -> Project {
  tests = "def test_all(): pass  # @req SW-1, SW-2"
  Project(requirements.parse(text), samples.outlines([("a.py", source), ("test_a.py", tests)]))
}

// Reports on a project whose original version was all approved.
fn report_after(text: Str, source: Str) -> Report {
  original = project_of(document, code)
  var saved = Map<Text, Review>()
  for id, snapshot in original.snapshots {
    saved[id] = Review { reviewer: "Ann", time: Moment.epoch(), snapshot }
  }

  Report(project_of(text, source), saved)
}

test "at first everything is queued, children first" {
  expect Report(project_of(document, code), Map()).queue() == ["SW-1", "SW-2", "SYS-1"]
}

test "an unchanged project passes" { expect report_after(document, code).passes() }

test "a child's change makes its parent incomplete, but only queues the child" {
  report = report_after(document, code.replace("return 2", "return 3"))
  expect report.incomplete == Set.of(["SW-2", "SYS-1"]) and report.queue() == ["SW-2"]
}

test "deleting a child reopens its parent, and leaves its tags unknown" {
  report = report_after(document.cut_text("## SW-2").0, code)
  expect report.queue() == ["SYS-1"] and report.problems.size == 2
}
