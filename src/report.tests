import ./samples

const document = "## SYS-1: a\n## SW-1: b\nParent: SYS-1\n## SW-2: c\nParent: SYS-1"
const code = "def f(): return 1  # @req SW-1\ndef g(): return 2  # @req SW-2"

fn project_of(text: Str, source: Str) -> Project {
  tests = "def test_all(): pass  # @req SW-1, SW-2"
  samples.project(text, [("a.py", source), ("test_a.py", tests)])
}

// Reports on a project whose original version was all approved.
fn report_after(text: Str, source: Str) -> Report {
  original = project_of(document, code)
  var saved = Map<Text, Review>()
  for id, snapshot in original.snapshots {
    saved[id] = Review { reviewer: "Ann", time: Moment.epoch(), snapshot }
  }

  Report(project_of(text, source), saved, none)
}

test "at first everything is queued, children first" {
  expect Report(project_of(document, code), Map(), none).queue() == ["SW-1", "SW-2", "SYS-1"]
}

test "an unchanged project passes" { expect report_after(document, code).passes() }

test "a child's change makes its parent incomplete, but only queues the child" {
  report = report_after(document, code.replace("return 2", "return 3"))
  expect report.incomplete == Set.of(["SW-2", "SYS-1"]) and report.queue() == ["SW-2"]
}

test "deleting a child reopens its parent, and leaves its tags unknown" {
  report = report_after(document.cut_text("## SW-2").0, code)
  expect report.queue() == ["SYS-1"] and report.problems.size == 2
}

type Number = Int where 0 <= it < 6

test "the queue has each unapproved requirement once, and before all its ancestors" (
  pairs: List<(Number, Number)>,
  listed_first: List<Number>,
  approved: Set<Number>,
) {
  edges = pairs.filter(((parent, child)) => parent < child)  // The parser refuses cycles.
  var text = ""
  for number in Set.of(listed_first + [0, 1, 2, 3, 4, 5]) {
    text += "## R-{number}: r\n"
    for (parent, child) in edges {
      if child == number { text += "Parent: R-{parent}\n" }
    }
  }

  source = "def test_f(): pass  # @req R-0 R-1 R-2 R-3 R-4 R-5"
  drawn = samples.project(text, [("a.py", source), ("test_a.py", source)])
  var saved = Map<Text, Review>()
  for number in approved {
    id = "R-{number}"
    saved[id] = Review { reviewer: "Ann", time: Moment.epoch(), snapshot: drawn.snapshots[id] }
  }

  queue = Report(drawn, saved, none).queue()
  for number in 0..6 {
    expect queue.count(id => id == "R-{number}") == if approved.has(number) { 0 } else { 1 }
    place = queue.find("R-{number}") else continue
    expect descendants(number, edges).all(below => not queue[place..].has("R-{below}"))
  }
}

fn descendants(number: Number, edges: [(Number, Number)]) -> Set<Number> {
  var found = Set<Number>()
  for (parent, child) in edges.sorted() {
    if parent == number or found.has(parent) { found.add(child) }
  }

  found
}
