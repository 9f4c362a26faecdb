// Compares `status` and `matrix` with a plain model, over drawn edits, approvals and runs.
import time
import server/scenarios { read_file, run_command, write_file }
import ../samples { case }
import ./machine { expect_matrix, with_project, write_report }

// Two requirements share the parent R-0 and the child R-3.
table Node | id: Str | parents: Str {
  top      | "R-0"   | "-"
  left     | "R-1"   | "R-0"
  right    | "R-2"   | "R-0"
  bottom   | "R-3"   | "R-1,R-2"
}

// Each part has two versions, so a second flip undoes the first.
type Part = wording | code | tests
type Step = flip(Node, Part) | approve(Node)
type Steps = List<Step> where it.size <= 8
data Versions { now: Set<Part> = Set(), approved: Set<Part>? = none, run: ModelRun? = none }
data ModelRun { ending: Ending, then: Set<Part> }

table Ending | element: Str {
  passed     | ""
  failed     | "<failure/>"
  skipped    | "<skipped/>"
}

fn write_versions(model: [Versions]) {
  var text = "", source = "", test_source = ""
  for at, node in Node.all {
    now = model[at].now
    text += "## {node.id}: r\n{now.has(:wording)}\n"
    if node != :top { text += "Parent: {node.parents}\n" }
    source += "def g{at}(): return {now.has(:code)}\ndef f{at}(): g{at}()  # @req {node.id}\n"
    test_source += "def test_{at}(): assert {now.has(:tests)}  # @req {node.id}\n"
  }

  write_file("p/requirements.md", text)
  write_file("p/a.py", source)
  write_file("p/test_a.py", test_source)
}

fn Versions.state(self, part: Part) -> Str {
  approved = @approved else return "unreviewed"
  if approved.has(part) == @now.has(part) { "current" } else { "outdated" }
}

fn Versions.run_state(self) -> Str {
  last = @run else return "missing"
  is_current = [Part.code, :tests].all(part => last.then.has(part) == @now.has(part))
  if is_current { last.ending.name } else { "outdated" }
}

fn expect_reports(model: [Versions]) {
  has_runs = model.any(versions => versions.run is not none)
  open = Node.all.filter(node => {
    versions = model[Int(node)]
    versions.approved != versions.now or (has_runs and versions.run_state() != "passed")
  })

  complete = Node.all.filter(node => {
    if node == :top { open.is_empty() } else { not open.has(node) and not open.has(:bottom) }
  })

  result = run_command("p status")
  for at, node in Node.all {
    children: Text = match node {
      :top => "{complete.count(each => each is :left | :right)}/2"
      :left | :right => "{complete.count(each => each == :bottom)}/1"
      :bottom => "-"
    }

    run_state = model[at].run_state()
    expect result.stdout.contains("run {run_state}: test_a.py::test_{at}\n")
      == (has_runs and run_state != "passed")

    var states = Part.all.map(part => model[at].state(part)).join(" ")
    if has_runs { states += " {run_state}" }
    verdict = if complete.has(node) { "complete" } else { "incomplete" }
    expect result.stdout.lines()[at + 1].words().list().join(" ")
      == "{node.id} {node.parents} {states} {children} {verdict} r"
    expect result.stdout.contains(". {node.id}: r\n") == open.has(node)
  }

  expect result.stdout.ends_with("\n{complete.size} of 4 complete, 0 problems.\n")
  expect result.exit_code == if open.is_empty() { 0 } else { 1 }
  expect_model_matrix(model, complete, has_runs)
}

fn expect_model_matrix(model: [Versions], complete: [Node], has_runs: Bool) {
  var lines = List<Text>()
  for at, node in Node.all {
    parents = match node {
      :top => ""
      :left | :right => "R-0"
      :bottom => `"R-1,R-2"`
    }

    verdict = if complete.has(node) { "complete" } else { "incomplete" }
    today = time.date(Clock.now())
    review: Text = match model[at].approved {
      none => "unreviewed,,"
      some(parts) if parts == model[at].now => "current,Ann,{today}"
      some(_) => "outdated,Ann,{today}"
    }

    start = "{node.id},r,{parents},{verdict},{review}"
    run_state = if has_runs { model[at].run_state() } else { "" }
    lines.push("{start},code,a.py::f{at},")
    lines.push("{start},test,test_a.py::test_{at},{run_state}")
  }

  expect_matrix(lines.join("\n"))
}

fn take_step(edit model: [Versions], step: Step) {
  match step {
    :flip(node, part) => {
      edit now = model[Int(node)].now
      if now.has(part) { now.swap_remove(part) } else { now.add(part) }
      write_versions(model)
    }
    :approve(node) => {
      results = read_file("p/runs.json")
      expect run_command("p approve {node.id} --by Ann").exit_code == 0
      expect read_file("p/runs.json") == results
      model[Int(node)].approved = model[Int(node)].now
    }
  }
}

fn take_run(edit model: [Versions], nodes: [Node], ending: Ending) {
  write_report("run.xml", nodes.map(node => case("test_a", "test_{Int(node)}", ending.element)))
  reviews = read_file("p/reviews.json")
  expect run_command("p record run.xml").exit_code == if nodes.is_empty() { 2 } else { 0 }
  expect read_file("p/reviews.json") == reviews
  for node in nodes {
    edit versions = model[Int(node)]
    if ending != :skipped or versions.run_state() is not "passed" | "failed" {
      versions.run = ModelRun { ending, then: versions.now }
    }
  }
}

type Event = step(Step) | record(Set<Node>, Ending)
type Events = List<Event> where it.size <= 8

test "status and matrix agree with a model, through any edits and approvals" (
  unapproved: Node?,
  steps: Steps,
) with scenarios {
  first: List<Step> = Node.all.filter(node => node != unapproved).map(node => Step.approve(node))
  with_project([], () => {
    var model = List.filled(Node.all.size, Versions {})
    write_versions(model)
    for step in first + steps {
      take_step(edit model, step)
      expect_reports(model)
    }
  })
}

test "status and matrix agree with a model, through any edits, approvals and runs" (
  unrun: Node?,
  events: Events,
) with scenarios {
  with_project([], () => {
    var model = List.filled(Node.all.size, Versions {})
    write_versions(model)
    for node in Node.all { take_step(edit model, :approve(node)) }
    take_run(edit model, Node.all.filter(node => node != unrun), :passed)
    expect_reports(model)
    for event in events {
      match event {
        :step(step) => take_step(edit model, step)
        :record(nodes, ending) => take_run(edit model, nodes.keys(), ending)
      }

      expect_reports(model)
    }
  })
}
