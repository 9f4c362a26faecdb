// Writes reports as text.
import diff
import printf
import unicode
import ./links { Problem }
import ./outcomes { Outcome }
import ./report { Report, Row }
import ./results { Standing }
import ./snapshots { Change }

pub fn status(report: Report) -> Text {
  complete = report.rows.size - report.incomplete.size
  summary = "{complete} of {report.rows.size} complete, "
    + "{report.problems.size.with_noun("problem", "problems")}.\n"

  paragraphs([evidence_table(report), queue(report), problems(report.problems), summary])
}

fn evidence_table(report: Report) -> Text {
  var lines: List<List<Text>> = [
    ["ID", "Parent", "Wording", "Code", "Tests", "Run", "Children", "Result", "Title"],
  ]
  for id, row in report.rows {
    parents = row.requirement.parents
    lines.push([
      id,
      if parents.is_empty() { "-" } else { parents.join(",") },
      row.assessment.wording.label,
      row.assessment.code.label,
      row.assessment.tests.label,
      run_cell(row),
      children_cell(report, row),
      result_label(report, id),
      row.requirement.title,
    ])
  }

  if not report.has_runs {
    run_column = lines[0].find("Run") else panic("the heading is above")
    for edit line in lines { line.remove(run_column) }
  }

  unicode.format_table(lines, [])
}

fn run_cell(row: Row) -> Text {
  if row.standings.is_empty() { return "-" }
  outcomes.worst(row.standings.values(), line => line.state).state.name
}

fn children_cell(report: Report, row: Row) -> Text {
  children = row.requirement.children
  if row.assessment.children == :outdated { return "outdated" }
  if children.is_empty() { return "-" }
  "{children.count(child => report.is_complete(child))}/{children.size}"
}

pub fn result_label(report: Report, id: Str) -> Str {
  if report.is_complete(id) { "complete" } else { "incomplete" }
}

fn queue(report: Report) -> Text {
  var lines = List<Text>()
  for index, id in report.queue() {
    row = report.rows[id]
    lines.push("{index + 1}. {id}: {row.requirement.title}")
    for reason in reasons(row) { lines.push("   {reason}") }
  }

  section("Review queue", lines)
}

fn reasons(row: Row) -> List<Text> {
  var found: List<Text> = match row.last {
    some(review) =>
      snapshots.changes(review.snapshot, row.now).map(change => "{change.kind}: {change.label}")
    none => ["never reviewed"]
  }

  if row.assessment.code == :missing { found.push("missing: tagged code") }
  if row.assessment.tests == :missing { found.push("missing: a tagged test") }
  for name, test in row.standings {
    if test.state != :passed { found.push("run {test.state}: {name}") }
  }

  found
}

fn open_work(report: Report, row: Row) -> List<Text> {
  incomplete = row.requirement.children.filter(child => not report.is_complete(child))
  reasons(row) + incomplete.map(child => "waiting for: {child}")
}

pub fn details(report: Report, id: Str) -> Text {
  row = report.rows[id]
  var texts: List<Text> = [safe_line("{id}: {row.requirement.title} ({result_label(report, id)})")]
  texts.push(section("To do", open_work(report, row)))
  results = row.standings.map((name, test) => "{name}: {result_text(test)}")
  texts.push(section("Test results", results))
  if row.last is some(review) {
    texts.push(safe_line("Last approved by {review.reviewer} at {review.time}."))
    for change in snapshots.changes(review.snapshot, row.now) {
      texts.push(section("Since then, {change.kind} {change.label}", marked_lines(change)))
    }
  }

  for label, text in row.now.parts() {
    texts.push(section("Now, {label}", text.lines().map(line => line)))
  }

  texts.push(problems(report.problems))
  paragraphs(texts)
}

fn result_text(test: Standing) -> Text {
  last = test.last else return test.state.name
  text = "{last.outcome}, recorded at {last.time} from {last.files.join(", ")}"
  if test.state == :outdated { "outdated ({text})" } else { text }
}

const context_lines = 3

fn marked_lines(change: Change) -> List<Text> {
  before = with_last_newline(change.before)
  after = with_last_newline(change.after)
  diff.lines(before, after, context_lines).map(line => {
    if line.kind == :collapsed { "  ..." } else { "{line.kind.mark()} {line.text.utf8_lossy()}" }
  })
}

fn with_last_newline(text: Str) -> Text {
  if text.is_empty() { "" } else { "{text}\n" }
}

// Confirms each approval, and says what its requirement still lacks.
pub fn approvals(report: Report, ids: [Text]) -> Text {
  var text = ""
  for id in ids {
    text += "Approved {id}, which is {result_label(report, id)}.\n"
    for reason in open_work(report, report.rows[id]) { text += safe_line("  {reason}") }
  }

  paragraphs([text, problems(report.problems)])
}

pub fn recorded(counted: [Outcome], found: [Problem]) -> Text {
  order: List<Outcome> = [:passed, :failed, :skipped]
  counts = order.map(outcome => "{counted.count(each => each == outcome)} {outcome}")
  paragraphs(["Recorded {counts.join(", ")}.\n", problems(found)])
}

pub fn problems(found: [Problem]) -> Text { section("Problems", found.map(problem => "{problem}")) }

fn paragraphs(texts: [Text]) -> Text { texts.filter(text => not text.is_empty()).join("\n") }

// A section with no lines is left out.
fn section(heading: Str, lines: [Text]) -> Text {
  if lines.is_empty() { return "" }
  safe_line("{heading}:") + lines.map(line => safe_line("  {line}")).join("")
}

// Nothing from the project may move the cursor, or it could hide something from the reviewer.
fn safe_line(text: Str) -> Text {
  printf.replace_control_chars(text.replace("\t", "    ").trim_end()) + "\n"
}
