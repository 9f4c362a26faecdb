// Writes the trace matrix, which lists each requirement's code and tests as CSV.
import time
import unicode
import ./render
import ./report { Report, Row }
import ./reviews

pub fn csv(report: Report) -> Text {
  var text = "ID,Title,Parent,Result,Review,Reviewer,Date,Kind,Evidence,Run\n"
  for id, row in report.rows {
    start = joined(requirement_fields(report, id))
    for fields in evidence_fields(row) { text += "{start},{joined(fields)}\n" }
  }

  text
}

// Returns the fields from ID to Date, which are the same on each of a requirement's lines.
fn requirement_fields(report: Report, id: Str) -> List<Text> {
  row = report.rows[id]
  [
    id,
    row.requirement.title,
    row.requirement.parents.join(","),
    render.result_label(report, id),
    reviews.overall_state(row.now, row.last).label,
    row.last?.reviewer else "",
    if row.last is some(review) { "{time.date(review.time)}" } else { "" },
  ]
}

// Returns Kind, Evidence and Run for each of a requirement's lines.
fn evidence_fields(row: Row) -> List<List<Text>> {
  var lines = List<List<Text>>()
  for name, _ in row.now.code.tagged { lines.push(["code", name, ""]) }
  for name in row.test_names {
    lines.push(["test", name, row.tests.get(name)?.state.name else ""])
  }

  if lines.is_empty() { lines.push(["", "", ""]) }
  lines
}

fn joined(fields: [Text]) -> Text { fields.map(escaped).join(",") }

// The csv package has other rules for formulas, and quotes more fields.
fn escaped(field: Text) -> Text {
  // A table of one cell replaces control characters just as the table in `status` does.
  var text: Text = unicode.format_table([[field]], []).trim_suffix("\n")
  if text.bytes.first() is some('=' | '+' | '-' | '@') { text.insert(0, "'") }
  if text.has(',') or text.has('"') { "\"{text.replace("\"", "\"\"")}\"" } else { text }
}
