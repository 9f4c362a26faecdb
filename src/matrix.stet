// Writes the trace matrix, which lists each requirement's code and tests as CSV.
import time
import unicode
import ./render
import ./report { Report, Row }
import ./reviews

pub fn csv(report: Report) -> Text {
  var text = "ID,Title,Parent,Result,Review,Reviewer,Date,Kind,Evidence,Run\n"
  for id, row in report.rows {
    start = joined(requirement_fields(report, id))
    for fields in evidence_fields(row) { text += "{start},{joined(fields)}\n" }
  }

  text
}

// Returns the fields from ID to Date, which are the same on each of a requirement's lines.
fn requirement_fields(report: Report, id: Str) -> List<Text> {
  require report.rows.has(id)

  // Result is the report's own, and Review is current just when nothing differs from the last one.
  claim result.size == 7 and result[0] == id
  claim (result[3] == "complete") == report.is_complete(id)
  claim (result[4] == "unreviewed") == (report.rows[id].last is none)
  claim (result[4] == "current") == (report.rows[id].last?.snapshot == report.rows[id].now)

  row = report.rows[id]
  [
    id,
    row.requirement.title,
    row.requirement.parents.join(","),
    render.result_label(report, id),
    reviews.overall_state(row.now, row.last).label,
    row.last?.reviewer else "",
    if row.last is some(review) { "{time.date(review.time)}" } else { "" },
  ]
}

// Returns Kind, Evidence and Run for each of a requirement's lines.
fn evidence_fields(row: Row) -> List<List<Text>> {
  // No requirement is left without a line.
  claim result.size == max(row.now.code.tagged.size + row.test_names.size, 1)

  // The lines name all of its tagged code and tests, and nothing else.
  claim every name: Text {
    has_line(result, "code", name) == row.now.code.tagged.has(name)
  }

  claim every name: Text { has_line(result, "test", name) == row.test_names.has(name) }

  var lines = List<List<Text>>()
  for name, _ in row.now.code.tagged { lines.push(["code", name, ""]) }
  for name in row.test_names {
    lines.push(["test", name, row.standings.get(name)?.state.name else ""])
  }

  if lines.is_empty() { lines.push(["", "", ""]) }
  lines
}

spec fn has_line(lines: [List<Text>], kind: Text, name: Text) -> Bool {
  any fields in lines { fields.size == 3 and fields[0] == kind and fields[1] == name }
}

fn joined(fields: [Text]) -> Text { fields.map(escaped).join(",") }

// The csv package has other rules for formulas, and quotes more fields.
fn escaped(field: Text) -> Text {
  // A table of one cell replaces control characters just as the table in `status` does.
  var text: Text = unicode.format_table([[field]], []).trim_suffix("\n")
  if text.bytes.first() is some('=' | '+' | '-' | '@') { text.insert(0, "'") }
  if text.has(',') or text.has('"') { "\"{text.replace("\"", "\"\"")}\"" } else { text }
}
