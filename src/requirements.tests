import server/scenarios { run_command }
import ./commands/machine { change, with_example }

const document = """
  # Infusion pump
  An introduction.

  ## SYS-1: Safe dosing

  No patient is overdosed.

  # Software

  Another introduction.

  ## SW-1: Dose limit
  Parent: SYS-1
  ### Rationale
  #3 of the hazards.
  """

test "each requirement has its own lines, parents and children" {
  expect parse(document).values() == [
    Requirement {
      id: "SYS-1",
      title: "Safe dosing",
      wording: "Safe dosing\nNo patient is overdosed.",
      children: ["SW-1"],
    },
    Requirement {
      id: "SW-1",
      title: "Dose limit",
      wording: "Dose limit\nParent: SYS-1\n### Rationale\n#3 of the hazards.",
      parents: ["SYS-1"],
    },
  ]
}

test "line endings, trailing spaces and a byte-order mark aren't wording" {
  expect parse("\u{feff}" + document.replace("\n", " \r\n")) == parse(document)
}

table Markdown | text: Str {
  prose        | "The pump shall stop at 5 µg."
  spaced       | "  It  SHALL\tstop."
  paragraphs   | "One.\n\n\nTwo."
  item         | "- A limit: 5"
  quote        | "> Not above 5."
  comment      | "<!-- Was 6. -->"
  row          | "| Dose | 5 |"
  rule         | "---"
  link         | "[limits]: limits.md"
  subheading   | "#### Rationale"
  numbered     | "#3 of the hazards."
  fenced       | "~~~ python\n# Five.\n~~~"
  indented     | "    ## B-2: not a heading"
  long_comment | "<!-- Was 6. --> <!--\n# Ask Ann.\n-->"
  item_fenced  | "- ```\n  # Five.\n  ## B-2: not a heading\n  ```"
  step_fenced  | "1. - ~~~\n     x = 5\n     ~~~"
  quote_fenced | "> ```\n> # Five.\n> ```"
  item_heading | "- Doses\n  # a day: 5"
}

pub table LineEnd | text: Str {
  lf              | "\n"
  cr_lf           | "\r\n"
  cr              | "\r"
}

test "every kind of line is part of the wording, just as it's written" (
  lines: List<Markdown>,
  end: LineEnd,
) {
  body = lines.map(line => line.text).join("\n")
  catalog = parse("## A-1: a\n{body}\n## B-1: b\n{body}".replace("\n", end.text))
  expect catalog.values().map(each => each.wording) == ["a\n{body}", "b\n{body}"]
}

test "what looks like a requirement's heading is read or refused, and never passed over" {
  margin = each("", "   ", "\u{a0}", "\u{feff}", " \u{2003}")
  line = each("## B-1: b", "##B-1: b", "#B-1: b", "### B-1: b", "B-1: b\n---", "B-1: b\n===")
  catalog = parse("## A-1: a\n\n{margin}{line}") catch :bad_heading(3) { return }
  expect catalog.keys() == ["A-1", "B-1"]
}

test "a heading behind a second byte-order mark, as in joined files, is refused" {
  expect parse("## A-1: a\n\u{feff}## B-1: b") fails :bad_heading(2)
}

test "a requirement can have several parents" {
  line = each("Parent: A-1, B-1", "- **Parents:** A-1,B-1", "parent: A-1\nParent: B-1, A-1")
  expect parse("## C-1: c\n{line}\n## A-1: a\n## B-1: b").get("C-1")?.parents == ["A-1", "B-1"]
}

table Markup | text: Str {
  bullet     | "+ "
  number     | "1. "
  quote      | "> "
  bold       | "**"
  code       | "` "  // Three in a row would open a code block.
  bracket    | "("
  hard_space | "\u{a0}"
}

type Markups = List<Markup> where it.size <= 3

test "no markup around its label hides a parent" (before: Markups, after: Markups) {
  for label in ["Parent", "PARENTS", "Parent(s)", "Parent ID", "Parent requirements"] {
    line = before.map(each => each.text).join("") + label + after.map(each => each.text).join("")
    expect parse("## A-1: a\n## B-1: b\n{line}: A-1")["A-1"].children == ["B-1"]
  }
}

test "prose about parents names none" {
  label = each("Parent notification", "Parental lock", "The parent", "Grandparent")
  expect parse("## A-1: a\n## B-1: b\n{label}: A-1")["A-1"].children == []
}

test "a mistyped heading is refused" {
  line = each("## B-1 b", "## B 1: b", "## Notes: b", "### B-1: b", "# B-1: b", "##")
  expect parse("## A-1: a\n{line}") fails :bad_heading(2)
}

expect parse("# Nothing yet") fails :no_requirements
expect parse("## A-1: a\n```\n## B-1: b") fails :unclosed_fence(2)
expect parse("## A-1: a\n## A-1: b") fails :duplicate("A-1")
expect parse("## A-1: a\nParent: Z-9") fails :unknown_parent("A-1", "Z-9")
expect parse("## A-1: a\nParent: A-1") fails :cycle(["A-1"])
expect parse("## A-1: a\nParent: B-1\n## B-1: b\nParent: A-1") fails :cycle(["A-1", "B-1"])

test "a damaged document is read or refused, and never panics" (position: u16, inserted: Text) {
  var damaged = copy document
  damaged.insert(Int(position) % document.size, inserted)
  _ = parse(damaged) catch _ {}
}

test "a parent waits for a child that names it in a numbered list" with scenarios {
  with_example(() => {
    change("requirements.md", "Occlusion alarm\nParent:", "Occlusion alarm\n1. Parent:")
    expect run_command("p approve SW-1 SYS-1 --by Ann").stdout.contains("waiting for: SW-2")
  })
}
