const document = """
  # Infusion pump
  An introduction.

  ## SYS-1: Safe dosing

  No patient is overdosed.

  # Software

  Another introduction.

  ## SW-1: Dose limit
  Parent: SYS-1
  ### Rationale
  #3 of the hazards.
  """

test "each requirement has its own lines, parents and children" {
  expect parse(document).values() == [
    Requirement {
      id: "SYS-1",
      title: "Safe dosing",
      wording: "Safe dosing\nNo patient is overdosed.",
      children: ["SW-1"],
    },
    Requirement {
      id: "SW-1",
      title: "Dose limit",
      wording: "Dose limit\nParent: SYS-1\n### Rationale\n#3 of the hazards.",
      parents: ["SYS-1"],
    },
  ]
}

test "line endings, trailing spaces and a byte-order mark aren't wording" {
  expect parse("\u{feff}" + document.replace("\n", " \r\n")) == parse(document)
}

test "a code block is wording, whatever is in it" {
  block = "````\n```\n# note\n## B-1: b\nParent: C-1\n````\nafter"
  expect parse("## A-1: a\n{block}").values()
    == [Requirement { id: "A-1", title: "a", wording: "a\n{block}" }]
}

table Markdown | text: Str {
  prose        | "The pump shall stop at 5 µg."
  spaced       | "  It  SHALL\tstop."
  paragraphs   | "One.\n\n\nTwo."
  item         | "- A limit: 5"
  quote        | "> Not above 5."
  comment      | "<!-- Was 6. -->"
  row          | "| Dose | 5 |"
  rule         | "---"
  link         | "[limits]: limits.md"
  subheading   | "#### Rationale"
  numbered     | "#3 of the hazards."
  fenced       | "~~~ python\n# Five.\n~~~"
  indented     | "    ## B-2: not a heading"
  long_comment | "<!-- Was 6. --> <!--\n# Ask Ann.\n-->"
  item_fenced  | "- ```\n  # Five.\n  ## B-2: not a heading\n  ```"
  step_fenced  | "1. - ~~~\n     x = 5\n     ~~~"
  quote_fenced | "> ```\n> # Five.\n> ```"
  item_heading | "- Doses\n  # a day: 5"
}

table LineEnd | text: Str {
  lf          | "\n"
  cr_lf       | "\r\n"
  cr          | "\r"
}

test "every kind of line is part of the wording, just as it's written" (
  lines: List<Markdown>,
  end: LineEnd,
) {
  body = lines.map(line => line.text).join("\n")
  catalog = parse("## A-1: a\n{body}\n## B-1: b\n{body}".replace("\n", end.text))
  expect catalog.values().map(each => each.wording) == ["a\n{body}", "b\n{body}"]
}

test "what looks like a requirement's heading is read or refused, and never passed over" {
  margin = each("", "   ", "\u{a0}", "\u{feff}", " \u{2003}")
  line = each("## B-1: b", "##B-1: b", "#B-1: b", "### B-1: b", "B-1: b\n---", "B-1: b\n===")
  catalog = parse("## A-1: a\n\n{margin}{line}") catch :bad_heading(3) { return }
  expect catalog.keys() == ["A-1", "B-1"]
}

test "inline code at the start of a line doesn't hide the next requirement" {
  expect parse("## A-1: a\n```x``` is set.\n## B-1: b\n```y``` is set.").keys() == ["A-1", "B-1"]
}

test "a # line in a comment doesn't end the wording" {
  body = "<!--\n# Ask Ann.\n-->\nAt most 5 mg."
  expect parse("## A-1: a\n{body}")["A-1"].wording == "a\n{body}"
}

test "code blocks that begin list items don't hide the requirement between them" {
  item = "- ```\n  x = 1\n  ```"
  expect parse("## A-1: a\n{item}\n## B-1: b\n{item}").keys() == ["A-1", "B-1"]
}

test "a heading behind a second byte-order mark, as in joined files, is refused" {
  expect parse("## A-1: a\n\u{feff}## B-1: b") fails :bad_heading(2)
}

test "a requirement can have several parents" {
  line = each("Parent: A-1, B-1", "- **Parents:** A-1,B-1", "parent: A-1\nParent: B-1, A-1")
  expect parse("## C-1: c\n{line}\n## A-1: a\n## B-1: b").get("C-1")?.parents == ["A-1", "B-1"]
}

table Markup | text: Str {
  bullet     | "+ "
  number     | "1. "
  quote      | "> "
  bold       | "**"
  code       | "` "  // Three in a row would open a code block.
  bracket    | "("
  hard_space | "\u{a0}"
}

type Markups = List<Markup> where it.size <= 3

test "no markup around its label hides a parent" (before: Markups, after: Markups) {
  for label in ["Parent", "PARENTS", "Parent(s)", "Parent ID", "Parent requirements"] {
    line = before.map(each => each.text).join("") + label + after.map(each => each.text).join("")
    expect parse("## A-1: a\n## B-1: b\n{line}: A-1")["A-1"].children == ["B-1"]
  }
}

test "prose about parents names none" {
  label = each("Parent notification", "Parental lock", "The parent", "Grandparent")
  expect parse("## A-1: a\n## B-1: b\n{label}: A-1")["A-1"].children == []
}

test "a mistyped heading is refused" {
  line = each("## B-1 b", "## B 1: b", "## Notes: b", "### B-1: b", "# B-1: b", "##")
  expect parse("## A-1: a\n{line}") fails :bad_heading(2)
}

expect parse("# Nothing yet") fails :no_requirements
expect parse("## A-1: a\n```\n## B-1: b") fails :unclosed_fence(2)
expect parse("## A-1: a\n## A-1: b") fails :duplicate("A-1")
expect parse("## A-1: a\nParent: Z-9") fails :unknown_parent("A-1", "Z-9")
expect parse("## A-1: a\nParent: A-1") fails :cycle(["A-1"])
expect parse("## A-1: a\nParent: B-1\n## B-1: b\nParent: A-1") fails :cycle(["A-1", "B-1"])

test "a damaged document is read or refused, and never panics" (position: u16, inserted: Text) {
  var damaged = copy document
  damaged.insert(Int(position) % document.size, inserted)
  _ = parse(damaged) catch _ {}
}

// What may be next to a line that begins with #.
table Line   | text: Str {
  empty      | ""
  spaces     | " \t"
  prose      | "Limits:"
  hash       | "# of doses: 4"
  subheading | "### Rationale"
  parent     | "Parent: B-1"
}

test "a requirement keeps every line and parent, up to a # line that stands alone" (
  drawn: List<Line>,
  is_last: Bool,
  end: LineEnd,
) {
  // The heading is in the first paragraph, so a # line just below it isn't alone.
  lines = ["## A-1: a"[..]] + drawn.map(line => line.text)
  var kept = List<Str>()
  for paragraph in lines.chunks_by(line => line.is_blank()) {
    if paragraph == [Line.hash.text] { break }
    for line in paragraph { kept.push(line.trim()) }
  }

  own = lines.join("\n")
  text = if is_last { "## B-1: b\n{own}" } else { "{own}\n## B-1: b" }
  catalog = parse(text.replace("\n", end.text))
  expect catalog["A-1"].wording == "a\n" + kept[1..].join("\n").trim()
  expect catalog["B-1"].children.has("A-1") == kept.has(Line.parent.text)
}

test "a comment may open or close on any line of wording" {
  start = each("Limits:", "# of doses: 4", "### Rationale")
  last = each("Ann", "# Ann")
  body = "{start} <!--\n\n# Ask\n\n{last} -->\nAt most 5 mg."
  expect parse("## A-1: a\n{body}\n\n# Glossary\n\nA dose is...")["A-1"].wording == "a\n{body}"
}

// Wording with MARK for three tildes or backticks. Its heading B-9 and parent Z-9 are in code.
table Marked          | text: Str {
  block               | "MARK\n## B-9: b\nParent: Z-9\nMARK"
  shifted             | "   MARK python\n## B-9: b\n  MARKMARK"
  holding             | "MARK\n    MARK\n## B-9: b\nMARK"
  closed_far_in       | "MARK text\nx\n    MARK\n\nMARK text\n## B-9: b\nMARK"
  underline           | "    Flow\n    MARK\n    steady"
  tabbed              | "\tMARK"
  half_tabbed         | "  \tMARK"
  indented_item       | "    - MARK"
  wide_item           | "-     MARK"
  border              | "+MARK+"
  numbered            | "5MARK"
  mixed               | "~`~`~"
  odd_language        | "~~~ `x`\n## B-9: b\n~~~"
  item                | "- MARK\n  ## B-9: b\n    MARK"
  item_at_margin      | "1. Step\n   MARK\nParent: Z-9\n   MARK"
  in_item             | "1. Step\n\n    MARK\n    Parent: Z-9\n    MARK"
  item_underline      | "- Step\n\n    Flow\n    MARK"
  item_closed_far_out | "- Step\n    MARK\n    x\n  MARK"
}

test "every requirement and parent outside a code block is read, whatever marks are around it" (
  drawn: List<(List<(Marked, Bool)>, Bool)>,
) {
  var text = "## A-1: a\n", children = List<Text>()
  for number, (parts, is_shifted) in drawn {
    children.push("C-{number}")
    text += "## C-{number}: c\n"
    for (marked, is_tilde) in parts {
      text += "\nText.\n\n{marked.text.replace("MARK", if is_tilde { "~~~" } else { "```" })}\n"
    }

    text += if is_shifted { "\nText.\n\n    Parent: A-1\n" } else { "Parent: A-1\n" }
  }

  catalog = parse(text)
  expect catalog.size == 1 + drawn.size and catalog["A-1"].children == children
}

test "a block that isn't closed ends with its list item or its HTML, if a requirement follows" {
  open = each("- ~~~\n  x", "1. Step\n   ~~~", "<!--\n~~~\n-->", "<pre>\n~~~\n</pre>")
  catalog = parse("## A-1: a\n{open}\nParent: B-1\n## B-1: b\n{open}\n## C-1: c")
  expect catalog.keys() == ["A-1", "B-1", "C-1"] and catalog["B-1"].children == ["A-1"]
}

expect parse("## A-1: a\n```\nx\n    ```\n## B-1: b").keys() == ["A-1", "B-1"]
expect parse("## A-1: a\n- x\n\n    ~~~\n  ## B-1: b\n    ~~~").keys() == ["A-1", "B-1"]
expect parse("## A-1: a\n- ```\n  x") fails :unclosed_fence(2)
