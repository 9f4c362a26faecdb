// Code blocks, comments and chapters, as they decide what's in each requirement.
import server/scenarios
import ./commands/machine { change, expect_matrix, expect_output, with_project }
import ./requirements { LineEnd, Requirement, parse }

test "a code block is wording, whatever is in it" {
  block = "````\n```\n# note\n## B-1: b\nParent: C-1\n````\nafter"
  expect parse("## A-1: a\n{block}").values()
    == [Requirement { id: "A-1", title: "a", wording: "a\n{block}" }]
}

test "inline code at the start of a line doesn't hide the next requirement" {
  expect parse("## A-1: a\n```x``` is set.\n## B-1: b\n```y``` is set.").keys() == ["A-1", "B-1"]
}

test "a # line in a comment doesn't end the wording" {
  body = "<!--\n# Ask Ann.\n-->\nAt most 5 mg."
  expect parse("## A-1: a\n{body}")["A-1"].wording == "a\n{body}"
}

test "code blocks that begin list items don't hide the requirement between them" {
  item = "- ```\n  x = 1\n  ```"
  expect parse("## A-1: a\n{item}\n## B-1: b\n{item}").keys() == ["A-1", "B-1"]
}

// What may be next to a line that begins with #.
table Beside | text: Str {
  empty      | ""
  spaces     | " \t"
  prose      | "Limits:"
  hash       | "# of doses: 4"
  subheading | "### Rationale"
  parent     | "Parent: B-1"
}

test "a requirement keeps every line and parent, up to a # line that stands alone" (
  drawn: List<Beside>,
  is_last: Bool,
  end: LineEnd,
) {
  // The heading is in the first paragraph, so a # line just below it isn't alone.
  lines = ["## A-1: a"[..]] + drawn.map(line => line.text)
  var kept = List<Str>()
  for paragraph in lines.chunks_by(line => line.is_blank()) {
    if paragraph == [Beside.hash.text] { break }
    for line in paragraph { kept.push(line.trim()) }
  }

  own = lines.join("\n")
  text = if is_last { "## B-1: b\n{own}" } else { "{own}\n## B-1: b" }
  catalog = parse(text.replace("\n", end.text))
  expect catalog["A-1"].wording == "a\n" + kept[1..].join("\n").trim()
  expect catalog["B-1"].children.has("A-1") == kept.has(Beside.parent.text)
}

test "a comment may open or close on any line of wording" {
  start = each("Limits:", "# of doses: 4", "### Rationale")
  last = each("Ann", "# Ann")
  body = "{start} <!--\n\n# Ask\n\n{last} -->\nAt most 5 mg."
  expect parse("## A-1: a\n{body}\n\n# Glossary\n\nA dose is...")["A-1"].wording == "a\n{body}"
}

// Wording with MARK for three tildes or backticks. Its heading B-9 and parent Z-9 are in code.
table Marked          | text: Str {
  block               | "MARK\n## B-9: b\nParent: Z-9\nMARK"
  shifted             | "   MARK python\n## B-9: b\n  MARKMARK"
  holding             | "MARK\n    MARK\n## B-9: b\nMARK"
  closed_far_in       | "MARK text\nx\n    MARK\n\nMARK text\n## B-9: b\nMARK"
  underline           | "    Flow\n    MARK\n    steady"
  tabbed              | "\tMARK"
  half_tabbed         | "  \tMARK"
  indented_item       | "    - MARK"
  wide_item           | "-     MARK"
  border              | "+MARK+"
  numbered            | "5MARK"
  mixed               | "~`~`~"
  odd_language        | "~~~ `x`\n## B-9: b\n~~~"
  item                | "- MARK\n  ## B-9: b\n    MARK"
  item_at_margin      | "1. Step\n   MARK\nParent: Z-9\n   MARK"
  in_item             | "1. Step\n\n    MARK\n    Parent: Z-9\n    MARK"
  item_underline      | "- Step\n\n    Flow\n    MARK"
  item_closed_far_out | "- Step\n    MARK\n    x\n  MARK"
}

test "every requirement and parent outside a code block is read, whatever marks are around it" (
  drawn: List<(List<(Marked, Bool)>, Bool)>,
) {
  var text = "## A-1: a\n", children = List<Text>()
  for number, (parts, is_shifted) in drawn {
    children.push("C-{number}")
    text += "## C-{number}: c\n"
    for (marked, is_tilde) in parts {
      text += "\nText.\n\n{marked.text.replace("MARK", if is_tilde { "~~~" } else { "```" })}\n"
    }

    text += if is_shifted { "\nText.\n\n    Parent: A-1\n" } else { "Parent: A-1\n" }
  }

  catalog = parse(text)
  expect catalog.size == 1 + drawn.size and catalog["A-1"].children == children
}

test "a block that isn't closed ends with its list item or its HTML, if a requirement follows" {
  open = each("- ~~~\n  x", "1. Step\n   ~~~", "<!--\n~~~\n-->", "<pre>\n~~~\n</pre>")
  catalog = parse("## A-1: a\n{open}\nParent: B-1\n## B-1: b\n{open}\n## C-1: c")
  expect catalog.keys() == ["A-1", "B-1", "C-1"] and catalog["B-1"].children == ["A-1"]
}

expect parse("## A-1: a\n```\nx\n    ```\n## B-1: b").keys() == ["A-1", "B-1"]
expect parse("## A-1: a\n- x\n\n    ~~~\n  ## B-1: b\n    ~~~").keys() == ["A-1", "B-1"]
expect parse("## A-1: a\n- ```\n  x") fails :unclosed_fence(2)

test "a comment that opens within a line holds a # line, but doesn't cut a code block short" {
  expect parse("## A-1: a\nx <!--\n\n# Ask\n\n-->")["A-1"].wording.ends_with("-->")
  expect parse("## A-1: a\nx <!--\n~~~\n-->\n## B-1: b") fails :unclosed_fence(3)
}

test "a tab after two spaces makes marks plain wording, but leaves a heading" {
  expect parse("## A-1: a\n  \t~~~\n  \t## B-1: b\n\t## C-1: c").keys() == ["A-1", "B-1"]
}

test "of two mistakes, the upper one is reported" {
  expect parse("## A-1: a\n### B-1: b\n~~~") fails :bad_heading(2)
  expect parse("## A-1: a\n~~~\n### B-1: b") fails :unclosed_fence(2)
}

test "a line that begins with # hides neither the wording nor the parent below it" with scenarios {
  requirements = """
    # Pump

    ## SYS-1: Safe infusion
    The pump shall protect the patient.

    # Software

    This chapter is a draft.

    ## SW-1: Bolus limit
    Parent: SYS-1

    # of boluses: 2
    Each is at most 5 mg.

    ## SW-2: Daily limit
    Limits:
    # of doses: 4
    Parent: SYS-1

    """
  approved = """
    Approved SYS-1, which is incomplete.
      waiting for: SW-2
    Approved SW-1, which is complete.

    """
  outdated = """
    ID     Parent  Wording     Code     Tests    Children  Result      Title
    SYS-1  -       current     -        -        0/2       incomplete  Safe infusion
    SW-1   SYS-1   outdated    current  current  -         incomplete  Bolus limit
    SW-2   SYS-1   unreviewed  missing  missing  -         incomplete  Daily limit

    Review queue:
      1. SW-1: Bolus limit
         changed: wording
      2. SW-2: Daily limit
         never reviewed
         missing: tagged code
         missing: a tagged test

    0 of 3 complete, 0 problems.

    """
  pump_tests = "from pump import allows\n\n# @req SW-1\ndef test_bolus():\n    assert allows(2)\n"
  with_project(
    [
      ("requirements.md", requirements),
      ("pump.py", "# @req SW-1\ndef allows(boluses):\n    return boluses <= 2\n"),
      ("tests/test_pump.py", pump_tests),
    ],
    () => {
      expect_output("p approve SYS-1 SW-1 --by Ann", 0, approved)
      change("requirements.md", "a draft", "final")
      change("requirements.md", "5 mg", "50 mg")
      expect_output("p status", 1, outdated)
    },
  )
}

test "indented tildes hide no requirement, and needn't be closed" with scenarios {
  wording = "Parent: SYS-1\n\n    Flow\n    ~~~~\n    steady\n\n"
  requirements = "## SYS-1: Safe\n\n## SW-1: Dose\n{wording}## SW-2: Alarm\n{wording}"
    + "## SW-3: Rate\n{wording}~~~\n## SW-9: Only an example\n~~~\n"
  with_project([("requirements.md", requirements)], () => expect_matrix("""
    SYS-1,Safe,,incomplete,unreviewed,,,,,
    SW-1,Dose,SYS-1,incomplete,unreviewed,,,,,
    SW-2,Alarm,SYS-1,incomplete,unreviewed,,,,,
    SW-3,Rate,SYS-1,incomplete,unreviewed,,,,,
    """))
}

test "a parent counts below a comment or a <pre>, but not in a block or below a chapter"
    with scenarios {
  text = """
    ## SYS-1: Safe

    ## SW-1: Dose
    At most 2 mg. <!-- a draft had:

    # Old limits

    -->
    Parent: SYS-1

    ## SW-2: Alarm
    - Tones:
      ```
      Parent: SYS-9

    ## SW-3: Rate
    <pre>
    ~~~
    </pre>
    Parent: SYS-1

    ## SW-4: Log
    Text.

    # Appendix

    Parent: SYS-1
    """
  lines = """
    SYS-1,Safe,,incomplete,unreviewed,,,,,
    SW-1,Dose,SYS-1,incomplete,unreviewed,,,,,
    SW-2,Alarm,,incomplete,unreviewed,,,,,
    SW-3,Rate,SYS-1,incomplete,unreviewed,,,,,
    SW-4,Log,,incomplete,unreviewed,,,,,
    """
  with_project([("requirements.md", text)], () => { expect_matrix(lines) })
}
