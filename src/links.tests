import ./samples

const source = """
  # @req A-1, Z-1
  import os
  # @req A-1, a-1,
  def f(): pass
  """

test "every tag is either a link or a problem" {
  found = tags_in(samples.outlines([("a.py", source), ("broken.py", "def (  # @req Z-2")]))
  expect tagged_versions(found)["A-1"]
    == [Version { site: Site { file: "a.py", name: "f" }, number: 0 }]
  expect problems(requirements.parse("## A-1: a"), found).map(problem => "{problem}") == [
    "a.py:1: the tag for A-1 isn't on a function or class",
    "a.py:1: unknown requirement Z-1",
    "a.py:3: unknown requirement a-1",
    "a.py:3: the tag is missing a name",
    "broken.py:1: unknown requirement Z-2",
  ]
}

// Each place for a tag, which is written as TAG.
table Place     | source: Str {
  above         | "# TAG\ndef f(): pass"
  beside        | "class C: pass  #TAG"
  inside        | "async def f():\n    pass\n    # TAG"
  in_brackets   | "x = [\n    1,  # TAG\n]"
  after_string  | "x = '# @'  # TAG"
  after_comment | "import os  # noqa  # TAG"
  after_address | "# Ask ann@example.com. TAG -- why"
  after_remark  | "# @req A-1 -- why TAG\ndef f(): pass"
}

test "every unknown name is reported at its line, wherever its tag is" (
  places: List<Place>,
  is_broken: Bool,
) {
  var text: Text = if is_broken { "def (\n" } else { "" }
  for number, place in places {
    text += place.source.replace("TAG", "@req Y-{number}, Z-{number}") + "\n"
  }

  found = problems(requirements.parse("## A-1: a"), tags_in(samples.outlines([("a.py", text)])))
  unknown = found.filter_map(problem => if problem is :unknown(tag) { some(tag) } else { none })
  expect unknown.size == 2 * places.size
  for index, tag in unknown {
    expect tag.id == "{if index % 2 == 0 { "Y" } else { "Z" }}-{index / 2}"
    expect text.lines()[tag.line - 1].contains(tag.id)
  }
}
