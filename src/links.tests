import server/scenarios
import ./commands/machine { expect_output, three_requirements, with_project }
import ./samples

const source = """
  # @req A-1, Z-1
  import os
  # @req A-1, a-1,
  def f(): pass
  """

test "every tag is either a link or a problem" {
  found = tags_in(samples.outlines([("a.py", source), ("broken.py", "def (  # @req Z-2")]))
  expect tagged_versions(found)["A-1"]
    == [Version { site: Site { file: "a.py", name: "f" }, number: 0 }]
  expect problems(requirements.parse("## A-1: a"), found).map(problem => "{problem}") == [
    "a.py:1: the tag for A-1 isn't on a function or class",
    "a.py:1: unknown requirement Z-1",
    "a.py:3: unknown requirement a-1",
    "a.py:3: the tag is missing a name",
    "broken.py:1: unknown requirement Z-2",
  ]
}

// Each place for a tag, which is written as TAG.
table Place     | source: Str {
  above         | "# TAG\ndef f(): pass"
  beside        | "class C: pass  #TAG"
  inside        | "async def f():\n    pass\n    # TAG"
  in_brackets   | "x = [\n    1,  # TAG\n]"
  after_string  | "x = '# @'  # TAG"
  after_comment | "import os  # noqa  # TAG"
  commented     | "# def f():\n#     # TAG\ndef g(): pass"
  after_address | "# Ask ann@example.com. TAG -- why"
  after_remark  | "# @req A-1 -- why TAG\ndef f(): pass"
}

test "every unknown name is reported at its line, wherever its tag is" (
  places: List<Place>,
  is_broken: Bool,
) {
  var text: Text = if is_broken { "def (\n" } else { "" }
  for number, place in places {
    text += place.source.replace("TAG", "@req Y-{number}, Z-{number}") + "\n"
  }

  found = problems(requirements.parse("## A-1: a"), tags_in(samples.outlines([("a.py", text)])))
  unknown = found.filter_map(problem => if problem is :unknown(tag) { some(tag) } else { none })
  expect unknown.size == 2 * places.size
  for index, tag in unknown {
    expect tag.id == "{if index % 2 == 0 { "Y" } else { "Z" }}-{index / 2}"
    expect text.lines()[tag.line - 1].contains(tag.id)
  }
}

// Each tag's name, and the definition that it's on.
table Leftover | source: Str                                       | owners: Str {
  doubled      | "## @req A\ndef f(): pass"                        | "A f"
  remarks      | "# @req A  # noqa\n\n# class II, as def 3 says\n# define(x)\ndef f(): pass" | "A f"
  second       | "# @req A -- why # @req B\ndef f(): pass"         | "A f, B -"
  tabbed       | "#\t# @req A\ndef f(): pass"                      | "A -"
  generic      | "# @req A\n#def g[T](x):\ndef f(): pass"          | "A -"
  old_above    | "# def f(x):\n# @req A\ndef f(): pass"            | "A f"
  after_code   | "class C:\n # @req A\n x = 1\n # def f(s):"       | "A C"
  beside       | "class C:  # noqa # @req A\n # def f(s):\n x = 1" | "A C"
  inside       | "def f():\n # # @req A\n # def g():\n pass"       | "A f"
  at_margin    | "def f():\n pass\n# # @req A\n pass"              | "A f"
  last_line    | "def f():\n pass\n # # @req A\n# def g():"        | "A f"
  parameter    | "def f(\n # x,  # @req A\n): pass"                | "A f"
}

test "only a tag on a comment line outside any function can be left over" {
  leftover = each(Leftover.all)
  found = tags_in(samples.outlines([("a.py", leftover.source)]))
  expect found.map(tag => "{tag.id} {tag.owner?.name else "-"}").join(", ") == leftover.owners
}

// Each way to tag a definition called NAME.
table Tagged      | source: Str {
  above           | "# TAG\ndef NAME(s):\n    pass"
  far_above       | "# TAG\n# A remark.\n\n@mark\nasync def NAME(\n    s,\n): pass"
  below_decorator | "@mark\n# TAG\ndef NAME(s): pass"
  beside          | "def NAME(s):  # TAG\n    pass"
  inside          | "def NAME(s):\n    # TAG\n    pass"
  last_line       | "def NAME(s):\n    pass\n    # TAG"
  above_class     | "# TAG\nclass NAME:\n    pass"
  above_heir      | "# TAG\nclass NAME(Base):\n    pass"
  in_class        | "class NAME:\n    # TAG\n    x = 1"
}

// How a line is commented out, where INDENT is its own indentation and MARGIN its definition's.
table Commenting | form: Str {
  live           | "MARGININDENT"
  at_definition  | "MARGIN# INDENT"
  at_margin      | "# MARGININDENT"
  at_each_line   | "MARGININDENT# "
  twice          | "MARGIN# # INDENT"
}

test "commenting definitions out leaves their tags on nothing, and moves no other" (
  drawn: List<(Tagged, Commenting)>,
  is_in_class: Bool,
) {
  margin = if is_in_class { "    " } else { "" }
  var text: Text = if is_in_class { "class C:\n    x = 1\n" } else { "" }
  for number, (tagged, commenting) in drawn {
    for line in tagged.source
        .replace("NAME", "d{number}")
        .replace("TAG", "@req A-{number}")
        .lines() {
      indent = line[..line.skip(0, " ")]
      start = commenting.form.replace("MARGIN", margin).replace("INDENT", indent)
      text += "{start}{line.trim_start()}\n"
    }
  }

  found = tags_in(samples.outlines([("a.py", text)]))
  expect found.size == drawn.size
  for number, tag in found {
    name = if is_in_class { "C.d{number}" } else { "d{number}" }
    expect tag.id == "A-{number}"
    expect tag.owner?.name == if drawn[number].1 == :live { some(name) } else { none }
  }
}

test "a commented-out test doesn't hand its tag to what's around it" with scenarios {
  tests = """
    # def test_limit():
    #     # @req SW-1
    #     assert not is_allowed(50)


    ## @req SW-2
    # Checks the label (see def 3).

    def test_version():
        assert True


    class TestAlarm:
        def test_tone(self):
            assert True

        # @req SW-3
        # def test_volume(self):
        #     assert True
    """
  with_project(
    [("requirements.md", three_requirements.replace("Rate", "Label")), ("tests/test_a.py", tests)],
    () => expect_output("p status", 1, """
      ID    Parent  Wording     Code     Tests       Children  Result      Title
      SW-1  -       unreviewed  missing  missing     -         incomplete  Dose
      SW-2  -       unreviewed  missing  unreviewed  -         incomplete  Label
      SW-3  -       unreviewed  missing  missing     -         incomplete  Alarm

      Review queue:
        1. SW-1: Dose
           never reviewed
           missing: tagged code
           missing: a tagged test
        2. SW-2: Label
           never reviewed
           missing: tagged code
        3. SW-3: Alarm
           never reviewed
           missing: tagged code
           missing: a tagged test

      Problems:
        tests/test_a.py:2: the tag for SW-1 isn't on a function or class
        tests/test_a.py:17: the tag for SW-3 isn't on a function or class

      0 of 3 complete, 2 problems.

      """),
  )
}
