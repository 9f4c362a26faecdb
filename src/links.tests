import ./samples

const source = """
  # @req A-1, Z-1
  import os
  # @req A-1, a-1,
  def f(): pass
  """

test "every tag is either a link or a problem" {
  found = tags_in(samples.outlines([("a.py", source), ("broken.py", "def (  # @req Z-2")]))
  expect tagged_sites(found)["A-1"] == [Site { file: "a.py", name: "f" }]
  expect problems(requirements.parse("## A-1: a"), found).map(problem => "{problem}") == [
    "a.py:1: the tag for A-1 isn't on a function or class",
    "a.py:1: unknown requirement Z-1",
    "a.py:3: unknown requirement a-1",
    "a.py:3: the tag is missing a name",
    "broken.py:1: unknown requirement Z-2",
  ]
}
