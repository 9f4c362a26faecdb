// These tests call the real Python.

fn logic(source: Str) -> List<(Name, Text)> {
  outline = Python.outline(source)
  expect outline.error is none
  outline.definitions.map(definition => (definition.name, definition.logic)).sorted()
}

test "modules and classes have definitions, and functions don't" {
  source = """
    from math import floor as down
    LIMIT = 5
    async def run():
        def inner(): pass
    class Pump:
        rate: int = 1
        class Motor:
            def spin(self): pass
    """
  expect Python.outline(source).definitions.map(each => "{each.kind} {each.name}") == [
    "imported down",
    "variable LIMIT",
    "function run",
    "class Pump",
    "header Pump.<class>",
    "variable Pump.rate",
    "class Pump.Motor",
    "header Pump.Motor.<class>",
    "function Pump.Motor.spin",
  ]
}

table Reformat | before: Str                           | after: Str {
  spacing      | "def f(a,b):return a+b"               | "def f(\n\ta,\n\tb,\n):\n\n\treturn (a\n + b)\n"
  comments     | "x = 1"                               | "# Note\nx = 1  # type: int"
  quotes       | `x = u'a' "b"`                        | `x = """ab"""`
  f_string     | `x = f'{a+1}' 'b'`                    | `x = F"{ a + 1 }b"`
  numbers      | "x = 0XFF, 1000, 1."                  | "x = (0xff, 1_000, 1.0)"
  semicolons   | "def f(): a(); b()"                   | "def f():\r\n  a()\r\n  b()\r\n"
  docstring    | "def f():\n  ''' Go.\n  '''"          | "def f():\n    '''Go.'''"
  del_brackets | "def f(a, b): del (a, b)"             | "def f(a, b): del a, b"
  import_order | "from m import a, b\nimport p.q, p.r" | "import p.r\nimport p.q\nfrom m import b, a"
}

test "reformatting leaves the logic alone" {
  case = each(Reformat.all)
  expect logic(case.before) == logic(case.after)
}

table Rewrite  | before: Str                                   | after: Str {
  operator     | "def f(a): return a < 5"                      | "def f(a): return a <= 5"
  indentation  | "def f(a):\n if a:\n  g()\n h()"              | "def f(a):\n if a:\n  g()\n  h()"
  brackets     | "x = (a + b) * c"                             | "x = a + b * c"
  number_type  | "x = 1"                                       | "x = 1.0"
  string_space | "x = 'a b'"                                   | "x = 'a  b'"
  argument     | "def f(a=1): pass"                            | "def f(a=2): pass"
  decorator    | "def f(): pass"                               | "@skip\ndef f(): pass"
  condition    | "if a:\n def f(): pass"                       | "if not a:\n def f(): pass"
  rebinding    | "def f(): pass"                               | "def f(): pass\nf = g"
  item         | "x = \{}\nx['a'] = 1"                         | "x = \{}\nx['a'] = 2"
  repetition   | "x = []\nx.append(1)"                         | "x = []\nx.append(1)\nx.append(1)"
  imported     | "from math import floor as r"                 | "from math import ceil as r"
  branch       | "if a: import m"                              | "if a: pass\nelse: import m"
  fallback     | "if a: import m\nelse: m = 1"                 | "if a: import m\nelse: m = 2"
  last_import  | "if a: import m as x, n as x"                 | "if a: import n as x, m as x"
  in_condition | "if x := 1: import m"                         | "if x := 2: import m"
  try_order    | "try: import m, n\nexcept: pass"              | "try: import n, m\nexcept: pass"
  try_in_if    | "if a:\n try: import m, n\n except: pass"     | "if a:\n try: import n, m\n except: pass"
  if_in_try    | "try:\n if a: import m, n\nexcept: pass"      | "try:\n if a: import n, m\nexcept: pass"
  first_import | "import m as x\ny = x.a\nimport n as x"       | "import k as x\ny = x.a\nimport n as x"
  inner_try    | "def f():\n try: import m, n\n finally: pass" | "def f():\n try: import n, m\n finally: pass"
  inner_last   | "def f(): import m as x, n as x"              | "def f(): import n as x, m as x"
  inner_source | "def f(): from m import a; from n import b"   | "def f(): from m import b; from n import a"
  inner_across | "def f(): import m; g(); import n"            | "def f(): import n; g(); import m"
  unwritable   | "x = f'\{\"\u{1}\"}'"                         | "x = f'\{\"\u{2}\"}'"
}

test "any other change shows in the logic" {
  case = each(Rewrite.all)
  expect logic(case.before) != logic(case.after)
}

test "a file is read in the encoding that it declares" {
  source = concat(["# coding: latin-1\nunit = '", [0xb5], "g'"])
  expect Python.outline(source).definitions[0].logic == "unit = 'µg'"
}

test "a file that can't be parsed says why" {
  expect Python.outline("x = 1\ndef f(:").error == "line 2: invalid syntax"
  expect Python.outline("x = " + "-".repeat(100_000) + "1").error == "the code is nested too deeply"
  expect Python.outline([0xff]).error is not none
  expect Python.outline(each("\0", "# coding: runes", "# coding: hex")).error is not none
}

test "a fixture's name with half a surrogate pair, or a long number, doesn't stop a file's reading" {
  source: Text =
    each(`@usefixtures("\ud800")` + "\ndef test_a(): pass", "x = 0x" + "f".repeat(5000))
  expect Python.outline(source).error is none
}

test "any literal can be read, in each place where its value is looked at" {
  literal: Text = each(
    `"\udc80a"`,
    `"\0"`,
    `""`,
    `"a:b,."`,
    `f"\ud800{a}"`,
    `b"\xff"`,
    "1e999",
    "0x" + "f".repeat(5000),
    "0b" + "1".repeat(20_000),
  )
  place = each(
    "x = IT",
    "x: IT",
    "pytest_plugins = [IT]",
    "@fixture(name=IT)\ndef f(): pass",
    "def test_a(r): r.getfixturevalue(IT)",
  )
  expect Python.outline(place.replace("IT", literal)).error is none
}

table Placement    | source: Str                               | owner: Str? {
  above            | "x = 1\n# @\n# More.\n\ndef f(): pass"    | "f"
  above_decorator  | "# @\n@(\n d\n)\ndef f(): pass"           | "f"
  below_decorator  | "@d\n# @\ndef f(): pass"                  | "f"
  beside           | "def f():\n pass\ndef g():  # @\n pass"   | "g"
  in_brackets      | "def f():\n pass\ndef g(\n  # @\n): pass" | "g"
  beside_class     | "class C:  # @\n def f(self): pass"       | "C"
  above_method     | "class C:\n def f(self):\n  pass\n # @\n def g(self): pass" | "C.g"
  above_attribute  | "class C:\n # @\n x = 1"                  | "C"
  above_inner      | "def f():\n # @\n def g(): pass"          | "f"
  end_of_body      | "def f():\n pass\n # @\ndef g(): pass"    | "f"
  end_of_file      | "class C:\n def f(self):\n  pass\n  # @"  | "C.f"
  under_if         | "if x:\n # @\n def f(): pass"             | "f"
  old_line_ends    | "x = 1\r# @\rdef f(): pass"               | "f"
  above_statement  | "# @\nx = 1\ndef f(): pass"               | none
  beside_statement | "x = 1  # @\ndef f(): pass"               | none
  after_all        | "def f():\n pass\n# @"                    | none
}

test "a comment belongs to the definition that it's in, or just above" {
  case = each(Placement.all)
  [comment] = Python.outline(case.source).comments else panic("expected one comment")
  expect comment.owner?.name == case.owner
}

test "a string isn't a comment" {
  expect Python.outline("def f():\n '''\n # @\n '''\n return '# @'").comments == []
}

test "a file that can't be parsed still has comments" {
  expect Python.outline("def f(:\n pass # @req A-1").comments
    == [Comment { line: 2, text: "# @req A-1", owner: none }]
}

// Lists what the source's last definition refers to.
fn references(source: Str) -> List<Text> {
  outline = Python.outline(source)
  last = outline.definitions.last() else panic("expected a definition")
  last.references
    .map(reference => {
      start: Text = match reference.origin {
        :top_level(name) => name
        :imported(from) => "<{from.level} {from.path.join(".")} {from.name else "-"}>"
        :parameter(name) => "({name})"
        :own_class | :class_body => "self"
        :base_class => "super()"
        :unknown => "?"
      }

      start + reference.attributes.map(name => ".{name}").join("")
    })
    .sorted()
}

test "a local name hides the module's, but only where Python says so" {
  expect references("def f(a):\n b = g(a)\n return b.run(m.x.y)") == ["(a)", "?.run", "g", "m.x.y"]
  expect references("@d\ndef f(a: T = a): return a") == ["(a)", "T", "a", "d"]
  expect references("def f():\n global n\n n += 1") == ["n"]
  expect references("def f():\n def g(): n = 1\n return n") == ["n"]
  expect references("def f(): return [n.run() for n in n]") == ["?.run", "n", "n.run"]
}

test "an annotation refers to the same names, with or without quotes" {
  place = each(
    "def f(a: IT): pass",
    "def f(*a: IT): pass",
    "async def f() -> IT: pass",
    "def f():\n a: IT = 1",
    "class C:\n a: IT",
    "a: IT = 1",
  )
  (plain, quoted) = each(
    ("m.A", "' m.A'"),
    ("list[A]", "list['A']"),
    ("A | list[B]", `"A | list['B']"`),
    ("Call[[A], B]", "Call[['A'], 'B']"),
    ("Literal[1]", "Literal['A']"),
    ("Annotated[A, 1]", "Annotated['A', 'B']"),
    ("Field(1)", "Field('A')"),
    ("1", "'in mg, at most'"),
  )
  expect references(place.replace("IT", quoted)) == references(place.replace("IT", plain))
}

test "a function's own imports are followed" {
  expect references("def f():\n from ..a.b import c as d\n d.e()") == ["<2 a.b c>.e"]
  expect references("def f():\n import a.b\n a.b.c()") == ["<0 a ->.b.c"]
}

test "a method refers to its class by its first parameter" {
  expect references("class C:\n def f(me): me.g(super().f)")
    == ["(me)", "self.g", "super", "super().f"]
  expect references("class C:\n def f(me, n=MAX): pass") == ["(me)", "(n)", "MAX", "self.MAX"]
  expect references("class C:\n @staticmethod\n def f(pump): pump.g()").has("(pump).g")
}

test "a long chain of branches is read, and an endless sum doesn't crash Python" {
  set_time_limit(120s)
  expect Python.outline("def f(x):\n if x: pass\n" + " elif x: pass\n".repeat(900)).error is none
  expect Python.outline("if x: import m\n" + "elif x: n = 1\n".repeat(900)).error is none
  sum = "x = 1" + " + 1".repeat(each(14_000, 100_000))
  expect Python.outline(sum).error == "the code is nested too deeply"
}

test "no other call changes what it's given" {
  start = "from m import other\nimport log\nlog.start()\ndef f(): pass\nclass C: N = []\nT = []\n"
  call = each(
    "fill(f, C, other, log, unknown)",
    "fill(*T, T[0], [T], C.N, **T)",
    "print(len(T))",
    "last = fill(T)",
    "assert fill(T)",
    "def g(): fill(T)",
    "class D:\n T = []\n fill(T)",
    "class D:\n def g(self): fill(T)",
  )
  after = logic(start + call)
  expect logic(start).all(definition => after.has(definition))
  expect after.all(((name, _)) => name != "unknown")
}

test "passing a constant adds nothing to a statement that sets it, so its saved copy stays current" {
  loop_text = "for n in T:\n    print(total)\n    total += n"
  expect logic("total = 0\n{loop_text}").has(("total", "total = 0\n{loop_text}"))
  expect logic("total = 0\n{loop_text}")
    .has(("n", "# Later statements that may change total: 1\n{loop_text}"))
}
