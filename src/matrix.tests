import csv as reader
import ./project { Project }
import ./reviews { Review }
import ./samples

// Returns the lines below the heading.
fn lines_of(project: Project, saved: Map<Text, Review> = Map()) -> List<Text> {
  csv(Report(project, saved, none)).lines()[1..].map(line => line)
}

fn approval(
  project: Project,
  reviewer: Text = "Ann",
  at: Moment = Moment.epoch(),
) -> Map<Text, Review> {
  Map.of_pairs([("R-1", Review { reviewer, time: at, snapshot: project.snapshots["R-1"] })])
}

test "each tagged definition has one line, in order, and helpers have none" {
  code = """
    def helper(): pass
    def stop(): helper()  # @req R-1, R-1
    class Pump:  # @req R-1
        def start(self): pass  # @req R-1
        def prime(self): pass
    """
  tests = """
    @pytest.fixture
    def test_rig(): pass  # @req R-1
    def test_b(test_rig): pass  # @req R-1
    class TestA:  # @req R-1
        def setup_method(self): pass  # @req R-1
        def test_z(self): pass  # @req R-1
        class TestInner:
            def test_a(self): pass
    """
  project = samples.project("## R-1: r", [("z.py", code), ("test_a.py", tests), ("a.py", code)])
  expect lines_of(project).map(line => line.trim_prefix("R-1,r,,incomplete,unreviewed,,,")) == [
    "code,a.py::Pump,",
    "code,a.py::Pump.start,",
    "code,a.py::stop,",
    "code,z.py::Pump,",
    "code,z.py::Pump.start,",
    "code,z.py::stop,",
    "test,test_a.py::TestA.TestInner.test_a,",
    "test,test_a.py::TestA.test_z,",
    "test,test_a.py::test_b,",
  ]
}

test "a review is outdated once its only code has lost its tag" {
  before = samples.project("## R-1: r", [("a.py", "def f(): pass  # @req R-1")])
  after = samples.project("## R-1: r", [("a.py", "def f(): pass")])
  expect lines_of(before, approval(before))
    == ["R-1,r,,incomplete,current,Ann,1970-01-01,code,a.py::f,"]
  expect lines_of(after, approval(before)) == ["R-1,r,,incomplete,outdated,Ann,1970-01-01,,,"]
}

test "the date is the approval's in UTC" {
  (written, date) = each(
    ("2027-01-01T01:00:00+05:00", "2026-12-31"),
    ("2026-12-31T23:59:59.9999999Z", "2026-12-31"),
    ("2026-12-31T19:00:00-05:00", "2027-01-01"),
    ("9999-12-31T00:00:00Z", "9999-12-31"),
  )
  at = time.parse(written) else panic("that's a time")
  project = samples.project("## R-1: r", [])
  expect lines_of(project, approval(project, at: at)) == ["R-1,r,,incomplete,current,Ann,{date},,,"]
}

test "a field is made safe, then marked, and then quoted" {
  (field, expected) = each(
    ("", ""),
    ("-", "'-"),
    ("+5", "'+5"),
    ("@SUM(A1)", "'@SUM(A1)"),
    (`=A("b",1)`, `"'=A(""b"",1)"`),
    (`5" tube`, `"5"" tube"`),
    ("a,=b", `"a,=b"`),
    ("'a", "'a"),
    (" =a ", " =a "),
    ("\t=a\r\n\u{1b}", "\u{fffd}=a\u{fffd}\u{fffd}\u{fffd}"),
    ("\u{200e}=a", "'=a"),
    ("\u{feff}a", "\u{feff}a"),
  )
  expect escaped(field) == expected
}

test "a title has the same control characters replaced as in status" {
  project = samples.project("## R-1: a\tb\u{1b}c\u{200f}d\u{202e}e\u{85}f", [])
  title = "a\u{fffd}b\u{fffd}cd\u{fffd}e\u{fffd}f"
  expect render.status(Report(project, Map(), none)).contains("incomplete  {title}\n")
  expect lines_of(project) == ["R-1,{title},,incomplete,unreviewed,,,,,"]
}

table Piece | written: Str | read_back: Str {
  letter    | "é"          | "é"
  space     | " "          | " "
  comma     | ","          | ","
  quote     | `"`          | `"`
  equals    | "="          | "="
  plus      | "+"          | "+"
  minus     | "-"          | "-"
  at_sign   | "@"          | "@"
  tab       | "\t"         | "\u{fffd}"
  line_feed | "\n"         | "\u{fffd}"
  mark      | "\u{200e}"   | ""
}

test "no reviewer's or file's name adds a line or a field, or is a formula" (pieces: List<Piece>) {
  name = pieces.map(piece => piece.written).join("")
  project = samples.project("## R-1: r", [("{name}a.py", "def f(): pass  # @req R-1")])
  var shown = pieces.map(piece => piece.read_back).join("")
  if ["=", "+", "-", "@"].any(sign => shown.starts_with(sign)) { shown = "'{shown}" }
  expect reader.rows(csv(Report(project, approval(project, name), none)), ',')[1..] == [
    ["R-1", "r", "", "incomplete", "current", shown, "1970-01-01", "code", "{shown}a.py::f", ""],
  ]
}
