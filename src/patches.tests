// Which of another file's changes to a constant reopen a review.
import server/scenarios
import ./commands/machine { approve_as_complete, change, expect_output, with_project }
import ./constants { Route }
import ./samples { reopened_by_changing_111 }

const settings = """
  MAX = 1
  OTHER = 1
  class Limits:
      TOP = 1
      class Inner: LOW = 1
  class Child(Limits): pass
  def compute(): pass
  """

// Each kind of constant that pump/settings.py has, or that startup.py gives it.
table Setting  | name: Str | rest: Str {
  of_module    | "MAX"     | ""
  of_class     | "Limits"  | ".TOP"
  of_inner     | "Limits"  | ".Inner.LOW"
  inherited    | "Child"   | ".TOP"
  added        | "NEW"     | ""
  added_member | "Limits"  | ".NEW"
}

// Each way for ward.py to reach NAME in pump/settings.py, and the name that it has for that.
table Access | setup: Str                                      | use: Str             | holder: Str {
  module     | "from pump import settings"                     | "settings.NAME"      | "settings"
  package    | "import pump.settings"                          | "pump.settings.NAME" | "pump"
  renamed    | "import pump.settings as s"                     | "s.NAME"             | "s"
  tried      | "try: import settings\nexcept: settings = None" | "settings.NAME"      | "settings"
  passed_on  | "import api"                                    | "api.settings.NAME"  | "api"
  name       | "from pump.settings import NAME as it"          | "it"                 | "it"
  star       | "from pump.settings import *"                   | "NAME"               | "NAME"
}

// Each way to assign to IT, or to a part of it.
table Assignment | source: Str               | is_to_part: Bool {
  plain          | "IT = 111"                | false
  augmented      | "IT += 111"               | false
  annotated      | "IT: int = 111"           | false
  unpacked       | "(IT,) = [111]"           | false
  looped         | "for IT in [111]: pass"   | false
  conditional    | "if WARD == 111: IT = 0"  | false
  item           | "IT['a'][0] = 111"        | true
  attribute      | "IT.part.rate = 111"      | true
  deleted        | "del IT[111]"             | true
  extended       | "IT += [111]"             | true
  in_class       | "class Ward: IT[0] = 111" | true
}

fn reopened_by_ward(reader: Str, ward: Str, file: Str = "ward.py") -> List<Text> {
  needs_runner = reader.contains("@fixture") or reader.contains("teardown")
  files: List<(Str, Str)> = [
    (if needs_runner { "tests/a.py" } else { "a.py" }, reader),
    ("pump/settings.py", settings),
    ("api.py", "from pump import settings"),
    ("startup.py", "import settings\nsettings.NEW = settings.Limits.NEW = 1"),
    ("other.py", "MAX = 1"),
    (file, ward),
  ]
  reopened_by_changing_111(files)
}

test "any assignment to a covered constant reopens the review, unless it's in another test file" (
  route: Route,
  setting: Setting,
  access: Access,
  assignment: Assignment,
) {
  use = "settings.{setting.name}{setting.rest}"
  reader = "from pump import settings\n{route.source.replace("USE", use)}"
  target = access.use + setting.rest
  ward = "{access.setup}\n{assignment.source.replace("IT", target)}".replace("NAME", setting.name)
  found = reopened_by_ward(reader, ward)

  // Otherwise ward.py only rebinds a name of its own.
  if target.has('.') or assignment.is_to_part {
    holder = access.holder.replace("NAME", setting.name)
    expect found.size == 1 and found[0].starts_with("changed: ")
    expect found[0].contains(" helper ward.py::") and found[0].ends_with(holder)
  } else {
    expect found == []
  }

  expect reopened_by_ward(reader, ward, "tests/ward.py") == []
}

test "nothing else that another file does reopens the review" {
  ward = each(
    "import settings\nsettings.OTHER = 111",
    "import settings\nsettings.NEW = 111",
    "import settings\nsettings.compute = 111",
    "import settings\nsettings.compute().MAX = 111",
    "import settings\nsettings.MAX.append(111)",
    "import settings\ndef reset(): settings.MAX = 111",
    "import other\nother.MAX = 111",
    "import library\nlibrary.MAX = 111",
    "from settings import MAX\nfill(MAX, 111)",
    "from settings import MAX\nMAX = []\nMAX[0] = 111",
    "from settings import *\nfrom other import MAX\nMAX[0] = 111",
  )
  reader = "import library, settings\ndef f(): settings.MAX, settings.compute, library.MAX"
  expect reopened_by_ward("{reader}  # @req A-1", ward) == []
}

test "another file's assignment brings what its value is made from" {
  (ward, holder) = each(
    ("N = 111\nsettings.MAX = N", "N"),
    ("def h(): 111\nsettings.MAX = h()", "h"),
    ("class Ward:\n N = 111\n settings.MAX = N", "Ward"),
  )
  reader = "from settings import MAX\ndef f(): MAX  # @req A-1"
  expect reopened_by_ward(reader, "import settings\n{ward}")
    == ["changed: code helper ward.py::{holder}"]
}

test "a class that counts whole has the assignments to all that's in it" {
  ward = "from settings import Limits\nLimits.{each("TOP", "NEW", "Inner.LOW")} = 111"
  expect reopened_by_ward("import settings\ndef f(): settings.Child()  # @req A-1", ward)
    == ["changed: code helper ward.py::Limits"]
}

test "a limit that a call or another file sets is reviewed" with scenarios {
  limits = """
    LIMITS = \{}
    MAX_RATE = 100
    MAX_VOLUME = 250

    def register(table, drug, mg):
        table[drug] = mg

    register(LIMITS, "morphine", 2)
    """
  pump = """
    import limits

    # @req SW-1
    def allows_dose(drug, mg):
        return mg <= limits.LIMITS[drug]

    # @req SW-2
    def allows_rate(rate):
        return rate <= limits.MAX_RATE

    # @req SW-3
    def allows_volume(ml):
        return ml <= limits.MAX_VOLUME
    """
  outdated = """
    ID    Parent  Wording  Code      Tests    Children  Result      Title
    SW-1  -       current  outdated  current  -         incomplete  Drug limit
    SW-2  -       current  outdated  current  -         incomplete  Rate limit
    SW-3  -       current  current   current  -         complete    Volume limit

    Review queue:
      1. SW-1: Drug limit
         changed: code helper limits.py::LIMITS
      2. SW-2: Rate limit
         changed: code helper ward.py::limits

    1 of 3 complete, 0 problems.

    """
  with_project(
    [
      ("requirements.md", "## SW-1: Drug limit\n## SW-2: Rate limit\n## SW-3: Volume limit\n"),
      ("limits.py", limits),
      ("ward.py", "import limits\n\nlimits.MAX_RATE = 50\n"),
      ("display.py", "from limits import MAX_VOLUME\n\nMAX_VOLUME = 30\n"),
      ("pump.py", pump),
      ("tests/test_pump.py", "# @req SW-1, SW-2, SW-3\ndef test_pump():\n    pass\n"),
      ("tests/small.py", "import limits\n\nlimits.MAX_VOLUME = 1\n"),
    ],
    () => {
      approve_as_complete(["SW-1", "SW-2", "SW-3"])
      change("limits.py", ", 2)", ", 20)")
      change("ward.py", "50", "500")
      change("display.py", "30", "300")
      change("tests/small.py", "1", "10")
      expect_output("p status", 1, outdated)
    },
  )
}
