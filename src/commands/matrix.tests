// What `matrix` prints. Its rows and fields are tried one by one in src/matrix.tests.
import server/scenarios { run_command, write_file }
import ../samples { case }
import ./machine { change, expect_matrix, expect_output, with_example, with_project, write_report }

const audited_document = """
  # Pump

  ## SYS-1: Safe infusion
  The pump shall infuse safely.

  ## SW-2: Stop, then "alarm"
  Parent: SYS-1, SYS-2
  The pump shall stop on an occlusion.

  ## SW-1: Dose limit
  Parent: SYS-1
  The pump shall refuse more than 2 mg for each kg.

  ## SYS-2: Alarms
  The pump shall warn of danger.

  ## SW-3: -20 C storage, "cold"
  The pump shall log its temperature.
  """

const audited_code = """
  PER_KG = 2

  def limit(kg):
      return PER_KG * kg

  # @req SW-1
  def is_allowed(mg, kg):
      return mg <= limit(kg)

  # @req SW-2
  def stop(motor):
      motor.clear()

  class Alarm:
      # @req SW-2, SYS-2
      def sound(self):
          return "beep"
  """

const audited_tests = """
  from pump import Alarm, is_allowed, stop

  # @req SW-1
  def make_patient():
      return 10

  # @req SW-1
  def test_limit():
      assert not is_allowed(21, make_patient())

  class Contract:
      def test_sound(self):
          assert Alarm().sound()

  # @req SW-2
  class TestStop(Contract):
      # @req SW-2, SW-3
      def test_stop(self):
          stop([])
  """

const audited_reviews = """
  \{"reviews": \{
    "SYS-1": \{"reviewer": "Ann Lee", "time": "2027-01-06T00:00:00Z", "snapshot": \{
      "wording": "Safe infusion\\nThe pump shall infuse safely.",
      "children": ["SW-1", "SW-2"],
      "code": \{"tagged": \{}, "helpers": \{}},
      "tests": \{"tagged": \{}, "helpers": \{}}}},
    "SW-1": \{"reviewer": "Ann Lee", "time": "2027-01-05T09:30:00Z", "snapshot": \{
      "wording": "Dose limit\\nParent: SYS-1\\nThe pump shall refuse more than 2 mg for each kg.",
      "children": [],
      "code": \{
        "tagged": \{
          "pump.py::is_allowed": "def is_allowed(mg, kg):\\n    return mg <= limit(kg)"},
        "helpers": \{
          "pump.py::PER_KG": "PER_KG = 2",
          "pump.py::limit": "def limit(kg):\\n    return PER_KG * kg"}},
      "tests": \{
        "tagged": \{
          "tests/test_pump.py::test_limit": "def test_limit():\\n    assert not is_allowed(21, make_patient())"},
        "helpers": \{
          "pump.py::is_allowed": "def is_allowed(mg, kg):\\n    return mg <= limit(kg)",
          "tests/test_pump.py::is_allowed": "from pump import is_allowed",
          "tests/test_pump.py::make_patient": "def make_patient():\\n    return 10"}}}},
    "SW-3": \{"reviewer": "Ann Lee", "time": "2027-01-05T09:30:00Z", "snapshot": \{
      "wording": "-20 C storage, \\"cold\\"\\nThe pump shall log its temperature.",
      "children": [],
      "code": \{"tagged": \{}, "helpers": \{}},
      "tests": \{
        "tagged": \{
          "tests/test_pump.py::TestStop.test_stop": "def test_stop(self):\\n    stop([])"},
        "helpers": \{
          "pump.py::stop": "def stop(motor):\\n    motor.clear()",
          "tests/test_pump.py::Contract.<class>": "class Contract:\\n    pass",
          "tests/test_pump.py::TestStop.<class>": "class TestStop(Contract):\\n    pass",
          "tests/test_pump.py::stop": "from pump import stop"}}}},
    "SW-2": \{"reviewer": "Diaz, Bo", "time": "2026-12-31T23:59:59.5Z", "snapshot": \{
      "wording": "Stop, then \\"alarm\\"\\nParent: SYS-1, SYS-2\\nThe pump shall stop on an occlusion.",
      "children": [],
      "code": \{
        "tagged": \{
          "pump.py::Alarm.sound": "def sound(self):\\n    return 'beep'",
          "pump.py::stop": "def stop(motor):\\n    motor.clear()"},
        "helpers": \{
          "pump.py::Alarm.<class>": "class Alarm:\\n    pass"}},
      "tests": \{
        "tagged": \{
          "tests/test_pump.py::TestStop": "class TestStop(Contract):\\n\\n    def test_stop(self):\\n        stop([])",
          "tests/test_pump.py::TestStop.test_stop": "def test_stop(self):\\n    stop([])"},
        "helpers": \{
          "pump.py::stop": "def stop(motor):\\n    motor.clear()",
          "tests/test_pump.py::Contract": "class Contract:\\n\\n    def test_sound(self):\\n        assert Alarm().sound()",
          "tests/test_pump.py::stop": "from pump import stop"}}}}
  }}
  """

test "the matrix follows a pump through approvals, a run and edits" with scenarios {
  with_project(
    [
      ("requirements.md", audited_document),
      ("pump.py", audited_code),
      ("tests/test_pump.py", audited_tests),
    ],
    () => {
      expect_matrix("""
        SYS-1,Safe infusion,,incomplete,unreviewed,,,,,
        SW-2,"Stop, then ""alarm""\","SYS-1,SYS-2",incomplete,unreviewed,,,code,pump.py::Alarm.sound,
        SW-2,"Stop, then ""alarm""\","SYS-1,SYS-2",incomplete,unreviewed,,,code,pump.py::stop,
        SW-2,"Stop, then ""alarm""\","SYS-1,SYS-2",incomplete,unreviewed,,,test,tests/test_pump.py::TestStop.test_sound,
        SW-2,"Stop, then ""alarm""\","SYS-1,SYS-2",incomplete,unreviewed,,,test,tests/test_pump.py::TestStop.test_stop,
        SW-1,Dose limit,SYS-1,incomplete,unreviewed,,,code,pump.py::is_allowed,
        SW-1,Dose limit,SYS-1,incomplete,unreviewed,,,test,tests/test_pump.py::test_limit,
        SYS-2,Alarms,,incomplete,unreviewed,,,code,pump.py::Alarm.sound,
        SW-3,"'-20 C storage, ""cold""\",,incomplete,unreviewed,,,test,tests/test_pump.py::TestStop.test_stop,
        """)

      write_file("p/reviews.json", audited_reviews)
      expect_matrix("""
        SYS-1,Safe infusion,,complete,current,Ann Lee,2027-01-06,,,
        SW-2,"Stop, then ""alarm""\","SYS-1,SYS-2",complete,current,"Diaz, Bo",2026-12-31,code,pump.py::Alarm.sound,
        SW-2,"Stop, then ""alarm""\","SYS-1,SYS-2",complete,current,"Diaz, Bo",2026-12-31,code,pump.py::stop,
        SW-2,"Stop, then ""alarm""\","SYS-1,SYS-2",complete,current,"Diaz, Bo",2026-12-31,test,tests/test_pump.py::TestStop.test_sound,
        SW-2,"Stop, then ""alarm""\","SYS-1,SYS-2",complete,current,"Diaz, Bo",2026-12-31,test,tests/test_pump.py::TestStop.test_stop,
        SW-1,Dose limit,SYS-1,complete,current,Ann Lee,2027-01-05,code,pump.py::is_allowed,
        SW-1,Dose limit,SYS-1,complete,current,Ann Lee,2027-01-05,test,tests/test_pump.py::test_limit,
        SYS-2,Alarms,,incomplete,unreviewed,,,code,pump.py::Alarm.sound,
        SW-3,"'-20 C storage, ""cold""\",,incomplete,current,Ann Lee,2027-01-05,test,tests/test_pump.py::TestStop.test_stop,
        """)

      write_report("out/ci.xml", [
        case("tests.test_pump", "test_limit"),
        case("tests.test_pump.TestStop", "test_sound", "<failure/>"),
      ])
      expect_output("p record out/ci.xml", 0, "Recorded 1 passed, 1 failed, 0 skipped.\n")
      expect_matrix("""
        SYS-1,Safe infusion,,incomplete,current,Ann Lee,2027-01-06,,,
        SW-2,"Stop, then ""alarm""\","SYS-1,SYS-2",incomplete,current,"Diaz, Bo",2026-12-31,code,pump.py::Alarm.sound,
        SW-2,"Stop, then ""alarm""\","SYS-1,SYS-2",incomplete,current,"Diaz, Bo",2026-12-31,code,pump.py::stop,
        SW-2,"Stop, then ""alarm""\","SYS-1,SYS-2",incomplete,current,"Diaz, Bo",2026-12-31,test,tests/test_pump.py::TestStop.test_sound,failed
        SW-2,"Stop, then ""alarm""\","SYS-1,SYS-2",incomplete,current,"Diaz, Bo",2026-12-31,test,tests/test_pump.py::TestStop.test_stop,missing
        SW-1,Dose limit,SYS-1,complete,current,Ann Lee,2027-01-05,code,pump.py::is_allowed,
        SW-1,Dose limit,SYS-1,complete,current,Ann Lee,2027-01-05,test,tests/test_pump.py::test_limit,passed
        SYS-2,Alarms,,incomplete,unreviewed,,,code,pump.py::Alarm.sound,
        SW-3,"'-20 C storage, ""cold""\",,incomplete,current,Ann Lee,2027-01-05,test,tests/test_pump.py::TestStop.test_stop,missing
        """)

      change("pump.py", "PER_KG = 2", "PER_KG = 3")
      change("requirements.md", "\"cold\"\n", "\"cold\"\nParent: SYS-1\n")
      expect_matrix("""
        SYS-1,Safe infusion,,incomplete,outdated,Ann Lee,2027-01-06,,,
        SW-2,"Stop, then ""alarm""\","SYS-1,SYS-2",incomplete,current,"Diaz, Bo",2026-12-31,code,pump.py::Alarm.sound,
        SW-2,"Stop, then ""alarm""\","SYS-1,SYS-2",incomplete,current,"Diaz, Bo",2026-12-31,code,pump.py::stop,
        SW-2,"Stop, then ""alarm""\","SYS-1,SYS-2",incomplete,current,"Diaz, Bo",2026-12-31,test,tests/test_pump.py::TestStop.test_sound,failed
        SW-2,"Stop, then ""alarm""\","SYS-1,SYS-2",incomplete,current,"Diaz, Bo",2026-12-31,test,tests/test_pump.py::TestStop.test_stop,missing
        SW-1,Dose limit,SYS-1,incomplete,outdated,Ann Lee,2027-01-05,code,pump.py::is_allowed,
        SW-1,Dose limit,SYS-1,incomplete,outdated,Ann Lee,2027-01-05,test,tests/test_pump.py::test_limit,outdated
        SYS-2,Alarms,,incomplete,unreviewed,,,code,pump.py::Alarm.sound,
        SW-3,"'-20 C storage, ""cold""\",SYS-1,incomplete,outdated,Ann Lee,2027-01-05,test,tests/test_pump.py::TestStop.test_stop,missing
        """)

      write_file("p/runs.json", "\{")
      result = run_command("p matrix")
      expect result.exit_code == 2 and result.stdout == "" and result.stderr.contains("damaged")
    },
  )
}

test "the matrix marks a formula, quotes a file's name and leaves out what's skipped"
    with scenarios {
  lines = """
    SW-1,'=1+1,,incomplete,unreviewed,,,code,"a,b.py::Motor",
    SW-2,Rate at +5 °C,,incomplete,unreviewed,,,,,
    """
  with_project(
    [
      ("requirements.md", "## SW-1: =1+1\nText.\n\n## SW-2: Rate at +5 °C\nText.\n"),
      ("a,b.py", "# @req SW-1\nclass Motor:\n    def run(self):\n        pass\n"),
      ("build/copy.py", "# @req SW-2\ndef rate():\n    pass\n"),
    ],
    () => expect_matrix(lines, options: "--skip build"),
  )
}

test "the matrix reports problems on standard error, and still exits with 0" with scenarios {
  with_project(
    [
      ("requirements.md", "## SW-1: Stop"),
      ("a.py", "def stop(): pass  # @req SW-1, SW-9\nRATE = 1  # @req SW-1"),
      ("broken.py", "def f(:"),
    ],
    () => {
      (_, some(problems)) =
        run_command("p status").stdout.cut_text("Problems:\n") else panic("status reports them")
      stderr = "Problems:\n{problems.cut_text("\n\n").0}\n"
      expect stderr.contains("broken.py can't be read")
      expect stderr.contains("a.py:1: unknown requirement SW-9")
      expect stderr.contains("a.py:2: the tag for SW-1 isn't on a function or class")
      expect_matrix("SW-1,Stop,,incomplete,unreviewed,,,code,a.py::stop,", stderr: stderr)
    },
  )
}

test "the matrix prints nothing where status can't be carried out" with scenarios {
  (file, text) = each(("reviews.json", "<<<<<<< HEAD"), ("requirements.md", "## SW 1: Dose"))
  with_example(() => {
    write_file("p/{file}", text)
    result = run_command("p matrix")
    expect result.exit_code == 2 and result.stdout == "" and result == run_command("p status")
  })
}
