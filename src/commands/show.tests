// What `show` prints.
import time
import server/scenarios { run_command, write_file }
import ../samples { case }
import ./machine { change, expect_output, with_example, with_project, write_report }

test "show prints the changes, and then all that the review covers" with scenarios {
  with_example(() => {
    expect run_command("p show SW-9").exit_code == 2
    expect run_command("p approve SW-2 --by Ann").exit_code == 0
    change("pump/safety.py", ">=", ">")
    (heading, some(rest)) = run_command("p show SW-2").stdout.cut_text("Last approved by Ann at ")
      else panic("the review wasn't shown")
    expect heading == """
      SW-2: Occlusion alarm (incomplete)

      To do:
        changed: code pump/safety.py::should_alarm
        missing: a tagged test


      """
    expect rest.cut_text("\n\n").1 == """
      Since then, changed code pump/safety.py::should_alarm:
          def should_alarm(pressure_mmhg):
        -     return pressure_mmhg >= ALARM_MMHG
        +     return pressure_mmhg > ALARM_MMHG

      Now, wording:
        Occlusion alarm
        Parent: SYS-1

        The pump shall raise an alarm when line pressure reaches 300 mmHg.

      Now, code pump/safety.py::should_alarm:
        def should_alarm(pressure_mmhg):
            return pressure_mmhg > ALARM_MMHG

      Now, code helper pump/safety.py::ALARM_MMHG:
        ALARM_MMHG = 300

      """
  })
}

test "show lists each test's result, time and files, once a run is recorded" with scenarios {
  expected = """
    SYS-1: Safe infusion (incomplete)

    To do:
      never reviewed
      run missing: tests/test_safety.py::test_a
      run failed: tests/test_safety.py::test_b
      waiting for: SW-1
      waiting for: SW-2

    Test results:
      tests/test_safety.py::test_a: missing
      tests/test_safety.py::test_b: failed, recorded at TIME from a.xml, b.xml
      tests/test_safety.py::test_c: passed, recorded at TIME from a.xml, b.xml

    """
  with_example(() => {
    lines = ["c", "b", "a"].map(name => "def test_{name}(): pass  # @req SYS-1")
    write_file("p/tests/test_safety.py", lines.join("\n"))
    expect not run_command("p show SYS-1").stdout.contains("Test results")

    write_report("a.xml", [case("tests.test_safety", "test_b", "<error/>")])
    write_report("b.xml", [case("tests.test_safety", "test_c")])
    start = Clock.now()
    expect run_command("p record a.xml b.xml").exit_code == 0
    shown = run_command("p show SYS-1").stdout.cut_text("\nNow, ").0
    when = (shown.cut_text("recorded at ").1 else "").cut(' ').0
    expect time.parse(when) is some(moment) and start <= moment <= Clock.now()
    expect shown == expected.replace("TIME", when)

    change("tests/test_safety.py", "test_a(): pass", "test_a(): assert 1")
    expect run_command("p show SYS-1").stdout
      .contains("test_c: outdated (passed, recorded at {when} from a.xml, b.xml)\n")
  })
}

test "show labels each helper of the code and of the test, and ends with any problems"
    with scenarios {
  pump = """
    PER_KG = 2


    def limit(kg):
        \"""In mg.\"""
        return PER_KG*kg


    # @req SW-1, SW-7
    def allows(mg, kg):
        return mg <= limit(kg)  # Inclusive.
    """
  expected = """
    SW-1: Dose (incomplete)

    To do:
      never reviewed

    Now, wording:
      Dose
      At most 2 mg for each kg.

    Now, code pump.py::allows:
      def allows(mg, kg):
          return mg <= limit(kg)

    Now, code helper pump.py::PER_KG:
      PER_KG = 2

    Now, code helper pump.py::limit:
      def limit(kg):
          return PER_KG * kg

    Now, test tests/test_a.py::test_dose:
      def test_dose(adult):
          assert allows(140, adult)

    Now, test helper conftest.py::adult:
      @pytest.fixture
      def adult():
          return 70

    Now, test helper pump.py::allows:
      def allows(mg, kg):
          return mg <= limit(kg)

    Now, test helper tests/test_a.py::allows:
      from pump import allows

    Problems:
      pump.py:9: unknown requirement SW-7

    """
  with_project(
    [
      ("requirements.md", "## SW-1: Dose\nAt most 2 mg for each kg.\n"),
      ("pump.py", pump),
      ("conftest.py", "import pytest\n\n\n@pytest.fixture\ndef adult():\n    return 70\n"),
      (
        "tests/test_a.py",
        "from pump import allows\n\n\n# @req SW-1\ndef test_dose(adult):\n    assert allows(140, adult)\n",
      ),
    ],
    () => { expect_output("p show SW-1", 0, expected) },
  )
}
