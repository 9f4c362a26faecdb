# Reviews

## 2027-01-08, at 822c25f

I ran the built program on about 150 small projects. They had edits to helpers, constants, fixtures and marks, reformatting, odd Markdown, names that are defined twice, one project inside another, and most of the limits that README.md lists. There's no pytest here, so the JUnit files were written by hand.

Nothing went wrong with 40 `approve` and `record` commands at once, files cut short, a linked project or reviews.json, a file name that isn't UTF-8, a 180 MB report, or formulas and control characters in the matrix. No input caused a panic.

### Bugs, worst first
Unless a case says otherwise, SW-1 has tagged code, the test is in tests/test_a.py, and everything is approved.

**1. A tagged test that never ran gets the pass of another with its name.** Record one passing case, with the classname `tests.test_a` and the name `test_limit`.

    # @req SW-1
    def test_limit():
        assert False

    # @req SW-2
    def test_limit():
        assert True

- Right: Python runs only the last definition, as NOTES.md says. SW-1's test has no pass, so SW-1 is incomplete (rule 10).
- Seen: both are `passed` and `complete`, in `status` and in the matrix. `status` exits with 0, with no problem.
- It's the same for two methods of one class. It's also the same with the tagged test under `if os.environ.get("BENCH"):` and an untagged one under `else:`, where NOTES.md says that a pass counts for neither.

**2. Requirements vanish between two indented lines of tildes.** This is requirements.md, and SW-2 has no tags yet.

    ## SYS-1: Safe

    ## SW-1: Dose
    Parent: SYS-1

        Flow
        ~~~~
        steady

    ## SW-2: Alarm
    Parent: SYS-1

        Tone
        ~~~~
        loud

- Right: in Markdown those are two indented blocks, and SW-2 is a heading. There are three requirements, and SW-2 and SYS-1 are incomplete (rules 4 and 12).
- Seen: "2 of 2 complete, 0 problems", and the exit code is 0. SW-2 is in neither `status` nor the matrix.
- With just one such block, a valid document is refused: "this code block is never closed".

**3. A test that's commented out hands its tag to the next function.** Record a pass for `test_version`.

    # def test_limit():
    #     # @req SW-1
    #     assert not is_allowed(50)


    def test_version():
        assert True

- Right: the tag isn't just above, beside or inside any function. It's a problem (NOTES.md), and SW-1 lacks a test.
- Seen: SW-1 is complete, with no problem, and the matrix gives `test_version` as its passed test. The only sign is that `show` has the wrong test.
- It's the same with the tag above the commented `def`. If the commented test is a class's last method, the whole class is tagged.

**4. Changing an imported `pytestmark` reopens nothing.** marks.py has `pytestmark = pytest.mark.parametrize("dose", [1, 50])`. The test's file has `from marks import pytestmark` and a tagged `test_a(dose)`. Change the list to `[1]`, or to `[1, 500]`.

- Right: the review reopens and the result is outdated. A test has its file's marks (NOTES.md), and this is a constant of the project (rule 7). The review does reopen with `pytestmark = marks.pytestmark`.
- Seen: SW-1 stays `complete` and `passed`. `show` has the import, but not the mark. With `from marks import *`, it stays complete too.

**5. Some of a tagged class's tests lack their fixtures.** Record a pass, and change the 2 to 20.

    @pytest.fixture
    def limit(): return 2

    class Base:
        def test_a(self, limit): assert limit

    # @req SW-1
    class TestPump:
        class TestAdult(Base): pass

- Right: `TestPump.TestAdult.test_a` is SW-1's test, and asks for `limit` by name, so the review reopens (rule 8). It does if the tag is on a class that inherits from Base itself.
- Seen: the matrix still has `complete`, `current` and `passed`.
- It's the same if TestPump's body is `test_a = Base.test_a`.

**6. Two kinds of small project take minutes.** Neither needs a tag in these files. The times are for `status`, with up to two others running.

- drugs.py has `DRUGS = []`, and then lines such as `DRUGS.append(("drug1", 1))`. 1,000 of them take 2 s, 4,000 take 18 s and 12,000 take 143 s. It should take seconds, as 12,000 lines of `DRUGS["drug1"] = 1` take 4 s.
- m/\_\_init\_\_.py has `from .m1 import *` for each of its modules. Each has three lines: `from m import *`, `A1 = 1` and `def f1(): return len(str(A1))`. 50 modules take 1 s, 100 take 8 s and 300 take 187 s. That's 1,200 lines, and README.md measures 240,000 at 85 s.

### For the owner to decide
I saw each of these. They follow README.md or NOTES.md, or neither rules them out, but each can show "complete" when it shouldn't.

**What counts as evidence**
- A device's own self_test.py is a test file once it has a function or a method such as `test_battery`. A tag on `test_battery` then passes for a test, and its other tagged methods are left out of the matrix, with no problem. If tagged code calls `checks.passed()`, changing that method of self_test.py to `return True` reopens nothing.
- The tags of a project inside this one, with its own requirements.md and its own SW-1, are evidence for this one's SW-1.
- `### SW-2 - Alarm` and `### **SW-2:** Alarm` are just wording, so there's no SW-2, though `### SW-2: Alarm` is refused. `Risk: high, Parent: SYS-1` names no parent, so SYS-1 doesn't wait.
- An unknown id isn't reported after `@reqs` or `@requirement`, in a docstring, in a .pyw file or in a script with no `.py`.
- With a file that can't be parsed, the matrix can say `complete` without that file's tagged code. Only standard error tells (NOTES.md's first open question).

**Results**
- A failure is cleared by running just one of the test's other parameters. It's also cleared by a passing case for the whole file, with an empty classname, as a linter might write.
- An old report that's recorded again gives changed code a pass.
- A failure or an error that matches no test is dropped without a word. That covers `test_big = make(9)` in a tagged class, and a case named for `setUpClass`, a class or a folder, after which the earlier passes stand.
- If runs.json is deleted, or is a link to nothing, a requirement whose test failed is complete again.

**Changes that reopen nothing, and that README.md's list doesn't name**
- A function that an inherited test calls, where the tag is on the heir, as in `class TestPump(Base): pass`. Its assertions can be gutted, and the test stays `passed`. README.md counts Base as a helper, but the matrix shows that test as the evidence.
- An enum's value that a helper reads as `Limit[drug].value`.
- A limit in an object's attribute, if it's set in an heir's constructor, in a method such as `reset`, or by `settings.limit = 11` where the code gets the object as a parameter. So is one that a constructor sets, where a tagged function outside the class reads `pump.limit`.
- Methods that Python calls unnamed, such as `__gt__` for `dose > limit`, `__iter__`, `__setattr__` and `__getattr__`, and the order of a dataclass's fields where one of its methods is tagged.
- Limits in a data file, such as JSON, and `getcontext().prec = 11` for code that names only `Decimal`.
- `pytest_generate_tests`, a package's `setup_module`, an outer class's `setup_class`, `setup`, and Django's `setUpTestData`.

**Changes in README.md's list.** The likeliest to hurt are the text below a lone `# Limits` heading, a helper's own helper, `LIMITS.update(...)` in another file, a limit that's set through `global`, and an autouse fixture.

## 2027-01-08, at 5f67d46

The code is the same as in the review above, so I looked where that one didn't, in about 350 small projects. They had inherited tests that are hidden, wrapped or assigned, tabs, HTML in requirements.md, package layouts, source encodings, odd options and JSON, and 30 shapes of large project. There's still no pytest here. The outcomes in bugs 1, 2 and 5 come from real runs of unittest, written out as JUnit XML.

Nothing went wrong with cp1252, Shift JIS or GBK sources, an ast.py or a sitecustomize.py on `PYTHONPATH`, an XML bomb, saved files with duplicate keys or conflict marks, a full standard output, or 20,000 requirements in one chain. I tagged every top-level class in 72 of Python's own test files, and recorded their 14,000 cases. The only misses that I saw were tests that a metaclass makes or that come from outside the project. No input caused a panic.

### Bugs, worst first
Unless a case says otherwise, SW-1 has tagged code and a test, the tests are in tests/test_a.py, and everything is approved.

**1. A failing inherited test is dropped, and its requirement is complete.** On Linux, test_start passes and test_limit fails. Record both.

    class Base:
        def test_start(self): pass
        def test_limit(self): assert False

    # @req SW-1
    class TestPump(Base, TestCase):
        if sys.platform == "win32":
            test_limit = None

- Right: TestPump inherits test_limit, ran it and failed, so SW-1 is incomplete and the matrix has that test (rules 10 and 12). That's the answer if TestPump's body is `pass`.
- Seen: "Recorded 1 passed, 0 failed, 0 skipped." `status` exits with 0. The matrix says `complete`, and has only test_start.
- It's the same if the body is `pass`, and below the class is `TestPump.test_limit = skipIf(sys.platform == "win32", "")(TestPump.test_limit)`, or just `TestPump.test_limit.slow = True`.
- With the tag on `Base.test_limit`, and another heir that passes, TestPump's failure is dropped if it has its own `def test_limit` under that `if`. NOTES.md says that the failure counts for both. It's also dropped if TestPump's bases are `*MIXINS`, or `wrap(cls=Base)`, though README.md allows a base that's an argument and `wrap(Base)` works.

**2. A tagged test that never ran gets the pass of another class's test.** Unlike in the last review's bug 1, the two are in different classes. BENCH isn't set, and `TestPump.test_limit` passes.

    class Base:
        def test_limit(self): pass

    class TestPump(Base, TestCase):
        if os.environ.get("BENCH"):
            # @req SW-1
            def test_limit(self): assert False

- Right: Python ran Base's test. Where an `if` chooses between two tests, a pass counts for neither (NOTES.md), so SW-1 is incomplete.
- Seen: the tagged test is `passed`, and `status` exits with 0.
- It's the same through a name that `import *` doesn't bring. The file has `from tests.sim import Base`, then `from tests.bench import *`, and TestPump's body is `pass`. bench.py has `__all__ = ["RATE"]`, and a Base of its own with the tagged test. That test gets the pass of sim.py's. So it does with no `__all__`, if both classes are named `_Base`.

**3. In a file that's indented with tabs, a tag that's indented with spaces goes to the method above.** Here each → is a tab, and the tag has four spaces. Python accepts that, and an editor shows the tag in line with the `def`.

    class Pump:
    →def name(self):
    →→return "P1"

        # @req SW-1
    →def is_allowed(self, dose):
    →→return dose < 2

- Right: the tag is just above is_allowed, so changing the 2 to 20 reopens the review (rule 2). Turning each tab into four spaces doesn't (rule 3).
- Seen: the matrix gives `Pump.name` as the code, with no problem. After the change to 20, `status` still exits with 0. Turning the tabs into spaces reopens the review.

**4. A parent's label in HTML is missed, so the parent is complete before its child.** SW-2 has no tags and no approval.

    ## SYS-1: Safe

    ## SW-1: Dose
    Parent: SYS-1

    ## SW-2: Alarm
    <b>Parent:</b> SYS-1

- Right: the label may be in "any markup" (NOTES.md), and this reads just as `**Parent:**` does. SYS-1 waits for SW-2 (rule 4), or else the document is refused.
- Seen: SYS-1 is `complete`, with children `1/1` and no problem. SW-2 has no parent.
- The parent is also missed in `<strong>Parent</strong>: SYS-1`, `Parent&nbsp;ID: SYS-1`, `[Parent](#parents): SYS-1` and `- [x] Parent: SYS-1`.

**5. Changing a tagged test's setup can reopen nothing.** Record the pass, and change the 2 to 20, after which the test fails. Unlike in the last review's bug 5, the tag is on the test itself.

    class Shared:
        # @req SW-1
        def test_limit(self): assert self.dose < 10

    class TestPump(TestCase):
        test_limit = Shared.test_limit
        def setUp(self): self.dose = 2

- Right: TestPump's case is what gave this test its pass, and that's its only setup. The review reopens and the result is outdated (rule 8).
- Seen: the matrix still has `complete`, `current` and `passed`.
- It's the same for a tagged method of `class TestPump(base())`, where `base` returns a class of that file with the `setUp`.
- Nor does the review reopen where tests/test_b.py has `import test_a as m`, `test_b = m.test_a`, and the fixture that's changed.

**6. Replacing a tagged method's class in its own file reopens nothing.** pump.py has a class Pump, with a tagged method that returns `dose < 2`. fast.py has a Pump whose method returns `True`. Add this to the end of pump.py.

    try:
        from fast import Pump
    except ImportError:
        pass

- Right: the tagged logic no longer runs, so the review reopens. It does for `Pump = fast.Pump`, and where the same four lines replace a tagged function. README.md leaves out only a replacement that another file makes.
- Seen: `status` exits with 0. It's the same with a plain `from fast import Pump`, or `from fast import *`.

**7. A test folder with the package's name hides a constant.** The project's folder is the package pump, with no \_\_init\_\_.py. limits.py has `MAX = 2`, and the tagged code reads `limits.MAX` after `from pump import limits`. There's also a tests/pump/test_b.py. Approve, and change the 2 to 20.

- Right: the project's folder may be a package (NOTES.md), so the review reopens (rule 7). It does without tests/pump/.
- Seen: `status` exits with 0.

**8. Tests that use `import *` take minutes.** pump/\_\_init\_\_.py has `from .m1 import *` for each of 50 modules, which have one function each. Each test file has `from pump import *`, and ten tagged tests that call one function each. Unlike in the last review's bug 6, no import is circular.

- Right: seconds. With the names written out in the tests' imports, 500 files take 3 s.
- Seen: `status` takes 7 s on 100 test files, 28 s on 200 and 154 s on 500, with up to two others running. That's 15,500 lines.

**9. Splitting an import under `try` reopens the review.** The tagged code reads MAX. Inside a `try`, change `from limits import LOW, MAX` to `from limits import LOW` and then `from limits import MAX`.

- Right: splitting is reformatting, and the order, which is what counts under `try`, is the same (NOTES.md and rule 3).
- Seen: "changed: code helper" for MAX, and SW-1 is incomplete. It's the same for `import os, sys` under a `try` in a tagged function.

### For the owner to decide
I saw each of these, and the last review doesn't list them. They follow README.md or NOTES.md, or neither rules them out.

**Complete when it may not be**
- A parent's own test keeps its pass when a child's code changes, unless the test names that code. Once the child is approved and tested again, the parent is complete on a system test of the old code.
- A footnote or a link's target isn't part of the wording that uses it. SW-1 says `At most[^1].`, and `[^1]: 2 mg` is at the document's end. Changing that to 20 mg leaves SW-1 complete.
- A code block that isn't closed takes in every requirement up to the end of the next block, as it does in Markdown. They vanish with no problem.
- `| Parent | SYS-1 |` in a table, `a. Parent: SYS-1`, `Parent requirement ID: SYS-1` and a full-width colon all name no parent.
- Nothing says what `--skip` left out. Approve and record with a failing test's file skipped, and the matrix with that option says `complete` without that test.
- A tagged fake in testing/fakes.py, Tests/helpers.py or a test_utils.py with no test counts as the requirement's code.
- `# TODO: test @req SW-1` is a tag like any other.
- `test_b = make_stub(test_a)` gives test_a the pass of test_b, whatever `make_stub` does. A class from an installed library that overrides a tagged test gives it a pass too.
- A case with `status="notrun"`, or with just a `flakyFailure`, is a pass.

**Changes that reopen nothing**
- A limit in lib/limits.py, where the build installs lib/ as pump and the code has `from pump.limits import MAX`.
- A function or a constant of a module that's reached as a value: `self.rules.check()` after the constructor's `self.rules = rules`, `cfg.MAX` on a parameter, or a module that a fixture returns.
- Rules that tagged code finds through `@RULES.register` or `Rule.__subclasses__()`, and a limit that's set by `setattr(Limits, "MAX", 2)`, a class's decorator or `__init_subclass__`.
- A helper's `from decimal import ROUND_DOWN as ROUNDING`, changed to `ROUND_UP`.
- A fixture in a file that only pytest's `-p` would load, the order of `pytest_plugins` where two have one fixture, and a conftest.py's `pytest_runtest_setup`.

**Incomplete when it needn't be**
- Cases named `test_a_0` or `test_a@group` don't count for test_a, which stays `missing`. As far as I know, that's how `parameterized` and pytest-xdist's groups name them.
- A property such as `test_client` in a tagged class counts as a test, and stays `missing`.
- A symbolic link that leads to itself stops `status` with exit code 2, whatever its name.
