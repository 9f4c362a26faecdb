# Reviews

## 2027-01-08, at 822c25f

I ran the built program on about 150 small projects. They had edits to helpers, constants, fixtures and marks, reformatting, odd Markdown, names that are defined twice, one project inside another, and most of the limits that README.md lists. There's no pytest here, so the JUnit files were written by hand.

Nothing went wrong with 40 `approve` and `record` commands at once, files cut short, a linked project or reviews.json, a file name that isn't UTF-8, a 180 MB report, or formulas and control characters in the matrix. No input caused a panic.

### Bugs, worst first
Unless a case says otherwise, SW-1 has tagged code, the test is in tests/test_a.py, and everything is approved.

**1. A tagged test that never ran gets the pass of another with its name.** Record one passing case, with the classname `tests.test_a` and the name `test_limit`.

    # @req SW-1
    def test_limit():
        assert False

    # @req SW-2
    def test_limit():
        assert True

- Right: Python runs only the last definition, as NOTES.md says. SW-1's test has no pass, so SW-1 is incomplete (rule 10).
- Seen: both are `passed` and `complete`, in `status` and in the matrix. `status` exits with 0, with no problem.
- It's the same for two methods of one class. It's also the same with the tagged test under `if os.environ.get("BENCH"):` and an untagged one under `else:`, where NOTES.md says that a pass counts for neither.

**2. Requirements vanish between two indented lines of tildes.** This is requirements.md, and SW-2 has no tags yet.

    ## SYS-1: Safe

    ## SW-1: Dose
    Parent: SYS-1

        Flow
        ~~~~
        steady

    ## SW-2: Alarm
    Parent: SYS-1

        Tone
        ~~~~
        loud

- Right: in Markdown those are two indented blocks, and SW-2 is a heading. There are three requirements, and SW-2 and SYS-1 are incomplete (rules 4 and 12).
- Seen: "2 of 2 complete, 0 problems", and the exit code is 0. SW-2 is in neither `status` nor the matrix.
- With just one such block, a valid document is refused: "this code block is never closed".

**3. A test that's commented out hands its tag to the next function.** Record a pass for `test_version`.

    # def test_limit():
    #     # @req SW-1
    #     assert not is_allowed(50)


    def test_version():
        assert True

- Right: the tag isn't just above, beside or inside any function. It's a problem (NOTES.md), and SW-1 lacks a test.
- Seen: SW-1 is complete, with no problem, and the matrix gives `test_version` as its passed test. The only sign is that `show` has the wrong test.
- It's the same with the tag above the commented `def`. If the commented test is a class's last method, the whole class is tagged.

**4. Changing an imported `pytestmark` reopens nothing.** marks.py has `pytestmark = pytest.mark.parametrize("dose", [1, 50])`. The test's file has `from marks import pytestmark` and a tagged `test_a(dose)`. Change the list to `[1]`, or to `[1, 500]`.

- Right: the review reopens and the result is outdated. A test has its file's marks (NOTES.md), and this is a constant of the project (rule 7). The review does reopen with `pytestmark = marks.pytestmark`.
- Seen: SW-1 stays `complete` and `passed`. `show` has the import, but not the mark. With `from marks import *`, it stays complete too.

**5. Some of a tagged class's tests lack their fixtures.** Record a pass, and change the 2 to 20.

    @pytest.fixture
    def limit(): return 2

    class Base:
        def test_a(self, limit): assert limit

    # @req SW-1
    class TestPump:
        class TestAdult(Base): pass

- Right: `TestPump.TestAdult.test_a` is SW-1's test, and asks for `limit` by name, so the review reopens (rule 8). It does if the tag is on a class that inherits from Base itself.
- Seen: the matrix still has `complete`, `current` and `passed`.
- It's the same if TestPump's body is `test_a = Base.test_a`.

**6. Two kinds of small project take minutes.** Neither needs a tag in these files. The times are for `status`, with up to two others running.

- drugs.py has `DRUGS = []`, and then lines such as `DRUGS.append(("drug1", 1))`. 1,000 of them take 2 s, 4,000 take 18 s and 12,000 take 143 s. It should take seconds, as 12,000 lines of `DRUGS["drug1"] = 1` take 4 s.
- m/\_\_init\_\_.py has `from .m1 import *` for each of its modules. Each has three lines: `from m import *`, `A1 = 1` and `def f1(): return len(str(A1))`. 50 modules take 1 s, 100 take 8 s and 300 take 187 s. That's 1,200 lines, and README.md measures 240,000 at 85 s.

### For the owner to decide
I saw each of these. They follow README.md or NOTES.md, or neither rules them out, but each can show "complete" when it shouldn't.

**What counts as evidence**
- A device's own self_test.py is a test file once it has a function or a method such as `test_battery`. A tag on `test_battery` then passes for a test, and its other tagged methods are left out of the matrix, with no problem. If tagged code calls `checks.passed()`, changing that method of self_test.py to `return True` reopens nothing.
- The tags of a project inside this one, with its own requirements.md and its own SW-1, are evidence for this one's SW-1.
- `### SW-2 - Alarm` and `### **SW-2:** Alarm` are just wording, so there's no SW-2, though `### SW-2: Alarm` is refused. `Risk: high, Parent: SYS-1` names no parent, so SYS-1 doesn't wait.
- An unknown id isn't reported after `@reqs` or `@requirement`, in a docstring, in a .pyw file or in a script with no `.py`.
- With a file that can't be parsed, the matrix can say `complete` without that file's tagged code. Only standard error tells (NOTES.md's first open question).

**Results**
- A failure is cleared by running just one of the test's other parameters. It's also cleared by a passing case for the whole file, with an empty classname, as a linter might write.
- An old report that's recorded again gives changed code a pass.
- A failure or an error that matches no test is dropped without a word. That covers `test_big = make(9)` in a tagged class, and a case named for `setUpClass`, a class or a folder, after which the earlier passes stand.
- If runs.json is deleted, or is a link to nothing, a requirement whose test failed is complete again.

**Changes that reopen nothing, and that README.md's list doesn't name**
- A function that an inherited test calls, where the tag is on the heir, as in `class TestPump(Base): pass`. Its assertions can be gutted, and the test stays `passed`. README.md counts Base as a helper, but the matrix shows that test as the evidence.
- An enum's value that a helper reads as `Limit[drug].value`.
- A limit in an object's attribute, if it's set in an heir's constructor, in a method such as `reset`, or by `settings.limit = 11` where the code gets the object as a parameter. So is one that a constructor sets, where a tagged function outside the class reads `pump.limit`.
- Methods that Python calls unnamed, such as `__gt__` for `dose > limit`, `__iter__`, `__setattr__` and `__getattr__`, and the order of a dataclass's fields where one of its methods is tagged.
- Limits in a data file, such as JSON, and `getcontext().prec = 11` for code that names only `Decimal`.
- `pytest_generate_tests`, a package's `setup_module`, an outer class's `setup_class`, `setup`, and Django's `setUpTestData`.

**Changes in README.md's list.** The likeliest to hurt are the text below a lone `# Limits` heading, a helper's own helper, `LIMITS.update(...)` in another file, a limit that's set through `global`, and an autouse fixture.
