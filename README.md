# reqlink

reqlink is for regulatory staff who have to show which code and tests support each requirement of a medical device. Programmers tag their Python functions and tests with a requirement's id. A reviewer then approves the requirement, and reqlink reopens that review whenever the wording or the code behind it changes. It also records test results, and prints a trace matrix. It parses your code and never runs it.

Before you sign anything on the strength of its reports, read [what's proved](#whats-proved), [what's only tested](#whats-only-tested) and [its limits](#limits).

## Writing a requirement and a tag

A project is a folder with your Python code and a file named requirements.md. Each requirement there has a `##` heading with its id and its title. It may name one parent, several with commas between them, or none.

    ## SW-1: Dose limit
    Parent: SYS-1

    The pump shall refuse a dose above 2 mg for each kg of body weight.

A tag is a comment just above, beside or inside a function, a method or a class. Code and tests are tagged in the same way.

    # @req SW-1, SW-2 -- any remark goes after two dashes
    def is_allowed(dose_mg, weight_kg):

A review covers the wording, the tagged code and tests, and their *helpers*, which are the functions, classes and constants that they name. A requirement is *complete* when it's approved as it is now, and all its children are complete. One with no children also needs tagged code and a tagged test. Once you record a test run, its tests must also have passed.

## An example

Building needs Stet, Python 3.11 or later and a C compiler. The program reads the syntax of the Python that it was built with, and needs the whole of out/ to run. For real use, write `release` in place of `build`, which first runs the proofs and the tests.

    stet build -o out/reqlink

Make a copy of the example project, and ask where it stands. Nothing has been reviewed yet, and SW-2 has no test.

    $ cp -r example demo
    $ out/reqlink demo status
    ID     Parent  Wording     Code        Tests       Children  Result      Title
    SYS-1  -       unreviewed  -           -           0/2       incomplete  Safe infusion
    SW-1   SYS-1   unreviewed  unreviewed  unreviewed  -         incomplete  Dose limit
    SW-2   SYS-1   unreviewed  unreviewed  missing     -         incomplete  Occlusion alarm

    Review queue:
      1. SW-1: Dose limit
         never reviewed
      2. SW-2: Occlusion alarm
         never reviewed
         missing: a tagged test
      3. SYS-1: Safe infusion
         never reviewed

    0 of 3 complete, 0 problems.

A reviewer reads all that SW-1 covers with `out/reqlink demo show SW-1`, and then approves it. That saves copies of what was reviewed.

    $ out/reqlink demo approve SW-1 --by "Ann Lee"
    Approved SW-1, which is complete.

Next, record a test run. The example comes with a report in ci.xml, so you don't need pytest. In a project of your own, `python3 -m pytest --junitxml=ci.xml` writes one.

    $ out/reqlink demo record ci.xml
    Recorded 1 passed, 0 failed, 0 skipped.

The trace matrix is CSV, which you can save for an auditor. Yours will have today's date.

    $ out/reqlink demo matrix
    ID,Title,Parent,Result,Review,Reviewer,Date,Kind,Evidence,Run
    SYS-1,Safe infusion,,incomplete,unreviewed,,,,,
    SW-1,Dose limit,SYS-1,complete,current,Ann Lee,2027-01-08,code,pump/safety.py::is_allowed,
    SW-1,Dose limit,SYS-1,complete,current,Ann Lee,2027-01-08,test,tests/test_safety.py::test_dose_limit,passed
    SW-2,Occlusion alarm,SYS-1,incomplete,unreviewed,,,code,pump/safety.py::should_alarm,

Now raise the limit in one of SW-1's helpers. Its review reopens, and its test has to be run again.

    $ sed -i.bak 's/2 \* weight/3 * weight/' demo/pump/safety.py
    $ out/reqlink demo status
    ID     Parent  Wording     Code        Tests    Run       Children  Result      Title
    SYS-1  -       unreviewed  -           -        -         0/2       incomplete  Safe infusion
    SW-1   SYS-1   current     outdated    current  outdated  -         incomplete  Dose limit
    SW-2   SYS-1   unreviewed  unreviewed  missing  -         -         incomplete  Occlusion alarm

    Review queue:
      1. SW-1: Dose limit
         changed: code helper pump/safety.py::max_dose
         run outdated: tests/test_safety.py::test_dose_limit
      2. SW-2: Occlusion alarm
         never reviewed
         missing: a tagged test
      3. SYS-1: Safe infusion
         never reviewed

    0 of 3 complete, 0 problems.

`show SW-1` would now also print the lines that changed.

`status` exits with 0 if everything is complete and there are no problems, and otherwise with 1. Any command that can't be carried out exits with 2. `--skip PATH` leaves out a file or a folder, such as build.

reqlink writes only two files, both in the project's folder.

**reviews.json** has each requirement's last review: who, when, and copies of the wording, the tagged definitions and their helpers. Keep it in version control, which is then the history of reviews. `--by` is taken at its word, and is no signature: anyone who can run the command or edit the file can approve in any name.

**runs.json** has each requirement's last result for each of its tests: the outcome, when it was recorded and from which files, and a SHA-256 fingerprint of the code, tests and helpers. Without it, no result shows or counts.

## What's proved

The proofs cover the decisions between reading and printing, in any command that finishes. They take as given what was read and found: the requirements, tags, definitions, helpers, tests, saved reviews and results, and each test's outcome in a run. So a requirement or a helper that's missed, or a pass that goes to the wrong test, breaks none of them. [What's only tested](#whats-only-tested) lists those jobs.

**Reviews**
- A requirement counts as approved only if its last review has its wording, children, tagged definitions and helpers as they are now. A method may be there as part of its class.
- One with no children also needs its own id tagged on code and on a test.
- Approving closes the review, unless that code or test is missing. The approval reads back from the new contents of reviews.json, and every other review reads back as it was.

**Results**
- A requirement's tests are just those found for the definitions that are tagged with it. If it has a tagged test, there's at least one.
- Recording gives a requirement a new result for each of its tests in the run, but a skip never replaces a pass or a failure that isn't outdated. The new results read back from the new contents of runs.json, and every other reads back as it was.
- A case fails or passes by its `failure`, `error` and `skipped` elements, as described above. A test fails if any of its cases fails, and passes only if they all pass.

**The report**
- A requirement's children are just those that name it as a parent.
- A requirement is complete exactly when it's approved, all its children are complete and, once a run is recorded, each of its tests has a pass that isn't outdated.
- The queue has every requirement that isn't approved or lacks such a pass, and no other.
- Every tag that names an unknown requirement is among the problems.
- A `status` that prints its report exits with 0 exactly when every requirement is complete, no file was unreadable, and every tag names a known requirement and is on a function or a class.

**The matrix**
- The rows that are made for a requirement name all of its tagged code and tests, and no others. There's always at least one. What's tagged in a test file is never code, and a device's own self_test.py may count as a test file.
- Result is `complete` exactly when the requirement is. Review is `unreviewed` exactly when there's no approval, and `current` exactly when nothing differs from the last one.
- A `matrix` that succeeds exits with 0, and its standard output is just the CSV. That's made from the same report as `status`, which has every requirement. That all of those rows reach the CSV is only tested.

**Saving**
- Only `approve` saves reviews, only `record` saves results, and nothing else is written. Neither saves while a source file is unreadable, and each succeeds only if its save did.
- `approve` saves just the requirements that it was given, in the name that it was given.

## What's checked on every run

The program stops if either of these isn't so.

- No definition's name has a colon. The proof that two definitions never share a place in a review relies on that.
- No requirement is its own ancestor.

## What's only tested

These jobs have tests, but no proof.

- Finding the Python files, reading requirements.md and its code blocks, reading a comment's tags, attaching them to definitions, and telling tests from code.
- That a change of logic changes a definition's text and its class's, and that reformatting doesn't, nor rearranging imports.
- Finding helpers, constants, the statements that change them, setups, teardowns and fixtures, and leaving out all else. The rules for tests haven't been compared with real pytest.
- Reading JUnit XML, finding the tests that a class stands for, and giving each case's outcome to the right tests. The reports in the tests are written by hand, and not by pytest.
- That a result is outdated by any change to its requirement's code, tests or helpers, and by nothing else. The proofs go by its fingerprint.
- That every command reads its reviews from reviews.json and its results from runs.json, and that the new contents go back to the right file.
- Giving tests of one name a single line with the worse result, and counting them in `record`.
- The matrix's Title, Parent, Reviewer, Date and Run columns, the order of its rows, joining and escaping its fields, and its problems on standard error.
- Printing the report, and the order of the queue. `status` and `matrix` are compared with a model over drawn edits, approvals and test runs.
- That approvals and results are saved whole or not at all, despite a crash, a power cut or another command at the same time.

test/real_code.py tries the built program on four packages in Python's own library, and asks Python itself what each function names. Reformatting has to reopen nothing. A changed function has to reopen its own review and its callers', and a review has to have the constants that its code reads, in any file. slow/more_real_code.sh does the same on twelve more packages, and is run by hand.

test/run_and_compare.py draws small modules, reorders or edits them, and runs them before and after. Whenever the tagged function's result changes, within the limits below, its review has to reopen.

test/who_runs_what.py draws suites that import, inherit, override, rename, wrap and redefine tests, and asks Python itself which test each case runs. The matrix has to agree. Where an `if` leaves a doubt, it may lose no test or failure, and pass no test that didn't run. It has 60 suites of each kind, with two runs each. slow/more_suites.sh, which is run by hand, has 120 without an `if` and 60 with, and four runs each.

test/readme_example.py runs the example above. test/large_run.sh records 100,000 cases, and test/large_matrix.sh prints a matrix of 100,000 tests.

## Limits

### Known faults

These are bugs that haven't been fixed. Each breaks a rule that still stands, so where a rule in [NOTES.md](NOTES.md) allows for the limits, it doesn't allow for these.

In these cases a requirement can be complete when it shouldn't be:

- Changing an imported `pytestmark`, as after `from marks import pytestmark` or `import *`, should reopen the review and outdate the result, but does neither.
- Changing a fixture should reopen a tagged class's review. It doesn't if the test that asks for it is inherited by an inner class, or borrowed as in `test_a = Base.test_a`.
- Changing a tagged test's setup or fixture should reopen its review. It doesn't if that's in a class or a file that borrows the test by an assignment, such as `test_b = m.test_a`, or in a base that a function returns.
- In a file that's indented with tabs, a tag that's indented with spaces should go to the method below it, but goes to the one above. The wrong method is then reviewed, and turning the tabs into spaces reopens the review.
- A parent's label should be read in any markup, but it's missed in HTML such as `<b>Parent:</b>` or `Parent&nbsp;ID:`, in a link, and after `- [x]`. The parent then doesn't wait for that child.
- Replacing a tagged method's class by an import further down its own file, such as `from fast import Pump`, should reopen the review, but doesn't.
- Changing a constant should reopen the review. It doesn't if the project's folder is a package with no `__init__.py`, the code imports by that package's name, and a folder such as tests/pump/ has the same name.

These only cost time:

- Splitting an import under a `try` is reformatting, but reopens the review.
- A command should take seconds on a small project. It takes minutes if one constant is filled by 12,000 calls such as `DRUGS.append(...)`, or if 300 modules and their package `import *` from one another.
- It also takes minutes if 500 test files have `from pump import *`, and that package gathers 50 modules by `import *`.

### The gaps to check first

These aren't faults, but each can leave a requirement complete on evidence that's stale or isn't what it seems.

- **A parent's own test keeps its pass when a child's code changes,** unless the test names that code. Once the child is approved and tested again, the parent is complete on a system test of the old code.
- **A limit that a constructor sets isn't reviewed with a function outside the class** that reads it, as in `pump.limit`.
- **A device's own self_test.py is a test file** once it has a function or a method such as `test_battery`. A tag on that counts as a test, and the file's other tagged code is left out of the matrix, with no problem reported. A change to one of its methods that's called as `checks.passed()` reopens nothing.

### What a review doesn't see

Each of these can change without reopening a review. Tag a function or a class to have it covered.

- Text below a `#` heading that stands alone, up to the next requirement. It stands alone if the line above is blank, and below is a blank line, a `##` heading or the document's end.
- A footnote or a link's target that's written outside the requirement that uses it.
- A function, a class or a fixture that only a helper names. An inherited test is a helper if the tag is on the heir, so the functions that it calls aren't covered.
- An object's attribute that's set in an heir's constructor, in a method such as `reset`, or by `settings.limit = 11` where the code gets the object as a parameter.
- A function or a constant of a module that's reached as a value, as in `self.rules.check()`, as `cfg.MAX` on a parameter, or from a fixture.
- A rule that's found through `@RULES.register` or `Rule.__subclasses__()`, and a limit that's set by `setattr`, a class's decorator or `__init_subclass__`.
- An enum's value that a helper reads as `Limit[drug].value`, and a helper's import from a library, such as `from decimal import ROUND_DOWN as ROUNDING`.
- The special method behind an operator on any value but a tagged method's `self`, as in `self.limits[drug]` or `dose > limit`, unless the tagged code names that value's class.
- The `__getattr__` or `__setattr__` behind `self.limit`, and the order of a dataclass's fields where one of its methods is tagged.
- A function or a class behind a helper's constant. If only a helper function or class names `CAP = scaled(BASE)`, then CAP and BASE are covered, but not `scaled`, its import or the constants inside it.
- Reordering behind a helper's constant, apart from the imports, bases and `auto()` members of what it names. If only a helper names `CAP = scaled(2)` or `SPAN = Span(1, 9)`, two statements that set a constant inside `scaled` can swap, and so can two of Span's fields.
- A change to a constant through another name (`x = LIMITS; x.clear()`), inside a function that the review doesn't cover, as through `global`, or by a call whose result is used (`last = LIMITS.pop()`).
- A call that's given anything but the constant's bare name, such as `register(LIMITS["adult"])` or `register(Pump.LIMITS)`.
- A call in another file, such as `register(LIMITS)` or `LIMITS.update(...)`, and an assignment in a test file, unless the reviewed code gets the constant through that file's name for it.
- Another file's rebinding of its own name, even by a `DRUGS += extra` that changes the list. Nor is it seen when another file replaces a function or a class, or in what order the files run.
- A module's `__all__`, and the submodules of a package that's used as a value.
- An heir's marks and order of bases, where it inherits a tagged test, and the setup and teardown of an heir that overrides it.
- An `if` inside a `try` around a class.
- Mangled names, such as `pump._Pump__limit`.
- Autouse fixtures, and any name in `fixture(name=...)`, `usefixtures`, `getfixturevalue` or `pytest_plugins` that isn't written out as a plain string.
- A fixture that only pytest's `-p` would load, and the order of `pytest_plugins`.
- `pytest_generate_tests`, `pytest_runtest_setup`, a package's `setup_module`, an outer class's `setup_class`, a method named `setup`, and Django's `setUpTestData`.
- A module that's imported under the name that the build gives it, as when lib/limits.py is installed as `pump.limits`.
- Data files such as JSON, installed libraries and their settings, as in `getcontext().prec = 11`, and names in other strings than annotations.
- A change between `show` and `approve`, which saves the files as they are.

### What's misread or passed over

- `### SW-2 - Alarm` and `### **SW-2:** Alarm` are only wording, so there's no SW-2. A code block that's left open takes in every requirement up to the end of the next block. Neither is reported.
- No parent is named by `Risk: high, Parent: SYS-1`, `| Parent | SYS-1 |`, `a. Parent: SYS-1` or `Parent requirement ID: SYS-1`, or with a full-width colon.
- There's no tag, and so no report of an unknown id, after `@reqs` or `@requirement`, in a docstring, or in a file whose name doesn't end in `.py`. But `# TODO: test @req SW-1` is a tag like any other.
- The tags of another project inside this one's folder count as this one's. A tagged fake counts as code if it isn't in a test file, as in testing/fakes.py, Tests/helpers.py or a test_utils.py with no test.
- Nothing says what `--skip` left out, so a requirement can be complete without a skipped file's failing test. The matrix can also say `complete` without the code of a file that can't be read, which only standard error tells.
- A symbolic link that leads to itself stops a command, whatever its name.

### Limits of results

- `record` trusts that the run was of the present code, so an old report that's recorded again gives changed code a pass.
- If runs.json is deleted, or is a link to nothing, a requirement whose test failed is complete again.
- A case that's left out of a run isn't noticed. If only one of a test's parameters or heirs is run again and passes, the test has passed. A passing case for a whole file, as a linter might write, also clears a failure.
- A failure that matches no test is dropped without a word, and earlier passes stand. That happens to a case that's named for `setUpClass`, a class or a folder, and to a test such as `test_big = make(9)`.
- A case with `status="notrun"`, or with only a `flakyFailure`, is a pass.
- `test_b = make_stub(test_a)` gives test_a the pass of test_b, whatever `make_stub` does. An installed library's class that overrides a tagged test gives it a pass too.
- A test stays `missing` if its cases have names such as `test_a_0` or `test_a@group`. So does a property such as `test_client` in a tagged class, which is taken for a test.
- What a review doesn't see, as listed above, outdates no result.
- Tests are found without running anything. So a case is ignored if a function makes its test or its class's base, unless the test or the base is an argument, as in `wrap(Base)`.
- A test is taken to be unchanged by `setattr`, by a function or a decorator that changes its class, by an assignment through another name for its class or in another file, and by a base or an `import *` from an installed library.

### Size

slow/large_project.py measures 240,000 lines of Python's library, with 502 approved requirements and two tagged functions for each. `status` and `matrix` each take 70 to 85 seconds and about 430 MB, and reviews.json is about 148 MB. Both sizes grow with the number of requirements. The median review has about 2,000 helper lines, but one in ten has over 23,000. The largest have the special methods of all that a class's possible heirs inherit. Each name that's set or passed to a call under an `if` or a `try` has a copy of the whole block, so a thousand in one block take 300 MB.

## The rules in detail

[NOTES.md](NOTES.md) has the rest, and says just what counts as wording, a test and a helper.

### Requirements and tags

A heading inside a fenced code block is just wording. Tildes or backticks that are indented by four spaces or more never hide a heading, and needn't be closed.

A tag on a comment line outside any function is on nothing, which is a problem, if:

- its comment has a space and another `#` before the tag, as in `# # @req SW-1`, or
- a commented-out first line of a function or a class, such as `# def check(`, `# async def check(`, `# class Pump:` or `# class Pump(`, comes between it and the next line of code.

`## @req SW-1` is an ordinary tag, and so is one with blank lines or remarks below it. So a tag that's left behind by a deleted function goes to the next one. Delete the tag too.

### What else a review covers

A review also covers every constant that its code names, even in a helper. A constant comes with its own file's calls such as `register(LIMITS, 2)`, and other files' assignments such as `limits.MAX_RATE = 50`. A test comes with its setup and teardown, those of each class that inherits it, and the pytest fixtures that it asks for. A tagged method that uses `self` other than before a dot, as in `self[drug]`, `self <= other` or `with self`, comes with its class's special methods, such as `__getitem__`.

### Recording a test run

`record FILE...` reads JUnit XML files, by their paths below the project's folder, as one run. It saves nothing if one is missing or isn't well-formed, if no case counts for a tagged test, or while a source file is unreadable.

- A case's `classname` is its file's path below the project's folder, without `.py` and with dots for slashes, and then any classes. Its `name` counts up to any `[` or space.
- A case counts for the test that it runs, even one that's inherited or imported. One with an empty classname, whose name is a file's dotted path, counts for every test that the file would run. Other cases are ignored.
- A tagged class stands for each test that it has or inherits, as run by it or its heirs, such as `tests/test_a.py::TestA.test_stop`. It doesn't stand for an inherited test that it surely hides, as by `test_stop = None` outside any `if`.
- A test, a method or a class that a later one of its name hides gets nothing from that one's cases, so it's `missing`, even if both have the same tag. If an `if` chooses between two tests, a failure or a skip counts for both, and a pass for neither. Where a requirement has two tests of one name, they share a line, which shows the worse of them.
- A test failed if any of its cases has a `failure`, an `error` or a `skipped` of type `pytest.xfail`. Otherwise it was skipped if any has a `skipped`, and else it passed.
- A result is outdated while its requirement's tagged code, tagged tests or helpers differ from when it was recorded. Reformatting and rewording outdate nothing.
- A new result replaces the last, but a skip never replaces a pass or a failure that isn't outdated. Tests that the run doesn't mention keep theirs.

From then on, `status` has a `Run` column. It's `-` with no tagged test, and otherwise the first of `failed`, `outdated`, `skipped`, `missing` and `passed` that any of the requirement's tests has. Each test that isn't `passed` keeps its requirement in the queue, with a line such as `run failed: tests/test_a.py::test_stop`. `show` lists each test's result, time and files.

### The trace matrix

Requirements come in the document's order. Each has a row for each piece of its tagged code, and then for each of its tests, sorted as in `show`. One with neither has a single row. Helpers have none, and a tagged test class has just those of the tests that it stands for.

- Review is `unreviewed` before any approval, `current` if nothing differs from the last one, and otherwise `outdated`. Reviewer and Date, in UTC, are that approval's.
- Run is the test's `passed`, `failed`, `skipped`, `outdated` or `missing`. It's empty for code, and until a run is recorded.
- Control characters are replaced as in the table of `status`. A field that begins with `=`, `+`, `-` or `@` gets a `'` in front, so that it isn't taken for a formula. One with a comma or a double quote is then quoted.
- Lines end with a line feed. The text is UTF-8 with no byte-order mark, so import it into a spreadsheet as UTF-8, with commas as the only separator.

`matrix` exits with 0, complete or not, and with 2 where `status` would. Any problems go to standard error. Read them before you hand the matrix over, since it lacks the code and tests of a file that can't be read.

## Finding your way in the code

src/main.stet has the commands, and each module begins by saying what it's for.

| To change | Start in |
|-|-|
| How requirements.md is read | requirements.stet and markdown.stet |
| How a Python file is read | python.stet, and the Python package in outliner/ |
| What a review covers, where every candidate counts | helpers.stet, which draws on candidates.stet, constants.stet and setups.stet |
| Which test a case ran, where only what Python would find counts | suite.stet, which draws on bindings.stet and test_ids.stet |
| When a requirement is complete | report.stet |
| What's saved | ledger.stet and runs.stet |
| What's printed | render.stet and matrix.stet |

A rule's tests are in the .tests file that's named for its subject, such as src/fixtures.tests or src/imports.tests, and each command's are in src/commands/. They share the helpers in src/samples.tests and src/commands/machine.tests. `stet test --scripts` runs them all, along with the scripts in test/, and `stet prove` checks the proofs.
