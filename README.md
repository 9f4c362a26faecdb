# reqlink

reqlink is for regulatory staff who have to show which code and tests support each requirement of a medical device. Programmers tag their Python functions and tests with a requirement's id. A reviewer then approves the requirement, and reqlink reopens that review whenever the wording or the code behind it changes. It also records test results, and prints a trace matrix. It parses your code and never runs it.

Before you sign anything on the strength of its reports, read [what's proved](#whats-proved), [what's only tested](#whats-only-tested) and [its limits](#limits).

## Writing a requirement and a tag

A project is a folder with your Python code and a file named requirements.md. Each requirement there has a `##` heading with its id and its title. It may name one parent, several with commas between them, or none.

    ## SW-1: Dose limit
    Parent: SYS-1

    The pump shall refuse a dose above 2 mg for each kg of body weight.

A tag is a comment just above, beside or inside a function, a method or a class. Code and tests are tagged in the same way.

    # @req SW-1, SW-2 -- any remark goes after two dashes
    def is_allowed(dose_mg, weight_kg):

A review covers the wording, the tagged code and tests, and their *helpers*, which are the functions, classes and constants that they name. A requirement is *complete* when it's approved as it is now, and all its children are complete. One with no children also needs tagged code and a tagged test. Once you record a test run, its tests must also have passed.

## An example

Building needs Stet, Python 3.11 or later and a C compiler. The program reads the syntax of the Python that it was built with, and needs the whole of out/ to run. For real use, write `release` in place of `build`, which first runs the proofs and the tests.

    stet build -o out/reqlink

Make a copy of the example project, and ask where it stands. Nothing has been reviewed yet, and SW-2 has no test.

    $ cp -r example demo
    $ out/reqlink demo status
    ID     Parent  Wording     Code        Tests       Children  Result      Title
    SYS-1  -       unreviewed  -           -           0/2       incomplete  Safe infusion
    SW-1   SYS-1   unreviewed  unreviewed  unreviewed  -         incomplete  Dose limit
    SW-2   SYS-1   unreviewed  unreviewed  missing     -         incomplete  Occlusion alarm

    Review queue:
      1. SW-1: Dose limit
         never reviewed
      2. SW-2: Occlusion alarm
         never reviewed
         missing: a tagged test
      3. SYS-1: Safe infusion
         never reviewed

    0 of 3 complete, 0 problems.

A reviewer reads all that SW-1 covers with `out/reqlink demo show SW-1`, and then approves it. That saves copies of what was reviewed.

    $ out/reqlink demo approve SW-1 --by "Ann Lee"
    Approved SW-1, which is complete.

Next, record a test run. The example comes with a report in ci.xml, so you don't need pytest. In a project of your own, `python3 -m pytest --junitxml=ci.xml` writes one.

    $ out/reqlink demo record ci.xml
    Recorded 1 passed, 0 failed, 0 skipped.

The trace matrix is CSV, which you can save for an auditor. Yours will have today's date.

    $ out/reqlink demo matrix
    ID,Title,Parent,Result,Review,Reviewer,Date,Kind,Evidence,Run
    SYS-1,Safe infusion,,incomplete,unreviewed,,,,,
    SW-1,Dose limit,SYS-1,complete,current,Ann Lee,2027-01-08,code,pump/safety.py::is_allowed,
    SW-1,Dose limit,SYS-1,complete,current,Ann Lee,2027-01-08,test,tests/test_safety.py::test_dose_limit,passed
    SW-2,Occlusion alarm,SYS-1,incomplete,unreviewed,,,code,pump/safety.py::should_alarm,

Now raise the limit in one of SW-1's helpers. Its review reopens, and its test has to be run again.

    $ sed -i.bak 's/2 \* weight/3 * weight/' demo/pump/safety.py
    $ out/reqlink demo status
    ID     Parent  Wording     Code        Tests    Run       Children  Result      Title
    SYS-1  -       unreviewed  -           -        -         0/2       incomplete  Safe infusion
    SW-1   SYS-1   current     outdated    current  outdated  -         incomplete  Dose limit
    SW-2   SYS-1   unreviewed  unreviewed  missing  -         -         incomplete  Occlusion alarm

    Review queue:
      1. SW-1: Dose limit
         changed: code helper pump/safety.py::max_dose
         run outdated: tests/test_safety.py::test_dose_limit
      2. SW-2: Occlusion alarm
         never reviewed
         missing: a tagged test
      3. SYS-1: Safe infusion
         never reviewed

    0 of 3 complete, 0 problems.

`show SW-1` would now also print the lines that changed.

`status` exits with 0 if everything is complete and there are no problems, and otherwise with 1. Any command that can't be carried out exits with 2. `--skip PATH` leaves out a file or a folder, such as build.

reqlink writes only two files, both in the project's folder.

**reviews.json** has each requirement's last review: who, when, and copies of the wording, the tagged definitions and their helpers. Keep it in version control, which is then the history of reviews. `--by` is taken at its word, and is no signature: anyone who can run the command or edit the file can approve in any name.

**runs.json** has each requirement's last result for each of its tests: the outcome, when it was recorded and from which files, and a SHA-256 fingerprint of the code, tests and helpers. Without it, no result shows or counts.

## What's proved

The proofs cover the decisions between reading and printing, in any command that finishes. They take as given what was read and found: the requirements, tags, definitions, helpers, tests, saved reviews and results, and each test's outcome in a run. So a requirement or a helper that's missed, or a pass that goes to the wrong test, breaks none of them. [What's only tested](#whats-only-tested) lists those jobs.

**Reviews**
- A requirement counts as approved only if its last review has its wording, children, tagged definitions and helpers as they are now. A method may be there as part of its class.
- One with no children also needs its own id tagged on code and on a test.
- Approving closes the review, unless that code or test is missing. The approval reads back from the new contents of reviews.json, and every other review reads back as it was.

**Results**
- A requirement's tests are just those found for the definitions that are tagged with it. If it has a tagged test, there's at least one.
- Recording gives a requirement a new result for each of its tests in the run, but a skip never replaces a pass or a failure that isn't outdated. The new results read back from the new contents of runs.json, and every other reads back as it was.
- A case fails or passes by its `failure`, `error` and `skipped` elements, as described above. A test fails if any of its cases fails, and passes only if they all pass.

**The report**
- A requirement's children are just those that name it as a parent.
- A requirement is complete exactly when it's approved, all its children are complete and, once a run is recorded, each of its tests has a pass that isn't outdated.
- The queue has every requirement that isn't approved or lacks such a pass, and no other.
- Every tag that names an unknown requirement is among the problems.
- A `status` that prints its report exits with 0 exactly when every requirement is complete, no file was unreadable, and every tag names a known requirement and is on a function or a class.

**The matrix**
- The rows that are made for a requirement name all of its tagged code and tests, and no others. There's always at least one. What's tagged in a test file is never code, and a device's own self_test.py may count as a test file.
- Result is `complete` exactly when the requirement is. Review is `unreviewed` exactly when there's no approval, and `current` exactly when nothing differs from the last one.
- A `matrix` that succeeds exits with 0, and its standard output is just the CSV. That's made from the same report as `status`, which has every requirement. That all of those rows reach the CSV is only tested.

**Saving**
- Only `approve` saves reviews, only `record` saves results, and nothing else is written. Neither saves while a source file is unreadable, and each succeeds only if its save did.
- `approve` saves just the requirements that it was given, in the name that it was given.

## What's checked on every run

The program stops if either of these isn't so.

- No definition's name has a colon. The proof that two definitions never share a place in a review relies on that.
- No requirement is its own ancestor.

## What's only tested

These jobs have tests, but no proof.

- Finding the Python files, reading requirements.md and its code blocks, reading a comment's tags, attaching them to definitions, and telling tests from code.
- That a change of logic changes a definition's text and its class's, and that reformatting doesn't, nor rearranging imports.
- Finding helpers, constants, the statements that change them, setups, teardowns and fixtures, and leaving out all else. The rules for tests haven't been compared with real pytest.
- Reading JUnit XML, finding the tests that a class stands for, and giving each case's outcome to the right tests. The reports in the tests are written by hand, and not by pytest.
- That a result is outdated by any change to its requirement's code, tests or helpers, and by nothing else. The proofs go by its fingerprint.
- That every command reads its reviews from reviews.json and its results from runs.json, and that the new contents go back to the right file.
- Giving tests of one name a single line with the worse result, and counting them in `record`.
- The matrix's Title, Parent, Reviewer, Date and Run columns, the order of its rows, joining and escaping its fields, and its problems on standard error.
- Printing the report, and the order of the queue. `status` and `matrix` are compared with a model over drawn edits, approvals and test runs.
- That approvals and results are saved whole or not at all, despite a crash, a power cut or another command at the same time.

test/real_code.py tries the built program on four packages in Python's own library, and asks Python itself what each function names. Reformatting has to reopen nothing. A changed function has to reopen its own review and its callers', and a review has to have the constants that its code reads, in any file. slow/more_real_code.sh does the same on twelve more packages, and is run by hand.

test/run_and_compare.py draws small modules, reorders or edits them, and runs them before and after. Whenever the tagged function's result changes, within the limits above, its review has to reopen.

test/who_runs_what.py draws suites that import, inherit, override, rename, wrap and redefine tests, and asks Python itself which test each case runs. The matrix has to agree. Where an `if` leaves a doubt, it may lose no test or failure, and pass no test that didn't run. It has 60 suites of each kind, with two runs each. slow/more_suites.sh, which is run by hand, has 120 without an `if` and 60 with, and four runs each.

test/readme_example.py runs the example above. test/large_run.sh records 100,000 cases, and test/large_matrix.sh prints a matrix of 100,000 tests.

## Limits

### What a review doesn't see

Each of these can change without reopening a review. Tag a function or a class to have it covered.

- Text below a `#` heading that stands alone, up to the next requirement. It stands alone if the line above is blank, and below is a blank line, a `##` heading or the document's end.
- A function, a class or a fixture that only a helper names.
- The special method behind an operator on any value but a tagged method's `self`, as in `self.limits[drug]` or `dose > limit`, unless the tagged code names that value's class.
- A function or a class behind a helper's constant. If only a helper function or class names `CAP = scaled(BASE)`, then CAP and BASE are covered, but not `scaled`, its import or the constants inside it.
- Reordering behind a helper's constant, apart from the imports, bases and `auto()` members of what it names. If only a helper names `CAP = scaled(2)` or `SPAN = Span(1, 9)`, two statements that set a constant inside `scaled` can swap, and so can two of Span's fields.
- A change to a constant through another name (`x = LIMITS; x.clear()`), inside a function that the review doesn't cover, as through `global`, or by a call whose result is used (`last = LIMITS.pop()`).
- A call that's given anything but the constant's bare name, such as `register(LIMITS["adult"])` or `register(Pump.LIMITS)`.
- A call in another file, such as `register(LIMITS)` or `LIMITS.update(...)`, and an assignment in a test file, unless the reviewed code gets the constant through that file's name for it.
- Another file's rebinding of its own name, even by a `DRUGS += extra` that changes the list. Nor is it seen when another file replaces a function or a class, or in what order the files run.
- A module's `__all__`, and the submodules of a package that's used as a value.
- An heir's marks and order of bases, where it inherits a tagged test, and the setup and teardown of an heir that overrides it.
- An `if` inside a `try` around a class.
- Mangled names, such as `pump._Pump__limit`.
- Autouse fixtures, and any name in `fixture(name=...)`, `usefixtures`, `getfixturevalue` or `pytest_plugins` that isn't written out as a plain string.
- Installed libraries, and names in other strings than annotations.
- A change between `show` and `approve`, which saves the files as they are.

### Limits of results

- `record` trusts that the run was of the present code.
- A case that's left out of a run isn't noticed. If only one of a test's parameters or heirs is run again and passes, the test has passed.
- What a review doesn't see, as listed above, outdates no result.
- Tests are found without running anything. So a case is ignored if a function makes its test or its class's base, unless the test or the base is an argument, as in `wrap(Base)`.
- A test is taken to be unchanged by `setattr`, by a function or a decorator that changes its class, by an assignment through another name for its class or in another file, and by a base or an `import *` from an installed library.

### Size

slow/large_project.py measures 240,000 lines of Python's library, with 502 approved requirements and two tagged functions for each. `status` and `matrix` each take 70 to 85 seconds and about 430 MB, and reviews.json is about 148 MB. Both sizes grow with the number of requirements. The median review has about 2,000 helper lines, but one in ten has over 23,000. The largest have the special methods of all that a class's possible heirs inherit. Each name that's set or passed to a call under an `if` or a `try` has a copy of the whole block, so a thousand in one block take 300 MB.

## The rules in detail

[NOTES.md](NOTES.md) has the rest, and says just what counts as wording, a test and a helper.

### Requirements and tags

A heading inside a fenced code block is just wording. Tildes or backticks that are indented by four spaces or more never hide a heading, and needn't be closed.

A tag on a comment line outside any function is on nothing, which is a problem, if:

- its comment has a space and another `#` before the tag, as in `# # @req SW-1`, or
- a commented-out first line of a function or a class, such as `# def check(`, `# async def check(`, `# class Pump:` or `# class Pump(`, comes between it and the next line of code.

`## @req SW-1` is an ordinary tag, and so is one with blank lines or remarks below it. So a tag that's left behind by a deleted function goes to the next one. Delete the tag too.

### What else a review covers

A review also covers every constant that its code names, even in a helper. A constant comes with its own file's calls such as `register(LIMITS, 2)`, and other files' assignments such as `limits.MAX_RATE = 50`. A test comes with its setup and teardown, those of each class that inherits it, and the pytest fixtures that it asks for. A tagged method that uses `self` other than before a dot, as in `self[drug]`, `self <= other` or `with self`, comes with its class's special methods, such as `__getitem__`.

### Recording a test run

`record FILE...` reads JUnit XML files, by their paths below the project's folder, as one run. It saves nothing if one is missing or isn't well-formed, if no case counts for a tagged test, or while a source file is unreadable.

- A case's `classname` is its file's path below the project's folder, without `.py` and with dots for slashes, and then any classes. Its `name` counts up to any `[` or space.
- A case counts for the test that it runs, even one that's inherited or imported. One with an empty classname, whose name is a file's dotted path, counts for every test that the file would run. Other cases are ignored.
- A tagged class stands for each test that it has or inherits, as run by it or its heirs, such as `tests/test_a.py::TestA.test_stop`. It doesn't stand for an inherited test that it surely hides, as by `test_stop = None` outside any `if`.
- A test, a method or a class that a later one of its name hides gets nothing from that one's cases, so it's `missing`, even if both have the same tag. If an `if` chooses between two tests, a failure or a skip counts for both, and a pass for neither. Where a requirement has two tests of one name, they share a line, which shows the worse of them.
- A test failed if any of its cases has a `failure`, an `error` or a `skipped` of type `pytest.xfail`. Otherwise it was skipped if any has a `skipped`, and else it passed.
- A result is outdated while its requirement's tagged code, tagged tests or helpers differ from when it was recorded. Reformatting and rewording outdate nothing.
- A new result replaces the last, but a skip never replaces a pass or a failure that isn't outdated. Tests that the run doesn't mention keep theirs.

From then on, `status` has a `Run` column. It's `-` with no tagged test, and otherwise the first of `failed`, `outdated`, `skipped`, `missing` and `passed` that any of the requirement's tests has. Each test that isn't `passed` keeps its requirement in the queue, with a line such as `run failed: tests/test_a.py::test_stop`. `show` lists each test's result, time and files.

### The trace matrix

Requirements come in the document's order. Each has a row for each piece of its tagged code, and then for each of its tests, sorted as in `show`. One with neither has a single row. Helpers have none, and a tagged test class has just those of the tests that it stands for.

- Review is `unreviewed` before any approval, `current` if nothing differs from the last one, and otherwise `outdated`. Reviewer and Date, in UTC, are that approval's.
- Run is the test's `passed`, `failed`, `skipped`, `outdated` or `missing`. It's empty for code, and until a run is recorded.
- Control characters are replaced as in the table of `status`. A field that begins with `=`, `+`, `-` or `@` gets a `'` in front, so that it isn't taken for a formula. One with a comma or a double quote is then quoted.
- Lines end with a line feed. The text is UTF-8 with no byte-order mark, so import it into a spreadsheet as UTF-8, with commas as the only separator.

`matrix` exits with 0, complete or not, and with 2 where `status` would. Any problems go to standard error. Read them before you hand the matrix over, since it lacks the code and tests of a file that can't be read.

## Finding your way in the code

src/main.stet has the commands, and each module begins by saying what it's for.

| To change | Start in |
|-|-|
| How requirements.md is read | requirements.stet and markdown.stet |
| How a Python file is read | python.stet, and the Python package in outliner/ |
| What a review covers, where every candidate counts | helpers.stet, which draws on candidates.stet, constants.stet and setups.stet |
| Which test a case ran, where only what Python would find counts | suite.stet, which draws on bindings.stet and test_ids.stet |
| When a requirement is complete | report.stet |
| What's saved | ledger.stet and runs.stet |
| What's printed | render.stet and matrix.stet |

A rule's tests are in the .tests file that's named for its subject, such as src/fixtures.tests or src/imports.tests, and each command's are in src/commands/. They share the helpers in src/samples.tests and src/commands/machine.tests. `stet test --scripts` runs them all, along with the scripts in test/, and `stet prove` checks the proofs.
