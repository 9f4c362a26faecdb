# reqlink

Links written requirements to tagged Python functions and tests, and reopens a review whenever the wording or the code behind it changes. It parses your code and never runs it, so it says that a test exists and was reviewed, and not that it passes.

## Build and try it

Building needs Stet, Python 3.11 or later and a C compiler. The program reads the syntax of the Python that it was built with, and needs the whole of out/ to run.

    stet release -o out/reqlink

    cp -r example demo
    out/reqlink demo status                       # the evidence table and the review queue
    out/reqlink demo approve SW-1 --by "Ann Lee"  # saves copies of what was reviewed
    sed -i 's/2 \* weight/3 * weight/' demo/pump/safety.py
    out/reqlink demo show SW-1                    # what changed, and all that the review covers
    out/reqlink demo status

The last command prints:

    ID     Parent  Wording     Code        Tests    Children  Result      Title
    SYS-1  -       unreviewed  -           -        0/2       incomplete  Safe infusion
    SW-1   SYS-1   current     outdated    current  -         incomplete  Dose limit
    SW-2   SYS-1   unreviewed  unreviewed  missing  -         incomplete  Occlusion alarm

    Review queue:
      1. SW-1: Dose limit
         changed: code helper pump/safety.py::max_dose
      2. SW-2: Occlusion alarm
         never reviewed
         missing: a tagged test
      3. SYS-1: Safe infusion
         never reviewed

    0 of 3 complete, 0 problems.

`status` exits with 0 if everything is complete and there are no problems, and otherwise with 1. Any command that can't be carried out exits with 2. `--skip PATH` leaves out a file or a folder, such as build.

## A project's folder

**requirements.md** has a `##` heading for each requirement. It may name one parent, several with commas between them, or none.

    ## SW-1: Dose limit
    Parent: SYS-1

    The pump shall refuse a dose above 2 mg for each kg of body weight.

**Python files** have tags in comments, just above, beside or inside a function, a method or a class.

    # @req SW-1, SW-2 -- any remark goes after two dashes
    def is_allowed(dose_mg, weight_kg):

**reviews.json** has each requirement's last review: who, when, and copies of the wording, the tagged definitions and their helpers. Keep it in version control, which is then the history of reviews. `--by` is taken at its word, and is no signature: anyone who can run the command or edit the file can approve in any name.

A review also covers every constant that its code names, even in a helper, and the pytest fixtures that its tests ask for. The names in `fixture(name=...)`, `usefixtures`, `getfixturevalue` and `pytest_plugins` are followed only where they're written out as plain strings. Autouse fixtures aren't seen.

[NOTES.md](NOTES.md) says just what counts as wording, a test and a helper.

## What's proved

These hold of the report that's worked out from the requirements, tags and definitions that were found:

- A requirement is complete only if its wording, and the copies of its code, tests and helpers, equal those saved at its last review. One with no children also has to have tagged code and a tagged test.
- A parent is complete only when all its children are.
- Every tag that names an unknown requirement is among the problems, and keeps `status` from exiting with 0.

Also, only `approve` writes files, and recording an approval leaves every other requirement's review as it was.

## What's only tested

- Reading requirements.md, finding tags, definitions and helpers, making the copies, and printing the report.
- That a change of logic changes a copy, and that reformatting doesn't. Besides examples, a script tries both on four packages in Python's own library.
- That a review reopens when a constant that its code names changes, or a fixture that its tests ask for, and not when the imports under an `if` are rearranged.
- That approvals are saved whole or not at all, despite a crash, a power cut or another run at the same time.

On 320,000 lines of Python with 1,000 approved requirements, a run takes 30 to 40 seconds and about 5 GB, and reviews.json is about 2 GB. Most reviews there cover thousands of definitions, for the reason at the top of NOTES.md.
