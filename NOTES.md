# Notes

## Rules that must always hold
README.md's known faults break some of these. They're bugs, and are not among the limits that rules 3 and 11 allow for.

1. Changing a requirement's wording always reopens its review.
2. Changing a tagged function or test, or one of its direct helpers, always reopens the review. A test's direct helpers include its setup, its teardown and each fixture that it asks for by name.
3. Changing a constant that any reviewed code names, within README.md's limits, always reopens the review.
4. Changing a function that's reached only through a helper function's constant, and is in no constant's copy, reopens nothing.
5. Reformatting code never reopens a review.
6. A review is closed only by someone approving it, and no approval is lost.
7. A requirement is complete only if it's approved, all its children are complete and, once a run is recorded, each of its tagged tests has a pass that isn't outdated. Its children are all those whose wording names it.
8. A tag that names an unknown requirement is always reported.
9. Every requirement whose heading is outside a code block is reported.
10. The matrix has every requirement, with all of its tagged code and tests, and calls it complete just when `status` does.
11. Within README.md's limits, a test passes only by a case that ran it, and fails if any case that ran it failed.
12. Recording never changes a review, approving never changes a result, and `matrix` changes no file.

## Other rules

### requirements.md
- An id starts with a letter, has a digit, and may also have `-`, `_` and `.`. Its case matters.
- Wording is the title and every line up to the next `##` heading, or up to a `#` heading that stands alone, is at the margin and is outside an HTML comment. Rewrapping the wording reopens the review, but line endings and trailing spaces don't.
- A line names parents if the letters before its colon spell "Parent", "Parent ID" or "Parent requirement", or a plural, in any case and any markup.
- A code block opens with three or more tildes or backticks, after any list marks. Those that are indented by four spaces or more open a block only in a list item, for as long as its lines are indented that far. A block that's left open in a list item, a comment or a `<pre>` ends with that, if a requirement follows. Marks that are indented four spaces beyond a block's margin close it only if nothing else does before the next block.
- A malformed heading (an underlined `SW-1: Title` is one), a duplicate id, an unknown parent, a cycle of parents, an unclosed code block or a document with no requirements stops any command. So does a damaged reviews.json or runs.json.

### Python files and tags
- Hidden files and folders, and virtual environments, aren't read.
- A Python file that can't be parsed is a problem, and so is a symbolic link that may lead to code. Either blocks `approve` and `record` until it's mended or skipped. A broken file's tags are still checked for unknown requirements.
- A tag in a nested function belongs to the outer one. A tag that's on no function or class, or lacks a name, is a problem.
- For README.md's rule on commented-out code, a tab is a space, and a remark that begins like a first line, as `# class B: no injury` does, is one. A comment line between a decorator and its `def` is outside the function. One below a function's last statement is inside if it's indented as far, unless it follows a commented-out first line that isn't.
- A test file is a conftest.py, is below a folder named test or tests, or is named test*.py or *_test.py and has a test. A test is a function there whose name starts with "test" and that isn't a fixture, or a class that has or inherits one. What a class inherits from outside the test files is a test only if pytest would collect that class: its name starts with "Test", or it has a base whose name ends with "TestCase". Anything else that's tagged there, such as a fixture, is reviewed, but is neither code nor a test, and has no row in the matrix.

### Approving and reporting
- A requirement with no children needs tagged code and a tagged test, and a parent needs no tags. One that lacks them can be approved, but is still incomplete and in the queue. The queue has children before their parents.
- Adding or removing a child reopens the parent's review. Rewording a parent doesn't reopen its children's.
- Undoing a change makes the last review current again. No review or result is dropped from its file when its requirement, test or tag is deleted.
- If `approve` or `record` can't print its result, it exits with 2, though its work is saved.
- In the matrix, a tagged class of product code has one row, and a member has its own only if it's tagged too.
- The matrix's Review is only about the requirement's own approval. It can be `current` while evidence is missing, a test has failed or a child is incomplete.

### What counts as a change
- Comments and docstrings aren't logic. Names and type annotations are, and so is the file that a definition is in. So are brackets that Python's syntax tree keeps, as in `(a and b) and c`.
- For a name that a module imports under an `if`, what counts is its own import, the conditions above it and its branch. Anything else under an `if` counts with the whole `if`, less those imports. A member of a class there has the conditions above its class, apart from any inside a `try` or another kind of block.
- A statement such as `Pump.check = other` is part of that member, in the file that defines the class. `Pump = wrap(Pump)` counts as its decorators do, and a function under `@check.register` is part of the function check, in that file.
- Moving a statement counts only if it crosses another that changes the same name, or one that it reads. A copy then has a line such as `# Later statements that may change PER_KG: 1`.
- Sorting, splitting or joining a run of imports is reformatting, even inside a function or a class. Their order counts under `try`, and where two may bind the same name, as two `import *` may. If an `import *` further down brings another of the project's definitions of MAX, a review has both statements in order, as the helper `MAX or *`.

### Helpers
- A direct helper is any function, class, constant or import of the project that a tagged definition names. Where Python leaves that in doubt, every candidate counts, since a needless review does less harm than a missed one.
- An import may mean any module whose path ends that way. The project's folder may also be a package at any depth, so `from acme.pump.dose import MAX` may mean its dose.py.
- A class that's named counts whole, with its bases and its metaclass, and so does a module that's used as a value. A method has its class's decorators, constructors and test setup.
- `self.check()` counts the check of its class, those that the class inherits and those of its heirs. `super().check()` also counts the other bases of any heir. `thing.check()` on a value of unknown type counts every method named check, apart from the tests' fakes when it's in product code. So does `self.check()` in a class whose base a function of the project makes.
- If a tagged method uses its first parameter, `self` or `cls`, other than before a dot, it's taken to name each member whose name begins and ends with two underscores, as `self.check()` names check. So an heir's special methods count, since a mixin's `self[drug]` may be answered by its heir alone. Every class's count only if a function of the project makes its own class's base.

### Constants
- A constant is a variable of a module or a class. A class whose name is also assigned to is one, and so is a function whose name always is, as by `limit = limit()`. A class names its own variables, and what its body imports is among them.
- Every covered constant comes with the imports that lead to it. One that's a direct helper brings all that it's made from, even guessed methods. So does one that's reached from a direct constant or import through constants and imports alone. Any other brings only constants, as a helper function does.
- An enum's `auto()` member names its class. Of what it names, even a helper's constant brings three orders: a name's imports, if it has several; the first lines of a class and its ancestors, if one has several bases or a variable for a base; and an `auto()` enum's variables. Those are the helper `Level.<members>`, or just `Level` if it has nothing else. The first lines also count wherever the order of bases, or a variable, chooses among inherited constants of one name.
- A file changes its own constant by assigning to it or a part of it, or by a statement that's only a call, of its method or with its bare name as an argument. Outside functions, each is part of the constant's copy. `table=LIMITS` is a bare name, and `*LIMITS` isn't.
- Another file changes a constant by assigning to it or a part of it, through an import and outside functions, unless it's a test file. That's a helper under the imported name, such as `ward.py::limits`, whose copy has all of that file's assignments through the name. It counts even if the module or class doesn't define the constant. So does `del`, and so does `DRUGS += [...]` with a list, a set or a dict that's written out. After any other rebinding of the file's own name, what's assigned to its parts counts if it may hold the original, as after `LIMITS = checked(LIMITS)`.

### A test's setup, marks and fixtures
- A test's files are its own, any that inherits it, and any test file that imports it. A tagged class has the setup, the teardown and the fixtures of the tests that it inherits.
- In a test's class, each class that inherits it without overriding it, and their bases, its setup and teardown are `setUp`, `setUpClass`, `asyncSetUp`, `setup_method` and `setup_class`, and the teardown of each. In its files, they're `setUpModule`, `tearDownModule`, `setup_module` and `teardown_module`, and for a function outside any class, `setup_function` and `teardown_function`. A file may import them.
- A test has the marks of its file, of each class around it and of their bases. It asks for a fixture by a parameter, by `getfixturevalue`, or by a `usefixtures` mark on itself, its classes or its files.
- A fixture goes by its `name=`, or else by its own name. It may be in the test's classes, its files, a conftest.py above them, or a file that any `pytest_plugins` lists. One that another overrides counts too.

### Which test a case ran
- A case runs what Python would find under its name: the last definition, import or assignment, and the first in the order of its class's bases. So an heir's case doesn't count for a test that the heir overrides, even if it calls `super()`. `test_b = wrap(test_a)` runs test_a. Of several modules that an import may mean, it takes the one in the nearest folder above that isn't a package, if there is one. An `import *` brings what `__all__` lists, or else the names with no `_` in front. If that list is computed, it may bring any name or none.
- Each `def` or `class` of one name is a test of its own, though a review has them all in one copy. If a name may hold something else, runs.json has a number after it, as in `test_limit#1`.
- A requirement's tests of one name share a line, with the worse result: the first of `failed`, `outdated`, `skipped`, `missing` and `passed` that any of them has. So a hidden test keeps the line from passing, even where only the class around both is tagged. `record` counts them as one if they have the same requirements.
- A `try` or the search path may choose between two tests, just as an `if` does in README.md. It's the same if the other choice is no test, such as a stub or a library's, unless it's a plain value such as `None`. Where the doubt is over a class's base, the class's own line can still pass.
- A tagged class also stands for the tests of the classes inside it, as in `TestA.TestInner.test_stop`. It surely hides an inherited test by `test_stop = None` in its body or `TestA.test_stop = None` below it, but not under a `try`, in just some branches of an `if`, or by marking or wrapping the test.
- A file would run each test function and each class that it defines or imports. But a class that pytest wouldn't collect counts only in its own file, and only if it has no heir.

### Results
- `record` counts each test by its outcome in that run, even where a skip replaces nothing. It doesn't count one whose only tag names an unknown requirement.
- A result's time is when it was recorded, and its files are all of that run's.
- A failure or a skip is outdated just as a pass is.
