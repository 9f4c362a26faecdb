# Notes

## Open questions
- **What does a requirement show for two of its tests with one name?** One line, with the first of `failed`, `outdated`, `skipped`, `missing` and `passed` that either has. So a hidden test keeps it from passing, even where only the class around both is tagged. `record` counts them as one if they have the same requirements.
- **Do an heir's special methods count for a tagged method that uses `self` whole?** They do, as `self.check()` counts an heir's check. The ticket names only those that are own or inherited, but a mixin's `self[drug]` may be answered by its heir alone.

## Rules that must always hold
1. Changing a requirement's wording always reopens its review.
2. Changing a tagged function or test, or one of its direct helpers, always reopens the review.
3. Reformatting code never reopens a review.
4. A parent is complete only when all its children are, and its children are all those whose wording names it.
5. A tag that names an unknown requirement is always reported.
6. A review is closed only by someone approving it, and no approval is lost.
7. Changing a constant that any reviewed code names, within README.md's limits, always reopens the review.
8. Changing a tagged test's setup or teardown, or a fixture that it asks for by name, always reopens the review.
9. Changing a function that's reached only through a helper function's constant, and is in no constant's copy, reopens nothing.
10. Once a run is recorded, a requirement is complete only if it's approved, its children are complete, and each of its tagged tests has a pass that isn't outdated.
11. Recording never changes a review, and approving never changes a result.
12. The matrix has every requirement, with all of its tagged code and tests, and calls it complete just when `status` does.
13. `matrix` changes no file.
14. Within README.md's limits, a test passes only by a case that ran it, and fails if any case that ran it failed.
15. Every requirement whose heading is outside a code block is reported.

## Other rules
- An id starts with a letter, has a digit, and may also have `-`, `_` and `.`. Its case matters.
- Wording is the title and every line up to the next `##` heading, or a `#` heading that's at the margin, is outside an HTML comment and stands alone. It stands alone if the line above is blank, and below is a blank line, a `##` heading or the document's end. What's below such a `#` heading is in no review. Rewrapping the wording reopens the review, but line endings and trailing spaces don't.
- A malformed heading (an underlined `SW-1: Title` is one), a duplicate id, an unknown parent, a cycle of parents, an unclosed code block, a document with no requirements or a damaged reviews.json or runs.json stops any command.
- A code block opens with three or more tildes or backticks, after any list marks. Those that are indented by four spaces or more never hide a heading, and needn't be closed. They open a block only in a list item, for as long as its lines are indented that far. A block that's left open in a list item, a comment or a `<pre>` ends with that, if a requirement follows. Marks that are indented four spaces beyond a block's margin close it only if nothing else does before the next block.
- A line names parents if the letters before its colon spell "Parent", "Parent ID" or "Parent requirement", or a plural, in any case and any markup. Any other line is just wording.
- Adding or removing a child reopens the parent's review. Rewording a parent doesn't reopen its children's.
- Comments and docstrings aren't logic. Names and type annotations are, and so is the file that a definition is in. So are brackets that Python's syntax tree keeps, as in `(a and b) and c`.
- For a name that a module imports under an `if`, what counts is its own import, the conditions above it and its branch. Anything else under an `if` counts with the whole `if`, less those imports. A member of a class there has the conditions above its class, apart from any inside a `try` or another kind of block.
- A statement such as `Pump.check = other` is part of that member, in the file that defines the class. `Pump = wrap(Pump)` counts as its decorators do, and a function under `@check.register` is part of the function check, in that file.
- Moving a statement counts only if it crosses another that changes the same name, or one that it reads. A copy then has a line such as `# Later statements that may change PER_KG: 1`.
- Sorting, splitting or joining a run of imports is reformatting, even inside a function or a class. Their order counts under `try`, and where two may bind the same name, as two `import *` may. If an `import *` further down brings another of the project's definitions of MAX, a review has both statements in order, as the helper `MAX or *`.
- If `approve` or `record` can't print its result, it exits with 2, though its work is saved.
- Undoing a change makes the last review current again. A deleted requirement's review stays in reviews.json.
- A requirement with no children needs tagged code and a tagged test. A parent needs no tags, but does need its own review and complete children.
- A requirement can be approved while evidence is missing, and stays incomplete and in the queue. The queue has children before their parents.
- A tag in a nested function belongs to the outer one. A tag that's on no function or class, or lacks a name, is a problem.
- For README.md's rule on commented-out code, a tab is a space, and a remark that begins like a first line, as `# class B: no injury` does, is one. A comment line between a decorator and its `def` is outside the function. One below a function's last statement is inside if it's indented as far, unless it follows a commented-out first line that isn't.
- A test file is a conftest.py, is below a folder named test or tests, or is named test*.py or *_test.py and has a test. A test is a function there whose name starts with "test" and that isn't a fixture, or a class that has or inherits one. What a class inherits from outside the test files is a test only if pytest would collect that class: its name starts with "Test", or it has a base whose name ends with "TestCase". Anything else that's tagged there is reviewed, but is neither code nor a test.
- A direct helper is any function, class, constant or import of the project that a tagged definition names. Where Python leaves that in doubt, every candidate counts, since a needless review does less harm than a missed one.
- A constant is a variable of a module or a class. A class whose name is also assigned to is one, and so is a function whose name always is, as by `limit = limit()`. Whatever a review covers, it also covers the constants named there and the imports that lead to them. A class names its own variables, and what its body imports is among them.
- A constant that's a direct helper brings all that it's made from, even guessed methods. So does one that's reached from a direct constant or import through constants and imports alone. Any other brings only constants and their imports, as a helper function does.
- An enum's `auto()` member names its class. Of what it names, even a helper's constant brings three orders: a name's imports, if it has several; the first lines of a class and its ancestors, if one has several bases or a variable for a base; and an `auto()` enum's variables. Those are the helper `Level.<members>`, or just `Level` if it has nothing else.
- Where the order of bases, or a variable, chooses among inherited constants of one name, the first lines of those classes count too.
- An import may mean any module whose path ends that way. The project's folder may also be a package at any depth, so `from acme.pump.dose import MAX` may mean its dose.py.
- A class that's named counts whole, with its bases and its metaclass, and so does a module that's used as a value. A method has its class's decorators, constructors and test setup. A test has the marks of its file, of each class around it and of their bases.
- If a tagged method uses its first parameter, `self` or `cls`, other than before a dot, it's taken to name each member whose name begins and ends with two underscores. As with `self.check()`, that's its class's own, those that it inherits and those of its heirs. If a function of the project makes its own class's base, it's every class's.
- A tagged test has its setup and teardown as direct helpers, and so does a tagged class that inherits a test. In its class, each class that inherits it without overriding it, and their bases, they're `setUp`, `setUpClass`, `asyncSetUp`, `setup_method` and `setup_class`, and the teardown of each. In each file that runs it, they're `setUpModule`, `tearDownModule`, `setup_module` and `teardown_module`, and for a function outside any class, `setup_function` and `teardown_function`. The file may import them.
- A test asks for a fixture by a parameter, by `getfixturevalue`, or by a `usefixtures` mark on itself, its classes or its file. A tagged class also asks for those of the tests that it inherits.
- A fixture goes by its `name=`, or else by its own name. It may be in the test's classes, its file, a conftest.py above it, or a file that any `pytest_plugins` lists. One that another overrides counts too. A test's file is also any that inherits it, and any test file that imports it.
- `thing.check()` on a value of unknown type counts every method named check, apart from the tests' fakes when it's in product code. So does `self.check()` in a class whose base a function of the project makes.
- `super().check()` also counts the other bases of any class that inherits this one.
- A file changes its own constant by assigning to it or a part of it, or by a statement that's only a call, of its method or with its bare name as an argument. Outside functions, each is part of the constant's copy. `table=LIMITS` is a bare name, and `*LIMITS` isn't.
- Another file changes a constant by assigning to it or a part of it, through an import and outside functions, unless it's a test file. That's a helper under the imported name, such as `ward.py::limits`, whose copy has all of that file's assignments through the name. It counts even if the module or class doesn't define the constant. So does `del`, and so does `DRUGS += [...]` with a list, a set or a dict that's written out. Any other rebinding of the file's own name changes nothing. What's then assigned to its parts still counts if it may hold the original, as after `LIMITS = checked(LIMITS)`.
- Hidden files and folders, and virtual environments, aren't read.
- A Python file that can't be parsed is a problem, and so is a symbolic link that may lead to code. Either blocks approvals and `record` until it's mended or skipped. A broken file's tags are still checked for unknown requirements.
- A case runs what Python would find under its name: the last definition, import or assignment, and the first in the order of its class's bases. So an heir's case doesn't count for a test that the heir overrides, even if it calls `super()`. `test_b = wrap(test_a)` runs test_a. Of several modules that an import may mean, it takes the one in the nearest folder above that isn't a package, if there is one. An `import *` brings what `__all__` lists, or else the names with no `_` in front. If that list is computed, it may bring any name or none.
- Each `def` or `class` of one name is a test of its own, though a review has them all in one copy. One that a later one hides gets nothing from that one's cases. If a name may hold something else, runs.json has a number after it, as in `test_limit#1`.
- An `if`, a `try` or the search path may choose between two of the project's tests of one name, even in one file. A failure or a skip then counts for both, and a pass for neither, so they can't pass by that case. It's the same if the other is no test, such as a stub or a library's, unless it's a plain value such as `None`. Where the doubt is over a class's base, the class's own line can still pass.
- A tagged class also stands for the tests of the classes inside it, as in `TestA.TestInner.test_stop`. It stands for an inherited test unless it surely hides it, as by `test_stop = None` in its body or `TestA.test_stop = None` below it. Under a `try`, or in just some branches of an `if`, that isn't sure. Marking or wrapping a test hides nothing.
- A file would run each test function and each class that it defines or imports. But a class that pytest wouldn't collect counts only in its own file, and only if it has no heir.
- `record` counts each test by its outcome in that run, even where a skip replaces nothing. A result's time is when it was recorded, and its files are all of that run's.
- `record` doesn't count a test whose only tag names an unknown requirement, and reports the tag.
- A failure or a skip is outdated just as a pass is. A test's result stays in runs.json when the test, its tag or its requirement is deleted.
- In the matrix, a tagged class of product code has one row, and a member has its own only if it's tagged too. What's tagged in a test file and isn't a test, such as a fixture, has none.
- The matrix's Review is only about the requirement's own approval. It can be `current` while evidence is missing, a test has failed or a child is incomplete.
