// Reads a project's requirements and Python files from its folder.
import error
import io
import ./codebase { Codebase, Version }
import ./helpers { Finder }
import ./junit
import ./links { Problem, Tag }
import ./outcomes { Outcome }
import ./python { Case, Outline, Python }
import ./requirements { Catalog, Requirement }
import ./snapshots { Snapshot }
import ./suite { Suite }
import ./test_ids { TestId }

pub type Project {
  pub readonly catalog: Catalog,
  pub readonly snapshots: Map<Text, Snapshot>,
  pub readonly tests: Map<Text, List<TestId>>,  // Each requirement's, in the order of their keys.
  // How the tagged tests did in the run that's being recorded, by their keys.
  pub readonly outcomes: Map<Text, Outcome>,
  pub readonly tags: List<Tag>,
  pub readonly unreadable: List<Problem>,
  pub readonly finder: ProofOnly<Finder>,
}
  claim requirements.is_linked(@catalog)
  claim every id, requirement in @catalog {
    @snapshots.get(id) is some(now) and is_copy_of(now, id, requirement, @tags, @finder)
  }
  claim every id, _ in @catalog {
    @snapshots.get(id) is some(now)
      and has_own_evidence(now, id, @tags, @finder.code(), @finder.suite())
  }
  claim every id, _ in @catalog {
    @snapshots.get(id) is some(now) and has_tagged_code(now, id, @tags, @finder.suite())
  }
  claim every id, _ in @catalog {
    @tests.get(id) is some(tests)
      and has_tagged_tests(tests, id, @tags, @finder.code(), @finder.suite())
  }

// Whether a snapshot's tagged code is just the definitions of product code that have an id's tag.
pub spec fn has_tagged_code(snapshot: Snapshot, id: Text, tags: [Tag], suite: Suite) -> Bool {
  opaque
  every name: Text {
    snapshot.code.tagged.has(name) == any tag in tags {
      tag.id == id
        and tag.version() is some(version)
        and snapshots.is_code_named(version.site, name, suite)
    }
  }
}

// Whether these are each test that a definition tagged with an id stands for, and nothing else.
pub spec fn has_tagged_tests(
  tests: [TestId],
  id: Text,
  tags: [Tag],
  code: Codebase,
  suite: Suite,
) -> Bool {
  every test: TestId {
    tests.has(test) == any tag in tags {
      tag.id == id and tag.version() is some(version) and stands_for(version, test, code, suite)
    }
  }
}

spec fn stands_for(version: Version, test: TestId, code: Codebase, suite: Suite) -> Bool {
  opaque
  suite.tests_of(code, version) returns _ and suite.tests_of(code, version).has(test)
}

// A requirement that has evidence of a test can't get by without a result.
pub proof fn evidence_has_a_test_to_run(project: Project, id: Text) {
  require project.catalog.has(id), not project.snapshots[id].tests.tagged.is_empty()
  claim not project.tests[id].is_empty()

  spec code = project.finder.code()
  spec suite = project.finder.suite()
  prove every version: Version {
    if suite.is_test(code, version) {
      stands_for(version, suite.tests_of(code, version)[0], code, suite)
    }
  }
}

// Whether a snapshot has evidence of code, and of a test, only if its own id is tagged on one.
pub spec fn has_own_evidence(
  snapshot: Snapshot,
  id: Text,
  tags: [Tag],
  code: Codebase,
  suite: Suite,
) -> Bool {
  (snapshot.code.tagged.is_empty() or any tag in tags {
    tag.id == id and tag.version() is some(version) and not suite.files.has(version.site.file)
  })
    and (snapshot.tests.tagged.is_empty() or any tag in tags {
      tag.id == id and tag.version() is some(version) and suite.is_test(code, version)
    })
}

// Whether a snapshot has a requirement's wording and children, each definition that's tagged with
// its id, and their helpers.
pub spec fn is_copy_of(
  snapshot: Snapshot,
  id: Text,
  requirement: Requirement,
  tags: [Tag],
  finder: Finder,
) -> Bool {
  snapshot.wording == requirement.wording
    and is_permutation(snapshot.children, requirement.children)
    and every tag in tags {
      if tag.id == id and tag.version() is some(version) {
        snapshot.covers_with_helpers(version.site, finder)
      }
    }
}

pub fn Project.new(
  take catalog: Catalog,
  outlines: Map<Text, Outline>,
  cases: [Case] = [],
) -> Project {
  proved require requirements.is_linked(catalog)

  // It has every requirement, tag, definition and broken file that was found.
  claim identical(result.catalog, old catalog)
  claim links.has_tags_of(result.tags, outlines)
  claim codebase.is_index_of(result.finder.code().files, outlines)
  claim every file, outline in outlines {
    if outline.error is some(reason) { result.unreadable.has(:unreadable(file, reason)) }
  }

  // It has no other tags or broken files.
  claim every tag in result.tags { links.is_tag_of(tag, outlines) }
  claim result.unreadable.is_empty() == outlines.all((_, outline) => outline.error is none)

  tags = links.tags_in(outlines)
  unreadable = outlines.filter_map((file, outline) => Problem.unreadable(file, try outline.error))
  code = Codebase(outlines)
  suite = Suite(code)
  tests = tests_of(catalog, tags, code, suite)
  tagged = Set.of(tests.values().flat_map(own => own.map(test => test.key)))
  outcomes = junit.outcomes_by_key(cases, code, suite).filter((key, _) => tagged.has(key))
  finder = Finder(code, suite)
  copies = snapshots_of(catalog, tags, finder)
  Project {
    catalog,
    snapshots: copies,
    tests,
    outcomes,
    tags,
    unreadable,
    finder: proof_only(finder),
  }
}

// Returns each tagged test's outcome. Those that share a line count as one, if they share it in all
// their requirements.
pub fn Project.counted_outcomes(self) -> List<Outcome> {
  var ids = Map<TestId, List<Text>>(), counted = List<Outcome>()
  for id, tests in @tests {
    for test in tests {
      if @outcomes.has(test.key) { ids.get_or_insert(test, []).push(id) }
    }
  }

  for _, line in test_ids.by_name(ids.keys()) {
    for _, alike in line.group_by(test => ids[test]) {
      counted.push(outcomes.worst(alike.map(test => @outcomes[test.key]), Outcome.state))
    }
  }

  counted
}

fn tests_of(
  catalog: Catalog,
  tags: [Tag],
  code: Codebase,
  suite: Suite,
) -> Map<Text, List<TestId>> {
  claim every id, _ in catalog {
    result.get(id) is some(tests) and has_tagged_tests(tests, id, tags, code, suite)
  }

  tagged = links.tagged_versions(tags)
  var tests = Map<Text, List<TestId>>()
  for id, _ in catalog {
    tests[id] = sorted_tests(tagged.get(id) else [], code, suite)
  }

  tests
}

fn sorted_tests(versions: [Version], code: Codebase, suite: Suite) -> List<TestId> {
  claim every test: TestId {
    result.has(test) == versions.any(version => stands_for(version, test, code, suite))
  }

  var tests = Set<TestId>()
  for at, version in versions {
    invariant every test: TestId {
      tests.has(test) == versions[..at].any(done => stands_for(done, test, code, suite))
    }

    tests.extend(suite.tests_of(code, version))
  }

  tests.keys().sorted_by(test => test.key[..])
}

fn snapshots_of(catalog: Catalog, tags: [Tag], finder: Finder) -> Map<Text, Snapshot> {
  claim every id, requirement in catalog {
    result.get(id) is some(now) and is_copy_of(now, id, requirement, tags, finder)
  }

  claim every id, _ in catalog {
    result.get(id) is some(now) and has_own_evidence(now, id, tags, finder.code(), finder.suite())
  }

  claim every id, _ in catalog {
    result.get(id) is some(now) and has_tagged_code(now, id, tags, finder.suite())
  }

  tagged = links.tagged_versions(tags)
  var copies = Map<Text, Snapshot>()
  for id, requirement in catalog {
    copies[id] = Snapshot.of(requirement, tagged.get(id) else [], finder)
  }

  copies
}

// `skipped` has the files and folders to leave out, by their paths below `root`. A run's cases are
// matched here, since the definitions take too much memory to keep.
pub fn Project.load(root: Path, skipped: [Text], cases: [Case] = []) -> Project {
  document = io.read_text("{root}/requirements.md")
  catalog = requirements.parse(document) catch e { fail error.other("requirements.md: {e}") }
  Project(catalog, read_sources(root, skipped), cases)
}

fn read_sources(root: Path, skipped: [Text]) -> Map<Text, Outline> {
  var outlines = Map<Text, Outline>()
  for entry in io.walk(
    root,
    folder => is_wanted(folder, skipped) and not is_virtual_environment(root, folder),
  ) {
    if not is_wanted(entry.name, skipped) or entry.stat.kind == :folder { continue }
    is_source = entry.name.ends_with(".py")
    if is_source and entry.stat.kind == :file {
      outlines[entry.name] = Python.outline(io.read(entry.path))
    } else if is_source or (entry.stat.kind == :link and may_be_folder(entry.path)) {
      // It's reported, since it may hide tags or helpers.
      outlines[entry.name] = Outline {
        comments: [],
        definitions: [],
        error: "it's a link or a special file",
      }
    }
  }

  outlines
}

fn is_wanted(name: Str, skipped: [Text]) -> Bool {
  is_hidden = name.split('/').any(part => part.starts_with("."))
  not is_hidden and not skipped.any(path => path.trim_prefix("./").trim_suffix("/") == name)
}

fn is_virtual_environment(root: Path, folder: Str) -> Bool {
  root.inside("{folder}/pyvenv.cfg") is some(marker) and io.exists(marker)
}

fn may_be_folder(link: Path) -> Bool {
  // The program's limits keep it from looking at what's outside the project.
  target = io.stat(link) catch io.Error { reason: :denied, .. } { return true }
  target?.kind == :folder
}
