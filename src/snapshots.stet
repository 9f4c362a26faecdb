// A snapshot is a copy of all that a requirement's review covers.
import json { Json }
import ./codebase { Files, Site, Version }
import ./helpers { Finder }
import ./requirements { Requirement }
import ./suite { Suite }

pub data Snapshot { wording: Text, children: List<Text>, code: Evidence, tests: Evidence }

// Each definition's logic, by its file and name.
pub data Evidence { tagged: Map<Text, Frozen<Text>>, helpers: Map<Text, Frozen<Text>> }

pub Snapshot is Json

spec fn has_copy(saved: Map<Text, Frozen<Text>>, site: Site, files: Files) -> Bool {
  opaque
  saved.get("{site}") is some(logic) and codebase.logic_at(files, site) == logic.value
}

// Whether this has a copy of the definition as it is in `files`, or of a class that it's in.
spec fn Evidence.covers(self, site: Site, files: Files) -> Bool {
  decreases site.name.size

  has_copy(@tagged, site, files)
    or has_copy(@helpers, site, files)
    or (site.owner() is some(class) and @covers(class, files))
}

// Whether this covers a tagged definition, and all the helpers that are found for it.
spec fn Evidence.covers_with_helpers(self, site: Site, finder: Finder) -> Bool {
  opaque
  @covers(site, finder.code().files) and every helper: Site {
    if finder.finds(site, helper) { @covers(helper, finder.code().files) }
  }
}

pub spec fn Snapshot.covers_with_helpers(self, site: Site, finder: Finder) -> Bool {
  if finder.suite().files.has(site.file) {
    @tests.covers_with_helpers(site, finder)
  } else {
    @code.covers_with_helpers(site, finder)
  }
}

// A saved snapshot may have its entries in another order, so a proof has to be told this.
pub proof fn equal_snapshots_cover_alike(
  now: Snapshot,
  saved: Snapshot,
  site: Site,
  finder: Finder,
) {
  require saved == now, now.covers_with_helpers(site, finder)
  claim saved.covers_with_helpers(site, finder)

  prove every each: Site {
    saved.code.covers(each, finder.code().files) == now.code.covers(each, finder.code().files)
  } by {
    equal_evidence_covers_alike(now.code, saved.code, each, finder.code().files)
  }

  // The same goes for the tests.
  prove every each: Site {
    saved.tests.covers(each, finder.code().files) == now.tests.covers(each, finder.code().files)
  } by {
    // The lemma goes up through the classes around each definition.
    equal_evidence_covers_alike(now.tests, saved.tests, each, finder.code().files)
  }
}

proof fn equal_evidence_covers_alike(now: Evidence, saved: Evidence, site: Site, files: Files) {
  require saved == now
  claim saved.covers(site, files) == now.covers(site, files)
  decreases site.name.size

  if site.owner() is some(class) { equal_evidence_covers_alike(now, saved, class, files) }
}

pub fn Snapshot.of(requirement: Requirement, tagged: [Version], finder: Finder) -> Snapshot {
  claim result.wording == requirement.wording
  claim is_permutation(result.children, requirement.children)
  claim every each in tagged { result.covers_with_helpers(each.site, finder) }

  // Only tagged product code is evidence of code, and only a tagged test is evidence of a test.
  claim result.code.tagged.is_empty()
    == tagged.all(each => finder.suite().files.has(each.site.file))
  claim result.tests.tagged.is_empty()
    == tagged.all(each => not finder.suite().is_test(finder.code(), each))

  // Each piece of tagged code is there under its own name, even inside a tagged class.
  claim every name: Text {
    result.code.tagged.has(name)
      == tagged.any(each => is_code_named(each.site, name, finder.suite()))
  }

  var code = List<Site>(), tests = List<Site>(), test_support = List<Site>()
  for at, version in tagged {
    invariant every done in tagged[..at] {
      if finder.suite().files.has(done.site.file) {
        tests.has(done.site) or test_support.has(done.site)
      } else {
        code.has(done.site)
      }
    }

    invariant every kept in code {
      tagged.any(each => each.site == kept) and not finder.suite().files.has(kept.file)
    }

    invariant tests.is_empty()
      == tagged[..at].all(done => not finder.suite().is_test(finder.code(), done))

    site = version.site
    if not finder.suite().files.has(site.file) {
      code.push(site)
    } else if finder.suite().is_test(finder.code(), version) {
      tests.push(site)
    } else {
      test_support.push(site)
    }
  }

  Snapshot {
    wording: requirement.wording,
    children: requirement.children.sorted(),
    code: Evidence.of(code, [], finder),
    tests: Evidence.of(tests, test_support, finder),
  }
}

pub spec fn is_code_named(site: Site, name: Text, suite: Suite) -> Bool {
  not suite.files.has(site.file) and "{site}" == name
}

// What's in `support`, such as a tagged fixture, is reviewed, but isn't evidence by itself.
fn Evidence.of(tagged: [Site], support: [Site], finder: Finder) -> Evidence {
  claim result.tagged.is_empty() == tagged.is_empty()
  claim every name: Text {
    result.tagged.has(name) == tagged.any(site => "{site}" == name)
  }

  claim every site in tagged + support { result.covers_with_helpers(site, finder) }

  covered = finder.helpers_of_all(tagged + support)

  // The copy of a class already has its members.
  helpers = covered.difference(Set.of(tagged)).keys().filter(site => not has_owner(covered, site))

  evidence = Evidence { tagged: copies(tagged, finder), helpers: copies(helpers, finder) }

  prove every site in covered { evidence.covers(site, finder.code().files) } by {
    outermost_class_is_copied(evidence, covered, site, finder.code().files)
  }

  evidence
}

fn has_owner(sites: Set<Site>, member: Site) -> Bool {
  member.owner() is some(class) and sites.has(class)
}

proof fn outermost_class_is_copied(
  evidence: Evidence,
  covered: Set<Site>,
  site: Site,
  files: Files,
) {
  require covered.has(site)
  require every each in covered {
    has_copy(evidence.tagged, each, files)
      or has_copy(evidence.helpers, each, files)
      or has_owner(covered, each)
  }

  claim evidence.covers(site, files)
  decreases site.name.size

  if site.owner() is some(class) and covered.has(class) {
    outermost_class_is_copied(evidence, covered, class, files)
  }
}

fn copies(sites: [Site], finder: Finder) -> Map<Text, Frozen<Text>> {
  claim every site in sites { has_copy(result, site, finder.code().files) }
  claim result.is_empty() == sites.is_empty()
  claim every name: Text { result.has(name) == sites.any(site => "{site}" == name) }

  sorted = sites.sorted_by(site => "{site}")
  var found = Map<Text, Frozen<Text>>()
  for at, site in sorted {
    invariant every done in sorted[..at] {
      has_copy(found, done, finder.code().files) and not done.name.has(':')
    }

    invariant found.is_empty() == (at == 0)
    invariant every name: Text {
      found.has(name) == sorted[..at].any(done => "{done}" == name)
    }

    found["{site}"] = finder.code().logic(site)
    prove every done in sorted[..at] { done == site or "{done}" != "{site}" } by {
      codebase.sites_are_shown_apart(done, site)
    }
  }

  found
}

// Returns each part's text, by a label for the reader.
pub fn Snapshot.parts(self) -> Map<Text, Text> {
  var parts = Map<Text, Text>()
  parts["wording"] = @wording
  if not @children.is_empty() { parts["children"] = @children.join("\n") }
  for name, logic in @code.tagged { parts["code {name}"] = logic.value }
  for name, logic in @code.helpers { parts["code helper {name}"] = logic.value }
  for name, logic in @tests.tagged { parts["test {name}"] = logic.value }
  for name, logic in @tests.helpers { parts["test helper {name}"] = logic.value }
  parts
}

pub type ChangeKind = added | changed | removed
pub data Change { kind: ChangeKind, label: Text, before: Text = "", after: Text = "" }

pub fn changes(saved: Snapshot, now: Snapshot) -> List<Change> {
  old_parts = saved.parts()
  new_parts = now.parts()
  var found = List<Change>()
  for label, after in new_parts {
    match old_parts.get(label) {
      none => found.push(Change { kind: :added, label, after })
      some(before) => if before != after {
        found.push(Change { kind: :changed, label, before, after })
      }
    }
  }

  for label, before in old_parts {
    if not new_parts.has(label) { found.push(Change { kind: :removed, label, before }) }
  }

  found
}
