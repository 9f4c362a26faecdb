// A snapshot is a copy of all that a requirement's review covers.
import json { Json }
import ./codebase { Site }
import ./helpers { Finder }
import ./requirements { Requirement }
import ./testing

pub data Snapshot { wording: Text, children: List<Text>, code: Evidence, tests: Evidence }

// Each definition's logic, by its file and name.
pub data Evidence { tagged: Map<Text, Frozen<Text>>, helpers: Map<Text, Frozen<Text>> }

pub Snapshot is Json

pub fn Snapshot.of(requirement: Requirement, tagged: [Site], finder: Finder) -> Snapshot {
  claim result.wording == requirement.wording

  var code = List<Site>(), tests = List<Site>(), test_support = List<Site>()
  for site in tagged {
    if not finder.test_files.has(site.file) {
      code.push(site)
    } else if testing.is_test(finder.code.at(site), finder.code.files[site.file]) {
      tests.push(site)
    } else {
      test_support.push(site)
    }
  }

  Snapshot {
    wording: requirement.wording,
    children: requirement.children.sorted(),
    code: Evidence.of(code, [], finder),
    tests: Evidence.of(tests, test_support, finder),
  }
}

// What's in `support`, such as a tagged fixture, is reviewed, but isn't evidence by itself.
fn Evidence.of(tagged: [Site], support: [Site], finder: Finder) -> Evidence {
  var covered = Set<Site>()
  for site in tagged + support { covered.add_all(finder.helpers_of(site)) }

  // The copy of a class already has its members.
  helpers = covered.difference(Set.of(tagged))
    .keys()
    .filter(site => { not (site.owner() is some(class) and covered.has(class)) })

  Evidence { tagged: copies(tagged, finder), helpers: copies(helpers, finder) }
}

fn copies(sites: [Site], finder: Finder) -> Map<Text, Frozen<Text>> {
  Map.of(sites.sorted_by(site => "{site}"), site => ("{site}", finder.code.logic(site)))
}

// Returns each part's text, by a label for the reader.
pub fn Snapshot.parts(self) -> Map<Text, Text> {
  var parts = Map<Text, Text>()
  parts["wording"] = @wording
  if not @children.is_empty() { parts["children"] = @children.join("\n") }
  for name, logic in @code.tagged { parts["code {name}"] = logic.value }
  for name, logic in @code.helpers { parts["code helper {name}"] = logic.value }
  for name, logic in @tests.tagged { parts["test {name}"] = logic.value }
  for name, logic in @tests.helpers { parts["test helper {name}"] = logic.value }
  parts
}

pub type ChangeKind = added | changed | removed
pub data Change { kind: ChangeKind, label: Text, before: Text = "", after: Text = "" }

pub fn changes(saved: Snapshot, now: Snapshot) -> List<Change> {
  old_parts = saved.parts()
  new_parts = now.parts()
  var found = List<Change>()
  for label, after in new_parts {
    match old_parts.get(label) {
      none => found.push(Change { kind: :added, label, after })
      some(before) => if before != after {
        found.push(Change { kind: :changed, label, before, after })
      }
    }
  }

  for label, before in old_parts {
    if not new_parts.has(label) { found.push(Change { kind: :removed, label, before }) }
  }

  found
}
