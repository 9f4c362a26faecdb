// Puts together where every requirement stands.
import graph
import ./codebase { Site }
import ./links { Problem }
import ./project { Project, is_copy_of }
import ./requirements { Requirement }
import ./results { Standing }
import ./reviews { Assessment, Review }
import ./roll_up
import ./runs { Runs }
import ./snapshots { Snapshot }
import ./test_ids

pub data Row {
  requirement: Requirement,
  now: Snapshot,
  last: Review?,
  assessment: Assessment,
  test_names: List<Text>,
  standings: Map<Text, Standing>,  // By those names. It's empty until a run is recorded.
}

// Whether the requirement itself needs no more work. Its children still may.
fn Row.is_settled(self) -> Bool {
  @assessment.is_settled() and @standings.all((_, line) => line.state == :passed)
}

pub type Report {
  pub readonly rows: Map<Text, Row>,
  pub readonly incomplete: Set<Text>,
  pub readonly problems: List<Problem>,
  pub readonly has_runs: Bool,
}

pub spec fn is_approved(project: Project, saved: Map<Text, Review>, id: Text) -> Bool {
  saved.get(id) is some(review)
    and project.snapshots.get(id) is some(now)
    and review.snapshot == now
    and reviews.has_evidence(now)
}

// Whether each of a requirement's tests has a pass that isn't outdated, if any run was recorded.
pub spec fn has_passed(project: Project, recorded: Runs?, id: Text) -> Bool {
  if recorded is some(runs) {
    every test in project.tests[id] {
      runs.result(id, test.key) is some(last)
        and last.outcome == :passed
        and last.fingerprint == results.fingerprint(project.snapshots[id])
    }
  }
}

pub spec fn is_done(project: Project, saved: Map<Text, Review>, recorded: Runs?, id: Text) -> Bool {
  is_approved(project, saved, id) and has_passed(project, recorded, id)
}

pub spec fn is_row_of(row: Row, id: Text, project: Project, saved: Map<Text, Review>) -> Bool {
  identical(row.now, project.snapshots[id])
    and identical(row.last, saved.get(id))
    and row.test_names == test_ids.by_name(project.tests[id]).keys()
    and every name: Text {
      row.test_names.has(name) == project.tests[id].any(test => test.name() == name)
    }
}

// Nothing that a requirement has now was left out of the review that approves it.
pub proof fn approval_has_everything(project: Project, saved: Map<Text, Review>, id: Text) {
  require project.catalog.has(id), is_approved(project, saved, id)
  claim is_copy_of(saved[id].snapshot, id, project.catalog[id], project.tags, project.finder)

  prove every site: Site {
    if project.snapshots[id].covers_with_helpers(site, project.finder) {
      saved[id].snapshot.covers_with_helpers(site, project.finder)
    }
  } by {
    snapshots.equal_snapshots_cover_alike(
      project.snapshots[id],
      saved[id].snapshot,
      site,
      project.finder,
    )
  }
}

pub fn Report.new(project: Project, saved: Map<Text, Review>, recorded: Runs?) -> Report {
  // It has a row for each requirement and no other, with all of its tagged code and tests.
  claim every id: Text { result.rows.has(id) == project.catalog.has(id) }
  claim every id, row in result.rows { is_row_of(row, id, project, saved) }

  // A complete requirement was approved with just the wording and the evidence that it has now.
  claim every id, requirement in project.catalog {
    if result.is_complete(id) {
      is_approved(project, saved, id) and saved.get(id)?.snapshot.wording == requirement.wording
    }
  }

  // A parent is complete only when all its children are.
  claim every id, child in project.catalog {
    every parent in child.parents {
      if result.is_complete(parent) { result.is_complete(id) }
    }
  }

  // It's complete exactly when it's approved, its children are complete and, once a run is
  // recorded, each of its tests has passed with the code that it has now.
  claim every id, requirement in project.catalog {
    result.is_complete(id)
      == (is_done(project, saved, recorded, id)
        and requirement.children.all(child => result.is_complete(child)))
  }

  // The queue has just the requirements that need a review, or lack evidence or a pass.
  claim if result.queue() returns queue {
    every id: Text {
      queue.has(id) == (project.catalog.has(id) and not is_done(project, saved, recorded, id))
    }
  }

  // The report passes just when everything is approved and has passed, every file was read and
  // every tag is a link.
  claim result.passes()
    == ((every id, _ in project.catalog { is_done(project, saved, recorded, id) })
      and project.unreadable.is_empty()
      and project.tags.all(tag => project.catalog.has(tag.id) and tag.owner is not none))

  // A tag that names an unknown requirement is always reported, and fails the report.
  claim every tag in project.tags {
    project.catalog.has(tag.id) or (result.problems.has(:unknown(tag)) and not result.passes())
  }

  var rows = Map<Text, Row>(), unsettled = List<Text>()
  for id, _ in project.catalog {
    invariant every done, _ in project.catalog {
      _rest.has(done) or unsettled.has(done) or is_done(project, saved, recorded, done)
    }

    invariant every done: Text {
      rows.has(done) == (project.catalog.has(done) and not _rest.has(done))
    }

    invariant every done, row in rows {
      row.is_settled() == is_done(project, saved, recorded, done)
    }

    invariant every done, row in rows { is_row_of(row, done, project, saved) }
    invariant every open in unsettled {
      project.catalog.has(open) and not is_done(project, saved, recorded, open)
    }

    row = row_of(project, saved, recorded, id)
    if not row.is_settled() { unsettled.push(id) }
    rows[id] = row
  }

  Report {
    rows,
    incomplete: roll_up.incomplete(project.catalog, unsettled),
    problems: project.unreadable + links.problems(project.catalog, project.tags),
    has_runs: recorded is not none,
  }
}

fn row_of(project: Project, saved: Map<Text, Review>, recorded: Runs?, id: Text) -> Row {
  require project.catalog.has(id)
  claim is_row_of(result, id, project, saved)
  claim result.is_settled() == is_done(project, saved, recorded, id)

  now = project.snapshots[id]
  lines = test_ids.by_name(project.tests[id])
  var standings = Map<Text, Standing>()
  if recorded is some(runs) {
    standings = runs.standings(id, lines, results.fingerprint(now))
  }

  assessment = reviews.assess(now, saved.get(id))

  prove assessment.is_settled() == is_approved(project, saved, id)
  prove standings.all((_, line) => line.state == :passed) == has_passed(project, recorded, id)

  Row {
    requirement: project.catalog[id],
    now,
    last: saved.get(id),
    assessment,
    test_names: lines.keys(),
    standings,
  }
}

pub fn Report.is_complete(self, id: Str) -> Bool { not @incomplete.has(id) }

pub fn Report.passes(self) -> Bool { @incomplete.is_empty() and @problems.is_empty() }

// Returns the ids of the requirements that need work themselves, with children before parents.
pub fn Report.queue(self) -> List<Text> {
  claim every id: Text {
    result.has(id) == (@rows.get(id) is some(row) and not row.is_settled())
  }

  // Sorting can't lose a requirement, whatever order the search finds.
  places = @places_in_queue()
  @rows.keys().filter(id => not @rows[id].is_settled()).sorted_by(id => places[id])
}

fn Report.places_in_queue(self) -> Map<Text, Int> {
  var edges = List<(Text, Text)>()
  for id, row in @rows {
    for child in row.requirement.children { edges.push((id, child)) }
  }

  :sorted(ids) = graph.dependency_order(@rows.keys(), edges) else panic("cycles were refused")
  var places = Map<Text, Int>()
  for place, id in ids { places[id] = place }
  places
}
