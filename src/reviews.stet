// Compares a requirement with its last review.
import json { Json }
import ./snapshots { Evidence, Snapshot }

pub data Review { reviewer: Text, time: Moment, snapshot: Snapshot }

pub Review is Json

pub table State | label: Str {
  current       | "current"
  outdated      | "outdated"
  unreviewed    | "unreviewed"
  missing       | "missing"
  not_needed    | "-"
}

pub data Assessment { wording: State, children: State, code: State, tests: State }

// Whether the requirement itself needs no more work. Its children still may.
pub fn Assessment.is_settled(self) -> Bool {
  [@wording, @children, @code, @tests].all(state => state is :current | :not_needed)
}

// A parent's evidence is its children. Any other requirement needs both code and a test.
pub spec fn has_evidence(now: Snapshot) -> Bool {
  now.children.size > 0 or (now.code.tagged.size > 0 and now.tests.tagged.size > 0)
}

pub fn assess(now: Snapshot, last: read Review?) -> Assessment {
  // A review stays closed for just as long as nothing that it covers has changed.
  claim result.is_settled()
    == (last is some(review) and review.snapshot == now and has_evidence(now))

  // No column says "current" of something that wasn't reviewed as it is now.
  claim if result.wording == :current { last?.snapshot.wording == now.wording }
  claim if result.code == :current { last?.snapshot.code == now.code }
  claim if result.tests == :current { last?.snapshot.tests == now.tests }

  is_parent = not now.children.is_empty()
  Assessment {
    wording: compare(now.wording, last?.snapshot.wording),
    children: compare(now.children, last?.snapshot.children),
    code: evidence_state(now.code, last?.snapshot.code, is_parent),
    tests: evidence_state(now.tests, last?.snapshot.tests, is_parent),
  }
}

// How the review stands as a whole, whether or not evidence is missing.
pub fn overall_state(now: Snapshot, last: read Review?) -> State { compare(now, last?.snapshot) }

fn compare<T: Equal>(now: T, saved: T?) -> State {
  copied = saved else return :unreviewed
  if copied == now { :current } else { :outdated }
}

fn evidence_state(now: Evidence, saved: Evidence?, is_parent: Bool) -> State {
  state = compare(now, saved)
  if not now.tagged.is_empty() { return state }
  if not is_parent { return :missing }
  if state == :outdated { :outdated } else { :not_needed }
}
