// A result says how a test last did, and what its requirement's code and tests were then.
import codec
import json { Json }
import sha256
import ./outcomes { Outcome, State }
import ./snapshots { Snapshot }

pub data Result { outcome: Outcome, time: Moment, files: List<Text>, fingerprint: Text }

pub Result is Json

// Stands for a requirement's tagged code, tagged tests and helpers. Copies of them, as a review
// has, would be saved again with every run.
pub fn fingerprint(now: Snapshot) -> Text {
  codec.hex(sha256.sha256(json.encode(Snapshot { ..now, wording: "", children: [] })))
}

// A nightly run that skips a test keeps the result from the bench.
pub fn replaces(new: Result, last: read Result?) -> Bool {
  kept = last else return true
  new.outcome != :skipped or kept.outcome == :skipped or kept.fingerprint != new.fingerprint
}

// How a test stands for one requirement.
pub data Standing { state: State, last: Result? }

// Whether a result is a pass that isn't outdated.
pub spec fn is_pass(last: read Result?, fingerprint_now: Str) -> Bool {
  last is some(saved) and saved.outcome == :passed and saved.fingerprint == fingerprint_now
}

pub fn standing(last: read Result?, fingerprint_now: Str) -> Standing {
  claim (result.state == :passed) == is_pass(last, fingerprint_now)

  recorded = last else return Standing { state: :missing, last: none }
  state: State = if recorded.fingerprint == fingerprint_now {
    recorded.outcome.state()
  } else {
    :outdated
  }

  Standing { state, last }
}
