// Keeps each requirement's last review, in the project's reviews.json.
import error
import io
import json { Json }
import ./project { Project }
import ./reviews { Review }

pub type Ledger { pub readonly reviews: Map<Text, Review> }

Ledger is Json { is_saved = true }

pub fn load(root: Path) -> Ledger {
  saved = io.read("{root}/reviews.json") catch io.Error { reason: :missing, .. } {
    return decode(none)
  }

  decode(saved)
}

// Approves all of these requirements, or none if it fails. Other runs wait for their turn.
pub fn save_approvals(root: Path, project: Project, ids: [Text], reviewer: Str, time: Moment) {
  io.update("{root}/reviews.json", saved => {
    var ledger = decode(saved)
    ledger.approve(project, ids, reviewer, time)
    concat([json.pretty(json.encode(ledger)), "\n"])
  })
}

fn decode(saved: [u8]?) -> Ledger {
  contents = saved else return Ledger { reviews: Map() }
  json.decode_saved<Ledger>(contents) catch e { fail error.other("reviews.json is damaged: {e}") }
}

fn Ledger.approve(edit self, project: Project, ids: [Text], reviewer: Str, time: Moment) {
  require ids.all(id => project.snapshots.has(id))

  // An approval records who gave it and when, with a copy of the requirement as it is now.
  claim every id in ids {
    identical(@reviews.get(id), some(Review { reviewer, time, snapshot: project.snapshots[id] }))
  }

  // It neither closes nor loses any other review.
  claim every other: Text {
    ids.has(other) or identical(@reviews.get(other), (old @reviews).get(other))
  }

  for id in ids {
    @reviews[id] = Review { reviewer, time, snapshot: project.snapshots[id] }
  }
}
