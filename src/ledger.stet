// Keeps each requirement's last review, in the project's reviews.json.
import io
import json { Json }
import ./project { Project }
import ./report
import ./reviews { Review }
import ./saved_files

pub type Ledger { pub readonly reviews: Map<Text, Review> }

Ledger is Json { is_saved = true }

pub fn load(root: Path) -> Ledger {
  saved_files.load<Ledger>("{root}/reviews.json", "reviews.json") else Ledger { reviews: Map() }
}

// Approves all of these requirements, or none if it fails. Other runs wait for their turn.
pub fn save_approvals(root: Path, project: Project, ids: [Text], reviewer: Str, time: Moment) {
  claim never uses files except [io.update]
  claim if succeeds { io.update returned _ }
  claim before with_approvals(_, found, saved_ids, name, at) {
    identical(found, project) and saved_ids == ids and name == reviewer and at == time
  }

  io.update("{root}/reviews.json", saved => with_approvals(saved, project, ids, reviewer, time))
}

// Returns the file's next contents.
fn with_approvals(
  saved: [u8]?,
  project: Project,
  ids: [Text],
  reviewer: Str,
  time: Moment,
) -> List<u8> {
  // They can always be read back.
  claim if succeeds {
    any ledger: Ledger { saved_files.is_saved_in(ledger, result) }
  }

  // Each approval then closes its review, unless evidence is missing.
  claim if succeeds and ledger_in(result) returns after {
    every id in ids {
      report.is_approved(project, after.reviews, id) == reviews.has_evidence(project.snapshots[id])
    }
  }

  // It's in the name and at the time that were given.
  claim if succeeds and ledger_in(result) returns after {
    every id in ids {
      after.reviews.get(id) is some(review) and review.reviewer == reviewer and review.time == time
    }
  }

  // Every other review reads back as it did before.
  claim if succeeds and ledger_in(saved) returns before and ledger_in(result) returns after {
    every other: Text {
      ids.has(other) or after.reviews.get(other) == before.reviews.get(other)
    }
  }

  var ledger = ledger_in(saved)
  ledger.approve(project, ids, reviewer, time)
  saved_files.encode(ledger)
}

fn ledger_in(saved: [u8]?) -> Ledger {
  contents = saved else return Ledger { reviews: Map() }
  saved_files.decode<Ledger>(contents, "reviews.json")
}

fn Ledger.approve(edit self, project: Project, ids: [Text], reviewer: Str, time: Moment) {
  require ids.all(id => project.snapshots.has(id))

  // An approval records who gave it and when, with a copy of the requirement as it is now.
  claim every id in ids {
    identical(@reviews.get(id), some(Review { reviewer, time, snapshot: project.snapshots[id] }))
  }

  // It neither closes nor loses any other review.
  claim every other: Text {
    ids.has(other) or identical(@reviews.get(other), (old @reviews).get(other))
  }

  for id in ids {
    @reviews[id] = Review { reviewer, time, snapshot: project.snapshots[id] }
  }
}
