// Keeps each requirement's results, in the project's runs.json.
import io
import json { Json }
import ./outcomes { Outcome }
import ./project { Project }
import ./results { Result, Standing }
import ./saved_files
import ./test_ids { TestId }

// The results are by their requirements' ids, and then by their tests' keys.
pub type Runs { pub readonly results: Map<Text, Map<Text, Result>> }

Runs is Json { is_saved = true }

pub fn Runs.result(self, id: Str, key: Str) -> read Result? { @results.get(id)?.get(key) }

// Returns how each line of a requirement's tests stands, which is as the worst test on it does.
pub fn Runs.standings(
  self,
  id: Str,
  lines: Map<Text, List<TestId>>,
  fingerprint: Str,
) -> Map<Text, Standing> {
  claim every name: Text { result.has(name) == lines.has(name) }
  claim every name, tests in lines {
    (result[name].state == :passed)
      == tests.all(test => results.is_pass(@result(id, test.key), fingerprint))
  }

  var standings = Map<Text, Standing>()
  for name, tests in lines {
    own = tests.map(test => results.standing(@result(id, test.key), fingerprint))
    standings[name] = outcomes.worst(own, standing => standing.state)
  }

  standings
}

// Returns none if no run was ever recorded.
pub fn load(root: Path) -> Runs? { saved_files.load<Runs>("{root}/runs.json", "runs.json") }

// Saves all of the project's outcomes, or none if it fails. Other commands wait for their turn.
pub fn save_run(root: Path, project: Project, files: [Text], time: Moment) {
  claim never uses files except [io.update]
  claim if succeeds { io.update returned _ }
  claim before with_run(_, found, names, at) {
    identical(found, project) and names == files and at == time
  }

  io.update("{root}/runs.json", saved => with_run(saved, project, files, time))
}

// Returns the file's next contents.
fn with_run(saved: [u8]?, project: Project, files: [Text], time: Moment) -> List<u8> {
  // They can always be read back.
  claim if succeeds {
    any runs: Runs { saved_files.is_saved_in(runs, result) }
  }

  claim if succeeds and runs_in(saved) returns before and runs_in(result) returns after {
    every id: Text, key: Text {
      after.result(id, key) == next_result(before.result(id, key), project, id, key, files, time)
    }
  }

  var runs = runs_in(saved)
  runs.record(project, files, time)
  saved_files.encode(runs)
}

// What a requirement's result under a key has to be, once the project's outcomes are recorded.
spec fn next_result(
  last: Result?,
  project: Project,
  id: Text,
  key: Text,
  files: List<Text>,
  time: Moment,
) -> Result? {
  tests = project.tests.get(id) else return last
  now = project.snapshots.get(id) else return last
  outcome = project.outcomes.get(key) else return last
  fingerprint = results.fingerprint(now)
  is_decided = last is some(kept) and kept.outcome != :skipped and kept.fingerprint == fingerprint
  if not tests.any(test => test.key == key) or (outcome == :skipped and is_decided) { return last }
  Result { outcome, time, files, fingerprint }
}

fn runs_in(saved: [u8]?) -> Runs {
  contents = saved else return Runs { results: Map() }
  saved_files.decode<Runs>(contents, "runs.json")
}

fn Runs.record(edit self, project: Project, files: [Text], time: Moment) {
  claim every id: Text, key: Text {
    @result(id, key) == next_result((old self).result(id, key), project, id, key, files, time)
  }

  for id, tests in project.tests {
    invariant every other: Text, key: Text {
      last = (old self).result(other, key)
      @result(other, key)
        == if _rest.has(other) { last } else { next_result(last, project, other, key, files, time) }
    }

    fingerprint = results.fingerprint(project.snapshots[id])
    spec before = self
    for at, test in tests {
      invariant every other: Text, key: Text {
        last = before.result(other, key)
        @result(other, key)
          == if other == id and tests[..at].any(done => done.key == key) {
            next_result(last, project, id, key, files, time)
          } else {
            last
          }
      }

      outcome = project.outcomes.get(test.key) else continue
      new = Result { outcome, time, files, fingerprint }
      if results.replaces(new, @result(id, test.key)) {
        @results.get_or_insert(id, Map())[test.key] = new
      }
    }
  }
}
