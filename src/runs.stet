// Keeps each requirement's results, in the project's runs.json.
import error
import io
import json { Json }
import ./junit { Outcome }
import ./project { Project }
import ./results { Result, Standing }

// The results are by their requirements' ids, and then by their tests' names.
pub type Runs { pub readonly results: Map<Text, Map<Text, Result>> }

Runs is Json { is_saved = true }

pub fn Runs.result(self, id: Str, test: Str) -> read Result? { @results.get(id)?.get(test) }

// Returns how each of a requirement's tests stands, in order.
pub fn Runs.standings(self, project: Project, id: Str) -> Map<Text, Standing> {
  fingerprint = results.fingerprint(project.snapshots[id])
  Map.of(project.tests[id], test => (test, results.standing(@result(id, test), fingerprint)))
}

// Returns none if no run was ever recorded.
pub fn load(root: Path) -> Runs? {
  saved = io.read("{root}/runs.json") catch io.Error { reason: :missing, .. } { return none }
  decode(saved)
}

// Saves all of the project's outcomes, or none if it fails. Other commands wait for their turn.
pub fn save_run(root: Path, project: Project, files: [Text], time: Moment) {
  io.update("{root}/runs.json", saved => with_run(saved, project, files, time))
}

// Returns the file's next contents.
fn with_run(saved: [u8]?, project: Project, files: [Text], time: Moment) -> List<u8> {
  var runs = decode(saved)
  runs.record(project, files, time)
  runs.encode()
}

fn Runs.encode(self) -> List<u8> { concat([json.pretty(json.encode(self)), "\n"]) }

fn decode(saved: [u8]?) -> Runs {
  contents = saved else return Runs { results: Map() }
  json.decode_saved<Runs>(contents) catch e { fail error.other("runs.json is damaged: {e}") }
}

fn Runs.record(edit self, project: Project, files: [Text], time: Moment) {
  for id, tests in project.tests {
    fingerprint = results.fingerprint(project.snapshots[id])
    for test in tests {
      outcome = project.outcomes.get(test) else continue
      new = Result { outcome, time, files, fingerprint }
      if results.replaces(new, @result(id, test)) { @results.get_or_insert(id, Map())[test] = new }
    }
  }
}
