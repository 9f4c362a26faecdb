// Reads and writes the JSON in reviews.json and runs.json.
import error
import io
import json { Json }

// Returns none if the file was never saved. `name` is what a message calls it.
pub fn load<T: Json + Owned>(path: Path, name: LogLine) -> T? {
  contents = io.read(path) catch io.Error { reason: :missing, .. } { return none }
  decode<T>(contents, name)
}

pub fn decode<T: Json + Owned>(contents: [u8], name: LogLine) -> T {
  json.decode_saved<T>(contents) catch e { fail error.other("{name} is damaged: {e}") }
}

pub fn encode<T: Json + Owned + Equal>(value: T) -> List<u8> {
  claim is_saved_in(value, result)
  claim if json.decode_saved<T>(result) returns read_back { read_back == value }

  concat([json.pretty(json.encode(value)), "\n"])
}

// Whether `decode` accepts these contents, and finds this value in them.
pub spec fn is_saved_in<T: Json>(value: T, contents: [u8]) -> Bool {
  is_utf8(json.unmarked(contents)) and json.means_as_saved(json.unmarked(contents), value)
}
