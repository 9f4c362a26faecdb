// Reads tags such as "# @req SW-1, SW-2 -- a remark" from a comment.
import unicode

const marker = "req"

// Returns every name that the comment's tags give, whether or not it looks like an id, so that a
// mistyped one gets reported. Where a name was left out, as after a last comma, it returns "".
pub fn names_in(comment: Str) -> List<Text> {
  (_, some(annotations)) = comment.cut('@') else return []
  var names = List<Text>()
  for annotation in annotations.split('@') {
    list = after_marker(annotation) else continue
    for item in list.cut('#').0.cut_text(" -- ").0.split(',') {
      words = unicode.words(item)
      if words.is_empty() { names.push("") }
      for word in words { names.push(word) }
    }
  }

  names
}

// Returns none for another word, such as the "requires_login" of a decorator in a comment.
fn after_marker(annotation: Str) -> Str? {
  (word, rest) =
    unicode.split_prefix_where(annotation, char => unicode.is_letter(char) or char == '_')
  if word.equals_no_case_ascii(marker) { rest.trim_prefix(":") } else { none }
}

expect names_in("# @req SW-1") == ["SW-1"]
expect names_in("#@REQ: SW-1,SW-2\u{a0}SW-3") == ["SW-1", "SW-2", "SW-3"]
expect names_in("# noqa  # @req SW-1 @req SW-2  # type: ignore") == ["SW-1", "SW-2"]
expect names_in("# @req SW-1 -- the upper limit") == ["SW-1"]
expect names_in("# @req SW 1") == ["SW", "1"]
expect names_in("# @req(SW-1)") == ["(SW-1)"]
expect names_in("# @req") == [""]
expect names_in("# @req SW-1,") == ["SW-1", ""]
expect names_in("# req SW-1, @requires_login, ann@example.com") == []
