// Finds the fenced code blocks of requirements.md. Where a block isn't properly closed, it ends
// early enough to hide no requirement, or else the document is refused.
import ./requirements { Mistake }

// A line is code by its indentation alone, if that's this far beyond the margin.
const code_indent = 4

pub type Reader {
  margins: List<Int> = [],  // The column of the text of each list item that's open.
  html_end: Text? = none,   // What ends the comment or the <pre> that's open.
  block_end: Int = 0,       // The line after the last block.
}

pub fn Reader.new() -> Reader { Reader {} }

// It has to be asked about each line in turn.
pub fn Reader.is_code(edit self, lines: [Str], index: Size) -> Bool {
  if index < @block_end { return true }
  if @opening(lines[index]) is some(fence) {
    @block_end = fence.end(lines, index) else fail Mistake.unclosed_fence(index + 1)
    return true
  }

  text = lines[index].trim_start()
  if text.starts_with("<!--") { @html_end = "-->" }
  if text.starts_with("<pre") { @html_end = "</pre>" }
  if @html_end is some(end) and text.contains(end) { @html_end = none }
  false
}

fn Reader.margin(self) -> Int { @margins.last() else 0 }

// Also keeps track of the list items, which may begin on the same line.
fn Reader.opening(edit self, line: Str) -> Fence? {
  if line.is_empty() { return none }
  text = without_tabs(line)
  indent = text.skip(0, " ")
  @margins.retain(margin => margin <= indent)
  var at = indent
  while at - @margin() < code_indent and list_mark_end(text, at) is some(end) {
    at = text.skip(end, " ")
    @margins.push(if end < at <= end + code_indent { at } else { end + 1 })
  }

  marker = marks_at_start(text[at..])
  is_inline_code = marker.starts_with("`") and text[at + marker.size..].has('`')
  if marker.size < 3 or is_inline_code or at - @margin() >= code_indent { return none }
  Fence { marker, margin: @margin(), is_indented: indent >= code_indent, html_end: @html_end }
}

// The first line of a block. One that's indented is in a list item.
data Fence { marker: Text, margin: Int, is_indented: Bool, html_end: Text? }

// Returns the line after the block, or none if it's never closed.
fn Fence.end(self, lines: [Str], start: Size) -> Int? {
  var outside: Int? = none   // The first line that's past the block's list item or HTML.
  var fallback: Int? = none  // The line after marks that would close it, but for their indentation.
  for index in start + 1..lines.size {
    text = without_tabs(lines[index])
    indent = text.skip(0, " ")
    if text[indent..].starts_with(@marker) and not (@is_indented and indent < @margin) {
      is_bare = marks_at_start(text[indent..]) == text[indent..]
      if indent - @margin >= code_indent {
        if is_bare and fallback is none { fallback = index + 1 }
      } else if is_bare {
        return index + 1
      } else if fallback is not none {
        return fallback  // This opens the next block.
      }
    }

    if outside is none and @is_left_by(text) { outside = index }
    if outside is not none and (@is_indented or requirements.looks_like_requirement(lines, index)) {
      return outside
    }
  }

  if @is_indented { lines.size } else { fallback }
}

fn Fence.is_left_by(self, line: Str) -> Bool {
  least_indent = if @is_indented { max(@margin, code_indent) } else { @margin }
  (not line.is_empty() and line.skip(0, " ") < least_indent)
    or (@html_end is some(end) and line.contains(end))
}

fn marks_at_start(text: Str) -> Str { text[..max(text.skip(0, "`"), text.skip(0, "~"))] }

const digits = ascii_set("0123456789")

// Reads a mark such as "-" or "1.", which has to have a space after it.
fn list_mark_end(text: Str, at: Int) -> Int? {
  after_digits = text.skip(at, digits)
  mark = try text.get(after_digits)
  is_mark = if after_digits > at { mark is '.' | ')' } else { mark is '-' | '+' | '*' }
  if is_mark and (text.get(after_digits + 1) else ' ') == ' ' { after_digits + 1 } else { none }
}

fn without_tabs(line: Str) -> Text {
  var text = ""
  for char in line.chars {
    if char == '\t' {
      text += " ".repeat(code_indent - text.size % code_indent)
    } else {
      text.push_char(char)
    }
  }

  text
}
