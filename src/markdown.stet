// Says which lines of requirements.md are headings and which are code. Where Markdown leaves room
// for doubt, it chooses what hides nothing from a review.
import unicode

pub data Line { text: Str, kind: Kind }

pub type Kind =
  | heading(Str)    // A `##` heading, with its text.
  | stray_heading   // It has a title, but isn't written as a `##` heading.
  | chapter         // A `#` heading that stands alone.
  | code            // It's in a fenced block.
  | unclosed_fence  // Nothing below it is read.
  | prose

// `is_title` says whether a heading's text is one that mustn't be missed. A code block that isn't
// properly closed ends early enough to hide none of those, or else is an unclosed fence.
pub fn read_lines(document: Str, is_title: fn(Str) -> Bool) -> List<Line> {
  lines = document.lines().map(line => line.trim_end())
  var found = List<Line>(), reader = Reader {}
  while lines.get(found.size) is some(text) {
    index = found.size
    if reader.opening(text) is some(fence) {
      end = fence.end(lines, index, is_title)
        else return found + [Line { text, kind: :unclosed_fence }]
      for code in lines[index..end] { found.push(Line { text: code, kind: :code }) }
    } else {
      found.push(Line { text, kind: reader.kind_outside_code(lines, index, is_title) })
      reader.follow_html(text)
    }
  }

  found
}

// What's open at the start of a line.
type Reader {
  margins: List<Int> = [],  // The column of the text of each list item.
  // A comment that began anywhere in a line. A `#` line there mustn't end a requirement's wording.
  is_in_comment: Bool = false,
  // What ends a comment or a <pre> that began a line. Only there does Markdown open no code block,
  // so only there may one that's left open be cut short. That's why it isn't `is_in_comment`.
  html_block_end: Text? = none,
}

fn Reader.follow_html(edit self, line: Str) {
  last = line.split_text("<!--").last() else line
  @is_in_comment = (@is_in_comment or line.contains("<!--")) and not last.contains("-->")

  text = line.trim_start()
  if text.starts_with("<!--") { @html_block_end = "-->" }
  if text.starts_with("<pre") { @html_block_end = "</pre>" }
  if @html_block_end is some(end) and text.contains(end) { @html_block_end = none }
}

fn Reader.kind_outside_code(self, lines: [Str], index: Size, is_title: fn(Str) -> Bool) -> Kind {
  from lines

  line = lines[index]
  if heading_text(line) is some(text) { return :heading(text) }
  if has_title(lines, index, is_title) { return :stray_heading }

  // In a comment, a list item or a paragraph, a line that begins with # is just prose.
  is_chapter = line.starts_with("# ") and not @is_in_comment and stands_alone(lines, index)
  if is_chapter { :chapter } else { :prose }
}

// Whether a line has no text just above it, and none just below it but a `##` heading.
fn stands_alone(lines: [Str], index: Size) -> Bool {
  above = lines.get(index - 1) else ""
  below = lines.get(index + 1) else ""
  above.is_empty() and (below.is_empty() or heading_text(below) is not none)
}

// Returns none for any line but a `##` heading.
fn heading_text(line: Str) -> Str? {
  text = line.trim_start()
  if is_plainly_indented(line) or text.skip(0, "#") != 2 { none } else { text[2..].trim() }
}

const underline = ascii_set("-=")

// Whether a line has a title in anything that looks like a heading, of any level or underlined.
fn has_title(lines: [Str], index: Size, is_title: fn(Str) -> Bool) -> Bool {
  line = lines[index]
  next = lines.get(index + 1) else ""
  if is_plainly_indented(line) { return false }
  text = unicode.trim(line.trim_prefix("\u{feff}"))
  level = text.skip(0, "#")
  is_underlined = not next.is_empty() and next.trim_chars(underline).is_empty()
  (level > 0 or is_underlined) and is_title(text[level..].trim())
}

// A line is code by its indentation alone, if that's this many columns beyond the margin. A fence
// goes by that exactly, from its list item's margin, since one that's misread hides what follows.
const code_indent = 4

// A heading is passed over only if it's this far from the document's own margin, by spaces alone or
// by a tab. With a tab after a space or two, it's safer to read it or refuse it.
fn is_plainly_indented(line: Str) -> Bool {
  line.skip(0, " ") >= code_indent or line.starts_with("\t")
}

fn Reader.margin(self) -> Int { @margins.last() else 0 }

// Also keeps track of the list items, which may begin on the same line.
fn Reader.opening(edit self, line: Str) -> Fence? {
  if line.is_empty() { return none }
  text = without_tabs(line)
  indent = text.skip(0, " ")
  @margins.retain(margin => margin <= indent)
  var at = indent
  while at - @margin() < code_indent and list_mark_end(text, at) is some(end) {
    at = text.skip(end, " ")
    @margins.push(if end < at <= end + code_indent { at } else { end + 1 })
  }

  marker = marks_at_start(text[at..])
  is_inline_code = marker.starts_with("`") and text[at + marker.size..].has('`')
  if marker.size < 3 or is_inline_code or at - @margin() >= code_indent { return none }
  Fence {
    marker,
    margin: @margin(),
    is_indented: indent >= code_indent,
    html_block_end: @html_block_end,
  }
}

// The first line of a block. One that's indented is in a list item.
data Fence { marker: Text, margin: Int, is_indented: Bool, html_block_end: Text? }

// Returns the line after the block, or none if it's never closed.
fn Fence.end(self, lines: [Str], start: Size, is_title: fn(Str) -> Bool) -> Int? {
  var outside: Int? = none   // The first line that's past the block's list item or HTML.
  var fallback: Int? = none  // The line after marks that would close it, but for their indentation.
  for index in start + 1..lines.size {
    text = without_tabs(lines[index])
    indent = text.skip(0, " ")
    if text[indent..].starts_with(@marker) and not (@is_indented and indent < @margin) {
      is_bare = marks_at_start(text[indent..]) == text[indent..]
      if indent - @margin >= code_indent {
        if is_bare and fallback is none { fallback = index + 1 }
      } else if is_bare {
        return index + 1
      } else if fallback is not none {
        return fallback  // This opens the next block.
      }
    }

    if outside is none and @is_left_by(text) { outside = index }
    if outside is not none and (@is_indented or has_title(lines, index, is_title)) {
      return outside
    }
  }

  if @is_indented { lines.size } else { fallback }
}

fn Fence.is_left_by(self, line: Str) -> Bool {
  least_indent = if @is_indented { max(@margin, code_indent) } else { @margin }
  (not line.is_empty() and line.skip(0, " ") < least_indent)
    or (@html_block_end is some(end) and line.contains(end))
}

fn marks_at_start(text: Str) -> Str { text[..max(text.skip(0, "`"), text.skip(0, "~"))] }

const digits = ascii_set("0123456789")

// Reads a mark such as "-" or "1.", which has to have a space after it.
fn list_mark_end(text: Str, at: Int) -> Int? {
  after_digits = text.skip(at, digits)
  mark = try text.get(after_digits)
  is_mark = if after_digits > at { mark is '.' | ')' } else { mark is '-' | '+' | '*' }
  if is_mark and (text.get(after_digits + 1) else ' ') == ' ' { after_digits + 1 } else { none }
}

fn without_tabs(line: Str) -> Text {
  var text = ""
  for char in line.chars {
    if char == '\t' {
      text += " ".repeat(code_indent - text.size % code_indent)
    } else {
      text.push_char(char)
    }
  }

  text
}
