// Reads requirements.md, in which each requirement is a heading such as "## SW-1: Dose limit".
import graph
import system
import unicode
import ./code_blocks

pub data Requirement {
  id: Text,
  title: Text,
  // The title and every line below it, as written, apart from spaces at the ends of lines.
  wording: Text,
  parents: List<Text> = [],
  children: List<Text> = [],
}

// The requirements by their ids, in the document's order.
pub type Catalog = Map<Text, Requirement>

// Whether each requirement's children are just the requirements that name it as a parent.
pub spec fn is_linked(catalog: Catalog) -> Bool {
  every id, requirement in catalog {
    requirement.parents.all(parent => catalog.has(parent) and catalog[parent].children.has(id))
      and requirement.children.all(child => catalog.has(child) and catalog[child].parents.has(id))
  }
}

pub type Mistake =
  | bad_heading(line: Int)
  | unclosed_fence(line: Int)
  | duplicate(id: Text)
  | unknown_parent(id: Text, parent: Text)
  | cycle(ids: List<Text>)
  | no_requirements

pub Mistake is Shown {
  fn text(self) -> LogLine {
    match self {
      :bad_heading(line) => "line {line}: write a requirement's heading as \"## SW-1: Title\""
      :unclosed_fence(line) => "line {line}: this code block is never closed"
      :duplicate(id) => "{id} is defined twice"
      :unknown_parent(id, parent) => "{id} has an unknown parent, {parent}"
      :cycle(ids) => "these are their own ancestors: {system.unquoted_line(ids.join(", "))}"
      :no_requirements => "there are no requirements"
    }
  }
}

pub fn parse(document: Str) -> Catalog {
  claim if succeeds { is_linked(result) and not result.is_empty() }

  text = document.trim_prefix("\u{feff}").replace("\r\n", "\n").replace("\r", "\n")
  var catalog = Map<Text, Requirement>()
  for section in sections(text) {
    if catalog.has(section.id) { fail Mistake.duplicate(section.id) }
    catalog[section.id] = section.requirement()
  }

  if catalog.is_empty() { fail Mistake.no_requirements }
  add_children(edit catalog)
  catalog
}

data Section { id: Str, title: Str, lines: List<Str> = [], parents: List<Text> = [] }

fn Section.requirement(self) -> Requirement {
  body = @lines.join("\n").trim_chars("\n")
  Requirement { id: @id, title: @title, wording: "{@title}\n{body}", parents: @parents }
}

fn sections(document: Str) -> List<Section> {
  var found = List<Section>(), is_in_requirement = false, is_in_comment = false
  var blocks = code_blocks.Reader()
  lines = document.lines().map(line => line.trim_end())
  for index, line in lines {
    is_code = blocks.is_code(lines, index)
    if is_code {
      // No line there is a heading.
    } else if heading(line) is some((level, text)) {
      // A mistyped heading is refused, since its requirement would otherwise vanish unnoticed.
      section = start_section(text)
      if (level == 2) != (section is not none) { fail Mistake.bad_heading(index + 1) }
      if section is some(started) { found.push(started) }

      // In a comment, a list item or a paragraph, a line that begins with # is just wording.
      is_chapter = line.starts_with("# ") and not is_in_comment and stands_alone(lines, index)
      is_in_comment = ends_in_comment(line, is_in_comment)
      if level == 2 or is_chapter {
        is_in_requirement = level == 2
        continue
      }
    } else if looks_like_requirement(lines, index) {
      fail Mistake.bad_heading(index + 1)
    } else {
      is_in_comment = ends_in_comment(line, is_in_comment)
    }

    if is_in_requirement {
      edit current = found[found.size - 1]
      current.lines.push(line)
      if not is_code {
        for parent in parents_in(line) { current.parents.push_unique(parent) }
      }
    }
  }

  found
}

// Whether a line has no text just above it, and none just below it but a requirement's heading.
fn stands_alone(lines: [Str], index: Size) -> Bool {
  above = lines.get(index - 1) else ""
  below = lines.get(index + 1) else ""
  above.is_empty() and (below.is_empty() or heading(below) is some((2, _)))
}

fn ends_in_comment(line: Str, starts_in_comment: Bool) -> Bool {
  last = line.split_text("<!--").last() else line
  (starts_in_comment or line.contains("<!--")) and not last.contains("-->")
}

// Returns a Markdown heading's level and text.
fn heading(line: Str) -> (Int, Str)? {
  if is_indented_code(line) { return none }
  text = line.trim_start()
  level = text.skip(0, "#")

  // A line such as "#3 of the alarms" is prose.
  if level == 0 or (level == 1 and not text.starts_with("# ")) { return none }
  (level, text[level..].trim())
}

// Whether a line looks like a requirement's heading, even if `heading` doesn't take it.
pub fn looks_like_requirement(lines: [Str], index: Size) -> Bool {
  line = lines[index]
  next = lines.get(index + 1) else ""
  if is_indented_code(line) { return false }
  text = unicode.trim(line.trim_prefix("\u{feff}"))
  level = text.skip(0, "#")
  is_underlined = not next.is_empty() and next.trim_chars(underline).is_empty()
  (level > 0 or is_underlined) and start_section(text[level..].trim()) is not none
}

const underline = ascii_set("-=")

fn is_indented_code(line: Str) -> Bool { line.starts_with("    ") or line.starts_with("\t") }

fn start_section(heading_text: Str) -> Section? {
  (id, title) = heading_text.cut(':')
  if is_id(id) { Section { id, title: (try title).trim() } } else { none }
}

fn is_id(word: Str) -> Bool {
  word.bytes is [first, ..]
    and first.is_letter()
    and word.bytes.any(byte => byte.is_digit())
    and word.bytes.all(byte => byte.is_letter() or byte.is_digit() or byte is '-' | '_' | '.')
}

const decoration = ascii_set(" \t*_-")

// Reads a line such as "Parent: SYS-1" or "1. **Parent(s):** SYS-1, SYS-2".
fn parents_in(line: Str) -> List<Str> {
  (label, some(ids)) = line.cut(':') else return []
  if not is_parent_label(label) { return [] }
  ids.split(',').map(id => id.trim_chars(decoration))
}

// Only the letters count, since a child that's missed would let its parent be complete too soon.
fn is_parent_label(label: Str) -> Bool {
  var letters = ""
  for char in label.chars {
    if unicode.is_letter(char) { letters.push_char(char.lower_ascii()) }
  }

  letters.trim_suffix("s") is "parent" | "parentid" | "parentrequirement"
}

fn add_children(edit catalog: Catalog) {
  proved require every _, requirement in catalog { requirement.children.is_empty() }
  claim if succeeds { is_linked(catalog) }

  edges = parent_edges(catalog)
  for at, (child, parent) in edges {
    invariant every id: Text { catalog.get(id)?.parents == (old catalog).get(id)?.parents }
    invariant every edge in edges[..at] {
      catalog.has(edge.1) and catalog[edge.1].children.has(edge.0)
    }

    invariant every id, listed in catalog {
      every each in listed.children { edges.has((each, id)) }
    }

    edit requirement = catalog.get(parent) else fail Mistake.unknown_parent(child, parent)
    requirement.children.push(child)
  }

  if graph.dependency_order(catalog.keys(), edges) is :cycle(ids) { fail Mistake.cycle(ids) }
}

// Pairs each requirement's id with each of its parents'.
fn parent_edges(catalog: Catalog) -> List<(Text, Text)> {
  claim every id, requirement in catalog {
    every parent in requirement.parents { result.has((id, parent)) }
  }

  claim every edge in result { catalog.has(edge.0) and catalog[edge.0].parents.has(edge.1) }

  var edges = List<(Text, Text)>()
  for id, requirement in catalog {
    for parent in requirement.parents { edges.push((id, parent)) }
  }

  edges
}
