// Reads requirements.md, in which each requirement is a heading such as "## SW-1: Dose limit".
import graph
import system
import unicode
import ./markdown { Line }

pub data Requirement {
  id: Text,
  title: Text,
  // The title and every line below it, as written, apart from spaces at the ends of lines.
  wording: Text,
  parents: List<Text> = [],
  children: List<Text> = [],
}

// The requirements by their ids, in the document's order.
pub type Catalog = Map<Text, Requirement>

// Whether each requirement's children are just the requirements that name it as a parent.
pub spec fn is_linked(catalog: Catalog) -> Bool {
  every id, requirement in catalog {
    requirement.parents.all(parent => catalog.has(parent) and catalog[parent].children.has(id))
      and requirement.children.all(child => catalog.has(child) and catalog[child].parents.has(id))
  }
}

pub type Mistake =
  | bad_heading(line: Int)
  | unclosed_fence(line: Int)
  | duplicate(id: Text)
  | unknown_parent(id: Text, parent: Text)
  | cycle(ids: List<Text>)
  | no_requirements

pub Mistake is Shown {
  fn text(self) -> LogLine {
    match self {
      :bad_heading(line) => "line {line}: write a requirement's heading as \"## SW-1: Title\""
      :unclosed_fence(line) => "line {line}: this code block is never closed"
      :duplicate(id) => "{id} is defined twice"
      :unknown_parent(id, parent) => "{id} has an unknown parent, {parent}"
      :cycle(ids) => "these are their own ancestors: {system.unquoted_line(ids.join(", "))}"
      :no_requirements => "there are no requirements"
    }
  }
}

pub fn parse(document: Str) -> Catalog {
  claim if succeeds { is_linked(result) and not result.is_empty() }

  text = document.trim_prefix("\u{feff}").replace("\r\n", "\n").replace("\r", "\n")
  var catalog = Map<Text, Requirement>()
  for section in sections(text) {
    if catalog.has(section.id) { fail Mistake.duplicate(section.id) }
    catalog[section.id] = section.requirement()
  }

  if catalog.is_empty() { fail Mistake.no_requirements }
  add_children(edit catalog)
  catalog
}

// A requirement's heading, and the lines below it.
data Section { id: Str, title: Str, body: List<Line> }

fn Section.requirement(self) -> Requirement {
  var parents = List<Text>()
  for line in @body.filter(line => line.kind is :prose) {
    for parent in parents_in(line.text) { parents.push_unique(parent) }
  }

  body = @body.map(line => line.text).join("\n").trim_chars("\n")
  Requirement { id: @id, title: @title, wording: "{@title}\n{body}", parents }
}

fn sections(document: Str) -> List<Section> {
  lines = markdown.read_lines(document, text => id_and_title(text) is not none)
  var found = List<Section>()
  for index, line in lines {
    if line.kind is :unclosed_fence { fail Mistake.unclosed_fence(index + 1) }

    // A mistyped heading is refused, since its requirement would otherwise vanish unnoticed.
    if line.kind is :stray_heading { fail Mistake.bad_heading(index + 1) }
    :heading(text) = line.kind else continue
    (id, title) = id_and_title(text) else fail Mistake.bad_heading(index + 1)

    below = lines[index + 1..]
    end = below.find_where(each => each.kind is :heading(_) | :chapter) else below.size
    found.push(Section { id, title, body: below[..end] })
  }

  found
}

fn id_and_title(heading: Str) -> (Str, Str)? {
  (id, title) = heading.cut(':')
  if is_id(id) { (id, (try title).trim()) } else { none }
}

fn is_id(word: Str) -> Bool {
  word.bytes is [first, ..]
    and first.is_letter()
    and word.bytes.any(byte => byte.is_digit())
    and word.bytes.all(byte => byte.is_letter() or byte.is_digit() or byte is '-' | '_' | '.')
}

const decoration = ascii_set(" \t*_-")

// Reads a line such as "Parent: SYS-1" or "1. **Parent(s):** SYS-1, SYS-2".
fn parents_in(line: Str) -> List<Str> {
  (label, some(ids)) = line.cut(':') else return []
  if not is_parent_label(label) { return [] }
  ids.split(',').map(id => id.trim_chars(decoration))
}

// Only the letters count, since a child that's missed would let its parent be complete too soon.
fn is_parent_label(label: Str) -> Bool {
  var letters = ""
  for char in label.chars {
    if unicode.is_letter(char) { letters.push_char(char.lower_ascii()) }
  }

  letters.trim_suffix("s") is "parent" | "parentid" | "parentrequirement"
}

fn add_children(edit catalog: Catalog) {
  proved require every _, requirement in catalog { requirement.children.is_empty() }
  claim if succeeds { is_linked(catalog) }

  edges = parent_edges(catalog)
  for at, (child, parent) in edges {
    invariant every id: Text { catalog.get(id)?.parents == (old catalog).get(id)?.parents }
    invariant every edge in edges[..at] {
      catalog.has(edge.1) and catalog[edge.1].children.has(edge.0)
    }

    invariant every id, listed in catalog {
      every each in listed.children { edges.has((each, id)) }
    }

    edit requirement = catalog.get(parent) else fail Mistake.unknown_parent(child, parent)
    requirement.children.push(child)
  }

  if graph.dependency_order(catalog.keys(), edges) is :cycle(ids) { fail Mistake.cycle(ids) }
}

// Pairs each requirement's id with each of its parents'.
fn parent_edges(catalog: Catalog) -> List<(Text, Text)> {
  claim every id, requirement in catalog {
    every parent in requirement.parents { result.has((id, parent)) }
  }

  claim every edge in result { catalog.has(edge.0) and catalog[edge.0].parents.has(edge.1) }

  var edges = List<(Text, Text)>()
  for id, requirement in catalog {
    for parent in requirement.parents { edges.push((id, parent)) }
  }

  edges
}
