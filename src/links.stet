// Sorts a project's tags into links from requirements to definitions, and problems to report.
import ./codebase { Site, Version }
import ./python { Outline, Owner }
import ./requirements { Catalog }
import ./tags

pub data Tag { id: Text, file: Text, line: Int, owner: Owner? }

pub fn Tag.version(self) -> Version? {
  owner = try @owner
  Version { site: Site { file: @file, name: owner.name }, number: owner.number }
}

pub type Problem = unknown(Tag) | unattached(Tag) | unreadable(file: Text, reason: Text)

pub Problem is Shown {
  fn text(self) -> Text {
    match self {
      :unknown(tag) if tag.id.is_empty() => "{tag.file}:{tag.line}: the tag is missing a name"
      :unknown(tag) => "{tag.file}:{tag.line}: unknown requirement {tag.id}"
      :unattached(tag) => "{tag.file}:{tag.line}: the tag for {tag.id} isn't on a function or class"
      :unreadable(file, reason) => "{file} can't be read: {reason}"
    }
  }
}

// Whether there's a tag for each name in each comment.
pub spec fn has_tags_of(found: [Tag], outlines: Map<Text, Outline>) -> Bool {
  every file, outline in outlines {
    every comment in outline.comments {
      if tags.names_in(comment.text) returns ids {
        every id in ids {
          found.has(Tag { id, file, line: comment.line, owner: comment.owner })
        }
      }
    }
  }
}

// Whether a comment gives this tag.
pub spec fn is_tag_of(tag: Tag, outlines: Map<Text, Outline>) -> Bool {
  outlines.get(tag.file) is some(outline) and any comment in outline.comments {
    comment.line == tag.line
      and comment.owner == tag.owner
      and tags.names_in(comment.text) returns _
      and tags.names_in(comment.text).has(tag.id)
  }
}

pub fn tags_in(outlines: Map<Text, Outline>) -> List<Tag> {
  claim has_tags_of(result, outlines)
  claim every tag in result { is_tag_of(tag, outlines) }

  var found = List<Tag>()
  for file, outline in outlines {
    for comment in outline.comments {
      for id in tags.names_in(comment.text) {
        found.push(Tag { id, file, line: comment.line, owner: comment.owner })
      }
    }
  }

  found
}

pub fn problems(catalog: Catalog, found: [Tag]) -> List<Problem> {
  // A tag that names an unknown requirement is always reported, wherever it is.
  claim every tag in found { result.has(:unknown(tag)) == not catalog.has(tag.id) }

  // So is one that can't count as evidence.
  claim every tag in found {
    result.has(:unattached(tag)) == (catalog.has(tag.id) and tag.owner is none)
  }

  // No other tag is a problem.
  claim result.is_empty() == found.all(tag => catalog.has(tag.id) and tag.owner is not none)

  found.filter_map(tag => problem_with(catalog, tag))
}

fn problem_with(catalog: Catalog, tag: Tag) -> Problem? {
  if not catalog.has(tag.id) { return :unknown(tag) }
  if tag.owner is none { :unattached(tag) } else { none }
}

// Returns the tagged definitions by their requirements' ids.
pub fn tagged_versions(found: [Tag]) -> Map<Text, List<Version>> {
  claim every tag in found {
    if tag.version() is some(version) { result.has(tag.id) and result[tag.id].has(version) }
  }

  claim every id, listed in result {
    every version in listed { found.any(tag => tag.id == id and tag.version() == version) }
  }

  var versions = Map<Text, List<Version>>()
  for tag in found {
    if tag.version() is some(version) { versions.get_or_insert(tag.id, []).push(version) }
  }

  versions
}
