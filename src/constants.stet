// Finds the constants that come along with whatever a review covers, and what they're made from.
import ./candidates { Candidates }
import ./codebase { Codebase, Site, Target }
import ./families

// A variable only names a value, so what a direct helper's value is made from counts as direct too.
pub fn ingredients_of(candidates: Candidates, site: Site) -> List<Site> {
  if is_variable(candidates.code, site) {
    return candidates.named_by(site) + candidates.patches_for(site)
  }

  if candidates.code.at(site).kind == :imported { constants_of(candidates, site) } else { [] }
}

// Anything that's covered brings its constants, its patches, and its place among the `import *`s
// that may replace it.
pub fn brought_by(candidates: Candidates, site: Site) -> List<Site> {
  code = candidates.code
  var sites = constants_of(candidates, site) + candidates.patches_for(site)
  if is_variable(code, site) {
    sites.append(candidates.named_by(site).flat_map(each => orders_in(candidates, each)))
  }

  if code.precedence_of(site) is some(precedence) { sites.push(precedence) }
  sites
}

fn is_variable(code: Codebase, site: Site) -> Bool {
  code.at(site).kind == :variable or code.at(site).is_constant
}

// Returns what has the order of a name's imports, or of a class's bases and `auto()` members. A
// class's methods are left out.
fn orders_in(candidates: Candidates, site: Site) -> List<Site> {
  code = candidates.code
  definition = code.at(site)
  if definition.kind is :imported | :variable {
    has_rivals = definition.imports.size > 1 or code.precedence_of(site) is not none
    return if has_rivals { [site] } else { [] }
  }

  ancestors = candidates.families.ancestors.get(site) else return []
  headers = families.headers_with_choice(code, ancestors)
  members = site.member("<members>")
  if not code.has(members) { return headers }
  is_whole_class = code.at(members).logic == definition.logic
  headers + [if is_whole_class { site } else { members }]
}

// The variables in a block all name one another, which is slow to follow again for each.
pub fn bring_alike(candidates: Candidates, one: Site, other: Site) -> Bool {
  code = candidates.code
  [one, other].all(site => code.at(site).kind == :variable and code.precedence_of(site) is none)
    and one.file == other.file
    and one.owner() == other.owner()
    and code.at(one).references == code.at(other).references
    and candidates.patches_for(one) == candidates.patches_for(other)
}

// Returns the constants that a helper names, with the imports that lead to them.
fn constants_of(candidates: Candidates, helper: Site) -> List<Site> {
  code = candidates.code
  named = code.at(helper).references.flat_map(reference => match reference.origin {
    :top_level(_) | :imported(_) => {
      targets = code.candidate_targets(helper.file, reference)
      imports = targets.filter(target => imports_constant(candidates, helper, target))
      orders = targets.flat_map(target => base_orders(candidates, target.site, target.attributes))
      imports.map(target => target.site) + constants_at(candidates, helper, targets) + orders
    }
    // A helper's own fixtures don't count.
    :parameter(_) => only_constants(code, candidates.any_members(helper, reference.attributes))
    :own_class | :base_class => {
      orders =
        base_orders(candidates, candidates.class_around(helper) else helper, reference.attributes)
      only_constants(code, candidates.meanings(helper, reference)) + orders
    }
    :class_body | :unknown => only_constants(code, candidates.meanings(helper, reference))
  })

  // A class's copy has the classes inside it, where `self` means something else.
  inner_methods = candidates.families.inner_methods.get(helper) else return named
  named + inner_methods.flat_map(method => constants_of(candidates, method))
}

// Returns the headers that choose among a class's inherited constants, if several have one name.
fn base_orders(candidates: Candidates, class: Site, attributes: [Text]) -> List<Site> {
  code = candidates.code
  name = attributes.first() else return []
  ancestors = candidates.families.ancestors.get(class) else return []
  members = ancestors.map(each => each.member(name)).filter(site => code.has(site))
  if only_constants(code, members).size < 2 {
    []
  } else {
    families.headers_with_choice(code, ancestors)
  }
}

fn imports_constant(candidates: Candidates, helper: Site, target: Target) -> Bool {
  not constants_at(candidates, helper, candidates.code.candidates_imported_by(target)).is_empty()
}

fn constants_at(candidates: Candidates, helper: Site, targets: [Target]) -> List<Site> {
  only_constants(candidates.code, targets.flat_map(target => candidates.expand(helper, target)))
}

pub fn only_constants(code: Codebase, sites: [Site]) -> List<Site> {
  sites.filter(site => code.at(site).is_constant)
}
