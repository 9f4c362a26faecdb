// Finds the assignments that reach a constant through an import, such as `limits.MAX = 50`. Each is
// in the copy of the imported name, such as ward.py::limits, which is called a patch.
import graph
import ./codebase { Codebase, Site, Target }
import ./families { Families }

pub type Patches {
  by_site: Map<Site, List<Site>> = Map(),  // A class also has those of all that's inside it.
  // A patch may give a module or a class a constant that it doesn't define.
  added_to_modules: Set<Site> = Set(),
  pub readonly added_to_classes: Map<Site, List<Site>> = Map(),
}

pub fn Patches.new(code: Codebase, test_files: Set<Text>, families: Families) -> Patches {
  var patches = Patches {}
  for file, definitions in code.files {
    if test_files.has(file) { continue }
    for name, _ in definitions { patches.add(code, families, Site { file, name }) }
  }

  patches
}

// Lists a definition under each constant that it assigns to.
fn Patches.add(edit self, code: Codebase, families: Families, patch: Site) {
  for assigned in code.at(patch).assigned {
    names = code.candidate_names(patch.file, assigned)
    for target in graph.reachable(names, each => next_members(code, families, each)) {
      site = target.site
      if code.has(site) {
        if not code.at(site).is_constant { continue }
      } else if site.owner() is not none {
        @added_to_classes.get_or_insert(site, []).push_unique(patch)
      } else if assigned.attributes.last() == site.name {
        @added_to_modules.add(site)
      }

      for holder in site.owners() + [site] { @by_site.get_or_insert(holder, []).push_unique(patch) }
    }
  }
}

// Returns the members that a class's next attribute may be, or else where it would be added.
fn next_members(code: Codebase, families: Families, target: Target) -> List<Target> {
  classes = families.ancestors.get(target.site) else return []
  name = target.attributes.first() else return []
  var members = classes.map(class => class.member(name)).filter(site => code.has(site))
  if members.is_empty() { members.push(target.site.member(name)) }
  members.map(site => Target { site, attributes: target.attributes[1..] })
}

// Returns the patches of a definition, and those that add to a module a constant that it names.
pub fn Patches.find(self, code: Codebase, site: Site) -> List<Site> {
  var found: List<Site> = @by_site.get(site) else []
  if @added_to_modules.is_empty() { return found }  // Following every import again takes time.
  for reference in code.at(site).references {
    for target in code.candidate_names(site.file, reference) {
      if @added_to_modules.has(target.site) { found.extend(@by_site[target.site]) }
    }
  }

  found
}
