// Finds the one function or class that Python would find under a name. A review counts every
// candidate, but a pass mustn't be credited to a test that was overridden or replaced.
import ./codebase { Codebase, Site, Target }
import ./python { Reference, Value }

pub type Bindings { lineages: Map<Site, Lineage> = Map() }

// A class and its ancestors, in Python's order. One is uncertain if a base may mean either it or
// another class.
pub data Lineage { order: List<Site>, certain: Set<Site> }

pub fn Bindings.new() -> Bindings { Bindings {} }

// A class has to be added after its bases.
pub fn Bindings.add(edit self, code: Codebase, class: Site) {
  @lineages[class] = @find_lineage(code, class)
}

// Only classes that inherit in a circle are asked for before they're added.
pub fn Bindings.lineage(self, class: Site) -> Lineage {
  @lineages.get(class) else Lineage { order: [class], certain: Set.of([class]) }
}

fn Bindings.find_lineage(self, code: Codebase, class: Site) -> Lineage {
  var bases = List<Site>(), certain = Set.of([class])
  for parent in code.at(class).parents {
    candidates = @follow(code, steps_to(code, class.file, parent.values, parent.attributes))
      .filter(site => code.at(site).kind == :class and site != class)
    if candidates is [only] and not parent.has_rivals { certain.add_all(@lineage(only).certain) }
    for base in candidates { bases.push_unique(base) }
  }

  inherited = merged(bases.map(base => @lineage(base).order) + [bases])
  Lineage { order: [class] + inherited.filter(site => site != class), certain }
}

// Python's C3 merge. Where Python would refuse the orders, the first of them wins.
fn merged(take orders: List<List<Site>>) -> List<Site> {
  var result = List<Site>()
  loop {
    heads = orders.filter_map(order => order.first())
    first = heads.first() else return result
    next = heads.first_where(head => orders.all(order => (order.find(head) else 0) == 0)) else first
    result.push(next)
    for edit order in orders { order.retain(site => site != next) }
  }
}

// Returns the functions and classes that a name in a module may hold.
pub fn Bindings.in_file(self, code: Codebase, file: Str, name: Str) -> List<Site> {
  reference = Reference { origin: :top_level(name), attributes: [] }
  @follow(code, steps_to(code, file, [Value.named(reference)], []))
}

// Returns the functions and classes that a class's attribute may hold.
pub fn Bindings.in_class(self, code: Codebase, class: Site, name: Str) -> List<Site> {
  @follow(code, [Step.definition(Target { site: class, attributes: [name] })])
}

// Whether an heir is sure to have something else in place of a class's attribute.
pub fn Bindings.overrides(self, code: Codebase, heir: Site, class: Site, name: Str) -> Bool {
  original = @in_class(code, class, name)
  @lineage(heir).order.has(class) and not @in_class(code, heir, name).any(it => original.has(it))
}

// A name's values are still to be looked up, but a definition only has its attributes left.
type Step = name(Target) | definition(Target)

fn Bindings.follow(self, code: Codebase, starts: [Step]) -> List<Site> {
  var pending = starts.reversed(), seen = Set<(Site, Text?)>(), found = List<Site>()
  while pending.pop() is some(step) {
    match step {
      // The later attributes are left out of `seen`, since `node = node.next` keeps adding to them.
      :name(Target { site, attributes }) => if seen.add((site, attributes.first())) {
        pending.append(steps_to(code, site.file, code.at(site).values, attributes).reversed())
      }
      :definition(Target { site, attributes }) => if attributes.first() is some(name) {
        for member in @members(code, site, name) {
          pending.push(:name(Target { site: member, attributes: attributes[1..] }))
        }
      } else {
        found.push_unique(site)
      }
    }
  }

  found
}

// Returns the first member with this name, and the later ones for as long as that's uncertain.
fn Bindings.members(self, code: Codebase, class: Site, name: Str) -> List<Site> {
  lineage = @lineage(class)
  var members = List<Site>()
  for holder in lineage.order.filter(each => code.has(each.member(name))) {
    members.push(holder.member(name))
    if lineage.certain.has(holder) { break }
  }

  members
}

fn steps_to(code: Codebase, file: Str, values: [Value], attributes: [Text]) -> List<Step> {
  var steps = List<Step>()
  for value in values {
    match value {
      :defined(name) => steps.push(:definition(Target { site: Site { file, name }, attributes }))
      :named(start) | :starred(start) => {
        reference = Reference { ..start, attributes: start.attributes + attributes }
        targets = code.next_names(file, reference)
        steps.append(targets.map(target => Step.name(target)))
        if value is :starred(_) and targets.any(target => is_bound(code, target)) { break }
      }
    }
  }

  steps
}

// Whether a module has a name, and not just an `import *` that doesn't bring it.
fn is_bound(code: Codebase, target: Target) -> Bool {
  target.site.name != "*" or code.imported_by(target).any(each => each.site.name != "*")
}
