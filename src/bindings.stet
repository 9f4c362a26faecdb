// Finds the one function or class that Python would find under a name. A review counts every
// candidate, but a pass mustn't be credited to a test that was overridden or replaced.
import ./codebase { Codebase, Site, Target }
import ./python { Binding, Place, Reference }

pub type Bindings { lineages: Map<Site, Lineage> = Map() }

// A class and its ancestors, in Python's order. One is uncertain if a base may mean either it or
// another class.
pub data Lineage { order: List<Site>, certain: Set<Site> }

pub fn Bindings.new() -> Bindings { Bindings {} }

// A class has to be added after its bases.
pub fn Bindings.add(edit self, code: Codebase, class: Site) {
  @lineages[class] = @find_lineage(code, class)
}

// Only classes that inherit in a circle are asked for before they're added.
pub fn Bindings.lineage(self, class: Site) -> Lineage {
  @lineages.get(class) else Lineage { order: [class], certain: Set.of([class]) }
}

fn Bindings.find_lineage(self, code: Codebase, class: Site) -> Lineage {
  var bases = List<Site>(), certain = Set.of([class])
  for parent in code.at(class).parents {
    candidates = @follow(code, parent.map(start => step_to(class.file, start, [])))
      .filter(site => code.at(site).kind == :class and site != class)
    if candidates is [only] { certain.add_all(@lineage(only).certain) }
    for base in candidates { bases.push_unique(base) }
  }

  inherited = merged(bases.map(base => @lineage(base).order) + [bases])
  Lineage { order: [class] + inherited.filter(site => site != class), certain }
}

// Python's C3 merge. Where Python would refuse the orders, the first of them wins.
fn merged(take orders: List<List<Site>>) -> List<Site> {
  var result = List<Site>()
  loop {
    heads = orders.filter_map(order => order.first())
    first = heads.first() else return result
    next = heads.first_where(head => orders.all(order => (order.find(head) else 0) == 0)) else first
    result.push(next)
    for edit order in orders { order.retain(site => site != next) }
  }
}

// Returns the functions and classes that a name in a module may hold.
pub fn Bindings.in_file(self, code: Codebase, file: Str, name: Str) -> List<Site> {
  @follow(code, [Step.name(Target { site: Site { file, name }, attributes: [] }, none)])
}

// Returns the functions and classes that a class's attribute may hold.
pub fn Bindings.in_class(self, code: Codebase, class: Site, name: Str) -> List<Site> {
  @follow(code, [Step.definition(Target { site: class, attributes: [name] })])
}

// Whether an heir is sure to have something else in place of a class's attribute.
pub fn Bindings.overrides(self, code: Codebase, heir: Site, class: Site, name: Str) -> Bool {
  original = @in_class(code, class, name)
  @lineage(heir).order.has(class) and not @in_class(code, heir, name).any(it => original.has(it))
}

// A name is still to be looked up, at a place or else once its module has run. A definition only
// has its attributes left.
type Step = name(Target, Place?) | definition(Target)

fn Bindings.follow(self, code: Codebase, starts: [Step]) -> List<Site> {
  var pending = starts.reversed(), seen = Set<(Site, Place?, Text?)>(), found = List<Site>()
  while pending.pop() is some(step) {
    match step {
      // The later attributes are left out of `seen`, as circular imports can keep adding to them.
      :name(target, place) => if seen.add((target.site, place, target.attributes.first())) {
        pending.append(steps_from(code, target, place).reversed())
      }
      :definition(Target { site, attributes }) => if attributes.first() is some(name) {
        for member in @members(code, site, name) {
          pending.push(:name(Target { site: member, attributes: attributes[1..] }, none))
        }
      } else {
        found.push_unique(site)
      }
    }
  }

  found
}

// Returns the first member with this name, and the later ones for as long as that's uncertain.
fn Bindings.members(self, code: Codebase, class: Site, name: Str) -> List<Site> {
  lineage = @lineage(class)
  var members = List<Site>()
  for holder in lineage.order.filter(each => code.has(each.member(name))) {
    members.push(holder.member(name))
    if lineage.certain.has(holder) { break }
  }

  members
}

// Goes back through what's bound to a name, as far as something that replaces all before it.
fn steps_from(code: Codebase, target: Target, place: Place?) -> List<Step> {
  Target { site, attributes } = target
  path = [site.name] + attributes
  var bindings = bindings_at(code, site).map(binding => (binding, false))
  if site.owner() is none {
    bindings.append(bindings_at(code, Site { ..site, name: "*" }).map(binding => (binding, true)))
  }

  var steps = List<Step>()
  for _, (binding, is_star) in reverse bindings.sorted_by(each => each.0.place) {
    if place is some(here) and binding.place >= here { continue }
    match binding.value {
      :defined => steps.push(:definition(target))
      :assigned(reads) => steps.append(reads.map(start => step_to(site.file, start, attributes)))
      :imported(source) => {
        names = code.next_names(site.file, source, if is_star { path[..] } else { path[1..] })
        if is_star and not names.any(name => is_bound(code, name.site)) { continue }
        steps.append(names.map(name => Step.name(name, none)))
      }
    }

    if binding.always_replaces { break }
  }

  steps
}

fn bindings_at(code: Codebase, site: Site) -> List<Binding> {
  if code.has(site) { code.at(site).bindings } else { [] }
}

fn step_to(file: Str, start: python.Read, attributes: [Text]) -> Step {
  site = Site { file, name: start.name }
  :name(Target { site, attributes: start.attributes + attributes }, start.place)
}

// Whether a module has a name, even if only by an `import *`.
fn is_bound(code: Codebase, name: Site) -> Bool {
  reference = Reference { origin: :top_level(name.name), attributes: [] }
  code.has(name) or code.resolve(name.file, reference).any(target => target.site.name != "*")
}
