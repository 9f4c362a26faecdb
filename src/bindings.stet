// Finds the one function or class that Python would find under a name. A review counts every
// candidate, but a pass mustn't be credited to a test that was overridden or replaced.
import ./codebase { Codebase, Site, Target, Version }
import ./python { Binding, Place, Reference }

pub type Bindings { lineages: Map<Version, Lineage> = Map() }

// A class and its ancestors, in Python's order. One is uncertain if a base may mean either it or
// another class.
pub data Lineage { order: List<Version>, certain: Set<Version> }

pub fn Bindings.new() -> Bindings { Bindings {} }

// A class has to be added after its bases.
pub fn Bindings.add(edit self, code: Codebase, class: Version) {
  @lineages[class] = @find_lineage(code, class)
}

// Only classes that inherit in a circle are asked for before they're added.
pub fn Bindings.lineage(self, class: Version) -> Lineage {
  @lineages.get(class) else Lineage { order: [class], certain: Set.of([class]) }
}

fn Bindings.find_lineage(self, code: Codebase, class: Version) -> Lineage {
  var bases = List<Version>(), certain = Set.of([class])
  for parent in code.body(class).parents {
    candidates = @follow(code, parent.map(start => step_to(class.site.file, start, [])))
      .filter(each => code.body(each).is_class and each != class)
    if candidates is [only] { certain.add_all(@lineage(only).certain) }
    for base in candidates { bases.push_unique(base) }
  }

  inherited = merged(bases.map(base => @lineage(base).order) + [bases])
  Lineage { order: [class] + inherited.filter(each => each != class), certain }
}

// Python's C3 merge. Where Python would refuse the orders, the first of them wins.
fn merged(take orders: List<List<Version>>) -> List<Version> {
  var result = List<Version>()
  loop {
    heads = orders.filter_map(order => order.first())
    first = heads.first() else return result
    next = heads.first_where(head => orders.all(order => (order.find(head) else 0) == 0)) else first
    result.push(next)
    for edit order in orders { order.retain(each => each != next) }
  }
}

// Returns the functions and classes that a name in a module may hold.
pub fn Bindings.in_file(self, code: Codebase, file: Str, name: Str) -> List<Version> {
  @follow(code, [Step.name(Target { site: Site { file, name }, attributes: [] }, last_place)])
}

// Returns the functions and classes that a class's attribute may hold.
pub fn Bindings.in_class(self, code: Codebase, class: Version, name: Str) -> List<Version> {
  @follow(code, [Step.definition(class, [name])])
}

// Whether an heir is sure to have something else in place of a class's attribute.
pub fn Bindings.overrides(self, code: Codebase, heir: Site, class: Site, name: Str) -> Bool {
  var is_heir = false
  for version in code.versions(heir) {
    for ancestor in @lineage(version).order.filter(each => each.site == class) {
      original = @in_class(code, ancestor, name)
      if @in_class(code, version, name).any(each => original.has(each)) { return false }
      is_heir = true
    }
  }

  is_heir
}

const last_place: Place = Int.max_value()

// A name is still to be looked up, as it is just before some place. A definition only has its
// attributes left.
type Step = name(Target, Place) | definition(Version, List<Text>)

fn Bindings.follow(self, code: Codebase, starts: [Step]) -> List<Version> {
  var pending = starts.reversed(), seen = Set<(Site, Place, Text?)>(), found = Set<Version>()
  while pending.pop() is some(step) {
    match step {
      // The later attributes are left out of `seen`, as circular imports can keep adding to them.
      :name(target, place) => if seen.add((target.site, place, target.attributes.first())) {
        pending.append(steps_from(code, target, place).reversed())
      }
      :definition(version, attributes) => if attributes.first() is some(name) {
        for (member, place) in @members(code, version, name) {
          pending.push(:name(Target { site: member, attributes: attributes[1..] }, place))
        }
      } else {
        _ = found.add(version)
      }
    }
  }

  found.keys()
}

// Returns the first member with this name, and the later ones for as long as that's uncertain. Each
// comes with the place where its class is defined again.
fn Bindings.members(self, code: Codebase, class: Version, name: Str) -> List<(Site, Place)> {
  lineage = @lineage(class)
  var members = List<(Site, Place)>()
  for holder in lineage.order {
    member = holder.site.member(name)
    start = code.body(holder).start
    end = code.at(holder.site).bodies.get(holder.number + 1)?.start else last_place
    if not bindings_at(code, member).any(binding => start < binding.place < end) { continue }
    members.push((member, end))
    if lineage.certain.has(holder) { break }
  }

  members
}

// Goes back through what's bound to a name before a place, apart from what has been replaced.
fn steps_from(code: Codebase, target: Target, place: Place) -> List<Step> {
  Target { site, attributes } = target
  path = [site.name] + attributes
  var bindings = bindings_at(code, site).map(binding => (binding, false)), start = 0
  if code.class_at(site, place) is some(class) {
    start = code.body(class).start
  } else {
    bindings.append(bindings_at(code, Site { ..site, name: "*" }).map(binding => (binding, true)))
  }

  var steps = List<Step>(), kept = List<Binding>()
  for _, (binding, is_star) in reverse bindings.sorted_by(each => each.0.place) {
    if not (start < binding.place < place) or is_replaced(binding.place, kept) { continue }
    match binding.value {
      :defined(number) => steps.push(:definition(Version { site, number }, attributes))
      :assigned(reads) => steps.append(reads.map(each => step_to(site.file, each, attributes)))
      :imported(source) => {
        names = code.next_names(site.file, source, if is_star { path[..] } else { path[1..] })
        if is_star and not names.any(name => is_bound(code, name.site)) { continue }
        steps.append(names.map(name => Step.name(name, last_place)))
      }
      :nothing => {}
    }

    kept.push(binding)
  }

  steps
}

fn is_replaced(place: Place, later: [Binding]) -> Bool {
  later.any(binding => binding.replaces_from <= place < binding.replaces_to)
}

fn bindings_at(code: Codebase, site: Site) -> List<Binding> {
  if code.has(site) { code.at(site).bindings } else { [] }
}

fn step_to(file: Str, start: python.Read, attributes: [Text]) -> Step {
  site = Site { file, name: start.name }
  :name(Target { site, attributes: start.attributes + attributes }, start.place)
}

// Whether a module has a name, even if only by an `import *`.
fn is_bound(code: Codebase, name: Site) -> Bool {
  reference = Reference { origin: :top_level(name.name), attributes: [] }
  code.has(name) or code.resolve(name.file, reference).any(target => target.site.name != "*")
}
