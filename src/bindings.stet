// Finds the one function or class that Python would find under a name. A review counts every
// candidate, but a pass mustn't be credited to a test that was overridden or replaced. So a run
// goes by this module and by the `runtime_` functions, and a review by the `candidate_` ones.
import ./codebase { Codebase, Site, Target, Version }
import ./python { Binding, Import, Place, Read, Value }
import ./testing

pub type Bindings { lineages: Map<Version, RuntimeLineage> = Map() }

// A class and its ancestors, in Python's order. One is uncertain if a base may mean either it or
// another class.
pub data RuntimeLineage { order: List<Version>, certain: Set<Version> }

pub fn Bindings.new() -> Bindings { Bindings {} }

// Adds a class, after any that its bases lead to.
pub fn Bindings.add(edit self, code: Codebase, class: Version) {
  if @lineages.has(class) { return }

  // It's alone for now, in case it inherits in a circle.
  @lineages[class] = @runtime_lineage(class)
  loop {
    var search = Search {}
    lineage = @find_lineage(code, edit search, class)
    if search.without_lineage.is_empty() {
      @lineages[class] = lineage
      return
    }

    for other in search.without_lineage { @add(code, other) }
  }
}

pub fn Bindings.runtime_lineage(self, class: Version) -> RuntimeLineage {
  @lineages.get(class) else RuntimeLineage { order: [class], certain: Set.of([class]) }
}

fn Bindings.find_lineage(
  self,
  code: Codebase,
  edit search: Search,
  class: Version,
) -> RuntimeLineage {
  var bases = List<Version>(), certain = Set.of([class])
  var reached = List<Version>(), doubtful = Set<Version>()
  lookup = RuntimeLookup { target: Target { site: class.site, attributes: [] } }
  for parent in code.body(class).parents {
    var held = Held {}
    for value in parent { held.add(@follow_value(code, edit search, value, lookup)) }

    choices = held.versions.keys().filter(each => code.body(each).is_class and each != class)
    var sure = Set<Version>()
    if choices is [only] and not held.may_be_other { sure = @runtime_lineage(only).certain }
    ancestors = Set.of(choices.flat_map(base => @runtime_lineage(base).order))
    certain.add_all(sure)
    doubtful.add_all(ancestors.difference(sure))
    reached.append(ancestors.keys())
    for base in choices { bases.push_unique(base) }
  }

  // If two bases may share an ancestor and may not, there's no telling what comes before what.
  if doubtful.any(each => reached.count(other => other == each) > 1) { certain = Set.of([class]) }

  inherited = merged(bases.map(base => @runtime_lineage(base).order) + [bases])
  RuntimeLineage { order: [class] + inherited.filter(each => each != class), certain }
}

// Python's C3 merge. Where Python would refuse the orders, the first of them wins.
fn merged(take orders: List<List<Version>>) -> List<Version> {
  var result = List<Version>()
  loop {
    heads = orders.filter_map(order => order.first())
    first = heads.first() else return result
    next = heads.first_where(head => orders.all(order => (order.find(head) else 0) == 0)) else first
    result.push(next)
    for edit order in orders { order.retain(each => each != next) }
  }
}

// Returns what a name in a module may hold.
pub fn Bindings.in_file(self, code: Codebase, file: Str, name: Str) -> Held {
  var search = Search {}
  target = Target { site: Site { file, name }, attributes: [] }
  @follow(code, edit search, RuntimeLookup { target })
}

// Returns what a class's attribute may hold.
pub fn Bindings.in_class(self, code: Codebase, class: Version, name: Str) -> Held {
  var search = Search {}
  @follow_attributes(code, edit search, class, [name], last_place)
}

// Whether an heir is sure to have something else in place of a class's attribute.
pub fn Bindings.overrides(self, code: Codebase, heir: Site, class: Site, name: Str) -> Bool {
  var is_heir = false
  for version in code.versions(heir) {
    for ancestor in @runtime_lineage(version).order.filter(each => each.site == class) {
      original = @in_class(code, ancestor, name).versions
      if @in_class(code, version, name).versions.has_any(original) { return false }
      is_heir = true
    }
  }

  is_heir
}

const last_place: Place = Int.max_value()

pub data Held {
  versions: Set<Version> = Set(),  // The functions and classes that a name may hold.
  // It may also hold something that isn't known to be a test or a class.
  may_be_other: Bool = false,
  is_bound: Bool = false,  // It's sure to have a value.
}

fn Held.add(edit self, other: Held) {
  @versions.add_all(other.versions)
  if other.may_be_other { @may_be_other = true }
}

// A name as it is just before a place, and then its attributes as they are at a later one.
data RuntimeLookup { target: Target, place: Place = last_place, now: Place = last_place }

data Search {
  done: Map<RuntimeLookup, Held> = Map(),
  // The later attributes are left out, as circular imports can keep adding to them.
  active: Set<(Site, Place, Text?)> = Set(),
  without_lineage: Set<Version> = Set(),  // The classes on the way that haven't been added yet.
}

fn Bindings.follow(self, code: Codebase, edit search: Search, lookup: RuntimeLookup) -> Held {
  if search.done.get(lookup) is some(known) { return known }
  step = (lookup.target.site, lookup.place, lookup.target.attributes.first())
  if not search.active.add(step) { return Held {} }
  held = @follow_bindings(code, edit search, lookup)
  _ = search.active.swap_remove(step)
  search.done[lookup] = held
  held
}

// Goes back through what's bound to a name, apart from what has been replaced.
fn Bindings.follow_bindings(
  self,
  code: Codebase,
  edit search: Search,
  lookup: RuntimeLookup,
) -> Held {
  site = lookup.target.site
  place = lookup.place
  var bindings = bindings_at(code, site).map(binding => (binding, false)), start = 0
  if code.class_at(site, place) is some(class) {
    start = code.body(class).start
  } else {
    bindings.append(bindings_at(code, Site { ..site, name: "*" }).map(binding => (binding, true)))
  }

  var held = Held {}, kept = List<Binding>()
  for _, (binding, is_star) in reverse bindings.sorted_by(each => each.0.place) {
    if not (start < binding.place < place) or is_replaced(binding.place, kept) { continue }
    if is_star and binding.value is :imported(source) {
      brought = @follow_star(code, edit search, source, lookup.target)
      held.add(brought)
      if not brought.is_bound { continue }
    } else {
      held.add(@follow_value(code, edit search, binding.value, lookup))
    }

    kept.push(binding)
  }

  held.is_bound = is_replaced(start, kept) and not kept.any(binding => binding.value is :deleted)
  held
}

// Looks up the attributes in one value of a lookup's name.
fn Bindings.follow_value(
  self,
  code: Codebase,
  edit search: Search,
  value: Value,
  lookup: RuntimeLookup,
) -> Held {
  Target { site, attributes } = lookup.target
  next: List<RuntimeLookup> = match value {
    :defined(number) =>
      return @follow_attributes(code, edit search, Version { site, number }, attributes, lookup.now)
    :imported(source) =>
      code.runtime_names(site.file, source, attributes).map(target => RuntimeLookup { target })
    :assigned(reads) => reads.map(each => lookup_of(site.file, each, attributes, lookup.now))
    :listed(reads) if attributes.first() == "*" =>
      reads.map(each => lookup_of(site.file, each, attributes[1..], lookup.now))
    :listed(_) | :deleted | :nothing => return Held {}
  }

  // Of a call's arguments, it's a test that's wrapped, or else a class.
  found = next.map(each => @follow(code, edit search, each))
  var wrapped = found.filter(held => {
    held.versions.any(version => testing.is_test_function(code.at(version.site)))
  })

  if wrapped.is_empty() {
    wrapped = found.filter(held => held.versions.any(version => code.body(version).is_class))
  }

  var held = Held { may_be_other: wrapped.is_empty() }
  for each in if wrapped.is_empty() { found } else { wrapped } { held.add(each) }
  held
}

fn lookup_of(file: Str, start: Read, attributes: [Text], now: Place) -> RuntimeLookup {
  site = Site { file, name: start.name }
  RuntimeLookup {
    target: Target { site, attributes: start.attributes + attributes },
    place: start.place,
    now: if attributes.is_empty() { start.place } else { now },
  }
}

fn is_replaced(place: Place, later: [Binding]) -> Bool {
  later.any(binding => binding.replaces_from <= place < binding.replaces_to)
}

fn bindings_at(code: Codebase, site: Site) -> List<Binding> {
  if code.has(site) { code.at(site).bindings } else { [] }
}

// Looks for the first attribute in a class and its ancestors, as far as one that's sure to have it.
fn Bindings.follow_attributes(
  self,
  code: Codebase,
  edit search: Search,
  version: Version,
  attributes: [Text],
  now: Place,
) -> Held {
  if code.body(version).is_class and not @lineages.has(version) {
    search.without_lineage.add(version)
  }

  name = attributes.first() else return Held { versions: Set.of([version]) }
  lineage = @runtime_lineage(version)
  var held = Held {}
  for holder in lineage.order.filter(each => code.has(each.site.member(name))) {
    target = Target { site: holder.site.member(name), attributes: copy attributes[1..] }

    // Any other file has finished running. What follows a class's next version belongs to that one.
    here = if holder.site.file == version.site.file { now } else { last_place }
    end = code.at(holder.site).bodies.get(holder.number + 1)?.start else last_place
    own = @follow(code, edit search, RuntimeLookup { target, place: min(here, end), now: here })
    held.add(own)
    if own.is_bound and lineage.certain.has(holder) { break }
  }

  held
}

fn Bindings.follow_star(
  self,
  code: Codebase,
  edit search: Search,
  source: Import,
  target: Target,
) -> Held {
  Target { site, attributes } = target
  var held = Held {}
  for name in code.runtime_names(site.file, source, [site.name] + attributes) {
    // Any other name is inside a package's module.
    is_brought = if name.site.name == site.name { is_exported(code, name.site) } else { some(true) }
    if is_brought == false { continue }
    found = @follow(code, edit search, RuntimeLookup { target: name })
    held.add(found)
    if found.is_bound and is_brought == true { held.is_bound = true }
  }

  held
}

// Returns none if the module's `__all__` isn't known.
fn is_exported(code: Codebase, site: Site) -> Bool? {
  list = Site { ..site, name: "__all__" }
  if code.has(list) {
    code.at(list).exports?.has(site.name)
  } else {
    not site.name.starts_with("_")
  }
}
