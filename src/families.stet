// Lists each class's relatives for a review, which counts every class that a base may mean.
import graph
import ./codebase { Codebase, Site, Target }

pub type Families {
  // Each class counts among its own ancestors and descendants.
  pub readonly ancestors: Map<Site, List<Site>> = Map(),
  pub readonly descendants: Map<Site, List<Site>> = Map(),
  // The classes with an ancestor that a function makes.
  pub readonly with_unknown_bases: Set<Site> = Set(),
  // The methods of the classes inside each class.
  pub readonly inner_methods: Map<Site, List<Site>> = Map(),
}

pub fn Families.new(code: Codebase) -> Families {
  var families = Families {}
  for file, definitions in code.files {
    for name, definition in definitions {
      site = Site { file, name }
      if definition.kind == :class {
        families.add_class(code, site)
      } else if definition.kind == :function and site.owner() is some(class) {
        for outer in class.owners() { families.inner_methods.get_or_insert(outer, []).push(site) }
      }
    }
  }

  families
}

fn Families.add_class(edit self, code: Codebase, class: Site) {
  lineage = candidate_lineage(code, class)
  if lineage.any(each => is_made_by_function(code, each)) { @with_unknown_bases.add(class) }
  ancestors = lineage.filter(each => code.at(each).kind == :class)
  for ancestor in ancestors { @descendants.get_or_insert(ancestor, []).push(class) }
  @ancestors[class] = ancestors
}

// Returns a class, its ancestors, and whatever else their bases are named through or made by.
fn candidate_lineage(code: Codebase, class: Site) -> List<Site> {
  reached = graph.reachable([Target { site: class, attributes: [] }], target => {
    bases = candidate_bases(code, target.site)
    name = target.attributes.first() else return bases

    // The base `Pump.Motor` may be inside Pump, or inside one of Pump's own bases.
    inner: List<Target> = [
      Target { site: target.site.member(name), attributes: target.attributes[1..] },
    ]
    inherited = bases.map(base => Target { site: base.site, attributes: target.attributes })
    bases + inherited + inner.filter(each => code.has(each.site))
  })

  Set.of(reached.map(target => target.site)).keys()
}

fn is_made_by_function(code: Codebase, site: Site) -> Bool {
  code.at(site).makers.flat_map(maker => code.candidate_targets(site.file, maker)).any(target => {
    match code.at(target.site).kind {
      :function => true
      :class | :variable => not target.attributes.is_empty()  // It's a method.
      :header | :imported | :precedence => false
    }
  })
}

fn candidate_bases(code: Codebase, site: Site) -> List<Target> {
  definition = code.at(site)

  // A base may be named through a variable.
  references = if definition.kind == :variable { definition.references } else { definition.bases }
  var bases = references.flat_map(base => code.candidate_targets(site.file, base))
  outer = site.owner() else return bases
  for base in references {
    if base.origin is :top_level(name) and code.has(outer.member(name)) {
      bases.push(Target { site: outer.member(name), attributes: base.attributes })
    }
  }

  bases
}

// Returns the headers of a class's ancestors, unless they can only be inherited in one order.
pub fn headers_with_choice(code: Codebase, ancestors: [Site]) -> List<Site> {
  if ancestors.all(each => has_plain_base(code, each)) { return [] }
  ancestors.map(each => each.member("<class>"))
}

// Whether a class has at most one base, which no variable chooses.
fn has_plain_base(code: Codebase, class: Site) -> Bool {
  code.at(class).bases.size <= 1
    and candidate_bases(code, class).all(base => not code.at(base.site).is_constant)
}
