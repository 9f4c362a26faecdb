// Finds every definition that a name may mean, for a review. bindings.stet does the same for a run,
// where only what Python would find counts.
import ./codebase { Codebase, Site, Target }
import ./families { Families }
import ./fixtures
import ./patches { Patches }
import ./python { Reference }
import ./suite { Suite }

pub type Candidates {
  pub readonly code: Codebase,
  pub readonly suite: Suite,
  pub readonly families: Families,
  patches: Patches,
  members_by_name: Map<Text, List<Site>>,
  special_names: List<Text>,  // Those of them such as __getitem__.
}

pub fn Candidates.new(take code: Codebase, take suite: Suite) -> Candidates {
  claim identical(result.code, old code) and identical(result.suite, old suite)

  families = Families(code)
  patches = Patches(code, suite.files, families)
  members_by_name = list_members(code, patches)
  special_names =
    members_by_name.keys().filter(name => name.starts_with("__") and name.ends_with("__"))
  Candidates { code, suite, families, patches, members_by_name, special_names }
}

fn list_members(code: Codebase, patches: Patches) -> Map<Text, List<Site>> {
  var by_name = Map<Text, List<Site>>()
  for file, definitions in code.files {
    for name, _ in definitions {
      (_, some(member)) = name.cut_last('.') else continue
      by_name.get_or_insert(member, []).push(Site { file, name })
    }
  }

  for member, adding in patches.added_to_classes {
    (_, some(name)) = member.name.cut_last('.') else continue
    by_name.get_or_insert(name, []).extend(adding)
  }

  by_name
}

pub fn Candidates.patches_for(self, site: Site) -> List<Site> { @patches.find(@code, site) }

// Returns all that a definition's own text may refer to.
pub fn Candidates.named_by(self, user: Site) -> List<Site> {
  named = @code.at(user).references.flat_map(reference => @meanings(user, reference))

  // A class comes with its bases, even if it was found as another's member.
  named.flat_map(site => @families.ancestors.get(site) else [site])
}

pub fn Candidates.meanings(self, user: Site, reference: Reference) -> List<Site> {
  attributes = reference.attributes
  match reference.origin {
    :top_level(_) | :imported(_) => {
      @code.candidate_targets(user.file, reference).flat_map(target => @expand(user, target))
    }
    :own_class | :class_body | :base_class => {
      // A class that's inside a function has no definition of its own.
      class = @class_around(user) else return @any_members(user, attributes)
      match reference.origin {
        :class_body => @members(user, @family(class), attributes)
        :base_class => @super_members(user, class, attributes)
        else => @attributes_of(user, @family(class), attributes)
      }
    }
    :parameter(name) => @named_as_parameter(user, name) + @any_members(user, attributes)
    :unknown => @any_members(user, attributes)
  }
}

pub fn Candidates.class_around(self, site: Site) -> Site? {
  if @code.at(site).kind == :class { site } else { site.owner() }
}

// Returns the classes that an instance of this one may get its members from.
pub fn Candidates.family(self, class: Site) -> List<Site> {
  @families.descendants[class]
    .filter(heir => @can_see(class, heir))
    .flat_map(heir => @families.ancestors[heir])
}

// In an heir that has several bases, `super()` may lead on to one of the others.
fn Candidates.super_members(self, user: Site, class: Site, attributes: [Text]) -> List<Site> {
  family = @family(class)
  if family.any(each => @families.with_unknown_bases.has(each)) {
    return @any_members(user, attributes)
  }

  others = family.filter(other => not @families.ancestors[other].has(class))
  @members(user, @families.ancestors[class] + others, attributes)
}

pub fn Candidates.expand(self, user: Site, target: Target) -> List<Site> {
  match @code.at(target.site).kind {
    :imported | :precedence => [target.site]
    :function | :header | :variable => [target.site] + @any_members(user, target.attributes)
    :class => @families.ancestors[target.site]
      + @attributes_of(user, @families.ancestors[target.site], target.attributes)
  }
}

// Looks up the first attribute in these classes. The type of what it holds isn't known.
pub fn Candidates.members(self, user: Site, classes: [Site], attributes: [Text]) -> List<Site> {
  name = attributes.first() else return []
  members = classes.map(class => class.member(name))
  added = members.flat_map(site => @patches.added_to_classes.get(site) else [])
  members.filter(site => @code.has(site)) + added + @any_members(user, attributes[1..])
}

// An unknown base may have any class's member of that name, unless the class's own hides it.
fn Candidates.attributes_of(self, user: Site, classes: [Site], attributes: [Text]) -> List<Site> {
  name = attributes.first() else return []
  is_in_doubt = classes.any(
    class => @families.with_unknown_bases.has(class) and not @code.has(class.member(name))
  )
  guessed = if is_in_doubt { @any_members(user, [name]) } else { List<Site>() }
  @members(user, classes, attributes) + guessed
}

// An attribute of a value whose type isn't known may be any class's member of that name.
pub fn Candidates.any_members(self, user: Site, attributes: [Text]) -> List<Site> {
  attributes.flat_map(name => {
    sites = @members_by_name.get(name) else return []
    sites.filter(site => @can_see(user, site))
  })
}

// Product code doesn't depend on the tests' fakes.
fn Candidates.can_see(self, user: Site, other: Site) -> Bool {
  @suite.files.has(user.file) or not @suite.files.has(other.file)
}

// Whatever has the name of a test's parameter, in its class, its file or a conftest.py above it,
// counts as a fixture however it's declared.
fn Candidates.named_as_parameter(self, user: Site, name: Str) -> List<Site> {
  if not @suite.files.has(user.file) { return [] }
  in_files = fixtures.files_for(user.file).flat_map(file => @top_level(file, name))
  class = @class_around(user) else return in_files
  in_files + @members(user, @families.ancestors[class], [name])
}

pub fn Candidates.top_level(self, file: Str, name: Str) -> List<Site> {
  reference = Reference { origin: :top_level(name), attributes: [] }
  @code.candidate_targets(file, reference).map(target => target.site)
}

// Python may call any special method on a self that's used whole, as in `self[drug]` or
// `with self`.
pub fn Candidates.special_methods_for(self, method: Site, class: Site) -> List<Site> {
  definition = @code.at(method)
  whole_self = Reference { origin: :own_class, attributes: [] }
  if definition.kind != :function or not definition.references.has(whole_self) { return [] }
  family = Set.of(@family(class)).keys()

  // An heir's unknown base isn't guessed at, as that would bring every constructor in the project.
  @special_names.flat_map(name => {
    @members(method, family, [name]) + @attributes_of(method, [class], [name])
  })
}
