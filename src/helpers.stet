// Finds a definition's direct helpers. Where Python leaves one in doubt, every candidate counts.
import graph
import ./candidates { Candidates }
import ./codebase { Codebase, Site }
import ./constants
import ./fixtures { Fixtures }
import ./setups
import ./suite { Suite }

// What a method depends on in its class without naming it.
const implicit_members: List<Text> =
  ["<class>", "__new__", "__init__", "__post_init__"] + setups.class_setup

pub type Finder {
  candidates: Candidates,
  fixtures: Fixtures,
  // What each site brings along, by its number. It's worked out once, as reviews share helpers.
  brings: graph.Graph = graph.Graph(),
  ingredients: graph.Graph = graph.Graph(),  // What else it brings as a direct helper.
  sites: List<Site> = [],
  numbers: Map<Site, Int> = Map(),
}
  claim every site, number in @numbers { @sites.get(number) == site }

pub fn Finder.new(take code: Codebase, take suite: Suite) -> Finder {
  claim identical(result.code(), old code) and identical(result.suite(), old suite)

  var finder = Finder { fixtures: Fixtures(code, suite.files), candidates: Candidates(code, suite) }
  for file, definitions in finder.candidates.code.files {
    for name, _ in definitions {
      site = Site { file, name }
      finder.numbers[site] = finder.sites.size
      finder.sites.push(site)
    }
  }

  finder.brings = finder.graph_of(site => constants.brought_by(finder.candidates, site))
  finder.ingredients = finder.graph_of(site => constants.ingredients_of(finder.candidates, site))
  finder
}

pub fn Finder.code(self) -> read Codebase { @candidates.code }
pub fn Finder.suite(self) -> read Suite { @candidates.suite }

fn Finder.graph_of(self, successors: fn(Site) -> List<Site>) -> graph.Graph {
  var lists = List<List<Int>>()
  for at, site in @sites {
    if at > 0 and constants.bring_alike(@candidates, @sites[at - 1], site) {
      lists.push(lists[at - 1])
    } else {
      lists.push(successors(site).map(each => @numbers[each]))
    }
  }

  graph.Graph.of_lists(lists)
}

// Returns the definitions that `user` refers to, itself among them, and all that they bring along.
pub fn Finder.helpers_of(self, user: Site) -> Set<Site> {
  claim result.has(user)
  claim every site in @candidates.named_by(user) { result.has(site) }
  claim every site in @implied_for(user) { result.has(site) }
  claim every site in setups.hooks_for(@candidates, @fixtures, user) { result.has(site) }
  claim every site in setups.fixtures_for(@candidates, @fixtures, user) { result.has(site) }

  named = @candidates.named_by(user) + @candidates.patches_for(user)
  hooks = setups.hooks_for(@candidates, @fixtures, user)
  requested = setups.fixtures_for(@candidates, @fixtures, user)
  @with_all_they_bring([user] + named + @implied_for(user) + hooks + requested)
}

fn Finder.with_all_they_bring(self, direct: [Site]) -> Set<Site> {
  claim every site in direct { result.has(site) }

  with_ingredients = @ingredients.reachable(direct.map(site => @numbers[site]))
  covered = @brings.reachable(with_ingredients.map(number => Int(number)))
  Set.of(covered.map(number => @sites[number]))
}

// Whether `helper` is among the helpers that are found for `user`.
pub spec fn Finder.finds(self, user: Site, helper: Site) -> Bool {
  opaque
  @helpers_of(user) returns _ and @helpers_of(user).has(helper)
}

pub fn Finder.helpers_of_all(self, users: [Site]) -> Set<Site> {
  claim every user in users { result.has(user) }
  claim every helper: Site {
    result.has(helper) == users.any(user => @finds(user, helper))
  }

  var found = Set<Site>()
  for at, user in users {
    invariant every helper: Site {
      found.has(helper) == users[..at].any(done => @finds(done, helper))
    }

    found.add_all(@helpers_of(user))
  }

  found
}

// Returns what a definition depends on without naming it, apart from a test's hooks and fixtures.
fn Finder.implied_for(self, user: Site) -> List<Site> {
  marks = setups.marks_for(@candidates, user)
  class = user.owner() else return marks
  ancestors = @candidates.families.ancestors[class]
  members = implicit_members.flat_map(name => ancestors.map(each => each.member(name)))
  marks + members.filter(site => @code().has(site)) + @candidates.special_methods_for(user, class)
}
