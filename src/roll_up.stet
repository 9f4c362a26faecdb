// Rolls results up through parent requirements.
import graph
import ./requirements { Catalog }

// Returns the ids of the incomplete requirements, given those that need work themselves.
pub fn incomplete(catalog: Catalog, unsettled: [Text]) -> Set<Text> {
  claim every id in unsettled { result.has(id) }

  // A parent is complete only when all its children are.
  claim every id, child in catalog {
    if result.has(id) {
      every parent in child.parents { result.has(parent) }
    }
  }

  // Nothing is incomplete without a cause.
  claim every id in result {
    unsettled.has(id) or any child in result { parents_of(catalog, child).has(id) }
  }

  graph.reachable(unsettled, id => parents_of(catalog, id))
}

fn parents_of(catalog: Catalog, id: Str) -> List<Text> { catalog.get(id)?.parents else [] }
