// Rolls results up through parent requirements.
import graph
import ./requirements { Catalog }

// Returns the ids of the incomplete requirements, given those that need work themselves.
pub fn incomplete(catalog: Catalog, unsettled: [Text]) -> Set<Text> {
  claim every id in unsettled { result.has(id) }

  // A parent is complete only when all its children are.
  claim every id, child in catalog {
    if result.has(id) {
      every parent in child.parents { result.has(parent) }
    }
  }

  // Nothing is incomplete without a cause.
  claim result.is_empty() == unsettled.is_empty()
  claim every id in result {
    unsettled.has(id) or any child in result { parents_of(catalog, child).has(id) }
  }

  // The same, going down from each parent.
  claim if requirements.is_linked(catalog) {
    every id, parent in catalog {
      result.has(id) == (unsettled.has(id) or parent.children.any(child => result.has(child)))
    }
  }

  graph.reachable(unsettled, id => parents_of(catalog, id))
}

fn parents_of(catalog: Catalog, id: Str) -> List<Text> { catalog.get(id)?.parents else [] }
