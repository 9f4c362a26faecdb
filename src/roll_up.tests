type Number = Int where 0 <= it < 6

// Each edge is a parent and its child.
fn is_complete(number: Number, edges: [(Number, Number)], unsettled: [Number]) -> Bool {
  not unsettled.has(number)
    and edges.all(((parent, child)) => parent != number or is_complete(child, edges, unsettled))
}

test "it matches a model that works down from each parent" (
  pairs: List<(Number, Number)>,
  unsettled: List<Number>,
) {
  edges = pairs.filter(((parent, child)) => parent < child)  // The parser refuses cycles.
  var document = ""
  for number in 0..6 {
    document += "## R-{number}: r\n"
    for (parent, child) in edges {
      if child == number { document += "Parent: R-{parent}\n" }
    }
  }

  found = incomplete(requirements.parse(document), unsettled.map(number => "R-{number}"))
  for number in 0..6 {
    expect found.has("R-{number}") != is_complete(number, edges, unsettled)
  }
}
