// What's left when an edge is lost. A loss is an edge's index, or none if nothing is lost.

// These edges, without the one that's lost, however often it's listed.
pub spec fn survivors(edges: [Int], lost: Size?) -> [Int] {
  index = lost else return edges
  edges.filter(other => other != index)
}
