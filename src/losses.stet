// Which edges can be lost, and what's left when one is.
//
// A loss is an edge's index, or none if nothing is lost. `can_lose` has a Bool for each of the
// graph's edges, or is empty if the call is an ordinary one, in which nothing is ever lost.

import ./graphs { Graph, NoSuchEdge }

// These edges, without the one that's lost, however often it's listed.
pub spec fn survivors(edges: [Int], lost: Size?) -> [Int] {
  index = lost else return edges
  edges.filter(other => other != index)
}

// Whether each of the graph's edges can be lost.
pub fn unprotected(graph: Graph, protected: [Int]) -> List<Bool> fails NoSuchEdge {
  graphs.check_indexes(graph, protected)
  var can_lose = List.filled(graph.edges.size, true)
  for index in protected { can_lose[index] = false }
  can_lose
}

// Those of some edges that can be lost, in the same order.
pub fn exposed(edges: [Size], can_lose: [Bool]) -> List<Size> {
  edges.filter(index => can_lose[index])
}
