// Which edges can be lost, and what's left when one is.
//
// A loss is an edge's index, or none if nothing is lost. `can_lose` has a Bool for each of the
// graph's edges, or is empty if the call is an ordinary one, in which nothing is ever lost.

import ./graphs { Graph, NoSuchEdge, are_edges }

pub spec fn is_lost(index: Int, lost: Size?) -> Bool { lost is some(other) and other == index }

// It's always possible that nothing is lost.
pub spec fn is_possible(can_lose: [Bool], lost: Size?) -> Bool {
  index = lost else return true
  index < can_lose.size and can_lose[index]
}

// Any of the graph's edges can be lost but these.
pub spec fn all_but(graph: Graph, protected: [Int]) -> [Bool] {
  range_list(0, graph.edges.size).map(index => not protected.has(index))
}

// These edges, without the one that's lost, however often it's listed.
pub spec fn survivors(edges: [Int], lost: Size?) -> [Int] {
  claim every other in result { edges.has(other) and not is_lost(other, lost) }
  claim every other in edges { result.has(other) or is_lost(other, lost) }

  index = lost else return edges
  edges.filter(other => other != index)
}

// Whether each of the graph's edges can be lost.
pub fn unprotected(graph: Graph, protected: [Int]) -> List<Bool> fails NoSuchEdge {
  claim succeeds == are_edges(graph, protected)
  claim if fails error { error.is_true_of(graph, protected) }
  claim if succeeds { result == all_but(graph, protected) }

  graphs.check_indexes(graph, protected)
  var can_lose = List.filled(graph.edges.size, true)
  for index in protected { can_lose[index] = false }
  can_lose
}

// Those of some edges that can be lost, in the same order.
pub fn exposed(edges: [Size], can_lose: [Bool]) -> List<Size> {
  proved require every index in edges { index < can_lose.size }

  edges.filter(index => can_lose[index])
}
