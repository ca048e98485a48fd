// Which edges can be lost, and what's left when one is.
//
// A loss is an edge's index, or none if nothing is lost. An edge that can be lost is called
// unprotected, and code only learns which those are from an Unprotected. Claims describe that set
// by a list, `can_lose`, whose meaning `is_possible` gives.

import ./graphs { Graph, NoSuchEdge, are_edges }

pub spec fn is_lost(index: Int, lost: Size?) -> Bool { lost is some(other) and other == index }

// It's always possible that nothing is lost.
pub spec fn is_possible(can_lose: [Bool], lost: Size?) -> Bool {
  index = lost else return true
  index < can_lose.size and can_lose[index]
}

// Any of the graph's edges can be lost but these.
pub spec fn all_but(graph: Graph, protected: [Int]) -> [Bool] {
  range_list(0, graph.edges.size).map(index => not protected.has(index))
}

// These edges, without the one that's lost, however often it's listed.
pub spec fn survivors(edges: [Int], lost: Size?) -> [Int] {
  claim every other in result { edges.has(other) and not is_lost(other, lost) }
  claim every other in edges { result.has(other) or is_lost(other, lost) }

  index = lost else return edges
  edges.filter(other => other != index)
}

// The set of edges that can be lost.
pub type Unprotected { marks: List<Bool>, pub readonly size: Size }
  claim @size == @marks.count(is_marked => is_marked)

// The ordinary calls never lose an edge.
pub const no_edges = Unprotected { marks: [], size: 0 }

// All of the graph's edges but these.
pub fn Unprotected.new(graph: Graph, protected: [Int]) -> Unprotected fails NoSuchEdge {
  claim succeeds == are_edges(graph, protected)
  claim if fails error { error.is_true_of(graph, protected) }
  claim if succeeds { result.can_lose() == all_but(graph, protected) }

  graphs.check_indexes(graph, protected)
  var marks = List.filled(graph.edges.size, true)
  for index in protected { marks[index] = false }
  size = marks.count(is_marked => is_marked)
  Unprotected { marks, size }
}

pub spec fn Unprotected.can_lose(self) -> [Bool] { @marks }

pub fn Unprotected.has(self, index: Size) -> Bool {
  claim result == is_possible(@can_lose(), index)

  index < @marks.size and @marks[index]
}
