// The order in which edges are considered. Retired ones come last, when the plan is finished.

import ./graphs { Edge, Graph, are_edges }
import ./rule {
  comes_first, follows_the_rule, has_acceptable_way, has_no_needless_edge, is_in_order,
  is_justified,
}
import ./stretches { Stretch }

part proofs/turns

// Required edges go first, since they'll be there anyway and can serve as detours.
pub fn rank(edge: Edge) -> Int {
  if edge.is_required { -1 } else { edge.length }
}

// The graph's edges, in the order of their turns.
pub fn ranked_edges(graph: Graph, is_retired: [Bool]) -> List<Size> {
  proved require is_retired.size == graph.edges.size
  claim is_ranked(graph, is_retired, result)

  var order = graph.edge_indexes()
  order.sort_by_int(index => rank(graph.edges[index]))
  if is_retired.has(true) { order.sort_by_int(index => Int(is_retired[index])) }
  order
}
