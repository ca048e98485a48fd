// Finds the edges that no plan can back up.

import ./graphs { Graph }
import ./routers { Router }

// The edges that can be lost, and whose loss separates their ends in the full graph, in the graph's
// order. A resilient spanner has the same ones, so only its `kept` edges are searched.
pub fn weak_edges(graph: Graph, kept: [Size], can_lose: [Bool]) -> List<Size> {
  is_sole = sole_links(graph, kept)
  graph.edge_indexes().filter(index => can_lose[index] and is_sole[index])
}

// Marks each kept edge that's the only way between its ends.
//
// An edge is that if its ends were apart when it was added, until a later one closes a cycle
// through it. Trying each loss instead would search half of a long chain for each of its edges.
fn sole_links(graph: Graph, kept: [Size]) -> List<Bool> {
  var router = Router.new(graph), is_sole = List.filled(graph.edges.size, false)
  for index in kept {
    edge = graph.edges[index]
    if router.shortest_route(edge.from, edge.to) is some(cycle) {
      for other in cycle.edges { is_sole[other] = false }
    } else {
      is_sole[index] = true
    }

    router.add(index)
  }

  is_sole
}
