// Chooses the edges of a spanner.

import ./graphs { Edge, Graph }
import ./routers { Router }
import ./stretches { Stretch }

// Returns the indexes of the edges to keep, in the order that they were accepted.
pub fn select(graph: Graph, stretch: Stretch) -> List<Size> {
  var router = Router.new(graph)
  for index in ranked_edges(graph) {
    edge = graph.edges[index]
    if edge.is_required or not router.is_within(edge.from, edge.to, stretch.limit(edge.length)) {
      router.add(index)
    }
  }

  router.network.edges
}

// Required edges go first, since they'll be there anyway and can serve as detours.
fn rank(edge: Edge) -> Int {
  if edge.is_required { -1 } else { edge.length }
}

fn ranked_edges(graph: Graph) -> List<Size> {
  var order = graph.edge_indexes()
  order.sort_by_int(index => rank(graph.edges[index]))
  order
}
