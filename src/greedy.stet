// Chooses the edges of a spanner.

import ./graphs { Edge, Graph }
import ./routers { Router }
import ./stretches { Stretch }

// How much searching it's worth to settle one edge early. This only affects speed.
const effort_per_edge = 16

// Returns the indexes of the edges to keep, in the order that they were accepted.
pub fn select(graph: Graph, stretch: Stretch) -> List<Size> {
  edges_at = edges_by_node(graph)
  var router = Router.new(graph), has_detour = List.filled(graph.edges.size, false)
  for index in ranked_edges(graph) {
    if has_detour[index] { continue }
    edge = graph.edges[index]

    // Looking ahead costs time for each edge at `near`, so that shouldn't be a hub.
    near = if edges_at[edge.from].size <= edges_at[edge.to].size { edge.from } else { edge.to }
    limit = stretch.limit(edge.length)
    if edge.is_required or not router.is_within(near, edge.other_end(near), limit) {
      router.add(index)
    } else {
      look_ahead(edit router, stretch, near, edges_at[near], edit has_detour)
    }
  }

  router.network.edges
}

// Marks those of a node's edges that already have an acceptable detour. Accepted edges are never
// removed, so they'll still have it when their turn comes. In a dense graph, this settles nearly
// every edge without a search of its own.
fn look_ahead(
  edit router: Router,
  stretch: Stretch,
  node: Size,
  indexes: [Size],
  edit has_detour: List<Bool>,
) {
  router.explore(node, effort_per_edge * indexes.size)
  for index in indexes {
    if has_detour[index] { continue }
    edge = router.network.graph.edges[index]
    length = router.known_length(node, edge.other_end(node)) else continue
    has_detour[index] = length <= stretch.limit(edge.length)
  }
}

// The optional edges at each node.
fn edges_by_node(graph: Graph) -> List<List<Size>> {
  var edges_at = List.filled(graph.node_count, List<Size>())
  for index, edge in graph.edges {
    if edge.is_required { continue }
    edges_at[edge.from].push(index)
    edges_at[edge.to].push(index)
  }

  edges_at
}

// Required edges go first, since they'll be there anyway and can serve as detours.
fn rank(edge: Edge) -> Int {
  if edge.is_required { -1 } else { edge.length }
}

fn ranked_edges(graph: Graph) -> List<Size> {
  var order = graph.edge_indexes()
  order.sort_by_int(index => rank(graph.edges[index]))
  order
}
