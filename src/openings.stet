// Takes the first turns, those of the required edges and the edges of length 0, with no searches.
// The nodes that are then no distance apart are merged, which makes the later searches quicker.

import ./clusters { Clusters }
import ./graphs { Graph }
import ./losses { Unprotected }
import ./rule { has_acceptable_way, withstands }
import ./stretches { Stretch }
import ./turns { is_plan_so_far, is_ranked, rank }

part proofs/openings

pub type Opening {
  pub readonly turn_count: Size,
  // The edges that were accepted in those turns.
  pub readonly kept: List<Size>,
  merger: Merger?,
}

// The kept edges' clusters, and a graph in which each is one node.
type Merger { clusters: Clusters, merged: Graph }

// It takes no turns if there's nothing to merge, or if an edge can be lost, since that could split
// a cluster.
pub fn Opening.new(
  graph: Graph,
  stretch: Stretch,
  unprotected: Unprotected,
  is_retired: [Bool],
  order: [Size],
) -> Opening {
  spec can_lose = unprotected.can_lose()

  proved require is_ranked(graph, is_retired, order)
  claim result.is_true_of(graph, can_lose)
  claim is_plan_so_far(graph, result.kept, stretch, can_lose, is_retired, order, result.turn_count)

  skipped = Opening { turn_count: 0, kept: [], merger: none }
  if unprotected.size > 0 { return skipped }
  turn_count =
    order.find_where(index => is_retired[index] or rank(graph.edges[index]) > 0) else order.size
  if order[..turn_count].all(index => graph.edges[index].length > 0) { return skipped }

  var clusters = Clusters.new(graph), kept = List<Size>()
  for turn in 0..turn_count {
    // The clusters stand in for searches of the kept edges.
    invariant clusters.is_true_of(graph, kept)

    // So these turns follow the same rule as the later ones.
    invariant is_plan_so_far(graph, kept, stretch, can_lose, is_retired, order, turn)

    index = order[turn]
    edge = graph.edges[index]
    proof turns.turn_is_taken(graph, kept, stretch, can_lose, is_retired, order, turn)
    proof if not edge.is_required {
      cluster_is_a_way(clusters, graph, kept, stretch, can_lose, index)
    }

    if edge.is_required or not clusters.hold(edge) { clusters.keep(graph, edit kept, index) }
  }

  merged = clusters.merge(graph)
  Opening { turn_count, kept, merger: Merger { clusters, merged } }
}

// The graph to search in the remaining turns. Its edges have the same indexes as the original's.
pub fn Opening.graph_to_search(self, original: Graph) -> read Graph {
  if @merger is some(merger) { merger.merged } else { original }
}
