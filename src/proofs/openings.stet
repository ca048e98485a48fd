// Why an opening changes no decision.

part of openings

pub spec fn Opening.is_true_of(self, graph: Graph, can_lose: [Bool]) -> Bool {
  merger = @merger else return true
  not can_lose.has(true)
    and merger.clusters.is_true_of(graph, @kept)
    and merger.clusters.is_merger(graph, merger.merged)
}

// Only a detour of length 0 is acceptable for an edge of length 0.
proof fn cluster_is_a_way(
  joined: Clusters,
  graph: Graph,
  kept: [Int],
  stretch: Stretch,
  can_lose: [Bool],
  index: Int,
) {
  require not can_lose.has(true), joined.is_true_of(graph, kept)
  require 0 <= index < graph.edges.size, graph.edges[index].length == 0
  claim joined.hold(graph.edges[index]) == has_acceptable_way(graph, kept, stretch, can_lose, index)

  clusters.clusters_decide(joined, graph, kept, index)
  prove joined.hold(graph.edges[index]) == withstands(graph, kept, stretch, index, none)
}

pub proof fn merging_changes_no_turn(
  graph: Graph,
  opening: Opening,
  kept: [Int],
  stretch: Stretch,
  can_lose: [Bool],
  index: Int,
) {
  spec searched = opening.graph_to_search(graph)

  require opening.is_true_of(graph, can_lose), every other in opening.kept { kept.has(other) }
  require 0 <= index < graph.edges.size

  claim has_acceptable_way(searched, kept, stretch, can_lose, index)
    == has_acceptable_way(graph, kept, stretch, can_lose, index)

  merger = opening.merger else return
  limit = stretches.scaled(graph.edges[index].length, stretch.numerator, stretch.denominator)
  clusters.merging_changes_no_distance(
    merger.clusters, graph, merger.merged, opening.kept, kept, index, limit,
  )
}
