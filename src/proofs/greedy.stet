// What stays true as edges are accepted.

part of greedy

spec fn is_optional_at(graph: Graph, node: Int, index: Int) -> Bool {
  graph.edges.get(index) is some(edge)
    and not edge.is_required
    and (edge.from == node or edge.to == node)
}

// Only optional edges that have an acceptable detour are marked.
spec fn are_marks_right(graph: Graph, kept: [Int], stretch: Stretch, has_detour: [Bool]) -> Bool {
  has_detour.size == graph.edges.size and every index, is_marked in has_detour {
    if is_marked {
      not graph.edges[index].is_required and has_acceptable_way(graph, kept, stretch, index)
    }
  }
}

proof fn either_end_will_do(graph: Graph, kept: [Int], stretch: Stretch, index: Int, end: Int) {
  require 0 <= index < graph.edges.size
  require graph.edges[index].from == end or graph.edges[index].to == end

  spec edge = graph.edges[index]
  spec limit = stretches.scaled(edge.length, stretch.numerator, stretch.denominator)
  claim has_acceptable_way(graph, kept, stretch, index)
    == reaches(graph, kept, end, edge.other_end(end), limit)

  if reaches(graph, kept, edge.from, edge.to, limit) {
    routes.reach_is_mutual(graph, kept, edge.from, edge.to, limit)
  }
}

proof fn accepting_spoils_nothing(graph: Graph, kept: [Int], stretch: Stretch, index: Int) {
  require 0 <= index < graph.edges.size
  claim has_acceptable_way(graph, kept + [index], stretch, index)
  claim every other in 0..graph.edges.size {
    if has_acceptable_way(graph, kept, stretch, other) {
      has_acceptable_way(graph, kept + [index], stretch, other)
    }
  } by {
    edge = graph.edges[other]
    limit = stretches.scaled(edge.length, stretch.numerator, stretch.denominator)
    routes.reach_survives(graph, kept, kept + [index], edge.from, edge.to, limit)
  }

  promises.kept_edge_is_covered(
    graph,
    kept + [index],
    index,
    stretch.numerator,
    stretch.denominator,
  )
}

proof fn earlier_turns_stand(graph: Graph, kept: [Int], stretch: Stretch, index: Int) {
  claim every other in 0..graph.edges.size {
    if comes_first(graph, other, index) and is_justified(graph, kept, stretch, other) {
      is_justified(graph, kept + [index], stretch, other)
    }
  }
}
