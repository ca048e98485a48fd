// Why an edge that's marked has an acceptable detour.

part of spares

pub spec fn is_optional_at(graph: Graph, node: Int, index: Int) -> Bool {
  graph.edges.get(index) is some(edge)
    and not edge.is_required
    and (edge.from == node or edge.to == node)
}

// Only optional edges that have an acceptable detour are marked.
pub spec fn are_marks_right(
  graph: Graph,
  kept: [Int],
  stretch: Stretch,
  can_lose: [Bool],
  has_detour: [Bool],
) -> Bool {
  has_detour.size == graph.edges.size and every index, is_marked in has_detour {
    if is_marked {
      not graph.edges[index].is_required
        and has_acceptable_way(graph, kept, stretch, can_lose, index)
    }
  }
}

// The same, except that a mark may still depend on risks that are open.
spec fn are_marks_pending(
  graph: Graph,
  kept: [Int],
  stretch: Stretch,
  can_lose: [Bool],
  has_detour: [Bool],
  open: [Risk],
) -> Bool {
  has_detour.size == graph.edges.size and every index, is_marked in has_detour {
    if is_marked {
      not graph.edges[index].is_required
        and (has_acceptable_way(graph, kept, stretch, can_lose, index)
          or (withstands(graph, kept, stretch, index, none)
            and has_all_risks(graph, kept, can_lose, index, open)))
    }
  }
}

proof fn risks_decide(
  graph: Graph,
  kept: [Int],
  stretch: Stretch,
  can_lose: [Bool],
  index: Int,
  open: [Risk],
) {
  require withstands(graph, kept, stretch, index, none),
    has_all_risks(graph, kept, can_lose, index, open)
  require every risk in open {
    if risk.edge == index { withstands(graph, kept, stretch, index, risk.lost) }
  }

  claim has_acceptable_way(graph, kept, stretch, can_lose, index)
}

proof fn marks_stay_pending(
  graph: Graph,
  kept: [Int],
  stretch: Stretch,
  can_lose: [Bool],
  has_detour: [Bool],
  open: [Risk],
  more: [Risk],
) {
  require are_marks_pending(graph, kept, stretch, can_lose, has_detour, open)
  require every risk in open { more.has(risk) }
  claim are_marks_pending(graph, kept, stretch, can_lose, has_detour, more)

  prove every index in 0..graph.edges.size {
    if has_all_risks(graph, kept, can_lose, index, open) {
      has_all_risks(graph, kept, can_lose, index, more)
    }
  }
}

proof fn pending_marks_stand(
  graph: Graph,
  kept: [Int],
  stretch: Stretch,
  can_lose: [Bool],
  has_detour: [Bool],
  open: [Risk],
) {
  require are_marks_pending(graph, kept, stretch, can_lose, has_detour, open)
  require every risk in open {
    if has_detour.get(risk.edge) == true { withstands(graph, kept, stretch, risk.edge, risk.lost) }
  }

  claim are_marks_right(graph, kept, stretch, can_lose, has_detour)
}

proof fn either_end_will_do(graph: Graph, kept: [Int], stretch: Stretch, index: Int, end: Int) {
  require 0 <= index < graph.edges.size
  require graph.edges[index].from == end or graph.edges[index].to == end

  spec edge = graph.edges[index]
  spec limit = stretches.scaled(edge.length, stretch.numerator, stretch.denominator)
  claim covers(graph, kept, index, stretch.numerator, stretch.denominator)
    == reaches(graph, kept, end, edge.other_end(end), limit)

  if reaches(graph, kept, edge.from, edge.to, limit) {
    routes.reach_is_mutual(graph, kept, edge.from, edge.to, limit)
  }
}
