// What stays true from one turn to the next.

part of turns

// The order of turns, with the retired edges after all of the others.
spec fn goes_before(graph: Graph, is_retired: [Bool], a: Int, b: Int) -> Bool {
  if is_retired.get(a) == is_retired.get(b) {
    comes_first(graph, a, b)
  } else {
    is_retired.get(b) == true
  }
}

// Whether this has each of the graph's edges, in the order of their turns.
pub spec fn is_ranked(graph: Graph, is_retired: [Bool], order: [Int]) -> Bool {
  is_retired.size == graph.edges.size
    and are_edges(graph, order)
    and (every j in 0..order.size {
      every i in 0..j { goes_before(graph, is_retired, order[i], order[j]) }
    })
    and every index in 0..graph.edges.size { order.has(index) }
}

// Whether these are the edges that the rule accepts before this turn.
pub spec fn is_plan_so_far(
  graph: Graph,
  kept: [Int],
  stretch: Stretch,
  can_lose: [Bool],
  is_retired: [Bool],
  order: [Int],
  turn: Int,
) -> Bool {
  require is_ranked(graph, is_retired, order)

  0 <= turn <= order.size
    and is_in_order(graph, kept)
    and has_no_needless_edge(graph, kept, stretch, can_lose)
    and (every index in kept {
      not is_retired[index] and every i in turn..order.size {
        is_retired[order[i]] or comes_first(graph, index, order[i])
      }
    })
    and (every i in 0..turn { has_acceptable_way(graph, kept, stretch, can_lose, order[i]) })
    and (every i in 0..turn {
      is_retired[order[i]] or is_justified(graph, kept, stretch, can_lose, order[i])
    })
    and every i in 0..turn {
      if graph.edges[order[i]].is_required { kept.has(order[i]) }
    }
}

// The plan is still right once this turn's edge is left out or accepted, whichever is due.
pub proof fn turn_is_taken(
  graph: Graph,
  kept: [Int],
  stretch: Stretch,
  can_lose: [Bool],
  is_retired: [Bool],
  order: [Int],
  turn: Int,
) {
  require is_ranked(graph, is_retired, order), turn < order.size
  require is_plan_so_far(graph, kept, stretch, can_lose, is_retired, order, turn)

  spec index = order[turn]
  spec is_omitted =
    not graph.edges[index].is_required and has_acceptable_way(graph, kept, stretch, can_lose, index)
  claim not kept.has(index)
  claim if is_omitted {
    is_plan_so_far(graph, kept, stretch, can_lose, is_retired, order, turn + 1)
  }

  claim if not is_omitted and not is_retired[index] {
    is_plan_so_far(graph, kept + [index], stretch, can_lose, is_retired, order, turn + 1)
  }

  rule.accepting_spoils_nothing(graph, kept, stretch, can_lose, index)
}

// Once the retired edges' turns begin, every other edge has had its own.
pub proof fn plan_is_finished(
  graph: Graph,
  kept: [Int],
  stretch: Stretch,
  can_lose: [Bool],
  retired: [Int],
  is_retired: [Bool],
  order: [Int],
  turn: Int,
) {
  require is_ranked(graph, is_retired, order),
    every index, is_marked in is_retired { is_marked == retired.has(index) }
  require is_plan_so_far(graph, kept, stretch, can_lose, is_retired, order, turn)
  require turn < order.size, is_retired[order[turn]]
  claim follows_the_rule(graph, kept, stretch, can_lose, retired)
}
