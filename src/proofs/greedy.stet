// What stays true as edges are accepted.

part of greedy

spec fn is_optional_at(graph: Graph, node: Int, index: Int) -> Bool {
  graph.edges.get(index) is some(edge)
    and not edge.is_required
    and (edge.from == node or edge.to == node)
}

// The order of turns, with the retired edges after all of the others.
spec fn goes_before(graph: Graph, is_retired: [Bool], a: Int, b: Int) -> Bool {
  if is_retired.get(a) == is_retired.get(b) {
    comes_first(graph, a, b)
  } else {
    is_retired.get(b) == true
  }
}

// Whether this has each of the graph's edges, in the order of their turns.
spec fn is_ranked(graph: Graph, is_retired: [Bool], order: [Int]) -> Bool {
  is_retired.size == graph.edges.size
    and are_edges(graph, order)
    and (every j in 0..order.size {
      every i in 0..j { goes_before(graph, is_retired, order[i], order[j]) }
    })
    and every index in 0..graph.edges.size { order.has(index) }
}

// Whether these are the edges that the rule accepts before this turn.
spec fn is_plan_so_far(
  graph: Graph,
  kept: [Int],
  stretch: Stretch,
  can_lose: [Bool],
  is_retired: [Bool],
  order: [Int],
  turn: Int,
) -> Bool {
  require is_ranked(graph, is_retired, order)

  0 <= turn <= order.size
    and is_in_order(graph, kept)
    and has_no_needless_edge(graph, kept, stretch, can_lose)
    and (every index in kept {
      not is_retired[index] and every i in turn..order.size {
        is_retired[order[i]] or comes_first(graph, index, order[i])
      }
    })
    and (every i in 0..turn { has_acceptable_way(graph, kept, stretch, can_lose, order[i]) })
    and (every i in 0..turn {
      is_retired[order[i]] or is_justified(graph, kept, stretch, can_lose, order[i])
    })
    and every i in 0..turn {
      if graph.edges[order[i]].is_required { kept.has(order[i]) }
    }
}

// The plan is still right once this turn's edge is left out or accepted, whichever is due.
proof fn turn_is_taken(
  graph: Graph,
  kept: [Int],
  stretch: Stretch,
  can_lose: [Bool],
  is_retired: [Bool],
  order: [Int],
  turn: Int,
) {
  require is_ranked(graph, is_retired, order), turn < order.size
  require is_plan_so_far(graph, kept, stretch, can_lose, is_retired, order, turn)

  spec index = order[turn]
  spec is_omitted =
    not graph.edges[index].is_required and has_acceptable_way(graph, kept, stretch, can_lose, index)
  claim not kept.has(index)
  claim if is_omitted {
    is_plan_so_far(graph, kept, stretch, can_lose, is_retired, order, turn + 1)
  }

  claim if not is_omitted and not is_retired[index] {
    is_plan_so_far(graph, kept + [index], stretch, can_lose, is_retired, order, turn + 1)
  }

  accepting_spoils_nothing(graph, kept, stretch, can_lose, index)
}

spec fn Opening.is_true_of(self, graph: Graph, can_lose: [Bool]) -> Bool {
  not can_lose.has(true)
    and @clusters.is_true_of(graph, @kept)
    and @clusters.is_merger(graph, @merged)
}

// Only a detour of length 0 is acceptable for an edge of length 0.
proof fn cluster_is_a_way(
  joined: Clusters,
  graph: Graph,
  kept: [Int],
  stretch: Stretch,
  can_lose: [Bool],
  index: Int,
) {
  require not can_lose.has(true), joined.is_true_of(graph, kept)
  require 0 <= index < graph.edges.size, graph.edges[index].length == 0
  claim joined.hold(graph.edges[index]) == has_acceptable_way(graph, kept, stretch, can_lose, index)

  clusters.clusters_decide(joined, graph, kept, index)
  prove joined.hold(graph.edges[index]) == withstands(graph, kept, stretch, index, none)
}

proof fn merging_changes_no_turn(
  graph: Graph,
  opening: Opening,
  kept: [Int],
  stretch: Stretch,
  can_lose: [Bool],
  index: Int,
) {
  require opening.is_true_of(graph, can_lose), every other in opening.kept { kept.has(other) }
  require 0 <= index < graph.edges.size
  claim has_acceptable_way(opening.merged, kept, stretch, can_lose, index)
    == has_acceptable_way(graph, kept, stretch, can_lose, index)

  limit = stretches.scaled(graph.edges[index].length, stretch.numerator, stretch.denominator)
  clusters.merging_changes_no_distance(
    opening.clusters, graph, opening.merged, opening.kept, kept, index, limit,
  )
}

// Only optional edges that have an acceptable detour are marked.
spec fn are_marks_right(
  graph: Graph,
  kept: [Int],
  stretch: Stretch,
  can_lose: [Bool],
  has_detour: [Bool],
) -> Bool {
  has_detour.size == graph.edges.size and every index, is_marked in has_detour {
    if is_marked {
      not graph.edges[index].is_required
        and has_acceptable_way(graph, kept, stretch, can_lose, index)
    }
  }
}

// The same, except that a mark may still depend on risks that are open.
spec fn are_marks_pending(
  graph: Graph,
  kept: [Int],
  stretch: Stretch,
  can_lose: [Bool],
  has_detour: [Bool],
  open: [Risk],
) -> Bool {
  has_detour.size == graph.edges.size and every index, is_marked in has_detour {
    if is_marked {
      not graph.edges[index].is_required
        and (has_acceptable_way(graph, kept, stretch, can_lose, index)
          or (withstands(graph, kept, stretch, index, none)
            and has_all_risks(graph, kept, can_lose, index, open)))
    }
  }
}

proof fn risks_decide(
  graph: Graph,
  kept: [Int],
  stretch: Stretch,
  can_lose: [Bool],
  index: Int,
  open: [Risk],
) {
  require withstands(graph, kept, stretch, index, none),
    has_all_risks(graph, kept, can_lose, index, open)
  require every risk in open {
    if risk.edge == index { withstands(graph, kept, stretch, index, risk.lost) }
  }

  claim has_acceptable_way(graph, kept, stretch, can_lose, index)
}

proof fn marks_stay_pending(
  graph: Graph,
  kept: [Int],
  stretch: Stretch,
  can_lose: [Bool],
  has_detour: [Bool],
  open: [Risk],
  more: [Risk],
) {
  require are_marks_pending(graph, kept, stretch, can_lose, has_detour, open)
  require every risk in open { more.has(risk) }
  claim are_marks_pending(graph, kept, stretch, can_lose, has_detour, more)

  prove every index in 0..graph.edges.size {
    if has_all_risks(graph, kept, can_lose, index, open) {
      has_all_risks(graph, kept, can_lose, index, more)
    }
  }
}

proof fn pending_marks_stand(
  graph: Graph,
  kept: [Int],
  stretch: Stretch,
  can_lose: [Bool],
  has_detour: [Bool],
  open: [Risk],
) {
  require are_marks_pending(graph, kept, stretch, can_lose, has_detour, open)
  require every risk in open {
    if has_detour.get(risk.edge) == true { withstands(graph, kept, stretch, risk.edge, risk.lost) }
  }

  claim are_marks_right(graph, kept, stretch, can_lose, has_detour)
}

proof fn either_end_will_do(graph: Graph, kept: [Int], stretch: Stretch, index: Int, end: Int) {
  require 0 <= index < graph.edges.size
  require graph.edges[index].from == end or graph.edges[index].to == end

  spec edge = graph.edges[index]
  spec limit = stretches.scaled(edge.length, stretch.numerator, stretch.denominator)
  claim covers(graph, kept, index, stretch.numerator, stretch.denominator)
    == reaches(graph, kept, end, edge.other_end(end), limit)

  if reaches(graph, kept, edge.from, edge.to, limit) {
    routes.reach_is_mutual(graph, kept, edge.from, edge.to, limit)
  }
}

proof fn accepting_spoils_nothing(
  graph: Graph,
  kept: [Int],
  stretch: Stretch,
  can_lose: [Bool],
  index: Int,
) {
  require 0 <= index < graph.edges.size
  claim has_acceptable_way(graph, kept + [index], stretch, can_lose, index)
  claim every other in 0..graph.edges.size {
    if has_acceptable_way(graph, kept, stretch, can_lose, other) {
      has_acceptable_way(graph, kept + [index], stretch, can_lose, other)
    }
  } by {
    prove every lost: Size? {
      if withstands(graph, kept, stretch, other, lost) {
        withstands(graph, kept + [index], stretch, other, lost)
      }
    } by {
      edge = graph.edges[other]
      limit = stretches.scaled(edge.length, stretch.numerator, stretch.denominator)
      more = survivors(kept + [index], lost)
      routes.reach_survives(graph, survivors(kept, lost), more, edge.from, edge.to, limit)
    }
  }

  prove every lost: Size? {
    if not is_lost(index, lost) { withstands(graph, kept + [index], stretch, index, lost) }
  } by {
    more = survivors(kept + [index], lost)
    promises.kept_edge_is_covered(graph, more, index, stretch.numerator, stretch.denominator)
  }
}

// Every edge has an acceptable way round, and a trip is just a series of edges.
pub proof fn acceptable_ways_make_a_spanner(
  graph: Graph,
  kept: [Int],
  stretch: Stretch,
  can_lose: [Bool],
) {
  require every index in 0..graph.edges.size {
    has_acceptable_way(graph, kept, stretch, can_lose, index)
  }

  claim every lost: Size? {
    if is_possible(can_lose, lost) {
      promises.is_spanner(graph, kept, stretch.numerator, stretch.denominator, lost)
        and promises.stays_connected(graph, kept, lost)
    }
  } by {
    promises.covered_edges_make_a_spanner(graph, kept, stretch.numerator, stretch.denominator, lost)

    // Those ways round also keep every edge's ends connected.
    promises.bridged_edges_stay_connected(graph, kept, lost)
  }
}

// Once the retired edges' turns begin, every other edge has had its own.
proof fn plan_is_finished(
  graph: Graph,
  kept: [Int],
  stretch: Stretch,
  can_lose: [Bool],
  retired: [Int],
  is_retired: [Bool],
  order: [Int],
  turn: Int,
) {
  require is_ranked(graph, is_retired, order),
    every index, is_marked in is_retired { is_marked == retired.has(index) }
  require is_plan_so_far(graph, kept, stretch, can_lose, is_retired, order, turn)
  require turn < order.size, is_retired[order[turn]]
  claim follows_the_rule(graph, kept, stretch, can_lose, retired)
}

proof fn finished_plan_needs(
  graph: Graph,
  kept: [Int],
  stretch: Stretch,
  can_lose: [Bool],
  retired: [Int],
  index: Size,
) {
  require retired.has(index), follows_the_rule(graph, kept, stretch, can_lose, retired)
  require not has_acceptable_way(graph, kept, stretch, can_lose, index)
  claim CannotRetire.needed(index).is_true_of(graph, stretch, can_lose, retired)
}

// If two plans agree up to some turn, the first can't then accept an edge that the second skips.
proof fn no_turn_is_skipped(
  graph: Graph,
  a: [Int],
  b: [Int],
  stretch: Stretch,
  can_lose: [Bool],
  retired: [Int],
  turn: Int,
) {
  require follows_the_rule(graph, a, stretch, can_lose, retired)
  require follows_the_rule(graph, b, stretch, can_lose, retired)
  require 0 <= turn < a.size, turn <= b.size, a[..turn] == b[..turn]
  claim turn < b.size and not comes_first(graph, a[turn], b[turn])

  index = a[turn]
  if turn < b.size and not comes_first(graph, index, b[turn]) { return }
  prove not b.has(index)
  earlier = accepted_before(graph, b, index)
  prove every other in earlier { a[..turn].has(other) }
  prove has_acceptable_way(graph, earlier, stretch, can_lose, index)
  prove every lost: Size? {
    if withstands(graph, earlier, stretch, index, lost) {
      withstands(graph, a[..turn], stretch, index, lost)
    }
  } by {
    edge = graph.edges[index]
    limit = stretches.scaled(edge.length, stretch.numerator, stretch.denominator)
    more = survivors(a[..turn], lost)
    routes.reach_survives(graph, survivors(earlier, lost), more, edge.from, edge.to, limit)
  }

  prove has_acceptable_way(graph, a[..turn], stretch, can_lose, index)
}

proof fn plans_agree_from(
  graph: Graph,
  a: [Int],
  b: [Int],
  stretch: Stretch,
  can_lose: [Bool],
  retired: [Int],
  turn: Int,
) {
  require follows_the_rule(graph, a, stretch, can_lose, retired)
  require follows_the_rule(graph, b, stretch, can_lose, retired)
  require 0 <= turn <= a.size, turn <= b.size, a[..turn] == b[..turn]
  decreases a.size - turn
  claim a == b

  if turn < b.size {
    no_turn_is_skipped(graph, b, a, stretch, can_lose, retired, turn)
  }

  if turn < a.size {
    no_turn_is_skipped(graph, a, b, stretch, can_lose, retired, turn)
    plans_agree_from(graph, a, b, stretch, can_lose, retired, turn + 1)
  }
}

// The rule leaves no choice, so a refusal can't rest on some other plan than the one that's due.
pub proof fn only_one_plan_follows_the_rule(
  graph: Graph,
  kept: [Int],
  stretch: Stretch,
  can_lose: [Bool],
  retired: [Int],
) {
  require follows_the_rule(graph, kept, stretch, can_lose, retired)
  claim every plan: Walk {
    if follows_the_rule(graph, plan.edges, stretch, can_lose, retired) { plan.edges == kept }
  } by {
    plans_agree_from(graph, plan.edges, kept, stretch, can_lose, retired, 0)
  }
}

pub proof fn spanner_has_acceptable_ways(
  graph: Graph,
  kept: [Int],
  stretch: Stretch,
  can_lose: [Bool],
) {
  require promises.is_resilient(graph, kept, stretch, can_lose)
  claim every index in 0..graph.edges.size {
    has_acceptable_way(graph, kept, stretch, can_lose, index)
  }

  prove every lost: Size? {
    if is_possible(can_lose, lost) {
      every index in 0..graph.edges.size {
        is_lost(index, lost) or withstands(graph, kept, stretch, index, lost)
      }
    }
  } by {
    promises.spanner_covers_its_edges(graph, kept, stretch.numerator, stretch.denominator, lost)
  }
}
