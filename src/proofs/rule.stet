// Why the rule gives a spanner, and leaves no choice.

part of rule

pub proof fn accepting_spoils_nothing(
  graph: Graph,
  kept: [Int],
  stretch: Stretch,
  can_lose: [Bool],
  index: Int,
) {
  require 0 <= index < graph.edges.size
  claim has_acceptable_way(graph, kept + [index], stretch, can_lose, index)
  claim every other in 0..graph.edges.size {
    if has_acceptable_way(graph, kept, stretch, can_lose, other) {
      has_acceptable_way(graph, kept + [index], stretch, can_lose, other)
    }
  } by {
    prove every lost: Size? {
      if withstands(graph, kept, stretch, other, lost) {
        withstands(graph, kept + [index], stretch, other, lost)
      }
    } by {
      edge = graph.edges[other]
      limit = stretches.scaled(edge.length, stretch.numerator, stretch.denominator)
      more = survivors(kept + [index], lost)
      routes.reach_survives(graph, survivors(kept, lost), more, edge.from, edge.to, limit)
    }
  }

  prove every lost: Size? {
    if not is_lost(index, lost) { withstands(graph, kept + [index], stretch, index, lost) }
  } by {
    more = survivors(kept + [index], lost)
    promises.kept_edge_is_covered(graph, more, index, stretch.numerator, stretch.denominator)
  }
}

// Every edge has an acceptable way round, and a trip is just a series of edges.
pub proof fn acceptable_ways_make_a_spanner(
  graph: Graph,
  kept: [Int],
  stretch: Stretch,
  can_lose: [Bool],
) {
  require every index in 0..graph.edges.size {
    has_acceptable_way(graph, kept, stretch, can_lose, index)
  }

  claim every lost: Size? {
    if is_possible(can_lose, lost) {
      promises.is_spanner(graph, kept, stretch.numerator, stretch.denominator, lost)
        and promises.stays_connected(graph, kept, lost)
    }
  } by {
    promises.covered_edges_make_a_spanner(graph, kept, stretch.numerator, stretch.denominator, lost)

    // Those ways round also keep every edge's ends connected.
    promises.connected_ends_connect_all(graph, kept, lost)
  }
}

// If two plans agree up to some turn, the first can't then accept an edge that the second skips.
proof fn no_turn_is_skipped(
  graph: Graph,
  a: [Int],
  b: [Int],
  stretch: Stretch,
  can_lose: [Bool],
  retired: [Int],
  turn: Int,
) {
  require follows_the_rule(graph, a, stretch, can_lose, retired)
  require follows_the_rule(graph, b, stretch, can_lose, retired)
  require 0 <= turn < a.size, turn <= b.size, a[..turn] == b[..turn]
  claim turn < b.size and not comes_first(graph, a[turn], b[turn])

  index = a[turn]
  if turn < b.size and not comes_first(graph, index, b[turn]) { return }
  prove not b.has(index)
  earlier = accepted_before(graph, b, index)
  prove every other in earlier { a[..turn].has(other) }
  prove has_acceptable_way(graph, earlier, stretch, can_lose, index)
  prove every lost: Size? {
    if withstands(graph, earlier, stretch, index, lost) {
      withstands(graph, a[..turn], stretch, index, lost)
    }
  } by {
    edge = graph.edges[index]
    limit = stretches.scaled(edge.length, stretch.numerator, stretch.denominator)
    more = survivors(a[..turn], lost)
    routes.reach_survives(graph, survivors(earlier, lost), more, edge.from, edge.to, limit)
  }

  prove has_acceptable_way(graph, a[..turn], stretch, can_lose, index)
}

proof fn plans_agree_from(
  graph: Graph,
  a: [Int],
  b: [Int],
  stretch: Stretch,
  can_lose: [Bool],
  retired: [Int],
  turn: Int,
) {
  require follows_the_rule(graph, a, stretch, can_lose, retired)
  require follows_the_rule(graph, b, stretch, can_lose, retired)
  require 0 <= turn <= a.size, turn <= b.size, a[..turn] == b[..turn]
  decreases a.size - turn
  claim a == b

  if turn < b.size {
    no_turn_is_skipped(graph, b, a, stretch, can_lose, retired, turn)
  }

  if turn < a.size {
    no_turn_is_skipped(graph, a, b, stretch, can_lose, retired, turn)
    plans_agree_from(graph, a, b, stretch, can_lose, retired, turn + 1)
  }
}

// The rule leaves no choice, so a refusal can't rest on some other plan than the one that's due.
pub proof fn only_one_plan_follows_the_rule(
  graph: Graph,
  kept: [Int],
  stretch: Stretch,
  can_lose: [Bool],
  retired: [Int],
) {
  require follows_the_rule(graph, kept, stretch, can_lose, retired)
  claim every plan: Walk {
    if follows_the_rule(graph, plan.edges, stretch, can_lose, retired) { plan.edges == kept }
  } by {
    plans_agree_from(graph, plan.edges, kept, stretch, can_lose, retired, 0)
  }
}

pub proof fn spanner_has_acceptable_ways(
  graph: Graph,
  kept: [Int],
  stretch: Stretch,
  can_lose: [Bool],
) {
  require promises.is_resilient(graph, kept, stretch, can_lose)
  claim every index in 0..graph.edges.size {
    has_acceptable_way(graph, kept, stretch, can_lose, index)
  }

  prove every lost: Size? {
    if is_possible(can_lose, lost) {
      every index in 0..graph.edges.size {
        is_lost(index, lost) or withstands(graph, kept, stretch, index, lost)
      }
    }
  } by {
    promises.spanner_covers_its_edges(graph, kept, stretch.numerator, stretch.denominator, lost)
  }
}
