// What it means to be a spanner, and why it's enough to look at single edges. Nothing here is
// compiled.

import ./graphs { Graph }
import ./losses { is_lost, is_possible, survivors }
import ./routes { Walk, connects, edge_length, leads, length_of, previous_node, reaches }
import ./stretches { Stretch, scaled }

// The full graph after a loss.
pub spec fn all_edges(graph: Graph, lost: Size?) -> [Int] {
  claim every index in 0..graph.edges.size { result.has(index) or is_lost(index, lost) }

  survivors(range_list(0, graph.edges.size), lost)
}

// For every trip in the graph, the kept edges offer one that's at most `numerator / denominator`
// times as long. Neither may use the edge that's lost.
pub spec fn is_spanner(
  graph: Graph,
  kept: [Int],
  numerator: Int,
  denominator: Int,
  lost: Size?,
) -> Bool {
  opaque

  require denominator >= 1

  every from: Int {
    every to: Int {
      every trip: Walk {
        if leads(graph, all_edges(graph, lost), trip.edges, from, to) {
          reaches(
            graph,
            survivors(kept, lost),
            from,
            to,
            scaled(length_of(graph, trip.edges), numerator, denominator),
          )
        }
      }
    }
  }
}

// Any two nodes that the graph connects, the kept edges do too, after the same loss.
pub spec fn stays_connected(graph: Graph, kept: [Int], lost: Size?) -> Bool {
  opaque

  every from: Int {
    every to: Int {
      if connects(graph, all_edges(graph, lost), from, to) {
        connects(graph, survivors(kept, lost), from, to)
      }
    }
  }
}

// The stretch is met with nothing lost, and after each possible loss.
pub spec fn is_resilient(graph: Graph, kept: [Int], stretch: Stretch, can_lose: [Bool]) -> Bool {
  every lost: Size? {
    if is_possible(can_lose, lost) {
      is_spanner(graph, kept, stretch.numerator, stretch.denominator, lost)
    }
  }
}

// Whether the kept edges offer a way between this edge's ends that's within the factor.
pub spec fn covers(
  graph: Graph,
  kept: [Int],
  index: Int,
  numerator: Int,
  denominator: Int,
) -> Bool {
  require denominator >= 1

  graph.edges.get(index) is some(edge)
    and reaches(graph, kept, edge.from, edge.to, scaled(edge.length, numerator, denominator))
}

// Whether the kept edges offer any way between this edge's ends.
pub spec fn connects_ends(graph: Graph, kept: [Int], index: Int) -> Bool {
  graph.edges.get(index) is some(edge) and connects(graph, kept, edge.from, edge.to)
}

pub proof fn kept_edge_is_covered(
  graph: Graph,
  kept: [Int],
  index: Int,
  numerator: Int,
  denominator: Int,
) {
  require 1 <= denominator <= numerator, 0 <= index < graph.edges.size, kept.has(index)
  claim covers(graph, kept, index, numerator, denominator)

  edge = graph.edges[index]
  routes.one_edge_leads(graph, kept, index, edge.from, edge.to)
}

// Replaces each edge of a trip by its detour.
proof fn trip_is_covered(
  graph: Graph,
  kept: [Int],
  numerator: Int,
  denominator: Int,
  trip: [Int],
  from: Int,
  to: Int,
  lost: Size?,
) {
  require denominator >= 1
  require every index in 0..graph.edges.size {
    is_lost(index, lost) or covers(graph, kept, index, numerator, denominator)
  }

  require leads(graph, all_edges(graph, lost), trip, from, to)
  decreases trip.size
  claim reaches(graph, kept, from, to, scaled(length_of(graph, trip), numerator, denominator))

  last = trip.last() else {
    routes.route_reaches(graph, kept, [], from, to, scaled(0, numerator, denominator))
    return
  }

  rest = trip[..trip.size - 1]
  previous = previous_node(graph, last, to)
  rest_limit = scaled(length_of(graph, rest), numerator, denominator)
  last_limit = scaled(edge_length(graph, last), numerator, denominator)
  trip_is_covered(graph, kept, numerator, denominator, rest, from, previous, lost)
  if graph.edges[last].to != to {
    routes.reach_is_mutual(graph, kept, to, previous, last_limit)
  }

  routes.reach_adds_up(graph, kept, from, previous, to, rest_limit, last_limit)

  // Rounding each part down can't give more than rounding the whole down.
  prove rest_limit + last_limit <= scaled(length_of(graph, trip), numerator, denominator)
}

pub proof fn covered_edges_make_a_spanner(
  graph: Graph,
  kept: [Int],
  numerator: Int,
  denominator: Int,
  lost: Size?,
) {
  require denominator >= 1
  require every index in 0..graph.edges.size {
    is_lost(index, lost) or covers(graph, survivors(kept, lost), index, numerator, denominator)
  }

  claim is_spanner(graph, kept, numerator, denominator, lost)

  prove every from: Int {
    every to: Int {
      every trip: Walk {
        if leads(graph, all_edges(graph, lost), trip.edges, from, to) {
          reaches(
            graph,
            survivors(kept, lost),
            from,
            to,
            scaled(length_of(graph, trip.edges), numerator, denominator),
          )
        }
      }
    }
  } by {
    trip_is_covered(
      graph,
      survivors(kept, lost),
      numerator,
      denominator,
      trip.edges,
      from,
      to,
      lost,
    )
  }
}

pub proof fn spanner_covers_its_edges(
  graph: Graph,
  kept: [Int],
  numerator: Int,
  denominator: Int,
  lost: Size?,
) {
  require denominator >= 1
  require is_spanner(graph, kept, numerator, denominator, lost)
  claim every index in 0..graph.edges.size {
    if not is_lost(index, lost) {
      covers(graph, survivors(kept, lost), index, numerator, denominator)
    }
  } by {
    edge = graph.edges[index]
    trip = Walk { edges: [index] }
    routes.one_edge_leads(graph, all_edges(graph, lost), index, edge.from, edge.to)
    prove leads(graph, all_edges(graph, lost), trip.edges, edge.from, edge.to)
    prove length_of(graph, trip.edges) == edge.length
  }
}

proof fn trip_stays_connected(
  graph: Graph,
  kept: [Int],
  trip: [Int],
  from: Int,
  to: Int,
  lost: Size?,
) {
  require every index in 0..graph.edges.size {
    is_lost(index, lost) or connects_ends(graph, kept, index)
  }

  require leads(graph, all_edges(graph, lost), trip, from, to)
  decreases trip.size
  claim connects(graph, kept, from, to)

  last = trip.last() else {
    routes.route_reaches(graph, kept, [], from, to, 0)
    return
  }

  previous = previous_node(graph, last, to)
  trip_stays_connected(graph, kept, trip[..trip.size - 1], from, previous, lost)
  if graph.edges[last].to != to { routes.connection_is_mutual(graph, kept, to, previous) }
  routes.connections_join(graph, kept, from, previous, to)
}

pub proof fn connected_ends_connect_all(graph: Graph, kept: [Int], lost: Size?) {
  require every index in 0..graph.edges.size {
    is_lost(index, lost) or connects_ends(graph, survivors(kept, lost), index)
  }

  claim stays_connected(graph, kept, lost)

  prove every from: Int {
    every to: Int {
      every trip: Walk {
        if leads(graph, all_edges(graph, lost), trip.edges, from, to) {
          connects(graph, survivors(kept, lost), from, to)
        }
      }
    }
  } by {
    trip_stays_connected(graph, survivors(kept, lost), trip.edges, from, to, lost)
  }
}

pub proof fn ends_stay_connected(graph: Graph, kept: [Int], lost: Size?) {
  require stays_connected(graph, kept, lost)
  claim every index in 0..graph.edges.size {
    if not is_lost(index, lost) { connects_ends(graph, survivors(kept, lost), index) }
  } by {
    edge = graph.edges[index]
    routes.one_edge_leads(graph, all_edges(graph, lost), index, edge.from, edge.to)
  }
}
