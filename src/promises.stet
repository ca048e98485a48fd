// What it means to be a spanner, and why it's enough to look at single edges. Nothing here is
// compiled.

import ./graphs { Graph }
import ./routes { Walk, connects, edge_length, leads, length_of, previous_node, reaches }
import ./stretches { scaled }

pub spec fn all_edges(graph: Graph) -> [Int] { range_list(0, graph.edges.size) }

// For every trip in the graph, the kept edges offer one that's at most `numerator / denominator`
// times as long.
pub spec fn is_spanner(graph: Graph, kept: [Int], numerator: Int, denominator: Int) -> Bool {
  opaque

  require denominator >= 1

  every from: Int {
    every to: Int {
      every trip: Walk {
        if leads(graph, all_edges(graph), trip.edges, from, to) {
          reaches(
            graph,
            kept,
            from,
            to,
            scaled(length_of(graph, trip.edges), numerator, denominator),
          )
        }
      }
    }
  }
}

// Any two nodes that the graph connects, the kept edges do too.
pub spec fn stays_connected(graph: Graph, kept: [Int]) -> Bool {
  opaque

  every from: Int {
    every to: Int {
      if connects(graph, all_edges(graph), from, to) { connects(graph, kept, from, to) }
    }
  }
}

// Whether the kept edges offer a way between this edge's ends that's within the factor.
pub spec fn covers(
  graph: Graph,
  kept: [Int],
  index: Int,
  numerator: Int,
  denominator: Int,
) -> Bool {
  require denominator >= 1

  graph.edges.get(index) is some(edge)
    and reaches(graph, kept, edge.from, edge.to, scaled(edge.length, numerator, denominator))
}

// Whether the kept edges offer any way between this edge's ends.
pub spec fn bridges(graph: Graph, kept: [Int], index: Int) -> Bool {
  graph.edges.get(index) is some(edge) and connects(graph, kept, edge.from, edge.to)
}

pub proof fn kept_edge_is_covered(
  graph: Graph,
  kept: [Int],
  index: Int,
  numerator: Int,
  denominator: Int,
) {
  require 1 <= denominator <= numerator, 0 <= index < graph.edges.size, kept.has(index)
  claim covers(graph, kept, index, numerator, denominator)

  edge = graph.edges[index]
  routes.one_edge_leads(graph, kept, index, edge.from, edge.to)
}

// Replaces each edge of a trip by its detour.
proof fn trip_is_covered(
  graph: Graph,
  kept: [Int],
  numerator: Int,
  denominator: Int,
  trip: [Int],
  from: Int,
  to: Int,
) {
  require denominator >= 1
  require every index in 0..graph.edges.size { covers(graph, kept, index, numerator, denominator) }
  require leads(graph, all_edges(graph), trip, from, to)
  decreases trip.size
  claim reaches(graph, kept, from, to, scaled(length_of(graph, trip), numerator, denominator))

  last = trip.last() else {
    routes.route_reaches(graph, kept, [], from, to, scaled(0, numerator, denominator))
    return
  }

  rest = trip[..trip.size - 1]
  previous = previous_node(graph, last, to)
  rest_limit = scaled(length_of(graph, rest), numerator, denominator)
  last_limit = scaled(edge_length(graph, last), numerator, denominator)
  trip_is_covered(graph, kept, numerator, denominator, rest, from, previous)
  if graph.edges[last].to != to {
    routes.reach_is_mutual(graph, kept, to, previous, last_limit)
  }

  routes.reach_adds_up(graph, kept, from, previous, to, rest_limit, last_limit)

  // Rounding each part down can't give more than rounding the whole down.
  prove rest_limit + last_limit <= scaled(length_of(graph, trip), numerator, denominator)
}

pub proof fn covered_edges_make_a_spanner(
  graph: Graph,
  kept: [Int],
  numerator: Int,
  denominator: Int,
) {
  require denominator >= 1
  require every index in 0..graph.edges.size { covers(graph, kept, index, numerator, denominator) }
  claim is_spanner(graph, kept, numerator, denominator)

  prove every from: Int {
    every to: Int {
      every trip: Walk {
        if leads(graph, all_edges(graph), trip.edges, from, to) {
          reaches(
            graph,
            kept,
            from,
            to,
            scaled(length_of(graph, trip.edges), numerator, denominator),
          )
        }
      }
    }
  } by {
    trip_is_covered(graph, kept, numerator, denominator, trip.edges, from, to)
  }
}

pub proof fn spanner_covers_its_edges(graph: Graph, kept: [Int], numerator: Int, denominator: Int) {
  require denominator >= 1
  require is_spanner(graph, kept, numerator, denominator)
  claim every index in 0..graph.edges.size {
    covers(graph, kept, index, numerator, denominator)
  } by {
    edge = graph.edges[index]
    trip = Walk { edges: [index] }
    routes.one_edge_leads(graph, all_edges(graph), index, edge.from, edge.to)
    prove leads(graph, all_edges(graph), trip.edges, edge.from, edge.to)
    prove length_of(graph, trip.edges) == edge.length
  }
}

proof fn trip_is_bridged(graph: Graph, kept: [Int], trip: [Int], from: Int, to: Int) {
  require every index in 0..graph.edges.size { bridges(graph, kept, index) }
  require leads(graph, all_edges(graph), trip, from, to)
  decreases trip.size
  claim connects(graph, kept, from, to)

  last = trip.last() else {
    routes.route_reaches(graph, kept, [], from, to, 0)
    return
  }

  previous = previous_node(graph, last, to)
  trip_is_bridged(graph, kept, trip[..trip.size - 1], from, previous)
  if graph.edges[last].to != to { routes.connection_is_mutual(graph, kept, to, previous) }
  routes.connections_join(graph, kept, from, previous, to)
}

pub proof fn bridged_edges_stay_connected(graph: Graph, kept: [Int]) {
  require every index in 0..graph.edges.size { bridges(graph, kept, index) }
  claim stays_connected(graph, kept)

  prove every from: Int {
    every to: Int {
      every trip: Walk {
        if leads(graph, all_edges(graph), trip.edges, from, to) { connects(graph, kept, from, to) }
      }
    }
  } by {
    trip_is_bridged(graph, kept, trip.edges, from, to)
  }
}
