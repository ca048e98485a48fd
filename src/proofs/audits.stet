// Why the worst of the omitted edges is the worst of all trips.

part of audits

// Whether this is an edge's real length, and that of its shortest detour.
spec fn Growth.is_measured(self, graph: Graph, kept: [Int]) -> Bool {
  graph.edges.get(@edge) is some(edge)
    and @length == edge.length
    and is_distance(graph, kept, edge.from, edge.to, @detour_length)
}

spec fn Growth.has_grown(self, graph: Graph, kept: [Int]) -> Bool {
  @is_measured(graph, kept) and @detour_length > @length
}

// Whether an edge's ends are still connected, by a way that has grown no more than `worst` has.
spec fn is_no_worse(graph: Graph, kept: [Int], index: Int, worst: Growth?) -> Bool {
  trip = worst else return covers(graph, kept, index, 1, 1)
  if trip.length <= 0 { return bridges(graph, kept, index) }
  covers(graph, kept, index, trip.detour_length, trip.length)
}

// An edge is covered by just those factors that allow its shortest detour.
proof fn detour_decides(
  graph: Graph,
  kept: [Int],
  index: Int,
  detour: Route,
  numerator: Int,
  denominator: Int,
) {
  require denominator >= 1, is_detour(graph, kept, index, detour)
  claim bridges(graph, kept, index)
  claim covers(graph, kept, index, numerator, denominator)
    == (detour.length * denominator <= graph.edges[index].length * numerator)
}

proof fn detour_is_measured(graph: Graph, kept: [Int], trip: Growth, worst: Growth?) {
  require trip.is_measured(graph, kept)
  require if worst is some(known) { known.has_grown(graph, kept) }

  claim if trip.detour_length <= trip.length { is_no_worse(graph, kept, trip.edge, worst) }
  claim if worst is some(known)
      and trip.detour_length * known.length <= known.detour_length * trip.length {
    is_no_worse(graph, kept, trip.edge, worst)
  }
}

proof fn worse_trip_takes_over(graph: Graph, kept: [Int], worst: Growth?, trip: Growth) {
  require trip.has_grown(graph, kept)
  require if worst is some(known) {
    known.has_grown(graph, kept)
      and trip.detour_length * known.length > known.detour_length * trip.length
  }

  claim is_no_worse(graph, kept, trip.edge, trip)
  claim every index in 0..graph.edges.size {
    if is_no_worse(graph, kept, index, worst) { is_no_worse(graph, kept, index, trip) }
  }
}

proof fn worst_edge_is_worst_trip(graph: Graph, kept: [Int], worst: Growth?) {
  require if worst is some(trip) { trip.has_grown(graph, kept) }
  require every index in 0..graph.edges.size {
    kept.has(index) or is_no_worse(graph, kept, index, worst)
  }

  claim if worst is none { is_spanner(graph, kept, 1, 1, none) }
  claim if worst is some(trip) {
    if trip.length == 0 {
      stays_connected(graph, kept, none)
    } else {
      is_spanner(graph, kept, trip.detour_length, trip.length, none)
    }
  }

  prove every index in 0..graph.edges.size {
    if kept.has(index) { is_no_worse(graph, kept, index, worst) }
  } by {
    promises.kept_edge_is_covered(graph, kept, index, 1, 1)
  }

  if worst is some(trip) {
    if trip.length == 0 {
      promises.bridged_edges_stay_connected(graph, kept, none)
    } else {
      promises.covered_edges_make_a_spanner(graph, kept, trip.detour_length, trip.length, none)
    }
  } else {
    // No edge has grown, so no trip has.
    promises.covered_edges_make_a_spanner(graph, kept, 1, 1, none)
  }
}

proof fn larger_factor_is_met(graph: Graph, kept: [Int], a: Int, b: Int, c: Int, d: Int) {
  require b >= 1, d >= 1, a * d <= c * b, is_spanner(graph, kept, a, b, none)
  claim is_spanner(graph, kept, c, d, none)

  promises.spanner_covers_its_edges(graph, kept, a, b, none)

  promises.covered_edges_make_a_spanner(graph, kept, c, d, none)
}

pub proof fn verdict_decides(graph: Graph, kept: [Int], verdict: Audit, stretch: Stretch) {
  require verdict.is_true_of(graph, kept)

  spec numerator = stretch.numerator
  spec denominator = stretch.denominator
  claim verdict.is_within(stretch) == is_spanner(graph, kept, numerator, denominator, none)

  if is_spanner(graph, kept, numerator, denominator, none) {
    promises.spanner_covers_its_edges(graph, kept, numerator, denominator, none)
  }

  match verdict {
    :unchanged => larger_factor_is_met(graph, kept, 1, 1, numerator, denominator)
    :stretched(trip) | :unbounded(trip) => {
      detour_decides(graph, kept, trip.edge, trip.detour, numerator, denominator)
      if trip.detour.length * denominator <= trip.length * numerator {
        larger_factor_is_met(graph, kept, trip.detour.length, trip.length, numerator, denominator)
      }
    }
    :disconnected(index) => prove not covers(graph, kept, index, numerator, denominator)
  }
}
