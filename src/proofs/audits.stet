// Why the worst of the omitted edges is the worst of all trips.

part of audits

// Whether this verdict is of a trip that has grown by just this much.
pub spec fn reports(verdict: Audit, growth: Growth) -> Bool {
  match verdict {
    :stretched(trip) | :unbounded(trip) =>
      trip.length == growth.length and trip.detour.length == growth.detour_length
    :unchanged | :disconnected(_) => false
  }
}

// Whether an edge's ends are still connected after a loss, by a way that has grown no more than
// `worst` has.
pub spec fn is_no_worse(
  graph: Graph,
  kept: [Int],
  index: Int,
  lost: Size?,
  worst: Growth?,
) -> Bool {
  usable = survivors(kept, lost)
  growth = worst else return covers(graph, usable, index, 1, 1)
  if growth.length <= 0 { return connects_ends(graph, usable, index) }
  covers(graph, usable, index, growth.detour_length, growth.length)
}

// The same, of every trip that the full graph still offers.
pub spec fn is_no_trip_worse(graph: Graph, kept: [Int], lost: Size?, worst: Growth?) -> Bool {
  growth = worst else return is_spanner(graph, kept, 1, 1, lost)
  if growth.length <= 0 { return stays_connected(graph, kept, lost) }
  is_spanner(graph, kept, growth.detour_length, growth.length, lost)
}

// An edge is covered by just those factors that allow its shortest detour.
proof fn detour_decides(
  graph: Graph,
  kept: [Int],
  index: Int,
  detour: Route,
  numerator: Int,
  denominator: Int,
) {
  require denominator >= 1, is_detour(graph, kept, index, detour)
  claim connects_ends(graph, kept, index)
  claim covers(graph, kept, index, numerator, denominator)
    == (detour.length * denominator <= graph.edges[index].length * numerator)
}

proof fn detour_is_measured(graph: Graph, kept: [Int], growth: Growth, worst: Growth?) {
  require growth.is_measured(graph, kept)
  require if worst is some(known) { known.is_measured(graph, kept) }

  claim growth.exceeds(worst) or is_no_worse(graph, kept, growth.edge, growth.lost, worst)
}

proof fn allowed_detour_is_no_worse(
  graph: Graph,
  kept: [Int],
  index: Size,
  lost: Size?,
  worst: Growth?,
) {
  require index < graph.edges.size, if worst is some(known) { known.is_measured(graph, kept) }

  spec edge = graph.edges[index]

  require routes.reaches(
    graph,
    survivors(kept, lost),
    edge.from,
    edge.to,
    allowance(edge.length, worst),
  )

  claim is_no_worse(graph, kept, index, lost, worst)
}

proof fn worse_growth_takes_over(graph: Graph, kept: [Int], worst: Growth?, growth: Growth) {
  require growth.is_measured(graph, kept), growth.exceeds(worst)
  require if worst is some(known) { known.is_measured(graph, kept) }

  claim is_no_worse(graph, kept, growth.edge, growth.lost, growth)
  claim every lost: Size? {
    every index in 0..graph.edges.size {
      if is_no_worse(graph, kept, index, lost, worst) {
        is_no_worse(graph, kept, index, lost, growth)
      }
    }
  }
}

pub proof fn worst_edge_is_worst_trip(graph: Graph, kept: [Int], worst: Growth?, lost: Size?) {
  require if worst is some(growth) { growth.is_measured(graph, kept) }
  require every index in 0..graph.edges.size {
    kept.has(index) or is_no_worse(graph, kept, index, lost, worst)
  }

  claim is_no_trip_worse(graph, kept, lost, worst)

  prove every index in 0..graph.edges.size {
    if kept.has(index) and not is_lost(index, lost) { is_no_worse(graph, kept, index, lost, worst) }
  } by {
    promises.kept_edge_is_covered(graph, survivors(kept, lost), index, 1, 1)
  }

  if worst is some(growth) {
    if growth.length == 0 {
      promises.connected_ends_connect_all(graph, kept, lost)
    } else {
      promises.covered_edges_make_a_spanner(graph, kept, growth.detour_length, growth.length, lost)
    }
  } else {
    // No edge has grown, so no trip has.
    promises.covered_edges_make_a_spanner(graph, kept, 1, 1, lost)
  }
}

proof fn larger_factor_is_met(
  graph: Graph,
  kept: [Int],
  a: Int,
  b: Int,
  c: Int,
  d: Int,
  lost: Size?,
) {
  require b >= 1, d >= 1, a * d <= c * b, is_spanner(graph, kept, a, b, lost)
  claim is_spanner(graph, kept, c, d, lost)

  promises.spanner_covers_its_edges(graph, kept, a, b, lost)

  promises.covered_edges_make_a_spanner(graph, kept, c, d, lost)
}

// A verdict that passes is right to, after any loss that it hides nothing of.
pub proof fn pass_is_deserved(
  graph: Graph,
  kept: [Int],
  verdict: Audit,
  stretch: Stretch,
  lost: Size?,
) {
  require verdict.hides_nothing(graph, kept, lost), verdict.is_within(stretch)

  spec numerator = stretch.numerator
  spec denominator = stretch.denominator
  claim is_spanner(graph, kept, numerator, denominator, lost)

  if verdict is :stretched(trip) {
    larger_factor_is_met(graph, kept, trip.detour.length, trip.length, numerator, denominator, lost)
  } else {
    larger_factor_is_met(graph, kept, 1, 1, numerator, denominator, lost)
  }
}

// A verdict that doesn't pass is right not to, after the loss that makes it real.
pub proof fn refusal_is_deserved(
  graph: Graph,
  kept: [Int],
  verdict: Audit,
  stretch: Stretch,
  lost: Size?,
) {
  require verdict.is_real(graph, kept, lost), not verdict.is_within(stretch)

  spec numerator = stretch.numerator
  spec denominator = stretch.denominator
  claim not is_spanner(graph, kept, numerator, denominator, lost)

  if is_spanner(graph, kept, numerator, denominator, lost) {
    promises.spanner_covers_its_edges(graph, kept, numerator, denominator, lost)
  }

  usable = survivors(kept, lost)
  match verdict {
    :unchanged => {}
    :stretched(trip) | :unbounded(trip) => {
      // The trip's own edge has no way round that's within the stretch.
      detour_decides(graph, usable, trip.edge, trip.detour, numerator, denominator)
    }
    :disconnected(index) => prove not covers(graph, usable, index, numerator, denominator)
  }
}

pub proof fn verdict_decides(graph: Graph, kept: [Int], verdict: Audit, stretch: Stretch) {
  require verdict.is_true_of(graph, kept)
  claim verdict.is_within(stretch)
    == is_spanner(graph, kept, stretch.numerator, stretch.denominator, none)

  if verdict.is_within(stretch) {
    pass_is_deserved(graph, kept, verdict, stretch, none)
  } else {
    refusal_is_deserved(graph, kept, verdict, stretch, none)
  }
}
