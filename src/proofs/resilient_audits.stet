// Why the worst of the risks is the worst that any loss can do.

part of resilient_audits

spec fn is_real_risk(graph: Graph, kept: [Int], risk: Risk) -> Bool {
  risk.edge < graph.edges.size and not kept.has(risk.edge) and kept.has(risk.lost)
}

// Whether the worst growth is as it was, or has given way to a worse one after a loss.
spec fn has_worsened(graph: Graph, kept: [Int], was: Growth?, now: Growth?) -> Bool {
  growth = now else return was is none
  growth.is_measured(graph, kept)
    and (if was is some(known) { known.is_measured(graph, kept) })
    and (now == was or (growth.exceeds(was) and growth.lost is not none))
}

// Whether each possible loss either leaves this edge no worse off than `worst`, or is still open.
spec fn is_accounted_for(
  graph: Graph,
  kept: [Int],
  can_lose: [Bool],
  index: Int,
  worst: Growth?,
  open: [Risk],
) -> Bool {
  every lost: Size? {
    if is_possible(can_lose, lost) {
      is_no_worse(graph, kept, index, lost, worst)
        or any risk in open { risk.edge == index and is_lost(risk.lost, lost) }
    }
  }
}

proof fn intact_edges_are_no_worse(graph: Graph, kept: [Int], verdict: Audit, worst: Growth?) {
  require verdict.is_true_of(graph, kept)
  require if worst is some(growth) {
    audits.reports(verdict, growth)
  } else {
    verdict is :unchanged
  }

  claim every index in 0..graph.edges.size { is_no_worse(graph, kept, index, none, worst) }

  if verdict is :unbounded(_) { promises.ends_stay_connected(graph, kept, none) }
  if verdict is :unchanged { promises.spanner_covers_its_edges(graph, kept, 1, 1, none) }
  if verdict is :stretched(trip) {
    promises.spanner_covers_its_edges(graph, kept, trip.detour.length, trip.length, none)
  }
}

proof fn other_losses_are_no_worse(
  graph: Graph,
  kept: [Int],
  can_lose: [Bool],
  index: Int,
  worst: Growth?,
  open: [Risk],
) {
  require is_no_worse(graph, kept, index, none, worst),
    has_all_risks(graph, kept, can_lose, index, open)
  claim is_accounted_for(graph, kept, can_lose, index, worst, open)
}

proof fn worsening_spoils_nothing(graph: Graph, kept: [Int], was: Growth?, now: Growth?) {
  require has_worsened(graph, kept, was, now)
  claim every lost: Size? {
    every index in 0..graph.edges.size {
      if is_no_worse(graph, kept, index, lost, was) { is_no_worse(graph, kept, index, lost, now) }
    }
  }
}

proof fn tried_risks_can_go(
  graph: Graph,
  kept: [Int],
  can_lose: [Bool],
  first: Growth?,
  was: Growth?,
  now: Growth?,
  open: [Risk],
) {
  require has_worsened(graph, kept, first, was), has_worsened(graph, kept, was, now)
  require every risk in open { is_no_worse(graph, kept, risk.edge, risk.lost, now) }
  claim has_worsened(graph, kept, first, now)
  claim every index in 0..graph.edges.size {
    if is_accounted_for(graph, kept, can_lose, index, was, open) {
      is_accounted_for(graph, kept, can_lose, index, now, [])
    }
  }
}

proof fn no_loss_is_worse(graph: Graph, kept: [Int], can_lose: [Bool], worst: Growth?) {
  require if worst is some(growth) { growth.is_measured(graph, kept) }
  require every index in 0..graph.edges.size {
    kept.has(index) or is_accounted_for(graph, kept, can_lose, index, worst, [])
  }

  claim every lost: Size? {
    if is_possible(can_lose, lost) { audits.is_no_trip_worse(graph, kept, lost, worst) }
  } by {
    audits.worst_edge_is_worst_trip(graph, kept, worst, lost)
  }
}

pub proof fn verdict_decides(
  graph: Graph,
  kept: [Int],
  can_lose: [Bool],
  found: ResilientAudit,
  stretch: Stretch,
) {
  require found.is_true_of(graph, kept, can_lose)
  claim found.is_within(stretch) == is_resilient(graph, kept, stretch, can_lose)

  if not found.is_within(stretch) {
    audits.refusal_is_deserved(graph, kept, found.verdict, stretch, found.lost)
    return
  }

  prove every lost: Size? {
    if is_possible(can_lose, lost) {
      is_spanner(graph, kept, stretch.numerator, stretch.denominator, lost)
    }
  } by {
    audits.pass_is_deserved(graph, kept, found.verdict, stretch, lost)
  }
}
