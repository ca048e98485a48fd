// Finds the worst that the loss of one edge can do to any subgraph.
//
// It starts from the ordinary audit, which only gives way to a loss that's strictly worse. After a
// loss it's still enough to look at the omitted edges, and only at those whose detours it breaks.

import ./audits { Audit, is_no_worse }
import ./detours { Subgraph, has_an_end_of_each_edge }
import ./graphs { Graph, NoSuchEdge, are_edges }
import ./growths { Growth }
import ./losses { Unprotected, is_lost, is_possible, survivors }
import ./promises { connects_ends, is_resilient, is_spanner }
import ./risks { Risk, batch_size, has_all_risks, risks_to }
import ./routers { Router }
import ./stretches { Stretch }

part proofs/resilient_audits

// The worst verdict, which is true once the edge `lost` is gone from both the graph and the
// subgraph. `lost` is none if the subgraph is already that bad with nothing lost.
pub data ResilientAudit { verdict: Audit, lost: Size? }

// What a resilient audit promises.
pub spec fn ResilientAudit.is_true_of(self, graph: Graph, kept: [Int], can_lose: [Bool]) -> Bool {
  // It doesn't exaggerate.
  is_possible(can_lose, @lost)
    and @verdict.is_real(graph, kept, @lost)
    // No loss does worse.
    and (every lost: Size? {
      if is_possible(can_lose, lost) { @verdict.hides_nothing(graph, kept, lost) }
    })
    // It only names a loss if the subgraph is strictly better without one.
    and (@lost is none or any intact: Audit {
      intact.is_true_of(graph, kept) and is_worse(@verdict, intact)
    })
}

spec fn is_worse(a: Audit, b: Audit) -> Bool {
  if a is :stretched(first) and b is :stretched(second) {
    return first.detour.length * second.length > second.detour.length * first.length
  }

  severity(a) > severity(b)
}

spec fn severity(verdict: Audit) -> Int {
  match verdict {
    :unchanged => 0
    :stretched(_) => 1
    :unbounded(_) => 2
    :disconnected(_) => 3
  }
}

// Whether the subgraph that was audited meets this stretch, whichever edge is lost.
pub fn ResilientAudit.is_within(self, stretch: Stretch) -> Bool { @verdict.is_within(stretch) }

pub fn audit(graph: Graph, kept: [Int], unprotected: Unprotected) -> ResilientAudit
    fails NoSuchEdge {
  spec can_lose = unprotected.can_lose()

  claim succeeds == are_edges(graph, kept)
  claim if fails error { error.is_true_of(graph, kept) }
  claim if succeeds { result.is_true_of(graph, kept, can_lose) }

  intact = ResilientAudit { verdict: audits.audit(graph, kept), lost: none }
  var worst: Growth? = match intact.verdict {
    :unchanged => none
    :stretched(trip) | :unbounded(trip) => Growth {
      edge: trip.edge,
      length: trip.length,
      detour_length: trip.detour.length,
    }
    :disconnected(_) => return intact
  }

  spec first = worst
  proof intact_edges_are_no_worse(graph, kept, intact.verdict, worst)
  var subgraph = Subgraph.new(graph, kept, unprotected), open = List<Risk>()
  for done, index in subgraph.omitted {
    invariant subgraph.router.network.graph == graph and subgraph.router.network.edges == kept
    invariant subgraph.router.network.unprotected == unprotected
    invariant has_worsened(graph, kept, first, worst)
    invariant if worst is some(growth) { is_possible(can_lose, growth.lost) }
    invariant every risk in open {
      is_real_risk(graph, kept, risk) and is_possible(can_lose, risk.lost)
    }

    invariant every i in 0..done {
      is_accounted_for(graph, kept, can_lose, subgraph.omitted[i], worst, open)
    }

    invariant done < subgraph.omitted.size or open.is_empty()

    proof worsening_spoils_nothing(graph, kept, first, worst)
    prove is_no_worse(graph, kept, index, none, worst)
    found = risks_to(edit subgraph.router, index, subgraph.starts[index])
    proof other_losses_are_no_worse(graph, kept, can_lose, index, worst, found)
    open.append(found)
    if open.size < batch_size and done + 1 < subgraph.omitted.size { continue }

    open.sort_by_int(risk => risk.lost)
    spec earlier = worst
    if try_risks(edit subgraph.router, subgraph.starts, open, edit worst) is some(cut) {
      return ResilientAudit { verdict: :disconnected(cut.edge), lost: cut.lost }
    }

    proof tried_risks_can_go(graph, kept, can_lose, first, earlier, worst, open)
    open.clear()
  }

  proof no_loss_is_worse(graph, kept, can_lose, worst)
  growth = worst else return intact
  if growth.lost is none { return intact }
  ResilientAudit { verdict: audits.verdict_on(edit subgraph.router, growth), lost: growth.lost }
}

// Measures each risk, and keeps `worst` up to date. It stops at one that cuts its edge's ends
// apart, and returns that.
fn try_risks(edit router: Router, starts: [Size], open: [Risk], edit worst: Growth?) -> Risk? {
  spec graph = (old router).network.graph
  spec kept = (old router).network.edges

  proved require has_an_end_of_each_edge(graph, starts)
  proved require every risk in open { is_real_risk(graph, kept, risk) }
  proved require if worst is some(known) { known.is_measured(graph, kept) }
  claim has_worsened(graph, kept, old worst, worst)
  claim worst == old worst
    or (worst is some(growth) and any risk in open { is_lost(risk.lost, growth.lost) })
  claim if result is some(cut) {
    open.has(cut) and not connects_ends(graph, survivors(kept, cut.lost), cut.edge)
  } else {
    every risk in open { is_no_worse(graph, kept, risk.edge, risk.lost, worst) }
  }

  for risk in open {
    if not audits.measure(edit router, risk.edge, starts[risk.edge], risk.lost, edit worst) {
      return risk
    }
  }

  none
}
