// Finds the worst that the loss of one edge can do to any subgraph.
//
// It starts from the ordinary audit, which only gives way to a loss that's strictly worse. After a
// loss it's still enough to look at the omitted edges, and only at those whose detours it breaks.

import ./audits { Audit, Growth, is_new_worst }
import ./detours { Subgraph }
import ./graphs { Graph, NoSuchEdge }
import ./risks { Risk, batch_size, risks_to }
import ./stretches { Stretch }

// The worst verdict, which is true once the edge `lost` is gone from both the graph and the
// subgraph. `lost` is none if the subgraph is already that bad with nothing lost.
pub data ResilientAudit { verdict: Audit, lost: Size? }

// Whether the subgraph that was audited meets this stretch, whichever edge is lost.
pub fn ResilientAudit.is_within(self, stretch: Stretch) -> Bool { @verdict.is_within(stretch) }

pub fn audit(graph: Graph, kept: [Int], can_lose: [Bool]) -> ResilientAudit fails NoSuchEdge {
  intact = ResilientAudit { verdict: audits.audit(graph, kept), lost: none }
  var worst: Growth? = match intact.verdict {
    :unchanged => none
    :stretched(trip) | :unbounded(trip) => Growth {
      edge: trip.edge,
      length: trip.length,
      detour_length: trip.detour.length,
    }
    :disconnected(_) => return intact
  }

  var subgraph = Subgraph.new(graph, kept), open = List<Risk>()
  for done, index in subgraph.omitted {
    open.append(risks_to(edit subgraph.router, can_lose, index, subgraph.starts[index]))
    if open.size < batch_size and done + 1 < subgraph.omitted.size { continue }

    open.sort_by_int(risk => risk.lost)
    for risk in open {
      edge = graph.edges[risk.edge]
      start = subgraph.starts[risk.edge]
      detour_length = subgraph.router.distance(start, edge.other_end(start), risk.lost)
        else return ResilientAudit { verdict: :disconnected(risk.edge), lost: risk.lost }

      growth = Growth { edge: risk.edge, length: edge.length, detour_length, lost: risk.lost }
      if is_new_worst(growth, worst) { worst = growth }
    }

    open.clear()
  }

  growth = worst else return intact
  if growth.lost is none { return intact }
  ResilientAudit { verdict: audits.verdict_on(edit subgraph.router, growth), lost: growth.lost }
}
