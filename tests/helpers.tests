// Compares the public calls with the model. Each check serves the ordinary calls and the resilient
// ones, since an ordinary call has to answer as a resilient one would with every edge protected.

import spanner { Graph, ResilientAudit, ResilientOmission, ResilientSpanner, Spanner, Stretch }
import ../src/model { Harm }

// Which of the calls to check. The resilient ones are given these protected edges.
pub type Calls = ordinary | resilient(List<Size>)

fn Calls.protected(self, graph: Graph) -> List<Size> {
  match self {
    :ordinary => model.all_edges(graph)
    :resilient(protected) => protected
  }
}

pub fn Calls.losses(self, graph: Graph) -> List<Size?> { model.losses(graph, @protected(graph)) }

// The edges that the model says these calls should keep.
pub fn Calls.due(self, graph: Graph, stretch: Stretch, retired: [Int]) -> List<Size> {
  match self {
    :ordinary => model.select(graph, stretch, retired)
    :resilient(protected) => model.select_resilient(graph, stretch, protected, retired)
  }
}

fn Calls.audit(self, graph: Graph, kept: [Size]) -> ResilientAudit {
  match self {
    :ordinary => ResilientAudit { verdict: spanner.audit(graph, kept), lost: none }
    :resilient(protected) => spanner.audit_resilient(graph, kept, protected)
  }
}

// An ordinary plan has no backups and no weak edges.
pub fn as_resilient(plan: Spanner) -> ResilientSpanner {
  omissions = plan.omissions.map(omission => {
    ResilientOmission { edge: omission.edge, detour: omission.detour, backups: [] }
  })

  ResilientSpanner { kept: plan.kept, omissions, weak_edges: [] }
}

// Whether the required edges remain and every trip stays within the stretch, whatever the rule for
// choosing edges.
pub fn is_harmless(calls: Calls, graph: Graph, stretch: Stretch, kept: [Size]) -> Bool {
  limit: Harm = :grown((stretch.numerator, stretch.denominator))
  graph.edges.count(edge => edge.is_required) == kept.count(index => graph.edges[index].is_required)
    and calls.losses(graph).all(lost => model.is_no_worse(model.harm(graph, kept, lost), limit))
}

// Expects a plan to keep these edges, and to have the right detours, backups and weak edges.
pub fn check_plan(calls: Calls, graph: Graph, plan: ResilientSpanner, kept: [Size]) {
  expect plan.kept == kept
  model.check_backups(graph, kept, calls.protected(graph), plan.omissions)
  expect plan.weak_edges == model.weak_edges(graph, calls.protected(graph))
}

pub fn check_thinning(calls: Calls, graph: Graph, stretch: Stretch) {
  (kept, plan) = match calls {
    :ordinary => (spanner.select(graph, stretch), as_resilient(spanner.thin(graph, stretch)))
    :resilient(protected) => (
      spanner.select_resilient(graph, stretch, protected),
      spanner.thin_resilient(graph, stretch, protected),
    )
  }

  expect kept == calls.due(graph, stretch, retired: [])
  check_plan(calls, graph, plan, kept)
  expect calls.audit(graph, kept).is_within(stretch)
  expect is_harmless(calls, graph, stretch, kept)
}

// Compares an audit with the distances between every pair of nodes, whatever is lost.
pub fn check_audit(calls: Calls, graph: Graph, kept: [Size]) {
  ResilientAudit { verdict, lost } = calls.audit(graph, kept)
  left = model.without(kept, lost)
  var reported: Harm = :grown((1, 1))
  match verdict {
    :unchanged => {}
    :disconnected(index) => {
      edge = graph.edges[index]
      expect index != lost and model.distances(graph, left, edge.from)[edge.to] is none
      reported = :cut
    }
    :stretched(trip) | :unbounded(trip) => {
      edge = graph.edges[trip.edge]
      whole = model.without(model.all_edges(graph), lost)
      expect trip.edge != lost
      expect model.distances(graph, whole, edge.from)[edge.to] == i128(trip.length)
      expect trip.detour.length > trip.length and (verdict is :unbounded(_)) == (trip.length == 0)
      model.check_shortest(graph, left, trip.edge, trip.detour)
      reported = :grown((trip.detour.length, trip.length))
    }
  }

  possible = calls.losses(graph)
  expect possible.has(lost)
  for other in possible {
    expect model.is_no_worse(model.harm(graph, kept, other), reported)
  }

  expect (lost is none) == model.is_no_worse(reported, model.harm(graph, kept, none))
}
