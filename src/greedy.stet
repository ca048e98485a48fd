// Chooses the edges of a spanner, by the rule in rule.stet.

import ./graphs { Graph, are_edges }
import ./losses { Unprotected }
import ./openings { Opening }
import ./plans { Plan }
import ./routes { Walk }
import ./rule { follows_the_rule, has_acceptable_way }
import ./stretches { Stretch }
import ./turns { is_plan_so_far }

// Why a plan can't do without one of the edges that were to be retired.
pub type CannotRetire =
  | required(Size)
  // The plan would have no acceptable detour for it, with nothing lost or after a possible loss.
  | needed(Size)

CannotRetire is Shown {
  fn text(self) -> Text {
    match self {
      :required(edge) => "edge {edge} can't be retired, since it's required"
      :needed(edge) => "edge {edge} can't be retired, since the plan needs it to meet the stretch"
    }
  }
}

// Whether this names a retired edge, and the reason is real.
pub spec fn CannotRetire.is_true_of(
  self,
  graph: Graph,
  stretch: Stretch,
  can_lose: [Bool],
  retired: [Int],
) -> Bool {
  match self {
    :required(index) => {
      retired.has(index) and graph.edges.get(index) is some(edge) and edge.is_required
    }
    :needed(index) => {
      retired.has(index) and any plan: Walk {
        follows_the_rule(graph, plan.edges, stretch, can_lose, retired)
          and not has_acceptable_way(graph, plan.edges, stretch, can_lose, index)
      }
    }
  }
}

// Returns the indexes of the edges to keep, in the order that they were accepted. An edge is only
// left out if it has an acceptable detour after the loss of any one unprotected edge, too.
//
// Retired edges come last, when the plan is finished. It fails if it would have to accept one.
pub fn select(
  graph: Graph,
  stretch: Stretch,
  unprotected: Unprotected,
  retired: [Int],
) -> List<Size> fails CannotRetire {
  spec can_lose = unprotected.can_lose()

  proved require are_edges(graph, retired)
  claim if fails error { error.is_true_of(graph, stretch, can_lose, retired) }
  claim if succeeds { follows_the_rule(graph, result, stretch, can_lose, retired) }
  claim if succeeds {
    every index, edge in graph.edges {
      has_acceptable_way(graph, result, stretch, can_lose, index)
        and if edge.is_required { result.has(index) }
    }
  }

  is_retired = graphs.marks(graph, retired)
  order = turns.ranked_edges(graph, is_retired)
  opening = Opening.new(graph, stretch, unprotected, is_retired, order)
  searched = opening.graph_to_search(graph)
  var plan = Plan.new(searched, stretch, unprotected, opening.kept)
  for turn in opening.turn_count..order.size {
    invariant is_plan_so_far(
      graph, plan.router.network.edges, stretch, can_lose, is_retired, order, turn,
    )

    spec kept = plan.router.network.edges

    index = order[turn]
    proof openings.merging_changes_no_turn(graph, opening, kept, stretch, can_lose, index)
    proof turns.turn_is_taken(graph, kept, stretch, can_lose, is_retired, order, turn)
    if plan.can_omit(index) { continue }
    if is_retired[index] {
      if graph.edges[index].is_required { fail CannotRetire.required(index) }
      proof turns.plan_is_finished(graph, kept, stretch, can_lose, retired, is_retired, order, turn)
      fail CannotRetire.needed(index)
    }

    plan.accept(index)
  }

  plan.router.network.edges
}
