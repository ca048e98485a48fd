// Chooses the edges of a spanner.

import ./graphs { Graph, are_edges }
import ./losses { survivors }
import ./openings { Opening }
import ./promises { covers }
import ./risks { Risk, batch_size, has_all_risks, risks_to }
import ./routers { Router }
import ./routes { Walk, is_end, reaches }
import ./rule { follows_the_rule, has_acceptable_way, withstands }
import ./stretches { Stretch }
import ./turns { is_plan_so_far }

part proofs/greedy

// How much searching it's worth to settle one edge early. This only affects speed.
const effort_per_edge = 16

// A node with fewer optional edges than this isn't worth treating as a hub. This only affects
// speed.
const hub_size = 8

// Why a plan can't do without one of the edges that were to be retired.
pub type CannotRetire =
  | required(Size)
  // The plan would have no acceptable detour for it, with nothing lost or after a possible loss.
  | needed(Size)

CannotRetire is Shown {
  fn text(self) -> Text {
    match self {
      :required(edge) => "edge {edge} can't be retired, since it's required"
      :needed(edge) => "edge {edge} can't be retired, since the plan needs it to meet the stretch"
    }
  }
}

// Whether this names a retired edge, and the reason is real.
pub spec fn CannotRetire.is_true_of(
  self,
  graph: Graph,
  stretch: Stretch,
  can_lose: [Bool],
  retired: [Int],
) -> Bool {
  match self {
    :required(index) => {
      retired.has(index) and graph.edges.get(index) is some(edge) and edge.is_required
    }
    :needed(index) => {
      retired.has(index) and any plan: Walk {
        follows_the_rule(graph, plan.edges, stretch, can_lose, retired)
          and not has_acceptable_way(graph, plan.edges, stretch, can_lose, index)
      }
    }
  }
}

// Returns the indexes of the edges to keep, in the order that they were accepted. An edge is only
// left out if it has an acceptable detour after each loss that `can_lose` allows, too.
//
// Retired edges come last, when the plan is finished. It fails if it would have to accept one.
pub fn select(graph: Graph, stretch: Stretch, can_lose: [Bool], retired: [Int]) -> List<Size>
    fails CannotRetire {
  proved require are_edges(graph, retired)
  claim if fails error { error.is_true_of(graph, stretch, can_lose, retired) }
  claim if succeeds { follows_the_rule(graph, result, stretch, can_lose, retired) }
  claim if succeeds {
    every index, edge in graph.edges {
      has_acceptable_way(graph, result, stretch, can_lose, index)
        and if edge.is_required { result.has(index) }
    }
  }

  is_retired = graphs.marks(graph, retired)
  order = turns.ranked_edges(graph, is_retired)
  opening = Opening.new(graph, stretch, can_lose, is_retired, order)
  searched = opening.graph_to_search(graph)
  var router = Router.of(searched, opening.kept, can_lose)
  var has_detour = List.filled(graph.edges.size, false)
  edges_at = edges_by_node(searched)
  var search_counts = List.filled(searched.node_count, 0), next_full_look: i128 = 0
  depot = edges_at.find_max_by(indexes => indexes.size)
  if depot is some(node) { router.set_depot(node) }
  for turn in opening.turn_count..order.size {
    invariant router.network.graph == searched and router.network.can_lose == can_lose
    invariant are_marks_right(searched, router.network.edges, stretch, can_lose, has_detour)
    invariant is_plan_so_far(
      graph, router.network.edges, stretch, can_lose, is_retired, order, turn,
    )
    invariant every index in opening.kept { router.network.edges.has(index) }

    spec accepted = router.network.edges

    index = order[turn]
    proof openings.merging_changes_no_turn(graph, opening, accepted, stretch, can_lose, index)
    proof turns.turn_is_taken(graph, accepted, stretch, can_lose, is_retired, order, turn)
    if has_detour[index] { continue }
    edge = searched.edges[index]

    // Looking ahead costs time for each edge at a node, so `near` is the end that has fewer.
    near = if edges_at[edge.from].size <= edges_at[edge.to].size { edge.from } else { edge.to }
    far = edge.other_end(near)
    if edge.is_required or not is_spare(edit router, stretch, index, near) {
      if is_retired[index] {
        proof if not edge.is_required {
          turns.plan_is_finished(
            graph, accepted, stretch, can_lose, retired, is_retired, order, turn,
          )
          finished_plan_needs(graph, accepted, stretch, can_lose, retired, index)
        }

        fail if edge.is_required {
          CannotRetire.required(index)
        } else {
          CannotRetire.needed(index)
        }
      }

      router.add(index)
      proof rule.accepting_spoils_nothing(searched, accepted, stretch, can_lose, index)
    } else {
      // With losses to try, a look costs too much to take after every search.
      if not router.network.is_at_risk {
        look_ahead(edit router, stretch, near, edges_at[near], effort_per_edge, edit has_detour)
      }

      // `far` may be a hub, where one search could settle a great many edges. Looking ahead from it
      // is costly, so each look waits for twice as many searches as the last, and goes twice as
      // far.
      search_counts[far] += 1
      if edges_at[far].size >= hub_size and search_counts[far].is_power_of_two() {
        effort = effort_per_edge * search_counts[far]
        look_ahead(edit router, stretch, far, edges_at[far], effort, edit has_detour)
      }

      // The depot's distances don't allow for losses, so each link that's kept calls for another
      // look from it. Those wait until other searches have done as much work as the last one did.
      if router.network.is_at_risk and far == depot and router.work >= next_full_look {
        before = router.work
        look_ahead(edit router, stretch, far, edges_at[far], Int.max_value(), edit has_detour)
        next_full_look = 2 * i128(router.work) - before + graph.node_count + graph.edges.size
      }
    }
  }

  router.network.edges
}

// Whether an edge has an acceptable detour with nothing lost, and after each possible loss. The
// searches go from `start`, which is one of its ends.
fn is_spare(edit router: Router, stretch: Stretch, index: Size, start: Size) -> Bool {
  spec graph = (old router).network.graph
  spec accepted = (old router).network.edges
  spec can_lose = (old router).network.can_lose

  proved require is_end(graph, index, start) and not accepted.has(index)
  claim result == has_acceptable_way(graph, accepted, stretch, can_lose, index)

  if not has_way_round(edit router, stretch, index, start, none) { return false }
  open = risks_to(edit router, index, start)
  for risk in open {
    if not has_way_round(edit router, stretch, index, start, risk.lost) { return false }
  }

  proof risks_decide(graph, accepted, stretch, can_lose, index, open)
  true
}

fn has_way_round(
  edit router: Router,
  stretch: Stretch,
  index: Size,
  start: Size,
  lost: Size?,
) -> Bool {
  spec graph = (old router).network.graph
  spec accepted = (old router).network.edges

  proved require is_end(graph, index, start)
  claim result == withstands(graph, accepted, stretch, index, lost)

  edge = router.network.graph.edges[index]
  proof either_end_will_do(graph, survivors(accepted, lost), stretch, index, start)
  router.is_within(start, edge.other_end(start), stretch.limit(edge.length), lost)
}

// Marks those of a node's edges that already have an acceptable detour. Accepted edges are never
// removed, so they'll still have it when their turn comes. In a dense graph, this settles nearly
// every edge without a search of its own.
fn look_ahead(
  edit router: Router,
  stretch: Stretch,
  node: Size,
  indexes: [Size],
  effort_each: Int,
  edit has_detour: List<Bool>,
) {
  spec graph = (old router).network.graph
  spec accepted = (old router).network.edges
  spec can_lose = (old router).network.can_lose

  proved require router.has_node(node)
  proved require every index in indexes { is_optional_at(graph, node, index) }
  proved require are_marks_right(graph, accepted, stretch, can_lose, has_detour)
  claim are_marks_right(graph, accepted, stretch, can_lose, has_detour)

  router.explore(node, effort_each.saturating_mul(indexes.size))
  var open = List<Risk>()
  for index in indexes {
    invariant are_marks_pending(graph, accepted, stretch, can_lose, has_detour, open)
    invariant every risk in open { is_end(graph, risk.edge, node) }

    if has_detour[index] { continue }
    edge = router.network.graph.edges[index]
    length = router.known_length(node, edge.other_end(node)) else continue
    proof either_end_will_do(graph, accepted, stretch, index, node)
    if length > stretch.limit(edge.length) { continue }
    has_detour[index] = true
    if not router.network.is_at_risk { continue }
    open.append(risks_to(edit router, index, node))
    if open.size >= batch_size { break }
  }

  // A mark only stands if the edge comes through each of its risks.
  spec unsorted = open
  open.sort_by_int(risk => risk.lost)
  proof marks_stay_pending(graph, accepted, stretch, can_lose, has_detour, unsorted, open)
  for risk in open {
    invariant are_marks_pending(graph, accepted, stretch, can_lose, has_detour, open)

    if has_detour[risk.edge] {
      has_detour[risk.edge] = has_way_round(edit router, stretch, risk.edge, node, risk.lost)
    }
  }

  proof pending_marks_stand(graph, accepted, stretch, can_lose, has_detour, open)
}

// The optional edges at each node.
fn edges_by_node(graph: Graph) -> List<List<Size>> {
  claim every node, indexes in result {
    every index in indexes { is_optional_at(graph, node, index) }
  }

  var edges_at = List.filled(graph.node_count, List<Size>())
  for index, edge in graph.edges {
    if edge.is_required { continue }
    edges_at[edge.from].push(index)
    edges_at[edge.to].push(index)
  }

  edges_at
}
