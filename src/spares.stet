// Searches for acceptable detours, for one edge or for all of those at a node.

import ./graphs { Graph }
import ./losses { survivors }
import ./promises { covers }
import ./risks { Risk, batch_size, has_all_risks, risks_to }
import ./routers { Router }
import ./routes { is_end, reaches }
import ./rule { has_acceptable_way, withstands }
import ./stretches { Stretch }

part proofs/spares

// Whether an edge has an acceptable detour with nothing lost, and after each possible loss. The
// searches go from `start`, which is one of its ends.
pub fn is_spare(edit router: Router, stretch: Stretch, index: Size, start: Size) -> Bool {
  spec graph = (old router).network.graph
  spec accepted = (old router).network.edges
  spec can_lose = (old router).network.unprotected.can_lose()

  proved require is_end(graph, index, start) and not accepted.has(index)
  claim result == has_acceptable_way(graph, accepted, stretch, can_lose, index)

  if not has_way_round(edit router, stretch, index, start, none) { return false }
  open = risks_to(edit router, index, start)
  for risk in open {
    if not has_way_round(edit router, stretch, index, start, risk.lost) { return false }
  }

  proof risks_decide(graph, accepted, stretch, can_lose, index, open)
  true
}

fn has_way_round(
  edit router: Router,
  stretch: Stretch,
  index: Size,
  start: Size,
  lost: Size?,
) -> Bool {
  spec graph = (old router).network.graph
  spec accepted = (old router).network.edges

  proved require is_end(graph, index, start)
  claim result == withstands(graph, accepted, stretch, index, lost)

  edge = router.network.graph.edges[index]
  proof either_end_will_do(graph, survivors(accepted, lost), stretch, index, start)
  router.is_within(start, edge.other_end(start), stretch.limit(edge.length), lost)
}

// Marks those of a node's edges that already have an acceptable detour. Accepted edges are never
// removed, so they'll still have it when their turn comes. In a dense graph, this settles nearly
// every edge without a search of its own.
pub fn look_ahead(
  edit router: Router,
  stretch: Stretch,
  node: Size,
  indexes: [Size],
  effort_each: Int,
  edit has_detour: List<Bool>,
) {
  spec graph = (old router).network.graph
  spec accepted = (old router).network.edges
  spec can_lose = (old router).network.unprotected.can_lose()

  proved require router.has_node(node)
  proved require every index in indexes { is_optional_at(graph, node, index) }
  proved require are_marks_right(graph, accepted, stretch, can_lose, has_detour)
  claim are_marks_right(graph, accepted, stretch, can_lose, has_detour)

  router.explore(node, effort_each.saturating_mul(indexes.size))
  var open = List<Risk>()
  for index in indexes {
    invariant are_marks_pending(graph, accepted, stretch, can_lose, has_detour, open)
    invariant every risk in open { is_end(graph, risk.edge, node) }

    if has_detour[index] { continue }
    edge = router.network.graph.edges[index]
    length = router.known_length(node, edge.other_end(node)) else continue
    proof either_end_will_do(graph, accepted, stretch, index, node)
    if length > stretch.limit(edge.length) { continue }
    has_detour[index] = true
    if not router.network.has_unprotected_edge { continue }
    open.append(risks_to(edit router, index, node))
    if open.size >= batch_size { break }
  }

  // A mark only stands if the edge comes through each of its risks.
  spec unsorted = open
  open.sort_by_int(risk => risk.lost)
  proof marks_stay_pending(graph, accepted, stretch, can_lose, has_detour, unsorted, open)
  for risk in open {
    invariant are_marks_pending(graph, accepted, stretch, can_lose, has_detour, open)

    if has_detour[risk.edge] {
      has_detour[risk.edge] = has_way_round(edit router, stretch, risk.edge, node, risk.lost)
    }
  }

  proof pending_marks_stand(graph, accepted, stretch, can_lose, has_detour, open)
}
