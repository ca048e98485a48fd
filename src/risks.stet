// Finds the few losses that can matter to an edge.
//
// Losing an edge that isn't on a shortest detour leaves that detour as it was, so only those that
// are on it need searches. Sorting risks by their lost edge lets those from one node share a
// search.

import ./graphs { Graph }
import ./losses { is_lost, is_possible, survivors }
import ./promises { connects_ends }
import ./routers { Router }
import ./routes { is_distance, is_end, reaches }

// Losing `lost` may lengthen the detour of `edge`.
pub data Risk { edge: Size, lost: Size }

// About how many risks to hold at once. This only affects speed and memory.
pub const batch_size = 1 << 20

// Whether an edge's ends are no further apart after this loss.
pub spec fn is_harmless(graph: Graph, kept: [Int], index: Int, lost: Size?) -> Bool {
  if survivors(kept, lost) == kept { return true }
  graph.edges.get(index) is some(edge) and any length: i128 {
    is_distance(graph, kept, edge.from, edge.to, length)
      and reaches(graph, survivors(kept, lost), edge.from, edge.to, length)
  }
}

// Whether these include every possible loss that would lengthen this edge's detour.
pub spec fn has_all_risks(
  graph: Graph,
  kept: [Int],
  can_lose: [Bool],
  index: Int,
  open: [Risk],
) -> Bool {
  every lost: Size? {
    if lost is not none and is_possible(can_lose, lost) {
      is_harmless(graph, kept, index, lost)
        or any risk in open { risk.edge == index and is_lost(risk.lost, lost) }
    }
  }
}

// The risks to an edge's detour, found by a search from `start`, which is one of its ends.
pub fn risks_to(edit router: Router, index: Size, start: Size) -> List<Risk> {
  spec graph = (old router).network.graph
  spec kept = (old router).network.edges
  spec can_lose = (old router).network.unprotected.can_lose()

  proved require is_end(graph, index, start) and connects_ends(graph, kept, index)
  claim has_all_risks(graph, kept, can_lose, index, result)
  claim every risk in result {
    risk.edge == index and kept.has(risk.lost) and is_possible(can_lose, risk.lost)
  }

  if not router.network.has_unprotected_edge { return [] }
  end = router.network.graph.edges[index].other_end(start)
  proof routes.distance_is_mutual(graph, kept, start, end)
  found = router.unprotected_part(start, end) else never
  prove every lost: Size? {
    if reaches(graph, survivors(kept, lost), start, end, found.length) {
      is_harmless(graph, kept, index, lost)
    }
  } by {
    routes.reach_is_mutual(graph, survivors(kept, lost), start, end, found.length)
  }

  found.edges.map(lost => Risk { edge: index, lost })
}
