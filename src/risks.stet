// Finds the few losses that can matter to an edge.
//
// Losing an edge that isn't on a shortest detour leaves that detour as it was, so only those that
// are on it need searches. Sorting risks by their lost edge lets those from one node share a
// search.

import ./losses { exposed }
import ./routers { Router }

// Losing `lost` may lengthen the detour of `edge`.
pub data Risk { edge: Size, lost: Size }

// About how many risks to hold at once. This only affects speed and memory.
pub const batch_size = 1 << 20

// The risks to an edge's detour, found by a search from `start`, which is one of its ends.
pub fn risks_to(edit router: Router, can_lose: [Bool], index: Size, start: Size) -> List<Risk> {
  if can_lose.is_empty() { return [] }
  end = router.network.graph.edges[index].other_end(start)
  detour = router.shortest_route(start, end) else return []
  exposed(detour.edges, can_lose).map(lost => Risk { edge: index, lost })
}
