// The rule for choosing a spanner's edges, as the claims state it: edges take turns, and an
// optional one is kept only if those accepted before it offer no acceptable detour. greedy.stet
// follows it.

import ./graphs { Graph }
import ./losses { is_lost, is_possible, survivors }
import ./promises { covers }
import ./routes { Walk }
import ./stretches { Stretch }

part proofs/rule

// Whether the kept edges offer an acceptable way between this edge's ends, with nothing lost and
// after each possible loss of another edge.
pub spec fn has_acceptable_way(
  graph: Graph,
  kept: [Int],
  stretch: Stretch,
  can_lose: [Bool],
  index: Int,
) -> Bool {
  every lost: Size? {
    if is_possible(can_lose, lost) and not is_lost(index, lost) {
      withstands(graph, kept, stretch, index, lost)
    }
  }
}

pub spec fn withstands(
  graph: Graph,
  kept: [Int],
  stretch: Stretch,
  index: Int,
  lost: Size?,
) -> Bool {
  covers(graph, survivors(kept, lost), index, stretch.numerator, stretch.denominator)
}

// Whether required edges come first and the rest go from shortest to longest, with none twice, and
// with ties in the graph's order.
pub spec fn is_in_order(graph: Graph, indexes: [Int]) -> Bool {
  (every index in indexes { 0 <= index < graph.edges.size }) and every j in 0..indexes.size {
    every i in 0..j { comes_first(graph, indexes[i], indexes[j]) }
  }
}

pub spec fn comes_first(graph: Graph, a: Int, b: Int) -> Bool {
  first = graph.edges.get(a) else return false
  second = graph.edges.get(b) else return false
  if first.is_required != second.is_required { return first.is_required }
  if first.is_required or first.length == second.length {
    a < b
  } else {
    first.length < second.length
  }
}

// Whether each optional edge lacked an acceptable detour over the edges before it.
pub spec fn has_no_needless_edge(
  graph: Graph,
  kept: [Int],
  stretch: Stretch,
  can_lose: [Bool],
) -> Bool {
  every turn, index in kept {
    graph.edges.get(index) is some(edge)
      and (edge.is_required
        or not has_acceptable_way(graph, kept[..turn], stretch, can_lose, index))
  }
}

// The kept edges whose turns came before this edge's.
spec fn accepted_before(graph: Graph, kept: [Int], index: Int) -> [Int] {
  kept.filter(other => comes_first(graph, other, index))
}

// Whether an edge was kept, or else already had an acceptable detour at its turn. A detour over
// edges that were accepted later doesn't count.
pub spec fn is_justified(
  graph: Graph,
  kept: [Int],
  stretch: Stretch,
  can_lose: [Bool],
  index: Int,
) -> Bool {
  kept.has(index)
    or has_acceptable_way(graph, accepted_before(graph, kept, index), stretch, can_lose, index)
}

pub spec fn has_no_early_omission(
  graph: Graph,
  kept: [Int],
  stretch: Stretch,
  can_lose: [Bool],
  retired: [Int],
) -> Bool {
  every index in 0..graph.edges.size {
    retired.has(index) or is_justified(graph, kept, stretch, can_lose, index)
  }
}

// Whether these are the edges that are accepted in their turns, if the retired ones have none.
pub spec fn follows_the_rule(
  graph: Graph,
  kept: [Int],
  stretch: Stretch,
  can_lose: [Bool],
  retired: [Int],
) -> Bool {
  is_in_order(graph, kept)
    and has_no_needless_edge(graph, kept, stretch, can_lose)
    and has_no_early_omission(graph, kept, stretch, can_lose, retired)
    and (every index in kept { not retired.has(index) })
    and every index, edge in graph.edges {
      if edge.is_required and not retired.has(index) { kept.has(index) }
    }
}
