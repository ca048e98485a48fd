// Finds the edges that no plan can back up.

import ./forests { Place, is_forest }
import ./graphs { Graph, are_edges }
import ./losses { Unprotected, is_possible, survivors }
import ./networks { Network }
import ./promises { all_edges, connects_ends, stays_connected }
import ./routes { Walk, connects, leads, previous_node }

part proofs/weak

// A bridge is an edge that's the only way between its ends.
spec fn is_bridge(graph: Graph, edges: [Int], index: Size) -> Bool {
  edges.has(index) and not connects_ends(graph, survivors(edges, index), index)
}

// Whether these are just the full graph's unprotected bridges, in its order and with none twice.
pub spec fn are_the_weak_edges(graph: Graph, can_lose: [Bool], indexes: [Int]) -> Bool {
  are_edges(graph, indexes)
    and (every index in 0..graph.edges.size {
      indexes.has(index)
        == (is_possible(can_lose, index) and is_bridge(graph, all_edges(graph, none), index))
    })
    and every j in 0..indexes.size {
      every i in 0..j { indexes[i] < indexes[j] }
    }
}

// A resilient spanner has the same bridges as its graph, so only its `kept` edges are searched.
pub fn weak_edges(graph: Graph, kept: [Size], unprotected: Unprotected) -> List<Size> {
  spec can_lose = unprotected.can_lose()

  proved require are_edges(graph, kept)
  proved require every lost: Size? {
    if is_possible(can_lose, lost) { stays_connected(graph, kept, lost) }
  }

  claim are_the_weak_edges(graph, can_lose, result)

  is_marked = mark_bridges(graph, kept)
  prove every index in 0..graph.edges.size {
    if unprotected.has(index) {
      is_marked[index] == is_bridge(graph, all_edges(graph, none), index)
    }
  } by {
    plan_has_the_same_bridges(graph, kept, index)
  }

  graph.edge_indexes().filter(index => unprotected.has(index) and is_marked[index])
}

// Marks the bridges among the kept edges.
//
// Those are the edges of a spanning forest that are on no cycle. Each edge outside the forest
// closes one cycle, and it's enough to cover those.
fn mark_bridges(graph: Graph, kept: [Size]) -> List<Bool> {
  proved require are_edges(graph, kept)
  claim result.size == graph.edges.size
  claim every index in 0..graph.edges.size { result[index] == is_bridge(graph, kept, index) }

  places = forests.places(Network.of(graph, kept))
  var jumps = List<Size>.filled_by(places.size, node => node)
  for done, index in kept {
    invariant every i in 0..done { is_covered(graph, places, jumps, kept[i]) }

    if child_of(graph, places, index) is none {
      cover_cycle(graph, kept, places, index, edit jumps)
    }
  }

  var is_marked = List.filled(graph.edges.size, false)
  for done, index in kept {
    invariant is_marked.size == graph.edges.size and every other in 0..graph.edges.size {
      is_marked[other] == (kept[..done].has(other) and is_bridge(graph, kept, other))
    }

    proof covers_decide(graph, kept, places, jumps, index)
    is_marked[index] = child_of(graph, places, index) is some(child) and jumps[child] == child
  }

  is_marked
}

// The node that hangs from this edge, or none if the edge is outside the forest.
fn child_of(graph: Graph, places: [Place], index: Size) -> Size? {
  proved require places.size == graph.node_count and index < graph.edges.size

  edge = graph.edges[index]
  if hangs_from(places, edge.from, index) { return edge.from }
  if hangs_from(places, edge.to, index) { edge.to } else { none }
}

fn hangs_from(places: [Place], node: Size, index: Size) -> Bool {
  proved require node < places.size

  places[node].root != node and places[node].via == index
}

// Climbs from both ends of an edge until they meet, and covers each node that's left on the way. A
// node is covered once it has a jump, which leads up past other covered ones. Each climb shortens
// the jumps that it takes, so cycles that overlap cost little, however long they are.
fn cover_cycle(graph: Graph, kept: [Size], places: [Place], index: Size, edit jumps: [Size]) {
  proved require is_forest(graph, kept, places) and are_jumps(graph, kept, places, jumps)
  proved require kept.has(index) and child_of(graph, places, index) is none
  claim are_jumps(graph, kept, places, jumps) and is_covered(graph, places, jumps, index)
  claim every node in 0..jumps.size {
    if jumps[node] == node { (old jumps)[node] == node }
  }

  var lower: Size = graph.edges[index].from, higher: Size = graph.edges[index].to
  while lower != higher {
    invariant lower < places.size
      and higher < places.size
      and places[lower].root == places[higher].root
    invariant are_jumps(graph, kept, places, jumps)
    invariant every node in 0..jumps.size {
      if jumps[node] == node {
        (old jumps)[node] == node
          and crosses(graph, places, index, node)
            == (is_below(places, lower, node) != is_below(places, higher, node))
      }
    }

    decreases places[lower].rank + places[higher].rank

    if places[lower].rank < places[higher].rank { swap(edit lower, edit higher) }
    prove is_below(places, lower, lower) and not is_below(places, higher, lower)
    next = if jumps[lower] == lower { places[lower].parent } else { jumps[lower] }
    jumps[lower] = jumps[next]
    lower = next
  }
}
