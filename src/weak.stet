// Finds the edges that no plan can back up.

import ./detours { is_detour }
import ./graphs { Graph, are_edges }
import ./losses { is_possible, survivors }
import ./promises { all_edges, bridges, stays_connected }
import ./routers { Route, Router }
import ./routes { Walk, connects, has_no_repeat, leads, previous_node, stops }

part proofs/weak

// Whether these are just the edges whose loss is possible, and separates their ends in the full
// graph. They must be in the graph's order, with none twice.
pub spec fn are_the_weak_edges(graph: Graph, can_lose: [Bool], indexes: [Int]) -> Bool {
  are_edges(graph, indexes)
    and (every index in 0..graph.edges.size {
      indexes.has(index)
        == (is_possible(can_lose, index) and not bridges(graph, all_edges(graph, index), index))
    })
    and every j in 0..indexes.size {
      every i in 0..j { indexes[i] < indexes[j] }
    }
}

// A resilient spanner has the same weak edges as its graph, so only its `kept` edges are searched.
pub fn weak_edges(graph: Graph, kept: [Size], can_lose: [Bool]) -> List<Size> {
  proved require are_edges(graph, kept)
    and has_no_repeat(kept)
    and can_lose.size == graph.edges.size
  proved require every lost: Size? {
    if is_possible(can_lose, lost) { stays_connected(graph, kept, lost) }
  }

  claim are_the_weak_edges(graph, can_lose, result)

  is_sole = sole_links(graph, kept)
  prove every index in 0..graph.edges.size {
    if can_lose[index] {
      is_sole[index] == not bridges(graph, all_edges(graph, index), index)
    }
  } by {
    sole_link_is_weak(graph, kept, index)
  }

  graph.edge_indexes().filter(index => can_lose[index] and is_sole[index])
}

// Marks each kept edge that's the only way between its ends.
//
// An edge is that if its ends were apart when it was added, until a later one closes a cycle
// through it. Trying each loss instead would search half of a long chain for each of its edges.
fn sole_links(graph: Graph, kept: [Size]) -> List<Bool> {
  proved require are_edges(graph, kept) and has_no_repeat(kept)
  claim result.size == graph.edges.size
  claim every index in 0..graph.edges.size { result[index] == is_sole_link(graph, kept, index) }

  var router = Router.new(graph), is_sole = List.filled(graph.edges.size, false)
  for done, index in kept {
    invariant router.network.graph == graph and router.network.edges == kept[..done]
    invariant every other in 0..graph.edges.size {
      is_sole[other] == is_sole_link(graph, router.network.edges, other)
    }

    edge = graph.edges[index]
    cycle = router.shortest_route(edge.from, edge.to)
    proof cycle_decides_all(graph, router.network.edges, index, cycle)
    if cycle is some(route) {
      proof routes.route_is_usable(graph, router.network.edges, route.edges, edge.from, edge.to)
      spec was_sole = is_sole
      for cleared, other in route.edges {
        invariant every i in 0..graph.edges.size {
          is_sole[i] == (was_sole[i] and not route.edges[..cleared].has(i))
        }

        is_sole[other] = false
      }
    } else {
      is_sole[index] = true
    }

    router.add(index)
  }

  is_sole
}
