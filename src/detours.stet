// Finds the way round each edge that a subgraph leaves out.

import ./graphs { Graph, are_edges }
import ./losses { Unprotected, survivors }
import ./promises { connects_ends }
import ./routers { Route, Router }
import ./routes { is_end }

// An edge that was left out, and a shortest route from its `from` to its `to` over the kept edges.
pub data Omission { edge: Size, detour: Route }

// Whether this is a shortest route between an edge's ends, over the kept edges.
pub spec fn is_detour(graph: Graph, kept: [Int], index: Int, route: Route) -> Bool {
  graph.edges.get(index) is some(edge) and route.is_shortest(graph, kept, edge.from, edge.to)
}

// Whether each edge that isn't kept is listed, with its shortest detour, and no other is. They must
// be in the graph's order, with none twice.
pub spec fn explains(graph: Graph, kept: [Int], omissions: [Omission]) -> Bool {
  (every omission in omissions {
    not kept.has(omission.edge) and is_detour(graph, kept, omission.edge, omission.detour)
  })
    and every index in 0..graph.edges.size {
      kept.has(index) or any omission in omissions { omission.edge == index }
    }
    and every j in 0..omissions.size {
      every i in 0..j { omissions[i].edge < omissions[j].edge }
    }
}

// A router over some of a graph's edges, the edges that it lacks, and for each of the graph's edges
// the end to search from.
pub data Subgraph { router: Router, omitted: List<Size>, starts: List<Size> }

// Edges with the same start are together in `omitted`, so the router can share a search among them.
pub fn Subgraph.new(
  graph: Graph,
  kept: [Int],
  unprotected: Unprotected = losses.no_edges,
) -> Subgraph {
  from graph

  proved require are_edges(graph, kept)
  claim result.router.network.graph == graph and result.router.network.edges == kept
  claim result.router.network.unprotected == unprotected
  claim every index in result.omitted { index < graph.edges.size and not kept.has(index) }
  claim every index in 0..graph.edges.size { kept.has(index) or result.omitted.has(index) }
  claim result.omitted.all_distinct(index => index)
  claim has_an_end_of_each_edge(graph, result.starts)

  var router = Router.new(graph, unprotected), is_kept = List.filled(graph.edges.size, false)
  for done, index in kept {
    invariant every other in 0..graph.edges.size { is_kept[other] == kept[..done].has(other) }

    router.add(index)
    is_kept[index] = true
  }

  var omitted = graph.edge_indexes().filter(index => not is_kept[index])
  starts = busier_ends(graph, omitted)
  omitted.sort_by_int(index => starts[index])
  Subgraph { router, omitted, starts }
}

pub spec fn has_an_end_of_each_edge(graph: Graph, nodes: [Size]) -> Bool {
  nodes.size == graph.edges.size
    and every index, edge in graph.edges { nodes[index] == edge.from or nodes[index] == edge.to }
}

// For each of the graph's edges, the end that has more of the omitted ones.
fn busier_ends(graph: Graph, omitted: [Size]) -> List<Size> {
  proved require are_edges(graph, omitted)
  claim has_an_end_of_each_edge(graph, result)

  var counts = List.filled(graph.node_count, 0)
  for index in omitted {
    counts[graph.edges[index].from] += 1
    counts[graph.edges[index].to] += 1
  }

  graph.edges.map(edge => if counts[edge.from] >= counts[edge.to] { edge.from } else { edge.to })
}

// The edges that a spanner leaves out, in the order that they were given.
pub fn omissions(graph: Graph, kept: [Size]) -> List<Omission> {
  proved require are_edges(graph, kept)
  proved require every index in 0..graph.edges.size { connects_ends(graph, kept, index) }
  claim explains(graph, kept, result)

  var subgraph = Subgraph.new(graph, kept), found = List<Omission>()
  for done, index in subgraph.omitted {
    invariant found.size == done and every i, omission in found {
      omission.edge == subgraph.omitted[i]
        and is_detour(graph, kept, omission.edge, omission.detour)
    }

    route = detour(edit subgraph.router, index, subgraph.starts[index], lost: none)
    found.push(Omission { edge: index, detour: route })
  }

  found.sort_by_int(omission => omission.edge)
  found
}

// A shortest route from an edge's `from` to its `to`, which must still be connected after the loss.
// The search goes from `start`, which is either of those.
pub fn detour(edit router: Router, index: Size, start: Size, lost: Size?) -> Route {
  spec graph = (old router).network.graph
  spec usable = survivors((old router).network.edges, lost)

  proved require is_end(graph, index, start) and connects_ends(graph, usable, index)
  claim is_detour(graph, usable, index, result)

  edge = router.network.graph.edges[index]
  proof routes.connection_is_mutual(graph, usable, edge.from, edge.to)
  route = router.shortest_route(start, edge.other_end(start), lost) else never
  proof routers.shortest_route_reverses(graph, usable, route, start, edge.other_end(start))
  if start == edge.from { route } else { routers.reversed(route) }
}
