// Finds the way round each edge that a subgraph leaves out.

import ./graphs { Graph }
import ./routers { Route, Router }

// An edge that was left out, and a shortest route from its `from` to its `to` over the kept edges.
pub data Omission { edge: Size, detour: Route }

// A router over some of a graph's edges, and the edges that it lacks.
pub data Subgraph { router: Router, omitted: List<Size> }

// Edges that start at the same node are together in `omitted`, so the router can share a search
// among them.
pub fn Subgraph.new(graph: Graph, kept: [Int]) -> Subgraph {
  var router = Router.new(graph), is_kept = List.filled(graph.edges.size, false)
  for index in kept {
    if not is_kept[index] { router.add(index) }
    is_kept[index] = true
  }

  var omitted = graph.edge_indexes().filter(index => not is_kept[index])
  omitted.sort_by_int(index => graph.edges[index].from)
  Subgraph { router, omitted }
}

// The edges that a spanner leaves out, in the order that they were given.
pub fn omissions(graph: Graph, kept: [Size]) -> List<Omission> {
  var subgraph = Subgraph.new(graph, kept), found = List<Omission>()
  for index in subgraph.omitted {
    edge = graph.edges[index]
    detour = subgraph.router.shortest_route(edge.from, edge.to)
      else panic("a spanner has a detour for every edge")
    found.push(Omission { edge: index, detour })
  }

  found.sort_by_int(omission => omission.edge)
  found
}
