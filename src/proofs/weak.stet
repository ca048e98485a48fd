// How adding an edge changes which ones are the only way between their ends.

part of weak

spec fn is_sole_link(graph: Graph, edges: [Int], index: Size) -> Bool {
  edges.has(index) and not bridges(graph, survivors(edges, index), index)
}

// Whether the rest of the edges join one node to each end of this edge.
spec fn lies_between(graph: Graph, rest: [Int], index: Int, a: Int, b: Int) -> Bool {
  edge = graph.edges.get(index) else return false
  (connects(graph, rest, a, edge.from) and connects(graph, rest, edge.to, b))
    or (connects(graph, rest, a, edge.to) and connects(graph, rest, edge.from, b))
}

proof fn connections_chain(graph: Graph, usable: [Int]) {
  claim every a: Int {
    every b: Int {
      if connects(graph, usable, a, b) { connects(graph, usable, b, a) }
    }
  } by {
    routes.connection_is_mutual(graph, usable, a, b)
  }

  claim every a: Int {
    every b: Int {
      every c: Int {
        if connects(graph, usable, a, b) and connects(graph, usable, b, c) {
          connects(graph, usable, a, c)
        }
      }
    }
  } by {
    routes.connections_join(graph, usable, a, b, c)
  }
}

proof fn connections_survive(graph: Graph, usable: [Int], more: [Int]) {
  require every index in usable { more.has(index) }
  claim every a: Int {
    every b: Int {
      if connects(graph, usable, a, b) { connects(graph, more, a, b) }
    }
  } by {
    prove every walk: Walk {
      if leads(graph, usable, walk.edges, a, b) { connects(graph, more, a, b) }
    } by {
      routes.reach_survives(graph, usable, more, a, b, routes.length_of(graph, walk.edges))
    }
  }
}

proof fn route_visits_ends(
  graph: Graph,
  usable: [Int],
  route: [Int],
  from: Int,
  to: Int,
  index: Int,
  end: Int,
) {
  require leads(graph, usable, route, from, to), route.has(index), routes.is_end(graph, index, end)
  decreases route.size
  claim stops(graph, route, to).has(end)

  if route.last() is some(last) and last != index {
    route_visits_ends(
      graph,
      usable,
      route[..route.size - 1],
      from,
      previous_node(graph, last, to),
      index,
      end,
    )
  }
}

// Without one edge, a route's ends are still connected, or else that edge lies between them.
proof fn route_splits(
  graph: Graph,
  usable: [Int],
  rest: [Int],
  index: Int,
  route: [Int],
  from: Int,
  to: Int,
) {
  require leads(graph, usable, route, from, to)
  require every other in usable { other == index or rest.has(other) }
  decreases route.size
  claim connects(graph, rest, from, to)
    or (route.has(index) and lies_between(graph, rest, index, from, to))

  // A route that visits no node twice can't cross an edge and come back.
  claim if route.has(index) and has_no_repeat(stops(graph, route, to)) {
    lies_between(graph, rest, index, from, to)
  }

  routes.route_reaches(graph, rest, [], to, to, 0)
  last = route.last() else return
  previous = previous_node(graph, last, to)
  earlier = route[..route.size - 1]
  route_splits(graph, usable, rest, index, earlier, from, previous)
  if last == index {
    if earlier.has(index) {
      route_visits_ends(graph, usable, earlier, from, previous, index, to)
    }

    return
  }

  routes.one_edge_leads(graph, rest, last, previous, to)
  if connects(graph, rest, from, previous) {
    routes.connections_join(graph, rest, from, previous, to)
  }
}

// An edge stops being a sole link exactly if it's on the cycle that the new edge closes.
proof fn cycle_decides(graph: Graph, edges: [Int], added: Size, cycle: Route?, index: Size) {
  require added < graph.edges.size, not edges.has(added), index < graph.edges.size, edges.has(index)
  require if cycle is some(route) {
    is_detour(graph, edges, added, route)
  } else {
    not bridges(graph, edges, added)
  }

  spec is_on_cycle = cycle is some(route) and route.edges.has(index)
  claim is_sole_link(graph, edges + [added], index)
    == (is_sole_link(graph, edges, index) and not is_on_cycle)

  edge = graph.edges[index]
  closing = graph.edges[added]
  rest = survivors(edges, index)
  more = survivors(edges + [added], index)
  connections_survive(graph, rest, more)
  if cycle is some(route) {
    route_splits(graph, edges, rest, index, route.edges, closing.from, closing.to)
  }

  // The rest of the cycle is a way round.
  if is_on_cycle {
    routes.one_edge_leads(graph, more, added, closing.from, closing.to)
    prove bridges(graph, more, added) and lies_between(graph, more, index, closing.from, closing.to)
    connections_chain(graph, more)
    return
  }

  // Otherwise, a way round that takes the new edge can do without it.
  prove every walk: Walk {
    if leads(graph, more, walk.edges, edge.from, edge.to) { bridges(graph, rest, index) }
  } by {
    route_splits(graph, more, rest, added, walk.edges, edge.from, edge.to)
    if cycle is none {
      connections_survive(graph, rest, edges)
      routes.one_edge_leads(graph, edges, index, edge.from, edge.to)
      prove bridges(graph, edges, index)
      connections_chain(graph, edges)
    } else {
      // It can follow the cycle instead.
      connections_chain(graph, rest)
    }
  }
}

proof fn cycle_decides_all(graph: Graph, edges: [Int], added: Size, cycle: Route?) {
  require added < graph.edges.size, not edges.has(added)
  require if cycle is some(route) {
    is_detour(graph, edges, added, route)
  } else {
    not bridges(graph, edges, added)
  }

  claim is_sole_link(graph, edges + [added], added) == (cycle is none)
  claim every index in 0..graph.edges.size {
    if index != added {
      is_sole_link(graph, edges + [added], index)
        == (is_sole_link(graph, edges, index)
          and not (cycle is some(route) and route.edges.has(index)))
    }
  } by {
    if edges.has(index) { cycle_decides(graph, edges, added, cycle, index) }
  }
}

proof fn sole_link_is_weak(graph: Graph, kept: [Int], index: Size) {
  require are_edges(graph, kept), index < graph.edges.size
  require stays_connected(graph, kept, none), stays_connected(graph, kept, index)
  claim is_sole_link(graph, kept, index) == not bridges(graph, all_edges(graph, index), index)

  promises.connected_edges_are_bridged(graph, kept, none)
  connections_survive(graph, survivors(kept, index), all_edges(graph, index))
}
