// Why a forest's edge is a bridge unless another edge leaves the part below it.

part of weak

// Whether a node is `top`, or hangs somewhere under it.
spec fn is_below(places: [Place], node: Int, top: Int) -> Bool {
  decreases places.get(node)?.rank else 0
  claim if result and node != top {
    places.get(node) is some(low) and places.get(top) is some(high) and high.rank < low.rank
  }

  if node == top { return true }
  place = places.get(node) else return false
  parent = places.get(place.parent) else return false
  parent.rank < place.rank and is_below(places, place.parent, top)
}

// Whether just one of an edge's ends is below a node.
spec fn crosses(graph: Graph, places: [Place], index: Int, top: Int) -> Bool {
  graph.edges.get(index) is some(edge)
    and is_below(places, edge.from, top) != is_below(places, edge.to, top)
}

// Whether each jump leads up its tree past only covered nodes, and each of those has another way
// out from below it than its own edge.
spec fn are_jumps(graph: Graph, kept: [Int], places: [Place], jumps: [Size]) -> Bool {
  jumps.size == places.size
    and (every node, jump in jumps {
      jump == node
        or (jump < places.size
          and places[jump].root == places[node].root
          and places[jump].rank < places[node].rank
          and any index in kept {
            index != places[node].via and crosses(graph, places, index, node)
          })
    })
    and every node in 0..jumps.size {
      every top in 0..jumps.size {
        if jumps[top] == top {
          is_below(places, node, top) == is_below(places, jumps[node], top)
        }
      }
    }
}

// Whether this edge crosses no uncovered node, except one that hangs from it.
spec fn is_covered(graph: Graph, places: [Place], jumps: [Size], index: Int) -> Bool {
  every top, jump in jumps {
    if jump == top and crosses(graph, places, index, top) { places.get(top)?.via == index }
  }
}

// Without one edge, a node can still climb to the `top` that hangs from it, or else to its root.
proof fn node_climbs(graph: Graph, kept: [Int], places: [Place], lost: Size, top: Int, node: Int) {
  spec rest = survivors(kept, lost)

  require is_forest(graph, kept, places), 0 <= node < places.size
  require every other, place in places {
    if place.root != other and place.via == lost { other == top }
  }

  decreases places[node].rank

  claim if is_below(places, node, top) {
    connects(graph, rest, node, top) and places.get(top)?.root == places[node].root
  } else {
    connects(graph, rest, node, places[node].root)
  }

  place = places[node]
  if node == top or node == place.root { return }
  node_climbs(graph, kept, places, lost, top, place.parent)
  routes.one_edge_leads(graph, rest, place.via, node, place.parent)
  routes.connections_join(
    graph,
    rest,
    node,
    place.parent,
    if is_below(places, node, top) { top } else { place.root },
  )
}

proof fn route_stays_below(
  graph: Graph,
  rest: [Int],
  places: [Place],
  top: Int,
  route: [Int],
  from: Int,
  to: Int,
) {
  require leads(graph, rest, route, from, to),
    every index in rest { not crosses(graph, places, index, top) }
  decreases route.size
  claim is_below(places, from, top) == is_below(places, to, top)

  if route.last() is some(last) {
    route_stays_below(
      graph,
      rest,
      places,
      top,
      route[..route.size - 1],
      from,
      previous_node(graph, last, to),
    )
  }
}

// The way round goes down from the child, along the edge that crosses, and on through the root.
proof fn crossing_is_a_way_round(
  graph: Graph,
  kept: [Int],
  places: [Place],
  child: Int,
  other: Int,
) {
  require is_forest(graph, kept, places), 0 <= child < places.size, places[child].root != child
  require kept.has(other), other != places[child].via, crosses(graph, places, other, child)

  spec place = places[child]
  spec rest = survivors(kept, place.via)
  claim connects(graph, rest, child, place.parent)

  edge = graph.edges[other]
  inside = if is_below(places, edge.from, child) { edge.from } else { edge.to }
  outside = edge.other_end(inside)
  node_climbs(graph, kept, places, place.via, child, inside)
  node_climbs(graph, kept, places, place.via, child, outside)
  node_climbs(graph, kept, places, place.via, child, place.parent)
  routes.one_edge_leads(graph, rest, other, inside, outside)
  routes.connection_is_mutual(graph, rest, place.parent, place.root)
  routes.connections_join(graph, rest, child, inside, outside)

  // From the far end of that edge, it climbs to the root.
  routes.connections_join(graph, rest, child, outside, place.root)

  // From the root, it comes back down to the child's parent.
  routes.connections_join(graph, rest, child, place.root, place.parent)
}

proof fn covers_decide(graph: Graph, kept: [Int], places: [Place], jumps: [Size], index: Size) {
  require is_forest(graph, kept, places), are_jumps(graph, kept, places, jumps), kept.has(index)
  require every other in kept { is_covered(graph, places, jumps, other) }
  require places.size <= Size.max_items()  // `child_of` is ordinary code, whose lists are limited.
  claim is_bridge(graph, kept, index)
    == (child_of(graph, places, index) is some(child) and jumps[child] == child)

  edge = graph.edges[index]
  rest = survivors(kept, index)
  routes.distance_is_mutual(graph, rest, edge.from, edge.to)
  child = child_of(graph, places, index) else {
    // Both ends can climb to their root.
    root = places[edge.from].root
    node_climbs(graph, kept, places, index, -1, edge.from)
    node_climbs(graph, kept, places, index, -1, edge.to)
    routes.connection_is_mutual(graph, rest, edge.to, root)
    routes.connections_join(graph, rest, edge.from, root, edge.to)
    return
  }

  parent = places[child].parent
  if jumps[child] == child {
    prove every walk: Walk { not leads(graph, rest, walk.edges, child, parent) } by {
      if leads(graph, rest, walk.edges, child, parent) {
        route_stays_below(graph, rest, places, child, walk.edges, child, parent)
      }
    }
  } else {
    prove every other in kept {
      if other != index and crosses(graph, places, other, child) {
        connects(graph, rest, child, parent)
      }
    } by {
      crossing_is_a_way_round(graph, kept, places, child, other)
    }
  }
}

proof fn connections_survive(graph: Graph, usable: [Int], more: [Int]) {
  require every index in usable { more.has(index) }
  claim every a: Int {
    every b: Int {
      if connects(graph, usable, a, b) { connects(graph, more, a, b) }
    }
  } by {
    prove every walk: Walk {
      if leads(graph, usable, walk.edges, a, b) { connects(graph, more, a, b) }
    } by {
      routes.reach_survives(graph, usable, more, a, b, routes.length_of(graph, walk.edges))
    }
  }
}

proof fn plan_has_the_same_bridges(graph: Graph, kept: [Int], index: Size) {
  require are_edges(graph, kept), index < graph.edges.size
  require stays_connected(graph, kept, none), stays_connected(graph, kept, index)
  claim is_bridge(graph, kept, index) == is_bridge(graph, all_edges(graph, none), index)

  promises.ends_stay_connected(graph, kept, none)
  connections_survive(graph, survivors(kept, index), all_edges(graph, index))
}
