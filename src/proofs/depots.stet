// What a depot knows between its steps.

part of depots

// Following this link wouldn't improve the distance of the node that it leads to.
spec fn Depot.is_relaxed(self, from: Int, link: Link) -> Bool {
  @wave.so_far(link.to) <= @wave.so_far(from) + link.length
}

// The node is waiting to be expanded, or expanding it would do nothing.
spec fn Depot.is_tended(self, network: Network, node: Int) -> Bool {
  require 0 <= node < network.links.size

  @wave.is_queued(node) or every link in network.links[node] { @is_relaxed(node, link) }
}

pub spec fn Depot.is_sound(self, network: Network) -> Bool {
  @wave.has_real_ways(network)
    and @wave.so_far(@node()) == 0
    and every node in 0..network.links.size { @is_tended(network, node) }
}

proof fn way_goes_on(wave: Wave, network: Network, from: Int, index: Int, to: Int) {
  spec length = edge_length(network.graph, index)

  require wave.has_real_ways(network)
  require network.edges.has(index), joins(network.graph, index, from, to)

  claim wave.so_far(from) == out_of_reach
    or reaches(network.graph, network.edges, wave.origin, to, wave.so_far(from) + length)

  if wave.so_far(from) == out_of_reach { return }
  routes.one_edge_leads(network.graph, network.edges, index, from, to)
  routes.reach_adds_up(
    network.graph,
    network.edges,
    wave.origin,
    from,
    to,
    wave.so_far(from),
    length,
  )
}

proof fn ways_stay_real(wave: Wave, before: Network, after: Network) {
  require wave.has_real_ways(before), after.graph == before.graph
  require every index in before.edges { after.edges.has(index) }
  claim wave.has_real_ways(after)

  prove every node, distance in wave.distances {
    if distance != out_of_reach {
      reaches(after.graph, after.edges, wave.origin, node, distance)
    }
  } by {
    routes.reach_survives(before.graph, before.edges, after.edges, wave.origin, node, distance)
  }
}

// Once all that's queued is beyond the limit, no route within it beats the distance that's known.
proof fn route_is_known(depot: Depot, network: Network, route: [Int], to: Int, limit: Int) {
  require depot.is_sound(network),
    every entry in depot.wave.queue.items() { limit < entry.distance }
  require leads(network.graph, network.edges, route, depot.node(), to)
  require length_of(network.graph, route) <= limit
  decreases route.size
  claim depot.wave.so_far(to) <= length_of(network.graph, route)

  if route.last() is some(last) {
    previous = previous_node(network.graph, last, to)
    route_is_known(depot, network, route[..route.size - 1], previous, limit)
    prove networks.has_link(network.links[previous], last)
  }
}

proof fn unknown_routes_are_long(depot: Depot, network: Network, to: Int, limit: Int) {
  require depot.is_sound(network),
    every entry in depot.wave.queue.items() { limit < entry.distance }
  require limit < depot.wave.so_far(to)
  claim not reaches(network.graph, network.edges, depot.node(), to, limit)

  prove every walk: routes.Walk {
    if leads(network.graph, network.edges, walk.edges, depot.node(), to) {
      limit < length_of(network.graph, walk.edges)
    }
  } by {
    if length_of(network.graph, walk.edges) <= limit {
      route_is_known(depot, network, walk.edges, to, limit)
    }
  }
}
