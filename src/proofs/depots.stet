// What a depot knows between its steps.

part of depots

// No distance is too short.
spec fn Depot.has_real_ways(self, network: Network) -> Bool {
  @distances.size == network.graph.node_count
    and @node < @distances.size
    and @distances[@node] == 0
    and every node, distance in @distances {
      distance == out_of_reach or reaches(network.graph, network.edges, @node, node, distance)
    }
}

spec fn Depot.so_far(self, node: Int) -> Int { @distances.get(node) else out_of_reach }

spec fn Depot.is_queued(self, node: Int) -> Bool {
  any entry in @queue.items() { entry.node == node and entry.distance == @so_far(node) }
}

// Following this link wouldn't improve the distance of the node that it leads to.
spec fn Depot.is_relaxed(self, from: Int, link: Link) -> Bool {
  @so_far(link.to) <= @so_far(from) + link.length
}

// The node is waiting to be expanded, or expanding it would do nothing.
spec fn Depot.is_tended(self, network: Network, node: Int) -> Bool {
  require 0 <= node < network.links.size

  @is_queued(node) or every link in network.links[node] { @is_relaxed(node, link) }
}

pub spec fn Depot.is_sound(self, network: Network) -> Bool {
  @has_real_ways(network) and every node in 0..@distances.size { @is_tended(network, node) }
}

// Each step takes an entry from the queue, and only adds one by lowering a distance.
spec fn Depot.steps_left(self) -> Int {
  claim result >= 0

  @queue.size + @distances.sum()
}

proof fn way_goes_on(depot: Depot, network: Network, from: Int, index: Int, to: Int) {
  spec length = edge_length(network.graph, index)

  require depot.has_real_ways(network)
  require network.edges.has(index), joins(network.graph, index, from, to)

  claim depot.so_far(from) == out_of_reach
    or reaches(network.graph, network.edges, depot.node, to, depot.so_far(from) + length)

  if depot.so_far(from) == out_of_reach { return }
  routes.one_edge_leads(network.graph, network.edges, index, from, to)
  routes.reach_adds_up(
    network.graph,
    network.edges,
    depot.node,
    from,
    to,
    depot.so_far(from),
    length,
  )
}

proof fn ways_stay_real(depot: Depot, before: Network, after: Network) {
  require depot.has_real_ways(before), after.graph == before.graph
  require every index in before.edges { after.edges.has(index) }
  claim depot.has_real_ways(after)

  prove every node, distance in depot.distances {
    if distance != out_of_reach {
      reaches(after.graph, after.edges, depot.node, node, distance)
    }
  } by {
    routes.reach_survives(before.graph, before.edges, after.edges, depot.node, node, distance)
  }
}

// Once all that's queued is beyond the limit, no route within it beats the distance that's known.
proof fn route_is_known(depot: Depot, network: Network, route: [Int], to: Int, limit: Int) {
  require depot.is_sound(network), every entry in depot.queue.items() { limit < entry.distance }
  require leads(network.graph, network.edges, route, depot.node, to)
  require length_of(network.graph, route) <= limit
  decreases route.size
  claim depot.so_far(to) <= length_of(network.graph, route)

  if route.last() is some(last) {
    previous = previous_node(network.graph, last, to)
    route_is_known(depot, network, route[..route.size - 1], previous, limit)
    prove networks.has_link(network.links[previous], last)
  }
}

proof fn unknown_routes_are_long(depot: Depot, network: Network, to: Int, limit: Int) {
  require depot.is_sound(network), every entry in depot.queue.items() { limit < entry.distance }
  require limit < depot.so_far(to)
  claim not reaches(network.graph, network.edges, depot.node, to, limit)

  prove every walk: routes.Walk {
    if leads(network.graph, network.edges, walk.edges, depot.node, to) {
      limit < length_of(network.graph, walk.edges)
    }
  } by {
    if length_of(network.graph, walk.edges) <= limit {
      route_is_known(depot, network, walk.edges, to, limit)
    }
  }
}
