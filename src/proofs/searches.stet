// What a search knows between its steps.

part of searches

pub spec fn Search.node_count(self) -> Int { @labels.size }

pub spec fn Search.usable(self, network: Network) -> [Int] { survivors(network.edges, @lost) }

pub spec fn Search.is_reached(self, node: Int) -> Bool {
  0 <= node < @labels.size and @labels[node].round == @round
}

// The distance to a node, which only means something if it has been reached.
pub spec fn Search.so_far(self, node: Int) -> Int {
  if 0 <= node < @labels.size { @labels[node].distance } else { 0 }
}

// The nodes that the way to this one passes, from the nearest back to the origin.
pub spec fn Search.trail(self, node: Int) -> [Int] {
  if 0 <= node < @labels.size { @labels[node].trail } else { [] }
}

spec fn Search.is_queued(self, node: Int) -> Bool {
  any entry in @queue.items() { entry.node == node and entry.distance == @so_far(node) }
}

// The search has reached its origin and nothing else.
pub spec fn Search.is_fresh(self) -> Bool {
  @is_reached(@origin)
    and @so_far(@origin) == 0
    and @trail(@origin).is_empty()
    and @gate(@origin) == @origin
    and @is_queued(@origin)
    and @queue.size == 1
    and every node in 0..@labels.size { @is_reached(node) == (node == @origin) }
}

// A node's last edge is usable, and comes from a node that's nearer by at least its length.
spec fn Search.has_way_in(self, network: Network, node: Int) -> Bool {
  require 0 <= node < @labels.size

  via = @labels[node].via
  previous = previous_node(network.graph, via, node)
  @usable(network).has(via)
    and joins(network.graph, via, previous, node)
    and @is_reached(previous)
    and @so_far(previous) + edge_length(network.graph, via) <= @so_far(node)
    and @trail(node) == [previous] + @trail(previous)
    and (@gate(node) == node
      or (@gate(node) == @gate(previous) and not network.unprotected.has(via)))
}

// The way to a node passes no node twice, and only those whose own ways can't change any more. So
// finding a better way to one node never changes the way to another.
spec fn Search.has_firm_trail(self, node: Int) -> Bool {
  has_no_repeat(@trail(node)) and every stop in @trail(node) {
    stop != node and @is_reached(stop) and @so_far(stop) <= min(@so_far(node), @frontier)
  }
}

// The way to a node is no longer than its edges could possibly be.
spec fn Search.is_in_bounds(self, node: Int) -> Bool {
  @so_far(node) <= @trail(node).size * Int.max_value()
}

// No distance is too short, and no way goes round in a circle.
spec fn Search.has_real_ways(self, network: Network) -> Bool {
  @labels.size == network.graph.node_count
    and @is_reached(@origin)
    and @so_far(@origin) == 0
    and @trail(@origin).is_empty()
    and @gate(@origin) == @origin
    and (every node in 0..@labels.size {
      if @is_reached(node) { @has_firm_trail(node) and @is_in_bounds(node) }
    })
    and (every node in 0..@labels.size {
      if @is_reached(node) {
        reaches(network.graph, @usable(network), @origin, node, @so_far(node))
      }
    })
    and every node in 0..@labels.size {
      if @is_reached(node) and node != @origin { @has_way_in(network, node) }
    }
}

// This link is lost, or following it wouldn't improve the distance of the node that it leads to.
spec fn Search.is_relaxed(self, from: Int, link: Link) -> Bool {
  link.edge == @lost or (@is_reached(link.to) and @so_far(link.to) <= @so_far(from) + link.length)
}

// If the node has been reached, then it's waiting to be expanded, or expanding it would do nothing.
spec fn Search.is_tended(self, network: Network, node: Int) -> Bool {
  require 0 <= node < network.links.size

  not @is_reached(node)
    or @is_queued(node)
    or every link in network.links[node] { @is_relaxed(node, link) }
}

pub spec fn Search.is_sound(self, network: Network) -> Bool {
  @has_real_ways(network) and every node in 0..@labels.size { @is_tended(network, node) }
}

// Whether this is the best of the nodes that both searches have reached, or none if there are none.
// Over edges of length 0, several nodes of one route can tie. It must then be one whose two ways
// don't overlap, which holds because a meeting only gives way to a strictly better one.
pub spec fn is_best(best: Meeting?, a: Search, b: Search) -> Bool {
  (if best is some(meeting) {
    a.is_reached(meeting.node)
      and b.is_reached(meeting.node)
      and a.so_far(meeting.node) + b.so_far(meeting.node) == meeting.length
      and every stop in a.trail(meeting.node) { not b.trail(meeting.node).has(stop) }
  })
    and a.node_count() == b.node_count()
    and every node in 0..a.node_count() {
      if a.is_reached(node) and b.is_reached(node) {
        best is some(meeting) and meeting.length <= a.so_far(node) + b.so_far(node)
      }
    }
}

// Whether a node's distance can't fall any more, and nor can the next node's by this edge.
spec fn Search.has_crossed(self, from: Int, to: Int, length: Int) -> Bool {
  @is_reached(from)
    and @so_far(from) <= @frontier
    and @is_reached(to)
    and @so_far(to) <= @so_far(from) + length
}

// Whether this edge could still shorten a distance, which it can do only once.
spec fn Search.may_use(self, network: Network, index: Int) -> Bool {
  network.graph.edges.get(index) is some(edge)
    and not @has_crossed(edge.from, edge.to, edge.length)
    and not @has_crossed(edge.to, edge.from, edge.length)
}

// A limit on the steps that are still to come. Each takes an entry from the queue, and only adds
// one by using up an edge.
pub spec fn Search.steps_left(self, network: Network) -> Int {
  claim result >= @queue.size

  @queue.size + network.edges.count(index => @may_use(network, index))
}

// The count of usable edges never rises, and it falls if one of them was used.
proof fn edges_run_out(before: Search, after: Search, network: Network, edges: [Int], used: Int) {
  require every index in edges {
    if after.may_use(network, index) { before.may_use(network, index) }
  }

  decreases edges.size

  spec was_used =
    edges.has(used) and before.may_use(network, used) and not after.may_use(network, used)
  claim edges.count(index => after.may_use(network, index)) + Int(was_used)
    <= edges.count(index => before.may_use(network, index))

  if edges.size > 0 {
    edges_run_out(before, after, network, edges[..edges.size - 1], used)
  }
}

pub proof fn fresh_is_sound(search: Search, network: Network) {
  require search.is_fresh(), search.node_count() == network.graph.node_count
  claim search.is_sound(network) and search.steps_left(network) <= network.edges.size + 1
}

spec fn Search.has_expanded_within(self, radius: Int) -> Bool {
  every entry in @queue.items() { radius <= entry.distance }
}

// A node's distance, or the radius if that's less.
spec fn Search.capped(self, node: Int, radius: Int) -> Int {
  if @is_reached(node) { min(@so_far(node), radius) } else { radius }
}

proof fn edge_is_relaxed(
  search: Search,
  network: Network,
  radius: Int,
  index: Int,
  from: Int,
  to: Int,
) {
  require search.is_sound(network), search.has_expanded_within(radius)
  require search.usable(network).has(index), joins(network.graph, index, from, to)
  claim if search.capped(from, radius) < radius {
    search.is_reached(to)
      and search.so_far(to) <= search.so_far(from) + edge_length(network.graph, index)
  }
}

// No route from `a`'s origin to a node is shorter than this. Within `a`'s radius, it's the distance
// that `a` found. Beyond that, it rises as the node gets nearer to `b`'s origin.
spec fn lower_bound(a: Search, b: Search, ahead: Int, behind: Int, node: Int) -> Int {
  if a.capped(node, ahead) < ahead {
    a.so_far(node)
  } else {
    ahead + behind - b.capped(node, behind)
  }
}

proof fn route_is_long(
  a: Search,
  b: Search,
  network: Network,
  ahead: Int,
  behind: Int,
  route: [Int],
  to: Int,
) {
  require a.is_sound(network), a.has_expanded_within(ahead)
  require b.is_sound(network), b.has_expanded_within(behind - network.least_length)
  require every node in 0..a.node_count() {
    if a.is_reached(node) and b.is_reached(node) {
      ahead + behind <= a.so_far(node) + b.so_far(node)
    }
  }

  require a.lost == b.lost, leads(network.graph, a.usable(network), route, a.origin, to)
  decreases route.size
  claim lower_bound(a, b, ahead, behind, to) <= length_of(network.graph, route)

  if route.last() is some(last) {
    previous = previous_node(network.graph, last, to)
    rest = route[..route.size - 1]
    route_is_long(a, b, network, ahead, behind, rest, previous)

    // Neither search lets `lower_bound` rise along the last edge by more than that edge's length.
    edge_is_relaxed(a, network, ahead, last, previous, to)
    edge_is_relaxed(b, network, behind - network.least_length, last, to, previous)
  }
}

// Why two searches can stop: a route that beats their best meeting is at least as long as their two
// radii and one more edge, and there's none if either search has run out.
pub proof fn unknown_route_is_long(
  a: Search,
  b: Search,
  network: Network,
  best: Meeting?,
  route: [Int],
) {
  require a.is_sound(network), b.is_sound(network), is_best(best, a, b)
  require a.lost == b.lost, leads(network.graph, a.usable(network), route, a.origin, b.origin)
  claim (best is some(meeting) and meeting.length <= length_of(network.graph, route))
    or (a.radius() is some(ahead)
      and b.radius() is some(behind)
      and ahead + behind + network.least_length <= length_of(network.graph, route))

  length = length_of(network.graph, route)

  // Suppose not. Then the searches cover radii that add up to `length + 1`.
  if best is some(meeting) and meeting.length <= length { return }
  if a.radius() is some(ahead) {
    if b.radius() is some(behind) and ahead + behind + network.least_length <= length { return }
    route_is_long(a, b, network, ahead, length + 1 - ahead, route, b.origin)
  } else if b.radius() is some(behind) {
    route_is_long(a, b, network, length + 1 - behind, behind, route, b.origin)
  } else {
    route_is_long(a, b, network, length + 1, 0, route, b.origin)
  }
}

pub proof fn meeting_is_real(a: Search, b: Search, network: Network, meeting: Meeting) {
  require a.is_sound(network), b.is_sound(network), is_best(meeting, a, b), a.lost == b.lost
  claim reaches(network.graph, a.usable(network), a.origin, b.origin, meeting.length)

  there = a.so_far(meeting.node)
  onward = b.so_far(meeting.node)
  routes.reach_is_mutual(network.graph, a.usable(network), b.origin, meeting.node, onward)
  routes.reach_adds_up(
    network.graph,
    a.usable(network),
    a.origin,
    meeting.node,
    b.origin,
    there,
    onward,
  )
}

// A way passes no node twice, so it has fewer edges than there are nodes. There are at most 2^56 of
// those, and every length is below 2^63, so with one more edge it's still well within a Distance.
proof fn way_is_short(search: Search, network: Network, node: Int) {
  require search.has_real_ways(network), search.is_reached(node)
  claim search.trail(node).size <= search.node_count()
  claim search.so_far(node) + Int.max_value() <= 1 << 120

  pigeonhole_in_range(search.trail(node), stop => stop, 0, search.node_count())
}

// The edges that lead from the origin to a node that has been reached.
spec fn Search.way(self, network: Network, node: Int) -> [Size] {
  decreases @trail(node).size

  label = @labels.get(node) else return []
  previous = previous_node(network.graph, label.via, node)
  if @trail(previous).size < @trail(node).size { @way(network, previous) + [label.via] } else { [] }
}

proof fn way_is_real(search: Search, network: Network, node: Size) {
  spec way = search.way(network, node)

  require search.has_real_ways(network), search.is_reached(node)
  decreases search.trail(node).size

  claim leads(network.graph, search.usable(network), way, search.origin, node)
  claim length_of(network.graph, way) <= search.so_far(node)
  claim every index in way { search.usable(network).has(index) }

  if node != search.origin {
    way_is_real(search, network, previous_node(network.graph, search.labels[node].via, node))
  }
}

proof fn gate_skips_no_risk(search: Search, network: Network, node: Size) {
  require search.has_real_ways(network), search.is_reached(node)
  decreases search.trail(node).size

  spec gate = search.gate(node)
  claim search.is_reached(gate) and search.trail(gate).size <= search.trail(node).size
  claim every index in search.way(network, node) {
    if network.unprotected.has(index) { search.way(network, gate).has(index) }
  }

  if gate != node {
    gate_skips_no_risk(search, network, previous_node(network.graph, search.labels[node].via, node))
  }
}
