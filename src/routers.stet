// Finds shortest routes in a network that grows between questions. A question may name a lost edge,
// which its answer does without.
//
// It searches from both ends, and the side that has done less work goes next. So a hub or a large
// component at one end costs little. The forward search is kept for the next question from the same
// node with the same loss, so that many such questions cost about as much as one full search. A
// new edge ends that, so one node can be made the depot, whose distances outlast new edges.

import ./depots { Depot }
import ./distances { out_of_reach }
import ./graphs { Graph, are_edges }
import ./losses { Unprotected, is_lost, is_possible, survivors }
import ./networks { Network }
import ./routes { connects, has_no_repeat, is_distance, leads, length_of, reaches, stops }
import ./searches { Meeting, Search, is_best }

// The edges of a trip in the order that they're traveled, and their total length.
pub data Route { edges: List<Size>, length: i128 }

// Whether a route leads between two nodes and visits none twice, its length is true, and no other
// is shorter.
pub spec fn Route.is_shortest(self, graph: Graph, usable: [Int], from: Int, to: Int) -> Bool {
  leads(graph, usable, @edges, from, to)
    and has_no_repeat(stops(graph, @edges, to))
    and @length == length_of(graph, @edges)
    and not reaches(graph, usable, from, to, @length - 1)
}

pub fn reversed(take route: Route) -> Route {
  route.edges.reverse()
  route
}

pub proof fn shortest_route_reverses(
  graph: Graph,
  usable: [Int],
  route: Route,
  from: Int,
  to: Int,
) {
  require route.is_shortest(graph, usable, from, to)
  claim reversed(route).is_shortest(graph, usable, to, from)

  routes.route_reverses(graph, usable, route.edges, from, to)
  if reaches(graph, usable, to, from, route.length - 1) {
    routes.reach_is_mutual(graph, usable, to, from, route.length - 1)
  }
}

// Those edges of a route that can be lost, and the length of the whole route.
pub data UnprotectedPart { edges: List<Size>, length: i128 }

// Whether the length is two nodes' distance, and no loss but that of one of these edges changes it.
pub spec fn UnprotectedPart.is_true_of(self, network: Network, from: Int, to: Int) -> Bool {
  is_distance(network.graph, network.edges, from, to, @length)
    and (every index in @edges { network.edges.has(index) and network.unprotected.has(index) })
    and every lost: Size? {
      if is_possible(network.unprotected.can_lose(), lost)
          and not @edges.any(index => is_lost(index, lost)) {
        reaches(network.graph, survivors(network.edges, lost), from, to, @length)
      }
    }
}

pub type Router {
  pub readonly network: Network,
  forward: Search,
  backward: Search,
  // Whether the forward search was started after the last edge was added.
  is_current: Bool,
  // The forward search's work, less that of all the backward searches since it was started.
  lead: Int,
  // The work of all the searches for routes so far. It only guides choices of speed.
  pub readonly work: Int,
  depot: Depot?,
}
  claim if @depot is some(depot) { depot.is_sound(@network) }
  // The side that's behind goes next, so neither gets ahead by more than one step.
  claim -Size.largest() <= @lead <= Size.largest()
  claim @forward.node_count() == @network.graph.node_count
  claim @backward.node_count() == @network.graph.node_count
  claim if @is_current {
    @forward.is_sound(@network) and @forward.steps_left(@network) <= @network.edges.size + 1
  }

pub spec fn Router.has_node(self, node: Int) -> Bool { 0 <= node < @network.graph.node_count }

pub spec fn Router.usable(self, lost: Size?) -> [Int] { survivors(@network.edges, lost) }

pub fn Router.new(graph: Graph, unprotected: Unprotected = losses.no_edges) -> Router {
  from graph

  claim result.network.graph == graph and result.network.edges.is_empty()
  claim result.network.unprotected == unprotected

  // Gates let `unprotected_part` skip a route's protected edges, but slow every search a little. If
  // no edge is protected there's nothing to skip, and if all are, no loss is ever looked for.
  has_gates = 0 < unprotected.size < graph.edges.size
  Router {
    network: Network.new(graph, unprotected),
    forward: Search.new(graph.node_count, has_gates),
    backward: Search.new(graph.node_count, has_gates),
    is_current: false,
    lead: 0,
    work: 0,
    depot: none,
  }
}

// A router that starts with these edges.
pub fn Router.of(graph: Graph, edges: [Int], unprotected: Unprotected = losses.no_edges) -> Router {
  from graph

  proved require are_edges(graph, edges)
  claim result.network.graph == graph and result.network.edges == edges
  claim result.network.unprotected == unprotected

  var router = Router.new(graph, unprotected)
  for index in edges { router.add(index) }

  router
}

pub fn Router.add(edit self, edge: Size) {
  proved require edge < @network.graph.edges.size
  claim @network.graph == old @network.graph and @network.edges == old @network.edges + [edge]
  claim @network.unprotected == old @network.unprotected

  @is_current = false
  if edit @depot is some(depot) { depot.extend(edit @network, edge) } else { @network.add(edge) }
}

// Prepares for many calls of `is_within` that go to this node, with edges added between them.
pub fn Router.set_depot(edit self, node: Size) {
  proved require @has_node(node)

  @depot = Depot.new(@network, node)
}

// Whether some route between two nodes is no longer than the limit.
pub fn Router.is_within(edit self, from: Size, to: Size, limit: i128, lost: Size? = none) -> Bool {
  proved require @has_node(from) and @has_node(to)
  claim result == reaches(@network.graph, @usable(lost), from, to, limit)

  // The depot's distances are for nothing lost, and if an edge can be, the caller is about to need
  // a search anyway. They also put an unconnected node at `out_of_reach`, so a limit that large
  // would seem to reach it.
  depot_can_tell = lost is none and not @network.has_unprotected_edge and limit < out_of_reach
  if edit @depot is some(depot) and depot.node() == to and depot_can_tell {
    proof if reaches(@network.graph, @network.edges, from, to, limit) {
      routes.reach_is_mutual(@network.graph, @network.edges, from, to, limit)
    }

    return depot.is_within(@network, from, limit)
  }

  if @is_searching_from(from, lost) and @forward.distance(to) is some(length) and length <= limit {
    return true
  }

  @meet(from, to, limit, lost) is some(meeting) and meeting.length <= limit
}

// The length of a shortest route between two nodes, or none if they aren't connected. This can take
// far less time than listing that route's edges.
pub fn Router.distance(edit self, from: Size, to: Size, lost: Size? = none) -> i128? {
  proved require @has_node(from) and @has_node(to)
  claim (result is not none) == connects(@network.graph, @usable(lost), from, to)
  claim if result is some(length) { is_distance(@network.graph, @usable(lost), from, to, length) }

  @meet(from, to, none, lost)?.length
}

// A shortest route between two nodes, or none if they aren't connected.
pub fn Router.shortest_route(edit self, from: Size, to: Size, lost: Size? = none) -> Route? {
  proved require @has_node(from) and @has_node(to)
  claim (result is not none) == connects(@network.graph, @usable(lost), from, to)
  claim if result is some(route) { route.is_shortest(@network.graph, @usable(lost), from, to) }

  meeting = try @meet(from, to, none, lost)
  back = @forward.way_back(@network, meeting.node)
  onward = @backward.way_back(@network, meeting.node)
  proof routes.two_ways_make_a_route(
    @network.graph,
    @usable(lost),
    back,
    onward,
    from,
    meeting.node,
    to,
  )

  // A plan may hold millions of routes, so each takes one allocation, with no room to spare.
  var edges = List<Size>()
  edges.reserve(back.size + onward.size)
  edges.extend(back)
  edges.reverse()
  edges.extend(onward)
  Route { edges, length: meeting.length }
}

// The edges of a shortest route that can be lost, and that route's length. This can take far less
// time than listing all of its edges.
pub fn Router.unprotected_part(edit self, from: Size, to: Size) -> UnprotectedPart? {
  proved require @has_node(from) and @has_node(to)
  claim (result is not none) == connects(@network.graph, @network.edges, from, to)
  claim if result is some(found) { found.is_true_of(@network, from, to) }

  meeting = try @meet(from, to, none, none)
  back = @forward.unprotected_way_back(@network, meeting.node)
  onward = @backward.unprotected_way_back(@network, meeting.node)
  spec there = @forward.so_far(meeting.node)
  spec rest = @backward.so_far(meeting.node)
  prove every lost: Size? {
    if reaches(@network.graph, @usable(lost), from, meeting.node, there)
        and reaches(@network.graph, @usable(lost), to, meeting.node, rest) {
      reaches(@network.graph, @usable(lost), from, to, meeting.length)
    }
  } by {
    routes.reach_is_mutual(@network.graph, @usable(lost), to, meeting.node, rest)
    routes.reach_adds_up(@network.graph, @usable(lost), from, meeting.node, to, there, rest)
  }

  UnprotectedPart { edges: back.reversed() + onward, length: meeting.length }
}

// Spreads the search from a node by up to `effort` more work, for `known_length` to read.
pub fn Router.explore(edit self, from: Size, effort: Int) {
  proved require @has_node(from)

  @search_from(from, none)
  var left = effort, ignored: Meeting? = none
  while @forward.radius() is not none {
    decreases left

    cost = @forward.next_cost(@network)
    if cost > left { break }
    left -= cost
    @forward.step(@network, @backward, edit ignored)
  }
}

// The length of some route between two nodes, if one is known without searching any further. It may
// not be the shortest.
pub fn Router.known_length(self, from: Size, to: Size) -> i128? {
  proved require @has_node(to)
  claim if result is some(length) { reaches(@network.graph, @network.edges, from, to, length) }

  if @is_searching_from(from, none) { @forward.distance(to) } else { none }
}

fn Router.is_searching_from(self, from: Size, lost: Size?) -> Bool {
  @is_current and @forward.origin == from and @forward.lost == lost
}

fn Router.search_from(edit self, from: Size, lost: Size?) {
  proved require @has_node(from)
  claim @is_searching_from(from, lost)

  if @is_searching_from(from, lost) { return }
  @forward.start(from, lost)
  @is_current = true
  @lead = 0
}

// Searches until no route that's still unknown could be both within the limit and better than the
// best meeting. If there's a limit, any meeting within it will do.
fn Router.meet(edit self, from: Size, to: Size, limit: i128?, lost: Size?) -> Meeting? {
  proved require @has_node(from) and @has_node(to)
  claim @is_searching_from(from, lost) and @backward.origin == to and @backward.is_sound(@network)
  claim @backward.lost == lost and is_best(result, @forward, @backward)
  claim if result is some(meeting) {
    reaches(@network.graph, @usable(lost), from, to, meeting.length)
  }

  claim every walk: routes.Walk {
    if leads(@network.graph, @usable(lost), walk.edges, from, to) {
      (result is some(meeting) and meeting.length <= length_of(@network.graph, walk.edges))
        or (limit is some(longest) and longest < length_of(@network.graph, walk.edges))
        or (limit is some(longest) and result is some(meeting) and meeting.length <= longest)
    }
  } by {
    searches.unknown_route_is_long(@forward, @backward, @network, result, walk.edges)
  }

  @search_from(from, lost)
  @backward.start(to, lost)
  proof searches.fresh_is_sound(@backward, @network)
  var best = @forward.distance(to).map(length => Meeting { node: to, length })

  // Each search takes at most one step for its origin and one for each edge.
  most_steps = 2 * (@network.edges.size + 1)
  for taken in 0..most_steps {
    invariant is_best(best, @forward, @backward)
    invariant taken + @forward.steps_left(@network) + @backward.steps_left(@network) <= most_steps

    ahead = @forward.radius() else break
    behind = @backward.radius() else break

    // A route that's still unknown crosses both radii, and an edge between them.
    unknown_length = ahead + behind + @network.least_length
    if best is some(meeting) and meeting.length <= max(unknown_length, limit else 0) { break }
    if limit is some(longest) and longest < unknown_length { break }
    forward_cost = @forward.next_cost(@network)
    backward_cost = @backward.next_cost(@network)
    if @lead + forward_cost <= backward_cost {
      @lead += forward_cost
      @work = @work.saturating_add(forward_cost)
      @forward.step(@network, @backward, edit best)
    } else {
      @lead -= backward_cost
      @work = @work.saturating_add(backward_cost)
      @backward.step(@network, @forward, edit best)
    }
  }

  proof if best is some(meeting) {
    searches.meeting_is_real(@forward, @backward, @network, meeting)
  }

  best
}
