// Finds shortest routes in a network that grows between questions.
//
// It searches from both ends, and the side that has done less work goes next. So a hub or a large
// component at one end costs little. The forward search is kept for the next question from the same
// node, so that many such questions cost about as much as one full search.

import ./graphs { Graph }
import ./networks { Network }
import ./searches { Meeting, Search }

// The edges of a trip in the order that they're traveled, and their total length.
pub data Route { edges: List<Size>, length: i128 }

pub type Router {
  pub readonly network: Network,
  forward: Search,
  backward: Search,
  // Whether the forward search was started after the last edge was added.
  is_current: Bool,
  // The forward search's work, less that of all the backward searches since it was started.
  lead: Int,
}

pub fn Router.new(graph: Graph) -> Router {
  Router {
    network: Network.new(graph),
    forward: Search.new(graph.node_count),
    backward: Search.new(graph.node_count),
    is_current: false,
    lead: 0,
  }
}

pub fn Router.add(edit self, edge: Size) {
  @is_current = false
  @network.add(edge)
}

// Whether some route between two nodes is no longer than the limit.
pub fn Router.is_within(edit self, from: Size, to: Size, limit: i128) -> Bool {
  @meet(from, to, limit) is some(meeting) and meeting.length <= limit
}

// A shortest route between two nodes, or none if they aren't connected.
pub fn Router.shortest_route(edit self, from: Size, to: Size) -> Route? {
  meeting = try @meet(from, to, none)
  var edges = @forward.way_back(@network, meeting.node)
  edges.reverse()
  edges.append(@backward.way_back(@network, meeting.node))
  Route { edges, length: meeting.length }
}

// Spreads the search from a node by up to `effort` more work, for `known_length` to read.
pub fn Router.explore(edit self, from: Size, effort: Int) {
  @search_from(from)
  var spent = 0, ignored: Meeting? = none
  while @forward.radius() is not none {
    spent += @forward.next_cost(@network)
    if spent > effort { break }
    @forward.step(@network, @backward, edit ignored)
  }
}

// The length of some route between two nodes, if one is known without searching any further. It may
// not be the shortest.
pub fn Router.known_length(self, from: Size, to: Size) -> i128? {
  if @is_searching_from(from) { @forward.distance(to) } else { none }
}

fn Router.is_searching_from(self, from: Size) -> Bool { @is_current and @forward.origin == from }

fn Router.search_from(edit self, from: Size) {
  if @is_searching_from(from) { return }
  @forward.start(from)
  @is_current = true
  @lead = 0
}

// Searches until no route that's still unknown could be both within the limit and better than the
// best meeting.
fn Router.meet(edit self, from: Size, to: Size, limit: i128?) -> Meeting? {
  @search_from(from)
  @backward.start(to)
  var best = @forward.distance(to).map(length => Meeting { node: to, length })
  while @forward.radius() is some(ahead) and @backward.radius() is some(behind) {
    if best is some(meeting) and meeting.length <= ahead + behind { break }
    if limit is some(longest) and longest < ahead + behind { break }
    forward_cost = @forward.next_cost(@network)
    backward_cost = @backward.next_cost(@network)
    if @lead + forward_cost <= backward_cost {
      @lead += forward_cost
      @forward.step(@network, @backward, edit best)
    } else {
      @lead -= backward_cost
      @backward.step(@network, @forward, edit best)
    }
  }

  best
}
