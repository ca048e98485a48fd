// What a route is, for the claims to use, and the facts about routes that their proofs need.
//
// A route is a list of edge indexes. Nothing here is compiled, and its arithmetic is exact.

import ./graphs { Graph }

// Lets a claim speak of every list of edges, however long.
pub spec data Walk { edges: List<Int> }

// Whether the graph has this edge, and it's between these two nodes.
pub spec fn joins(graph: Graph, index: Int, a: Int, b: Int) -> Bool {
  edge = graph.edges.get(index) else return false
  (edge.from == a and edge.to == b) or (edge.from == b and edge.to == a)
}

// Whether the graph has this edge, and this node is one of its ends.
pub spec fn is_end(graph: Graph, index: Int, node: Int) -> Bool {
  graph.edges.get(index) is some(edge) and (edge.from == node or edge.to == node)
}

// Whether a route leads from one node to another, over usable edges alone.
pub spec fn leads(graph: Graph, usable: [Int], route: [Int], from: Int, to: Int) -> Bool {
  decreases route.size

  last = route.last() else return from == to
  usable.has(last)
    and joins(graph, last, previous_node(graph, last, to), to)
    and leads(graph, usable, route[..route.size - 1], from, previous_node(graph, last, to))
}

// Where a route was before it took this edge to this node.
pub spec fn previous_node(graph: Graph, index: Int, node: Int) -> Int {
  edge = graph.edges.get(index) else return node
  if edge.to == node { edge.from } else { edge.to }
}

// The nodes that a route visits, in order, given where it ends.
pub spec fn stops(graph: Graph, route: [Int], to: Int) -> [Int] {
  decreases route.size
  claim result.size == route.size + 1 and result[route.size] == to

  last = route.last() else return [to]
  stops(graph, route[..route.size - 1], previous_node(graph, last, to)) + [to]
}

pub spec fn has_no_repeat(nodes: [Int]) -> Bool { nodes.all_distinct(node => node) }

pub spec fn edge_length(graph: Graph, index: Int) -> Int {
  claim result >= 0

  graph.edges.get(index)?.length else 0
}

pub spec fn length_of(graph: Graph, route: [Int]) -> Int {
  claim result >= 0

  route.sum(index => edge_length(graph, index))
}

// Whether the distance between two nodes, over the usable edges, is at most the limit.
pub spec fn reaches(graph: Graph, usable: [Int], from: Int, to: Int, limit: Int) -> Bool {
  opaque

  any walk: Walk {
    leads(graph, usable, walk.edges, from, to) and length_of(graph, walk.edges) <= limit
  }
}

// Whether this is the length of the shortest route between two nodes.
pub spec fn is_distance(graph: Graph, usable: [Int], from: Int, to: Int, length: Int) -> Bool {
  reaches(graph, usable, from, to, length) and not reaches(graph, usable, from, to, length - 1)
}

pub spec fn connects(graph: Graph, usable: [Int], from: Int, to: Int) -> Bool {
  any walk: Walk { leads(graph, usable, walk.edges, from, to) }
}

pub proof fn route_reaches(
  graph: Graph,
  usable: [Int],
  route: [Int],
  from: Int,
  to: Int,
  limit: Int,
) {
  require leads(graph, usable, route, from, to), length_of(graph, route) <= limit
  claim reaches(graph, usable, from, to, limit)
}

pub proof fn one_edge_leads(graph: Graph, usable: [Int], index: Int, from: Int, to: Int) {
  require usable.has(index), joins(graph, index, from, to)
  claim leads(graph, usable, [index], from, to)
  claim reaches(graph, usable, from, to, edge_length(graph, index))
}

proof fn routes_join(
  graph: Graph,
  usable: [Int],
  first: [Int],
  second: [Int],
  a: Int,
  b: Int,
  c: Int,
) {
  require leads(graph, usable, first, a, b), leads(graph, usable, second, b, c)
  decreases second.size
  claim leads(graph, usable, first + second, a, c)
  claim stops(graph, first + second, c) == stops(graph, first, b) + stops(graph, second, c)[1..]

  if second.last() is some(last) {
    rest = second[..second.size - 1]
    routes_join(graph, usable, first, rest, a, b, previous_node(graph, last, c))
  }
}

pub proof fn route_reverses(graph: Graph, usable: [Int], route: [Int], from: Int, to: Int) {
  require leads(graph, usable, route, from, to)
  decreases route.size
  claim leads(graph, usable, route.reversed(), to, from)
  claim length_of(graph, route.reversed()) == length_of(graph, route)
  claim stops(graph, route.reversed(), from) == stops(graph, route, to).reversed()

  if route.last() is some(last) {
    rest = route[..route.size - 1]
    previous = previous_node(graph, last, to)
    route_reverses(graph, usable, rest, from, previous)
    routes_join(graph, usable, [last], rest.reversed(), to, previous, from)
  }
}

// Two ways out of one node make a route between their ends. It visits no node twice if neither of
// them does, and they never meet again.
pub proof fn two_ways_make_a_route(
  graph: Graph,
  usable: [Int],
  back: [Int],
  onward: [Int],
  from: Int,
  middle: Int,
  to: Int,
) {
  spec left = stops(graph, back, from)
  spec right = stops(graph, onward, to)
  spec route = back.reversed() + onward

  require leads(graph, usable, back, middle, from), leads(graph, usable, onward, middle, to)
  require has_no_repeat(left), has_no_repeat(right), left[0] == right[0]
  require every stop in left[1..] { not right[1..].has(stop) }

  claim leads(graph, usable, route, from, to) and has_no_repeat(stops(graph, route, to))
  claim length_of(graph, route) == length_of(graph, back) + length_of(graph, onward)

  route_reverses(graph, usable, back, middle, from)
  routes_join(graph, usable, back.reversed(), onward, from, middle, to)
  prove every stop in left { not right[1..].has(stop) }
}

pub proof fn route_is_usable(graph: Graph, usable: [Int], route: [Int], from: Int, to: Int) {
  require leads(graph, usable, route, from, to)
  decreases route.size
  claim every index in route { usable.has(index) }

  if route.last() is some(last) {
    route_is_usable(graph, usable, route[..route.size - 1], from, previous_node(graph, last, to))
  }
}

pub proof fn route_survives(
  graph: Graph,
  usable: [Int],
  more: [Int],
  route: [Int],
  from: Int,
  to: Int,
) {
  require leads(graph, usable, route, from, to), every index in route { more.has(index) }
  decreases route.size
  claim leads(graph, more, route, from, to)

  if route.last() is some(last) {
    route_survives(
      graph,
      usable,
      more,
      route[..route.size - 1],
      from,
      previous_node(graph, last, to),
    )
  }
}

pub proof fn reach_is_mutual(graph: Graph, usable: [Int], from: Int, to: Int, limit: Int) {
  require reaches(graph, usable, from, to, limit)
  claim reaches(graph, usable, to, from, limit)

  prove every walk: Walk {
    if leads(graph, usable, walk.edges, from, to) and length_of(graph, walk.edges) <= limit {
      reaches(graph, usable, to, from, limit)
    }
  } by {
    route_reverses(graph, usable, walk.edges, from, to)
  }
}

pub proof fn reach_adds_up(
  graph: Graph,
  usable: [Int],
  a: Int,
  b: Int,
  c: Int,
  first: Int,
  second: Int,
) {
  require reaches(graph, usable, a, b, first), reaches(graph, usable, b, c, second)
  claim reaches(graph, usable, a, c, first + second)

  prove every there: Walk {
    if leads(graph, usable, there.edges, a, b) and length_of(graph, there.edges) <= first {
      reaches(graph, usable, a, c, first + second)
    }
  } by {
    prove every onward: Walk {
      if leads(graph, usable, onward.edges, b, c) and length_of(graph, onward.edges) <= second {
        reaches(graph, usable, a, c, first + second)
      }
    } by {
      routes_join(graph, usable, there.edges, onward.edges, a, b, c)
    }
  }
}

pub proof fn reach_survives(
  graph: Graph,
  usable: [Int],
  more: [Int],
  from: Int,
  to: Int,
  limit: Int,
) {
  require reaches(graph, usable, from, to, limit), every index in usable { more.has(index) }
  claim reaches(graph, more, from, to, limit)

  prove every walk: Walk {
    if leads(graph, usable, walk.edges, from, to) and length_of(graph, walk.edges) <= limit {
      reaches(graph, more, from, to, limit)
    }
  } by {
    route_is_usable(graph, usable, walk.edges, from, to)
    route_survives(graph, usable, more, walk.edges, from, to)
  }
}

pub proof fn connection_is_mutual(graph: Graph, usable: [Int], from: Int, to: Int) {
  require connects(graph, usable, from, to)
  claim connects(graph, usable, to, from)

  prove every walk: Walk {
    if leads(graph, usable, walk.edges, from, to) { connects(graph, usable, to, from) }
  } by {
    reach_is_mutual(graph, usable, from, to, length_of(graph, walk.edges))
  }
}

pub proof fn distance_is_mutual(graph: Graph, usable: [Int], a: Int, b: Int) {
  claim connects(graph, usable, a, b) == connects(graph, usable, b, a)
  claim every length: Int {
    is_distance(graph, usable, a, b, length) == is_distance(graph, usable, b, a, length)
  } by {
    if reaches(graph, usable, a, b, length) { reach_is_mutual(graph, usable, a, b, length) }
  }

  if connects(graph, usable, a, b) { connection_is_mutual(graph, usable, a, b) }
}

pub proof fn connections_join(graph: Graph, usable: [Int], a: Int, b: Int, c: Int) {
  require connects(graph, usable, a, b), connects(graph, usable, b, c)
  claim connects(graph, usable, a, c)

  prove every there: Walk {
    every onward: Walk {
      if leads(graph, usable, there.edges, a, b) and leads(graph, usable, onward.edges, b, c) {
        connects(graph, usable, a, c)
      }
    }
  } by {
    reach_adds_up(
      graph,
      usable,
      a,
      b,
      c,
      length_of(graph, there.edges),
      length_of(graph, onward.edges),
    )
  }
}
