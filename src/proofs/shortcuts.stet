// Why each length is a real route's.

part of shortcuts

spec fn is_real(network: Network, from: Int, to: Int, length: Int) -> Bool {
  0 <= from < network.graph.node_count
    and 0 <= to < network.graph.node_count
    and reaches(network.graph, network.edges, from, to, length)
}

spec fn are_real_spans(network: Network, spans: [Span]) -> Bool {
  every span in spans { is_real(network, span.from, span.to, span.length) }
}

spec fn are_real_hops(network: Network, hops: [List<Hop>]) -> Bool {
  hops.size == network.graph.node_count and every node, leaving in hops {
    every hop in leaving { is_real(network, node, hop.to, hop.length) }
  }
}

// Whether this is the length of a route between two nodes, or else says that none is known.
spec fn is_meeting(network: Network, a: Int, b: Int, length: Int) -> Bool {
  length == out_of_reach
    or (reaches(network.graph, network.edges, a, b, length)
      and reaches(network.graph, network.edges, b, a, length))
}

// Two routes into one node make a route between their other ends.
proof fn ways_meet(network: Network, a: Int, middle: Int, b: Int, first: Int, second: Int) {
  require reaches(network.graph, network.edges, a, middle, first)
  require reaches(network.graph, network.edges, b, middle, second)
  claim is_meeting(network, a, b, first + second)

  routes.reach_is_mutual(network.graph, network.edges, b, middle, second)
  routes.reach_adds_up(network.graph, network.edges, a, middle, b, first, second)
}
