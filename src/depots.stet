// Keeps the distances from one node up to date while a network grows.
//
// A Search has to start again after each new edge. This only revisits the nodes that the edge has
// brought nearer, and not until a question needs them.

import ./distances { out_of_reach }
import ./networks { Link, Network }
import ./routes { edge_length, joins, leads, length_of, previous_node, reaches }
import ./waves { Wave }

part proofs/depots

pub type Depot { pub readonly wave: Wave }

pub fn Depot.new(network: Network, node: Size) -> Depot {
  proved require node < network.graph.node_count
  claim result.is_sound(network)

  var wave = Wave.new(network.graph.node_count)
  wave.start(node)
  Depot { wave }
}

pub fn Depot.node(self) -> Size { @wave.origin }

// Adds an edge to the network, and notes what it does for its own ends.
pub fn Depot.extend(edit self, edit network: Network, index: Size) {
  proved require @is_sound(network) and index < network.graph.edges.size
  claim network.graph == old network.graph and network.unprotected == old network.unprotected
  claim network.edges == old network.edges + [index]
  claim @is_sound(network)

  network.add(index)
  edge = network.graph.edges[index]
  proof ways_stay_real(@wave, old network, network)
  proof way_goes_on(@wave, network, edge.from, index, edge.to)
  @wave.offer(edge.to, @wave.distances[edge.from] + edge.length)
  proof way_goes_on(@wave, network, edge.to, index, edge.from)
  @wave.offer(edge.from, @wave.distances[edge.to] + edge.length)
}

// Whether some route from the depot to a node is no longer than the limit.
pub fn Depot.is_within(edit self, network: Network, to: Size, limit: i128) -> Bool {
  proved require @is_sound(network) and to < network.graph.node_count and limit < out_of_reach
  claim @node() == (old self).node() and @is_sound(network)
  claim result == reaches(network.graph, network.edges, @node(), to, limit)

  while @wave.distances[to] > limit and @wave.next_within(limit) is not none {
    decreases @wave.steps_left()

    @step(network)
  }

  proof if @wave.distances[to] > limit { unknown_routes_are_long(self, network, to, limit) }
  @wave.distances[to] <= limit
}

// Expands the nearest node in the queue.
fn Depot.step(edit self, network: Network) {
  proved require @is_sound(network) and @wave.queue.size > 0
  claim @node() == (old self).node() and @is_sound(network)
  claim @wave.steps_left() < (old @wave).steps_left()

  entry = @wave.pop() else return
  for done, link in network.links[entry.node] {
    invariant @node() == (old self).node() and @wave.has_real_ways(network)
    invariant @wave.so_far(@node()) == 0 and @wave.so_far(entry.node) == entry.distance
    invariant every node in 0..network.links.size {
      node == entry.node or @is_tended(network, node)
    }

    invariant every i in 0..done { @is_relaxed(entry.node, network.links[entry.node][i]) }

    proof way_goes_on(@wave, network, entry.node, link.edge, link.to)
    @wave.offer(link.to, entry.distance + link.length)
  }
}
