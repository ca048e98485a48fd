// Keeps the distances from one node up to date while a network grows.
//
// A Search has to start again after each new edge. This only revisits the nodes that the edge has
// brought nearer, and not until a question needs them.

import ./networks { Link, Network }
import ./routes { edge_length, joins, leads, length_of, previous_node, reaches }

part proofs/depots

// The distance of a node that hasn't been reached. It's more than any length times any stretch.
pub const out_of_reach: i128 = 1 << 126

type Distance = i128 where 0 <= it <= out_of_reach

// A node is queued again whenever its distance falls, and its older entries are skipped.
type Entry { distance: Distance, node: Size }

pub type Depot {
  pub readonly node: Size,
  // The length of the best way to each node so far.
  distances: List<Distance>,
  queue: Heap<Entry>,
}
  claim every entry in @queue.items() { entry.node < @distances.size }
  claim is_heap(@queue.items(), is_nearer)

fn is_nearer(a: Entry, b: Entry) -> Bool { a.distance < b.distance }

pub fn Depot.new(network: Network, node: Size) -> Depot {
  proved require node < network.graph.node_count
  claim result.node == node and result.is_sound(network)

  distances = List<Distance>.filled(network.graph.node_count, out_of_reach)
  var depot = Depot { node, distances, queue: Heap() }
  proof routes.route_reaches(network.graph, network.edges, [], node, node, 0)
  depot.offer(node, 0)
  depot
}

// Adds an edge to the network, and notes what it does for its own ends.
pub fn Depot.extend(edit self, edit network: Network, index: Size) {
  proved require @is_sound(network) and index < network.graph.edges.size
  claim network.graph == old network.graph and network.edges == old network.edges + [index]
  claim @node == old @node and @is_sound(network)

  network.add(index)
  edge = network.graph.edges[index]
  proof ways_stay_real(self, old network, network)
  proof way_goes_on(self, network, edge.from, index, edge.to)
  @offer(edge.to, @distances[edge.from] + edge.length)
  proof way_goes_on(self, network, edge.to, index, edge.from)
  @offer(edge.from, @distances[edge.to] + edge.length)
}

// Whether some route from the depot to a node is no longer than the limit.
pub fn Depot.is_within(edit self, network: Network, to: Size, limit: i128) -> Bool {
  proved require @is_sound(network) and to < network.graph.node_count and limit < out_of_reach
  claim @node == old @node and @is_sound(network)
  claim result == reaches(network.graph, network.edges, @node, to, limit)

  while @distances[to] > limit and @queue.peek() is some(entry) and entry.distance <= limit {
    invariant @node == old @node and @is_sound(network)
    decreases @steps_left()

    @step(network)
  }

  proof if @distances[to] > limit { unknown_routes_are_long(self, network, to, limit) }
  @distances[to] <= limit
}

// Expands the nearest node in the queue.
fn Depot.step(edit self, network: Network) {
  proved require @is_sound(network) and @queue.size > 0
  claim @node == old @node and @is_sound(network) and @steps_left() < (old self).steps_left()

  entry = @queue.pop(is_nearer) else never
  if entry.distance != @distances[entry.node] { return }
  for done, link in network.links[entry.node] {
    invariant @node == old @node and @has_real_ways(network)
    invariant @steps_left() < (old self).steps_left() and @distances[entry.node] == entry.distance
    invariant every node in 0..@distances.size { node == entry.node or @is_tended(network, node) }
    invariant every i in 0..done { @is_relaxed(entry.node, network.links[entry.node][i]) }

    proof way_goes_on(self, network, entry.node, link.edge, link.to)
    @offer(link.to, entry.distance + link.length)
  }
}

// Records a way to a node, if it's the best so far.
fn Depot.offer(edit self, node: Size, distance: i128) {
  proved require node < @distances.size and distance >= 0
  claim @node == old @node and @steps_left() <= (old self).steps_left()
  claim @distances == (old @distances).with_item_at(node, min(distance, old @distances[node]))
  claim every other in 0..@distances.size {
    if (old self).is_queued(other) or @distances[other] != (old @distances)[other] {
      @is_queued(other)
    }
  }

  if distance >= @distances[node] { return }
  @distances[node] = distance
  @queue.push(Entry { distance, node }, is_nearer)
}
