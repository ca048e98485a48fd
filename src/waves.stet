// The best known distances from one node, and the nodes that they have yet to spread from.
//
// Unlike a Search, a wave keeps no routes, so any distance may be lowered at any time.

import ./distances { Distance, Entry, is_nearer, out_of_reach }
import ./networks { Network }
import ./routes { reaches }

pub type Wave {
  pub readonly origin: Size,
  // A node that hasn't been reached is at `out_of_reach`.
  pub readonly distances: List<Distance>,
  pub readonly queue: Heap<Entry>,
  // The nodes to forget when it starts again.
  reached: List<Size>,
}
  claim every entry in @queue.items() { entry.node < @distances.size }
  claim is_heap(@queue.items(), is_nearer)
  claim every node in @reached { node < @distances.size }
  claim every node, distance in @distances { distance == out_of_reach or @reached.has(node) }

pub spec fn Wave.so_far(self, node: Int) -> Int { @distances.get(node) else out_of_reach }

pub spec fn Wave.is_queued(self, node: Int) -> Bool {
  any entry in @queue.items() { entry.node == node and entry.distance == @so_far(node) }
}

// No distance is too short.
pub spec fn Wave.has_real_ways(self, network: Network) -> Bool {
  @distances.size == network.graph.node_count and every node, distance in @distances {
    distance == out_of_reach or reaches(network.graph, network.edges, @origin, node, distance)
  }
}

// Each step takes an entry from the queue, and only adds one by lowering a distance.
pub spec fn Wave.steps_left(self) -> Int {
  claim result >= 0

  @queue.size + @distances.sum()
}

// A wave that hasn't been started, and has reached nothing.
pub fn Wave.new(node_count: Size) -> Wave {
  claim result.distances.size == node_count

  distances = List<Distance>.filled(node_count, out_of_reach)
  Wave { origin: 0, distances, queue: Heap(), reached: [] }
}

pub fn Wave.start(edit self, origin: Size) {
  proved require origin < @distances.size
  claim @origin == origin and @distances.size == old @distances.size and @is_queued(origin)
  claim every node, distance in @distances {
    distance == if node == origin { 0 } else { out_of_reach }
  }

  for node in @reached { @distances[node] = out_of_reach }
  @reached.clear()
  @queue.clear()
  @origin = origin
  @offer(origin, 0)
}

// Records a way to a node, if it's the best so far.
pub fn Wave.offer(edit self, node: Size, distance: i128) {
  proved require node < @distances.size and distance >= 0
  claim @origin == old @origin and @steps_left() <= (old self).steps_left()
  claim @distances == (old @distances).with_item_at(node, min(distance, old @distances[node]))
  claim every other in 0..@distances.size {
    if (old self).is_queued(other) or @distances[other] != (old @distances)[other] {
      @is_queued(other)
    }
  }

  if distance >= @distances[node] { return }
  if @distances[node] == out_of_reach { @reached.push(node) }
  @distances[node] = distance
  @queue.push(Entry { distance, node }, is_nearer)
}

// The first node in the queue, if it's within the limit.
pub fn Wave.next_within(self, limit: i128) -> Size? {
  claim (result is none) == every entry in @queue.items() { limit < entry.distance }
  claim if result is some(node) { node < @distances.size }

  entry = try @queue.peek()
  if entry.distance <= limit { entry.node } else { none }
}

// Removes the first entry from the queue, and returns it unless it's out of date.
pub fn Wave.pop(edit self) -> Entry? {
  claim @origin == old @origin and @distances == old @distances
  claim @queue.size == max(old @queue.size - 1, 0)
  claim if result is some(entry) { @distances.get(entry.node) == entry.distance }
  claim every node in 0..@distances.size {
    if (old self).is_queued(node) { @is_queued(node) or result?.node == node }
  }

  entry = try @queue.pop(is_nearer)
  if entry.distance == @distances[entry.node] { entry } else { none }
}
