// Dijkstra's algorithm, one node at a time, so that two searches can take turns.

import ./networks { Network }

// The best way to a node so far: its length, and its last edge. The origin's `via` means nothing.
type Label { round: Size, via: Size, distance: i128 }

// A node is queued again whenever its distance falls, and its older entries are skipped.
type Entry { distance: i128, node: Size }

pub type Search {
  pub readonly origin: Size,
  // Only labels of the current round count, so starting again doesn't have to clear them.
  round: Size,
  labels: List<Label>,
  queue: Heap<Entry>,
}

// A node that two searches have both reached, and the length of the way through it.
pub data Meeting { node: Size, length: i128 }

fn is_nearer(a: Entry, b: Entry) -> Bool { a.distance < b.distance }

// A search that hasn't been started, and has reached nothing.
pub fn Search.new(node_count: Size) -> Search {
  labels = List.filled(node_count, Label { round: 0, via: 0, distance: 0 })
  Search { origin: 0, round: 1, labels, queue: Heap() }
}

pub fn Search.start(edit self, origin: Size) {
  @origin = origin
  @round += 1
  @labels[origin] = Label { round: @round, via: 0, distance: 0 }
  @queue.clear()
  @queue.push(Entry { distance: 0, node: origin }, is_nearer)
}

// The length of the best way to a node so far, or none if it hasn't been reached.
pub fn Search.distance(self, node: Size) -> i128? {
  label = @labels[node]
  if label.round == @round { label.distance } else { none }
}

// Every node that's nearer than this has been expanded. It's none once nothing is left to expand.
pub fn Search.radius(self) -> i128? { @queue.peek()?.distance }

// Roughly how much work the next step will be.
pub fn Search.next_cost(self, network: Network) -> Size {
  entry = @queue.peek() else return 1
  1 + network.links[entry.node].size
}

// Expands the nearest node in the queue, and keeps `best` as the best meeting with `other`.
pub fn Search.step(edit self, network: Network, other: Search, edit best: Meeting?) {
  entry = @queue.pop(is_nearer) else return
  if entry.distance != @labels[entry.node].distance { return }
  for link in network.links[entry.node] {
    distance = entry.distance + link.length
    if @distance(link.to) is some(known) and known <= distance { continue }
    @labels[link.to] = Label { round: @round, via: link.edge, distance }
    @queue.push(Entry { distance, node: link.to }, is_nearer)
    if other.distance(link.to) is some(rest) {
      if best is some(meeting) and meeting.length <= distance + rest { continue }
      best = Meeting { node: link.to, length: distance + rest }
    }
  }
}

// The edges that lead from a node that has been reached back to the origin.
pub fn Search.way_back(self, network: Network, node: Size) -> List<Size> {
  var edges = List<Size>(), at = node
  while at != @origin {
    via = @labels[at].via
    edges.push(via)
    at = network.graph.edges[via].other_end(at)
  }

  edges
}
