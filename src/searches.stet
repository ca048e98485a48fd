// Dijkstra's algorithm, one node at a time, so that two searches can take turns.

import ./distances { Distance, Entry, is_nearer }
import ./losses { is_lost, is_possible, survivors }
import ./networks { Link, Network }
import ./routes {
  edge_length, has_no_repeat, joins, leads, length_of, previous_node, reaches, stops,
}

part proofs/searches

// The best way to a node so far: its length, and its last edge. The origin's `via` means nothing.
type Label {
  round: Size,
  via: Size,
  distance: Distance,
  // The other nodes on that way, going back to the origin.
  trail: ProofOnly<List<Int>> = proof_only([]),
}

pub type Search {
  pub readonly origin: Size,
  // An edge that the search does without.
  pub readonly lost: Size?,
  // Only labels of the current round count, so starting again doesn't have to clear them.
  round: Size,
  labels: List<Label>,
  // For each node that has been reached, the first one on its way back that's the origin, or whose
  // `via` can be lost. It's empty unless that was asked for.
  gates: List<Size>,
  queue: Heap<Entry>,
  // The distance of the latest entry to leave the queue. No distance this short can fall again.
  frontier: ProofOnly<i128> = proof_only(0),
}
  claim @gates.is_empty() or @gates.size == @labels.size
  claim every label in @labels { label.round <= @round }
  claim every entry in @queue.items() {
    entry.node < @labels.size and @labels[entry.node].round == @round
  }
  claim every entry in @queue.items() { @frontier <= entry.distance }
  claim is_heap(@queue.items(), is_nearer)

// A node that two searches have both reached, and the length of the way through it.
pub data Meeting { node: Size, length: i128 }

// A search that hasn't been started, and has reached nothing. Gates cost a little, and let
// `unprotected_way_back` skip the edges that can't be lost.
pub fn Search.new(node_count: Size, has_gates: Bool = false) -> Search {
  claim result.node_count() == node_count

  labels = List.filled(node_count, Label { round: 0, via: 0, distance: 0 })
  gates = List<Size>.filled(if has_gates { node_count } else { 0 }, 0)
  Search { origin: 0, lost: none, round: 1, labels, gates, queue: Heap() }
}

fn Search.gate(self, node: Size) -> Size {
  proved require node < @node_count()

  if @gates.is_empty() { node } else { @gates[node] }
}

pub fn Search.start(edit self, origin: Size, lost: Size? = none) {
  proved require origin < @node_count()
  claim @origin == origin and @node_count() == (old self).node_count() and @is_fresh()
  claim @lost == lost

  if @round == Size.largest() { self = Search.new(@labels.size, not @gates.is_empty()) }
  @origin = origin
  @lost = lost
  @round += 1
  @labels[origin] = Label { round: @round, via: 0, distance: 0 }
  if not @gates.is_empty() { @gates[origin] = origin }
  @frontier = proof_only(0)
  @queue.clear()
  @queue.push(Entry { distance: 0, node: origin }, is_nearer)
}

// The length of the best way to a node so far, or none if it hasn't been reached.
pub fn Search.distance(self, node: Size) -> Distance? {
  proved require node < @node_count()

  label = @labels[node]
  if label.round == @round { label.distance } else { none }
}

// Every node that's nearer than this has been expanded. It's none once nothing is left to expand.
pub fn Search.radius(self) -> Distance? { @queue.peek()?.distance }

// Roughly how much work the next step will be.
pub fn Search.next_cost(self, network: Network) -> Size {
  proved require @node_count() == network.graph.node_count

  entry = @queue.peek() else return 1
  1 + network.links[entry.node].size
}

// Expands the nearest node in the queue, and keeps `best` as the best meeting with `other`.
pub fn Search.step(edit self, network: Network, other: Search, edit best: Meeting?) {
  proved require @is_sound(network) and other.node_count() == @node_count()
  claim @is_sound(network) and @origin == old @origin and @lost == old @lost
  claim @steps_left(network) + Int((old self).radius() is not none)
    <= (old self).steps_left(network)
  claim if other.is_sound(network) and is_best(old best, old self, other) {
    is_best(best, self, other)
  }

  entry = @queue.pop(is_nearer) else return
  @frontier = proof_only(entry.distance)
  if entry.distance != @labels[entry.node].distance { return }
  for done, link in network.links[entry.node] {
    invariant @origin == old @origin and @lost == old @lost and @has_real_ways(network)
    invariant @is_reached(entry.node) and @so_far(entry.node) == entry.distance == @frontier
    invariant every node in 0..@node_count() { node == entry.node or @is_tended(network, node) }
    invariant every i in 0..done { @is_relaxed(entry.node, network.links[entry.node][i]) }
    invariant if other.is_sound(network) and is_best(old best, old self, other) {
      is_best(best, self, other)
    }

    distance = entry.distance + link.length
    if @distance(link.to) is some(known) and known <= distance { continue }
    if link.edge == @lost { continue }
    @improve(network, entry.node, link)
    if other.distance(link.to) is some(rest) {
      if best is some(meeting) and meeting.length <= distance + rest { continue }
      best = Meeting { node: link.to, length: distance + rest }
    }
  }
}

// Records that a link from a node that has been reached is a better way to where it leads.
fn Search.improve(edit self, network: Network, from: Size, link: Link) {
  proved require @has_real_ways(network) and @is_reached(from) and network.links[from].has(link)
  proved require @so_far(from) == @frontier and not @is_relaxed(from, link)
  claim @frontier == old @frontier and @steps_left(network) <= (old self).steps_left(network)
  claim @has_real_ways(network)
    and @origin == old @origin
    and @lost == old @lost
    and link.to != from
  claim @is_reached(link.to) and @so_far(link.to) == (old self).so_far(from) + link.length
  claim every node in 0..@node_count() {
    node == link.to
      or (@is_reached(node) == (old self).is_reached(node)
        and @trail(node) == (old self).trail(node)
        and @so_far(node) == (old self).so_far(node))
  }

  claim every node in 0..@node_count() {
    if (old self).is_tended(network, node) { @is_tended(network, node) }
  }

  proof way_is_short(self, network, from)
  distance = @labels[from].distance + link.length
  proof routes.one_edge_leads(network.graph, @usable(network), link.edge, from, link.to)
  proof routes.reach_adds_up(
    network.graph,
    @usable(network),
    @origin,
    from,
    link.to,
    @so_far(from),
    link.length,
  )
  spec trail = [from] + @trail(from)
  @labels[link.to] = Label { round: @round, via: link.edge, distance, trail: proof_only(trail) }
  if not @gates.is_empty() {
    @gates[link.to] = if network.unprotected.has(link.edge) { link.to } else { @gates[from] }
  }

  @queue.push(Entry { distance, node: link.to }, is_nearer)
  proof edges_run_out(old self, self, network, network.edges, link.edge)
}

// The edges that lead from a node that has been reached back to the origin.
pub fn Search.way_back(self, network: Network, node: Size) -> List<Size> {
  proved require @is_sound(network) and @is_reached(node)
  claim leads(network.graph, @usable(network), result, node, @origin)
  claim length_of(network.graph, result) <= @so_far(node)
  claim stops(network.graph, result, @origin) == [node] + @trail(node)
  claim has_no_repeat(stops(network.graph, result, @origin))

  proof way_is_short(self, network, node)
  var edges = List<Size>(), at = node
  edges.reserve(64)  // Most ways then need no second allocation.

  // A way visits no node twice, so it has fewer edges than there are nodes.
  for taken in 0..@labels.size {
    invariant @is_reached(at) and leads(network.graph, @usable(network), edges, node, at)
    invariant length_of(network.graph, edges) + @so_far(at) <= @so_far(node)
    invariant stops(network.graph, edges, at) + @trail(at) == [node] + @trail(node)
    invariant taken + @trail(at).size == @trail(node).size

    if at == @origin { break }
    via = @labels[at].via
    edges.push(via)
    at = network.graph.edges[via].other_end(at)
  }

  edges
}

// Those edges of the way back that can be lost. With gates, the others take no time.
pub fn Search.unprotected_way_back(self, network: Network, node: Size) -> List<Size> {
  proved require @is_sound(network) and @is_reached(node) and @lost is none
  claim every index in result { network.edges.has(index) and network.unprotected.has(index) }

  // The way comes through any other loss.
  claim every lost: Size? {
    if is_possible(network.unprotected.can_lose(), lost)
        and not result.any(index => is_lost(index, lost)) {
      reaches(network.graph, survivors(network.edges, lost), @origin, node, @so_far(node))
    }
  } by {
    way_is_real(self, network, node)
    routes.route_survives(
      network.graph,
      network.edges,
      survivors(network.edges, lost),
      @way(network, node),
      @origin,
      node,
    )
  }

  var edges = List<Size>(), at = node
  loop {
    invariant @is_reached(at)
      and every index in edges { network.edges.has(index) and network.unprotected.has(index) }
    invariant every index in @way(network, node) {
      if network.unprotected.has(index) { edges.has(index) or @way(network, at).has(index) }
    }

    decreases @trail(at).size

    proof gate_skips_no_risk(self, network, at)
    at = @gate(at)
    if at == @origin { return edges }
    via = @labels[at].via
    if network.unprotected.has(via) { edges.push(via) }
    at = network.graph.edges[via].other_end(at)
  }
}
