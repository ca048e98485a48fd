// Measures long routes in a few hops, in a network that's nearly a tree.
//
// Round by round, it takes out nodes that have at most two neighbors, and joins those neighbors
// directly. A tree is gone in a logarithmic number of rounds, and a few more edges leave a small
// core. A node's hops only lead to nodes that outlasted it, or within the core. So searches from
// two nodes have little to visit, and still meet on a shortest route.
//
// That last point only affects speed. The proofs just need each length to be a real route's.

import ./distances { Distance, out_of_reach }
import ./graphs
import ./networks { Network }
import ./routes { reaches }
import ./waves { Wave }

part proofs/shortcuts

// A route between two nodes, of which only the length is kept.
type Span { from: Size, to: Size, length: Distance }

// The same, as it's seen from one end.
type Hop { to: Size, length: Distance }

pub type Shortcuts {
  pub readonly network: read Network,
  hops: List<List<Hop>>,
  forward: Wave,
  backward: Wave,
}
  claim are_real_hops(@network, @hops)
  claim @forward.distances.size == @hops.size and @backward.distances.size == @hops.size

pub fn Shortcuts.new(network: Network) -> Shortcuts {
  claim result.network == network

  node_count = network.graph.node_count
  var hops = List.filled(node_count, List<Hop>()), is_out = List.filled(node_count, false)
  var spans = spans_of(network)
  loop {
    decreases spans.size

    set_hops(network, spans, edit hops)
    left = take_out_nodes(network, spans, edit hops, edit is_out)

    // A round that hardly helps means that little but the core is left.
    is_last = 32 * left.size >= 31 * spans.size
    spans = left
    if is_last { break }
  }

  set_hops(network, spans, edit hops)
  Shortcuts { network, hops, forward: Wave.new(node_count), backward: Wave.new(node_count) }
}

// One span for each edge, however often it was added. Loops are no use.
fn spans_of(network: Network) -> List<Span> {
  claim are_real_spans(network, result)

  var spans = List<Span>()
  for index, is_present in graphs.marks(network.graph, network.edges) {
    edge = network.graph.edges[index]
    if not is_present or edge.from == edge.to { continue }
    proof routes.one_edge_leads(network.graph, network.edges, index, edge.from, edge.to)
    spans.push(Span { from: edge.from, to: edge.to, length: edge.length })
  }

  spans
}

// Gives each span's ends a hop along it.
fn set_hops(network: Network, spans: [Span], edit hops: List<List<Hop>>) {
  proved require are_real_spans(network, spans) and are_real_hops(network, hops)
  claim are_real_hops(network, hops)

  for span in spans {
    proof routes.reach_is_mutual(network.graph, network.edges, span.from, span.to, span.length)
    hops[span.from].push(Hop { to: span.to, length: span.length })
    hops[span.to].push(Hop { to: span.from, length: span.length })
  }
}

// Plays one round, and returns the spans for the next. The nodes that it takes out keep their hops,
// and the others' are cleared. No two of them are neighbors, which keeps a chain's hops few.
fn take_out_nodes(
  network: Network,
  spans: [Span],
  edit hops: List<List<Hop>>,
  edit is_out: [Bool],
) -> List<Span> {
  proved require are_real_spans(network, spans) and are_real_hops(network, hops)
  proved require is_out.size == hops.size
  claim are_real_spans(network, result) and are_real_hops(network, hops)

  var left = List<Span>()
  for span in spans {
    for node in [span.from, span.to] {
      if is_out[node] or hops[node].size > 2 or hops[node].any(hop => is_out[hop.to]) { continue }
      is_out[node] = true
      if hops[node] is [a, b]
          and a.to != b.to
          and Distance.of(a.length + b.length) is some(length) {
        proof routes.reach_is_mutual(network.graph, network.edges, node, a.to, a.length)
        proof routes.reach_adds_up(
          network.graph, network.edges, a.to, node, b.to, a.length, b.length,
        )
        left.push(Span { from: a.to, to: b.to, length })
      }
    }
  }

  for span in spans {
    if not is_out[span.from] { hops[span.from].clear() }
    if not is_out[span.to] { hops[span.to].clear() }
    if not is_out[span.from] and not is_out[span.to] { left.push(span) }
  }

  left
}

pub type Estimate = at_most(Distance) | no_route | too_costly

// Looks for the distance between two nodes, but settles for any length up to `enough`. It gives up
// rather than do more than `effort` work.
pub fn Shortcuts.estimate(edit self, from: Size, to: Size, enough: i128, effort: Int) -> Estimate {
  proved require from < @network.graph.node_count and to < @network.graph.node_count
  proved require 0 <= effort <= 1 << 60
  claim @network == old @network
  claim if result is :at_most(length) { reaches(@network.graph, @network.edges, from, to, length) }

  proof routes.route_reaches(@network.graph, @network.edges, [], from, from, 0)
  proof routes.route_reaches(@network.graph, @network.edges, [], to, to, 0)
  if from == to { return :at_most(0) }
  @forward.start(from)
  @backward.start(to)

  var best: Distance = out_of_reach, forward_work = 0, backward_work = 0
  loop {
    invariant 0 <= forward_work and 0 <= backward_work and forward_work + backward_work <= effort
    decreases effort - forward_work - backward_work

    // As in a Router, the side that has done less work goes next.
    ahead = next_cost(@forward, @hops, best).map(cost => forward_work + cost)
    behind = next_cost(@backward, @hops, best).map(cost => backward_work + cost)
    if ahead is some(work) and work <= (behind else work) {
      if work + backward_work > effort { return :too_costly }
      forward_work = work
      step(@network, @hops, edit @forward, @backward, edit best)
    } else if behind is some(work) {
      if work + forward_work > effort { return :too_costly }
      backward_work = work
      step(@network, @hops, edit @backward, @forward, edit best)
    } else {
      break
    }

    if best != out_of_reach and best <= enough { break }
  }

  if best == out_of_reach { :no_route } else { :at_most(best) }
}

// How much work a wave's next step will be, or none if it can't lead to anything better.
fn next_cost(wave: Wave, hops: [List<Hop>], best: Distance) -> Int? {
  proved require wave.distances.size == hops.size

  wave.next_within(best - 1).map(node => 1 + hops[node].size)
}

// Expands the nearest node in a wave's queue, and keeps `best` as its best meeting with `other`.
fn step(network: Network, hops: [List<Hop>], edit wave: Wave, other: Wave, edit best: Distance) {
  spec graph = network.graph

  proved require are_real_hops(network, hops)
  proved require wave.has_real_ways(network) and other.has_real_ways(network)
  proved require is_meeting(network, wave.origin, other.origin, best)
  claim wave.origin == old wave.origin and wave.has_real_ways(network)
  claim is_meeting(network, wave.origin, other.origin, best)

  entry = wave.pop() else return
  for hop in hops[entry.node] {
    distance = entry.distance + hop.length
    if distance >= best { continue }
    proof routes.reach_adds_up(
      graph, network.edges, wave.origin, entry.node, hop.to, entry.distance, hop.length,
    )
    wave.offer(hop.to, distance)
    rest = other.distances[hop.to]
    if distance + rest >= best { continue }
    proof ways_meet(network, wave.origin, hop.to, other.origin, distance, rest)
    best = distance + rest
  }
}
