// Slow, plain versions of what the package works out, and the graphs that tests try them on. They
// are written from the specification, and share no logic with the package.

import big
import random
import ./backups { ResilientOmission }
import ./graphs { Edge, Graph }
import ./routers { Route }
import ./stretches { Stretch }

// Each edge is its two ends and its length.
pub fn graph_of(node_count: Size, edges: [(Int, Int, Int)], required: [Int] = []) -> Graph {
  Graph.new(node_count, List.filled_by(edges.size, index => {
    (from, to, length) = edges[index]
    Edge { from, to, length, is_required: required.has(index) }
  }))
}

// The longest side comes first. Going round it takes 7/5 as long.
pub const triangle = [(0, 2, 5), (1, 2, 4), (0, 1, 3)]

// Three edges between the same two nodes.
pub const triplets = [(0, 1, 10), (0, 1, 12), (0, 1, 14)]

// The last edge has one detour that's as short as it is, and another that's longer by half.
pub const kite = [(0, 1, 2), (1, 3, 2), (0, 2, 3), (2, 3, 3), (0, 3, 4)]

// The first three edges make a triangle of length 0.
pub const free_triangle = [(0, 1, 0), (1, 2, 0), (2, 0, 0), (2, 3, 5), (3, 0, 6), (1, 0, 4)]

// With few nodes and few lengths, generated graphs are full of ties, loops and parallel edges.
pub const small_node_count = 7

pub type SmallNode = Int where 0 <= it < small_node_count
pub type SmallLength = Int where 0 <= it <= 12

// A huge edge is within 12 of the largest Int, so that two of them overflow one.
pub data SmallEdge { from: SmallNode, to: SmallNode, length: SmallLength, kind: EdgeKind }
pub type EdgeKind = plain | required | huge

pub fn small_graph(edges: [SmallEdge]) -> Graph {
  Graph.new(small_node_count, edges.map(edge => Edge {
    from: edge.from,
    to: edge.to,
    length: if edge.kind is :huge { Int.max_value() - edge.length } else { edge.length },
    is_required: edge.kind is :required,
  }))
}

// A graph of up to 24 nodes, sparse or dense, whose routes have more edges than a small one's.
pub fn medium_graph(seed: Int) -> Graph {
  var rng = random.new(seed)
  node_count = 2 + rng.below(23)
  length_count = 2 + rng.below(40)
  edges = List.filled_by(rng.below(6 * node_count), _ => Edge {
    from: rng.below(node_count),
    to: rng.below(node_count),
    length: rng.below(length_count),
    is_required: rng.below(16) == 0,
  })

  Graph.new(node_count, edges)
}

// Draws about this many tenths of a graph's edges.
pub fn some_edges(graph: Graph, tenths: Int, seed: Int) -> List<Size> {
  var edges = all_edges(graph), rng = random.new(seed)
  rng.shuffle(edit edges)
  edges.first_items(edges.size * tenths / 10)
}

pub type SmallExcess = Int where 0 <= it <= 12

// From 1 to 4, in quarters.
pub fn small_stretch(excess: SmallExcess) -> Stretch { Stretch.new(4 + excess, 4) }

pub fn all_edges(graph: Graph) -> List<Size> { List.filled_by(graph.edges.size, index => index) }

pub fn without(edges: [Size], lost: Size?) -> List<Size> { edges.filter(index => index != lost) }

// The distance from one node to each of the others over some of the edges, by Bellman and Ford's
// method.
pub fn distances(graph: Graph, usable: [Size], from: Int) -> List<i128?> {
  var found = List<i128?>.filled(graph.node_count, none), has_changed = true
  found[from] = 0
  while has_changed {
    has_changed = false
    for index in usable {
      edge = graph.edges[index]
      for (near, far) in [(edge.from, edge.to), (edge.to, edge.from)] {
        start = found[near] else continue
        if found[far] is some(known) and known <= start + edge.length { continue }
        found[far] = start + edge.length
        has_changed = true
      }
    }
  }

  found
}

// Expects a route to lead from one node to another over usable edges, with no node twice, and to
// have the given length.
pub fn check_route(graph: Graph, usable: [Size], route: [Size], from: Int, to: Int, length: i128) {
  var visited: List<Int> = [from], at = from, total: i128 = 0
  for index in route {
    edge = graph.edges[index]
    expect usable.has(index) and (edge.from == at or edge.to == at)
    at = edge.from + edge.to - at
    expect not visited.has(at)
    visited.push(at)
    total += edge.length
  }

  expect at == to and total == length
}

// Expects a route to be a shortest one between an edge's ends.
pub fn check_shortest(graph: Graph, usable: [Size], index: Size, route: Route) {
  edge = graph.edges[index]
  expect distances(graph, usable, edge.from)[edge.to] == route.length
  check_route(graph, usable, route.edges, edge.from, edge.to, route.length)
}

// Expects every edge that isn't kept to be listed, with its shortest detour and backups.
pub fn check_backups(graph: Graph, kept: [Size], protected: [Int], omissions: [ResilientOmission]) {
  expect omissions.map(omission => omission.edge)
    == all_edges(graph).filter(index => not kept.has(index))

  for omission in omissions {
    check_shortest(graph, kept, omission.edge, omission.detour)
    expect omission.backups.map(other => other.lost)
      == omission.detour.edges.filter(index => not protected.has(index))
    for other in omission.backups {
      check_shortest(graph, without(kept, other.lost), omission.edge, other.route)
    }
  }
}

fn big_number(number: i128) -> big.Integer {
  big.Integer.parse_decimal("{number}") else panic("an i128 prints as a decimal")
}

// Whether a / b <= c / d, by multiplying out with no limit on the products.
pub fn is_at_most(a: i128, b: i128, c: i128, d: i128) -> Bool {
  big_number(a).mul(big_number(d)).compare(big_number(c).mul(big_number(b))) <= 0
}

pub fn is_acceptable(stretch: Stretch, before: i128, after: i128) -> Bool {
  is_at_most(after, before, stretch.numerator, stretch.denominator)
}

// No loss, and then each possible one.
pub fn losses(graph: Graph, protected: [Int]) -> List<Size?> {
  var found: List<Size?> = [none]
  for index in all_edges(graph) {
    if not protected.has(index) { found.push(index) }
  }

  found
}

// The edges that the specification says to keep, in the order that it accepts them.
pub fn select(graph: Graph, stretch: Stretch, retired: [Int] = []) -> List<Size> {
  others = all_edges(graph).filter(index => not retired.has(index))
  var kept = others.filter(index => graph.edges[index].is_required)
  optional = others.filter(index => not graph.edges[index].is_required)
  for index in optional.sorted_by(index => (graph.edges[index].length, index)) {
    edge = graph.edges[index]
    detour = distances(graph, kept, edge.from)[edge.to]
    if detour is some(length) and is_acceptable(stretch, edge.length, length) { continue }
    kept.push(index)
  }

  kept
}

// The same for resilient selecting, which here tries every loss for every edge.
pub fn select_resilient(
  graph: Graph,
  stretch: Stretch,
  protected: [Int],
  retired: [Int] = [],
) -> List<Size> {
  others = all_edges(graph).filter(index => not retired.has(index))
  var kept = others.filter(index => graph.edges[index].is_required)
  optional = others.filter(index => not graph.edges[index].is_required)
  for index in optional.sorted_by(index => (graph.edges[index].length, index)) {
    edge = graph.edges[index]
    is_spare = losses(graph, protected).all(lost => {
      distances(graph, without(kept, lost), edge.from)[edge.to] is some(length)
        and is_acceptable(stretch, edge.length, length)
    })

    if not is_spare { kept.push(index) }
  }

  kept
}

// What a subgraph does to the pair of nodes that fares worst. A growth is a fraction, whose
// denominator may be 0.
pub type Harm = cut | grown((i128, i128))

pub fn is_no_worse(a: Harm, b: Harm) -> Bool {
  :grown(limit) = b else return true
  a is :grown(growth) and is_at_most(growth.0, growth.1, limit.0, limit.1)
}

pub fn harm(graph: Graph, kept: [Size], lost: Size?) -> Harm {
  var worst: Harm = :grown((1, 1))
  for from in 0..graph.node_count {
    after = distances(graph, without(kept, lost), from)
    for to, distance in distances(graph, without(all_edges(graph), lost), from) {
      was = distance else continue
      now = after[to] else return :cut
      if now > was and not is_no_worse(:grown((now, was)), worst) { worst = :grown((now, was)) }
    }
  }

  worst
}

pub fn weak_edges(graph: Graph, protected: [Int]) -> List<Size> {
  all_edges(graph).filter(index => {
    edge = graph.edges[index]
    not protected.has(index)
      and distances(graph, without(all_edges(graph), index), edge.from)[edge.to] is none
  })
}
