// Large graphs, each of which is hard in a different way.

import random
import spanner { Edge, Graph }

pub type Shape = plane | dense | grid | sparse | wheel

// Every pair of points in a square, joined by a straight line.
fn plane(node_count: Size, edit rng: random.Rng) -> List<Edge> {
  points = List.filled_by(node_count, _ => (rng.below(1_000_000), rng.below(1_000_000)))
  every_pair(node_count, (from, to) => {
    ((points[from].0 - points[to].0).pow(2) + (points[from].1 - points[to].1).pow(2)).isqrt()
  })
}

fn every_pair(node_count: Size, length_between: fn(Int, Int) -> Int) -> List<Edge> {
  var edges = List<Edge>()
  for from in 0..node_count {
    for to in 0..from {
      edges.push(Edge { from, to, length: length_between(from, to) })
    }
  }

  edges
}

// A square of nodes, with any that are left over in further rows. For each node in turn, row by
// row, it has the edge to its right and then the edge downward.
pub fn grid(node_count: Size, next_length: fn() -> Int) -> List<Edge> {
  width = node_count.isqrt()
  var edges = List<Edge>()
  for from in 0..node_count {
    if from % width + 1 < width and from + 1 < node_count {
      edges.push(Edge { from, to: from + 1, length: next_length() })
    }

    if from + width < node_count {
      edges.push(Edge { from, to: from + width, length: next_length() })
    }
  }

  edges
}

// Edges between random nodes, which puts any two of them a few edges apart. `next_length` is lent
// the same generator, in case it has none of its own.
pub fn tangle(
  node_count: Size,
  edge_count: Size,
  edit rng: random.Rng,
  next_length: fn(edit random.Rng) -> Int,
) -> List<Edge> {
  List.filled_by(edge_count, _ => {
    Edge { from: rng.below(node_count), to: rng.below(node_count), length: next_length(edit rng) }
  })
}

fn uneven_length(edit rng: random.Rng) -> Int { 1 + rng.below(1000) }

// Node 0 is a hub that every detour goes through.
fn wheel(node_count: Size) -> List<Edge> {
  var edges = List<Edge>()
  for to in 1..node_count {
    edges.push(Edge { from: 0, to, length: 10 })
    edges.push(Edge { from: to - 1, to, length: 15 })
  }

  edges
}

pub fn generate(shape: Shape, node_count: Size) -> Graph {
  var rng = random.new(1)
  edges = match shape {
    :plane => plane(node_count, edit rng)
    :dense => every_pair(node_count, (_, _) => 1 + rng.below(1_000_000))
    :grid => grid(node_count, () => uneven_length(edit rng))
    :sparse => tangle(node_count, 5 * node_count, edit rng, uneven_length)
    :wheel => wheel(node_count)
  }

  Graph.new(node_count, edges)
}
