// Large networks that several scripts use.

import random
import spanner { Edge, Graph }

pub fn line(node_count: Size, next_length: fn() -> Int) -> List<Edge> {
  List.filled_by(node_count - 1, from => Edge { from, to: from + 1, length: next_length() })
}

// For each node in turn, row by row, the edge to its right and then the edge downward.
pub fn grid(width: Size, next_length: fn() -> Int) -> List<Edge> {
  var edges = List<Edge>()
  for from in 0..width * width {
    if from % width + 1 < width {
      edges.push(Edge { from, to: from + 1, length: next_length() })
    }

    if from / width + 1 < width {
      edges.push(Edge { from, to: from + width, length: next_length() })
    }
  }

  edges
}

// A railway's stops in a row, and then a direct link from the first stop to each of the others.
pub fn railway(stop_count: Size) -> Graph {
  track = List.filled_by(stop_count - 1, stop => Edge { from: stop, to: stop + 1, length: 10 })
  direct =
    List.filled_by(stop_count - 1, stop => Edge { from: 0, to: stop + 1, length: 9 * stop + 11 })
  Graph.new(stop_count, track + direct)
}

pub fn reversed(edge: Edge) -> Edge { Edge { ..edge, from: edge.to, to: edge.from } }

// The indexes of a graph's first edges.
pub fn first(count: Size) -> List<Size> { List.filled_by(count, index => index) }

// The same network, with its edges in a random order and each written from either end.
pub fn scrambled(node_count: Size, take edges: List<Edge>, edit rng: random.Rng) -> Graph {
  rng.shuffle(edit edges)
  Graph.new(node_count, edges.map(edge => if rng.below(2) == 0 { edge } else { reversed(edge) }))
}

// The owner's sequence of numbers, which starts again for each graph.
pub data Draws { x: Int = 1 }

pub fn Draws.below(edit self, bound: Int) -> Int {
  @x = 48_271 * @x % 2_147_483_647
  @x % bound
}

// Edges between random nodes, which puts any two of them a few edges apart.
pub fn tangle(
  node_count: Size,
  edge_count: Size,
  edit rng: random.Rng,
  next_length: fn() -> Int,
) -> List<Edge> {
  List.filled_by(edge_count, _ => {
    Edge { from: rng.below(node_count), to: rng.below(node_count), length: next_length() }
  })
}
