// Large networks that several scripts use. Those that the benchmark uses too, such as grids, are in
// bench/shapes.stet.

import random
import spanner { Edge, Graph }

pub fn line(node_count: Size, next_length: fn() -> Int) -> List<Edge> {
  List.filled_by(node_count - 1, from => Edge { from, to: from + 1, length: next_length() })
}

// A railway's stops in a row, and then a direct link from the first stop to each of the others.
pub fn railway(stop_count: Size) -> Graph {
  track = List.filled_by(stop_count - 1, stop => Edge { from: stop, to: stop + 1, length: 10 })
  direct =
    List.filled_by(stop_count - 1, stop => Edge { from: 0, to: stop + 1, length: 9 * stop + 11 })
  Graph.new(stop_count, track + direct)
}

pub fn reversed(edge: Edge) -> Edge { Edge { ..edge, from: edge.to, to: edge.from } }

// The indexes of a graph's first edges.
pub fn first(count: Size) -> List<Size> { List.filled_by(count, index => index) }

// The same network, with its edges in a random order and each written from either end.
pub fn scrambled(node_count: Size, take edges: List<Edge>, edit rng: random.Rng) -> Graph {
  rng.shuffle(edit edges)
  Graph.new(node_count, edges.map(edge => if rng.below(2) == 0 { edge } else { reversed(edge) }))
}

// Park and Miller's "minimal standard" random numbers. It's one line in any language, so a graph
// that's drawn from a new one can be rebuilt elsewhere, to check an answer that a script expects.
// Changing it would change those answers.
pub data Draws { x: Int = 1 }

pub fn Draws.below(edit self, bound: Int) -> Int {
  @x = 48_271 * @x % 2_147_483_647
  @x % bound
}
