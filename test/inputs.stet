// Large networks that several scripts use.

import spanner { Edge, Graph }

// For each node in turn, row by row, the edge to its right and then the edge downward.
pub fn grid(width: Size, next_length: fn() -> Int) -> List<Edge> {
  var edges = List<Edge>()
  for from in 0..width * width {
    if from % width + 1 < width {
      edges.push(Edge { from, to: from + 1, length: next_length() })
    }

    if from / width + 1 < width {
      edges.push(Edge { from, to: from + width, length: next_length() })
    }
  }

  edges
}

// A railway's stops in a row, and then a direct link from the first stop to each of the others.
pub fn railway(stop_count: Size) -> Graph {
  track = List.filled_by(stop_count - 1, stop => Edge { from: stop, to: stop + 1, length: 10 })
  direct =
    List.filled_by(stop_count - 1, stop => Edge { from: 0, to: stop + 1, length: 9 * stop + 11 })
  Graph.new(stop_count, track + direct)
}

pub fn reversed(edge: Edge) -> Edge { Edge { ..edge, from: edge.to, to: edge.from } }

// The indexes of a graph's first edges.
pub fn first(count: Size) -> List<Size> { List.filled_by(count, index => index) }
