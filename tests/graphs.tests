import spanner { BadEnd, Edge, Graph, GraphError }

test "loops, parallel edges and lengths of 0 are allowed" {
  edges = [
    Edge { from: 0, to: 0, length: 3 },
    Edge { from: 0, to: 1, length: 0 },
    Edge { from: 1, to: 0, length: Int.max_value() },
  ]

  expect Graph.new(3, edges).edges == edges
}

expect Graph.new(0, []).node_count == 0

// What a program would say of a graph that it read from a file.
fn report(node_count: Int, edges: [Edge]) -> Text {
  graph = Graph.new(node_count, edges) catch error { return "{error}" }
  "read {graph.node_count} nodes"
}

test "a caller can catch a bad node count, and go on" {
  expect report(-1, []) == "a graph can't have -1 nodes"
  expect report(Int.max_value(), []) == "a graph can't have 9223372036854775807 nodes"
  expect report(2, [Edge { from: 0, to: 1, length: 1 }]) == "read 2 nodes"
}

test "a count can be as large as 2^56, and no larger" {
  expect Graph.new(72_057_594_037_927_936, []).node_count == 72_057_594_037_927_936
  expect report(72_057_594_037_927_937, []) == "a graph can't have 72057594037927937 nodes"
}

test "a failure holds the count as it was given" {
  count = each(Int.min_value(), Int.max_value())
  expect Graph.new(count, []) fails error and error == :bad_node_count(count)
}

test "a bad count is reported in preference to a bad edge" {
  expect report(-3, [Edge { from: 0, to: 1, length: -5 }]) == "a graph can't have -3 nodes"
}

test "with a count of 0, it's the edge that's at fault" {
  expect report(0, [Edge { from: 0, to: 0, length: 1 }])
    == "edge 0 ends at node 0, which isn't in the graph"
}

test "an edge can't end outside the graph" {
  node = each(Int.min_value(), -1, 2, Int.max_value())
  bad = each(Edge { from: node, to: 0, length: 1 }, Edge { from: 0, to: node, length: 1 })
  expect Graph.new(2, [Edge { from: 0, to: 1, length: 1 }, bad]) fails error
    and error == :no_such_node(BadEnd { edge: 1, node })
}

expect Graph.new(2, [Edge { from: 0, to: 1, length: -1 }]) fails :negative_length(0)

test "of several bad edges, the first is reported" {
  bad_length = Edge { from: 0, to: 1, length: -1 }
  bad_end = Edge { from: 0, to: 2, length: 1 }
  expect Graph.new(2, [bad_length, bad_end]) fails :negative_length(0)
  expect Graph.new(2, [bad_end, bad_length]) fails :no_such_node(BadEnd { edge: 0, node: 2 })
}

test "a failure names the edge" {
  bad_end = GraphError.no_such_node(BadEnd { edge: 4, node: 9 })
  expect "{bad_end}" == "edge 4 ends at node 9, which isn't in the graph"
  expect "{GraphError.negative_length(2)}" == "edge 2 has a negative length"
}
