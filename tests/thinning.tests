import spanner { Edge, Graph, Omission, Route, Spanner, Stretch, Trip, audit, select, thin }
import ../src/model { SmallEdge, SmallExcess, graph_of, triangle }
import ./helpers { check_thinning }

test "a detour that's exactly at the limit is acceptable" {
  expect select(graph_of(3, triangle), Stretch.new(7, 5)) == [2, 1]
  expect select(graph_of(3, triangle), Stretch.new(699_999, 500_000)) == [2, 1, 0]
}

test "a difference of 1 is noticed where a float would lose it" {
  most = Int.max_value()
  graph = graph_of(3, [(0, 1, most - 1), (1, 2, most - 1), (0, 2, most)])
  expect select(graph, Stretch.new(most - 1, most / 2)) == [0, 1]
  expect select(graph, Stretch.new(most - 2, most / 2)) == [0, 1, 2]
}

test "a required edge stays, and serves as a detour for shorter ones" {
  expect select(graph_of(3, triangle, required: [0]), Stretch.new(2)) == [0, 2]
  expect select(graph_of(3, triangle, required: [0, 1, 2]), Stretch.new(99)) == [0, 1, 2]
}

test "of edges that tie, the first is considered first" {
  expect select(graph_of(3, [(2, 0, 1), (1, 2, 1), (0, 1, 1)]), Stretch.new(2)) == [0, 1]
}

test "loops and parallel edges go unless they're required" {
  edges = [(0, 0, 0), (0, 1, 9), (1, 0, 2), (0, 1, 2), (1, 1, 5)]
  expect select(graph_of(2, edges), Stretch.new(1)) == [2]
  expect select(graph_of(2, edges, required: [1, 4]), Stretch.new(1)) == [1, 4, 2]
}

test "an edge of length 0 can only be replaced by others of length 0" {
  stretch = Stretch.new(Int.max_value())
  expect select(graph_of(3, [(0, 1, 0), (1, 2, 0), (0, 2, 0)]), stretch) == [0, 1]
  expect select(graph_of(2, [(0, 1, 1), (0, 1, 0)], required: [0]), stretch) == [0, 1]
}

expect select(graph_of(each(0, 3), []), Stretch.new(2)).is_empty()

test "a graph with no nodes can be thinned and audited" {
  graph = Graph.new(0, [])
  expect thin(graph, Stretch.new(3, 2)) == Spanner { kept: [], omissions: [] }
  expect audit(graph, []) is :unchanged
}

test "a detour runs from the edge's first node to its second" {
  spanner = thin(graph_of(3, triangle), Stretch.new(2))
  expect spanner.kept == [2, 1]
  expect spanner.omissions == [Omission { edge: 0, detour: Route { edges: [2, 1], length: 7 } }]
}

test "a detour runs that way even if the search for it starts from the second node" {
  // Node 0 has the most omitted edges.
  graph = graph_of(4, [(0, 1, 1), (1, 2, 1), (2, 3, 1), (0, 2, 2), (3, 0, 3)])
  expect thin(graph, Stretch.new(1)).omissions.map(omission => omission.detour)
    == [Route { edges: [0, 1], length: 2 }, Route { edges: [2, 1, 0], length: 3 }]
}

test "a loop's detour is to stay put" {
  spanner = thin(graph_of(1, [(0, 0, 4)]), Stretch.new(1))
  expect spanner.omissions == [Omission { edge: 0, detour: Route { edges: [], length: 0 } }]
}

test "a detour is the shortest in the finished spanner" {
  // Edge 4 is left out for a detour of 30. Edge 5 is accepted later, and shortens that to 21.
  edges = [(0, 1, 10), (1, 2, 10), (2, 3, 10), (3, 4, 5), (0, 3, 15), (0, 4, 16)]
  spanner = thin(graph_of(5, edges), Stretch.new(2))
  expect spanner.omissions == [Omission { edge: 4, detour: Route { edges: [5, 3], length: 21 } }]
}

test "a detour doesn't wander over edges of length 0" {
  // Each node of the way from 0 to 3 has a loop, a twin edge or a triangle that costs nothing.
  free: List<(Int, Int, Int)> = [
    (1, 1, 0),
    (1, 2, 0),
    (2, 1, 0),
    (0, 4, 0),
    (4, 5, 0),
    (5, 0, 0),
    (3, 3, 0),
  ]
  (from, to) = each((0, 3), (3, 0))
  edges = [(from, to, 2), (0, 1, 1), (2, 3, 1)] + free
  graph = graph_of(6, edges, required: [1, 2, 3, 4, 5, 6, 7, 8, 9])
  expect thin(graph, Stretch.new(1)).omissions is [omission] and omission.detour.edges.size == 3
  check_thinning(:ordinary, graph, Stretch.new(1))
}

test "a detour over edges that are accepted later is no reason to leave an edge out" {
  // At edge 0's turn nothing joins its ends, though edges 1 and 2 would do so within the stretch.
  expect select(graph_of(3, [(0, 1, 10), (1, 2, 11), (2, 0, 11)]), Stretch.new(3)) == [0, 1]
}

test "a depot keeps just enough of its links for a tight stretch, and they serve as detours" {
  track = List<(Int, Int, Int)>.filled_by(11, i => (i, i + 1, 10))
  links = List<(Int, Int, Int)>.filled_by(11, i => (0, i + 1, 9 * i + 11))
  graph = graph_of(12, track + links)
  thinned = thin(graph, Stretch.new(21, 20))
  expect thinned.kept == [0, 1, 2, 3, 4, 5, 6, 7, 8, 9, 10, 14, 18]
  expect thinned.omissions.last()
    == Omission { edge: 21, detour: Route { edges: [18, 8, 9, 10], length: 104 } }
  expect audit(graph, thinned.kept)
    == :stretched(Trip { edge: 17, length: 65, detour: Route { edges: [14, 4, 5, 6], length: 68 } })
}

test "a small graph is thinned as the model says" (edges: List<SmallEdge>, excess: SmallExcess) {
  check_thinning(:ordinary, model.small_graph(edges), model.small_stretch(excess))
}

test "a medium graph is thinned as the model says" {
  check_thinning(:ordinary, model.medium_graph(each(0..40)), model.small_stretch(each(0, 1, 4, 12)))
}

test "a medium graph with many edges of length 0 is thinned as the model says" {
  graph = model.medium_graph(each(0..20))
  rarity = each(2, 5)
  edges = graph.edges.map(edge => if edge.length % rarity == 0 {
    Edge { ..edge, length: 0 }
  } else {
    edge
  })

  check_thinning(:ordinary, Graph.new(graph.node_count, edges), model.small_stretch(each(0, 4)))
}
