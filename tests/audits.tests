import random
import spanner { Route, Stretch, Trip, audit }
import ../src/model { SmallEdge, graph_of, triangle }
import ./helpers { check_audit }

test "the worst trip is reported with its detour" {
  expect audit(graph_of(3, triangle), [0, 1])
    == :stretched(Trip { edge: 2, length: 3, detour: Route { edges: [0, 1], length: 9 } })
}

test "a subgraph is within exactly the stretches from its worst one up" {
  found = audit(graph_of(3, triangle), [2, 1, 2])
  expect found.is_within(Stretch.new(7, 5))
  expect not found.is_within(Stretch.new(699_999, 500_000))
}

expect audit(graph_of(0, []), []) == :unchanged
expect audit(graph_of(3, triangle), [0, 1, 2]) == :unchanged
expect audit(graph_of(4, [(0, 1, 1), (1, 2, 1), (0, 2, 2), (3, 3, 0)]), [0, 1]) == :unchanged

test "no factor covers a trip of length 0 that has grown" {
  found = audit(graph_of(2, [(0, 1, 1), (0, 1, 0), (0, 1, 99)]), [2])
  expect found == :unbounded(Trip { edge: 1, length: 0, detour: Route { edges: [2], length: 99 } })
  expect not found.is_within(Stretch.new(Int.max_value()))
}

test "being cut apart is worse than any growth" {
  found = audit(graph_of(3, [(0, 1, 0), (0, 1, 5), (1, 2, 1)]), [1])
  expect found == :disconnected(2)
  expect not found.is_within(Stretch.new(Int.max_value()))
}

test "stretches that are too large to multiply out are still told apart" {
  most = Int.max_value()
  shorter = each(5, 6)
  edges = List<(Int, Int, Int)>.filled_by(7, index => {
    if index < 5 { (index, index + 1, most) } else { (0, 5, most - Int(index == shorter)) }
  })

  expect audit(graph_of(6, edges), [0, 1, 2, 3, 4]) is :stretched(trip)
    and trip.edge == shorter
    and trip.detour.length == i128(most) * 5
}

test "an edge that the graph doesn't have is refused" {
  index = each(-1, 3)
  expect audit(graph_of(3, triangle), [0, index]) fails error
    and "{error}" == "the graph has no edge {index}"
}

test "a small graph's audit agrees with every pair's distance" (edges: List<(SmallEdge, Bool)>) {
  graph = model.small_graph(edges.map(((edge, _)) => edge))
  check_audit(:ordinary, graph, model.all_edges(graph).filter(index => edges[index].1))
}

test "a medium graph's audit agrees with every pair's distance" {
  seed = each(0..60)
  graph = model.medium_graph(seed)
  var kept = model.all_edges(graph), rng = random.new(seed)
  rng.shuffle(edit kept)
  check_audit(:ordinary, graph, kept.first_items(kept.size * each(5, 8) / 10))
}

// A line of 120 nodes, and edges between random ones. Their detours are long enough for a survey.
test "an audit that makes a survey finds the worst edge" {
  var rng = random.new(each(0..4))
  least_length = each(0, 1)
  line = List<(Int, Int, Int)>.filled_by(119, from => (from, from + 1, rng.below(20)))
  chords = List<(Int, Int, Int)>.filled_by(60, i => {
    (rng.below(20), 119 - rng.below(20), if i == 50 { least_length } else { 1 + rng.below(20) })
  })

  graph = graph_of(121, line + chords + [(119, 120, 1), (40, 45, 3)])
  kept = model.all_edges(graph).filter(index => index < 119 or index == 180)
  expect audit(graph, kept) == :disconnected(179)

  found = audit(graph, kept + [179])
  expect found is :stretched(trip) | :unbounded(trip) and model.all_edges(graph).all(index => {
    edge = graph.edges[index]
    model.distances(graph, kept + [179], edge.from)[edge.to] is some(now)
      and model.is_at_most(now, edge.length, trip.detour.length, trip.length)
      and (index != trip.edge or (now == trip.detour.length and edge.length == trip.length))
  })
}
