import spanner { Graph, Stretch, audit_resilient, select, select_resilient }
import ../src/model { SmallEdge, SmallExcess, graph_of, kite, triplets }

test "a triangle needs all of its sides to survive a loss" {
  graph = graph_of(3, [(0, 1, 3), (1, 2, 4), (0, 2, 5)])
  expect select(graph, Stretch.new(3, 2)) == [0, 1]
  expect select_resilient(graph, Stretch.new(3, 2)) == [0, 1, 2]
}

test "parallel edges are lost separately" {
  expect select_resilient(graph_of(2, triplets), Stretch.new(3, 2)) == [0, 1]
}

test "a protected edge is never lost, but can be omitted" {
  expect select_resilient(graph_of(2, triplets), Stretch.new(3, 2), protected: [0, 0]) == [0]
  expect select_resilient(graph_of(2, triplets), Stretch.new(3, 2), protected: [2]) == [0, 1]
}

test "a required edge is never omitted, but can be lost" {
  expect select_resilient(graph_of(2, triplets, required: [2]), Stretch.new(3, 2)) == [2, 0]
}

test "a detour that's exactly at the limit after a loss is acceptable" {
  expect select_resilient(graph_of(4, kite), Stretch.new(3, 2)) == [0, 1, 2, 3]
  expect select_resilient(graph_of(4, kite), Stretch.new(7, 5)) == [0, 1, 2, 3, 4]
}

test "an edge that the graph doesn't have can't be protected" {
  index = each(Int.min_value(), -1, 3, Int.max_value())
  expect select_resilient(graph_of(2, triplets), Stretch.new(2), protected: [0, index]) fails error
    and "{error}" == "the graph has no edge {index}"
}

fn check_thinning(graph: Graph, stretch: Stretch, protected: [Int]) {
  kept = select_resilient(graph, stretch, protected)
  expect kept == model.select_resilient(graph, stretch, protected)
  expect audit_resilient(graph, kept, protected).is_within(stretch)

  // Whatever the rule for choosing edges, no loss may cut a trip or make it grow too much.
  for lost in model.losses(graph, protected) {
    for from in 0..graph.node_count {
      after = model.distances(graph, model.without(kept, lost), from)
      for to, distance in model.distances(
        graph,
        model.without(model.all_edges(graph), lost),
        from,
      ) {
        before = distance else continue
        expect after[to] is some(length)
          and length * stretch.denominator <= before * stretch.numerator
      }
    }
  }
}

test "a small graph is thinned as the model says" (
  edges: List<(SmallEdge, Bool)>,
  excess: SmallExcess,
) {
  graph = model.small_graph(edges.map(((edge, _)) => edge))
  check_thinning(graph, model.small_stretch(excess), [])
  check_thinning(
    graph,
    model.small_stretch(excess),
    model.all_edges(graph).filter(index => edges[index].1),
  )
}

test "a medium graph is thinned as the model says" {
  seed = each(0..20)
  graph = model.medium_graph(seed)
  check_thinning(
    graph,
    model.small_stretch(each(0, 2, 12)),
    model.some_edges(graph, each(0, 3), seed),
  )
}
