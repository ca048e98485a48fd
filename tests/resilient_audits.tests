import spanner { Graph, ResilientAudit, Route, Stretch, Trip, audit, audit_resilient }
import ../src/model { SmallEdge, SmallExcess, graph_of, kite }

const unharmed = ResilientAudit { verdict: :unchanged, lost: none }
const free_twins = [(0, 1, 0), (0, 1, 0), (0, 1, 5)]

expect audit_resilient(graph_of(0, []), []) == unharmed

test "a triangle survives a loss, but two of its sides don't" {
  graph = graph_of(3, [(0, 1, 3), (1, 2, 4), (0, 2, 5)])
  expect audit_resilient(graph, [0, 1, 2]) == unharmed
  found = audit_resilient(graph, [0, 1])
  expect found.verdict == :disconnected(2) and found.lost is some(0 | 1)
  expect not found.is_within(Stretch.new(Int.max_value()))
}

test "a loss can stretch a subgraph that's otherwise unchanged" {
  expect audit(graph_of(4, kite), [0, 1, 2, 3]) == :unchanged
  found = audit_resilient(graph_of(4, kite), [0, 1, 2, 3])
  expect found.lost is some(0 | 1)
  expect found.verdict
    == :stretched(Trip { edge: 4, length: 4, detour: Route { edges: [2, 3], length: 6 } })
  expect found.is_within(Stretch.new(3, 2)) and not found.is_within(Stretch.new(7, 5))
}

test "a protected edge is never the one that's lost" {
  expect audit_resilient(graph_of(4, kite), [0, 1, 2, 3], protected: [0]).lost == 1
  expect audit_resilient(graph_of(4, kite), [0, 1, 2, 3], protected: [0, 1]) == unharmed
}

test "a loss can make a trip of length 0 grow" {
  trip = Trip { edge: 1, length: 0, detour: Route { edges: [2], length: 5 } }
  expect audit_resilient(graph_of(2, free_twins), [0, 2])
    == ResilientAudit { verdict: :unbounded(trip), lost: 0 }
}

test "being cut apart by a loss is worse than any growth, and a repeat is no spare" {
  expect audit(graph_of(2, free_twins), [2]) is :unbounded(_)
  found = audit_resilient(graph_of(2, free_twins), List.filled(each(1, 2), 2))
  expect found.verdict is :disconnected(0 | 1) and found.lost == 2
}

test "no loss is named if the subgraph is as bad without one" {
  cut = audit_resilient(graph_of(2, free_twins), [])
  expect cut.verdict is :disconnected(_) and cut.lost is none

  // Losing edge 1 makes the detour longer, but it was unbounded already.
  grown = audit_resilient(graph_of(2, [(0, 1, 0), (0, 1, 1), (0, 1, 9)]), [1, 2])
  expect grown.verdict is :unbounded(_) and grown.lost is none

  // Edge 0 grows by half if edge 1 is lost, but edge 3 does anyway.
  edges = [(0, 1, 2), (0, 1, 2), (0, 1, 3), (2, 3, 4), (2, 3, 6), (2, 3, 6)]
  tied = audit_resilient(graph_of(4, edges), [1, 2, 4, 5])
  expect tied.verdict is :stretched(trip) and trip.edge == 3 and tied.lost is none
}

test "an edge that the graph doesn't have is refused" {
  graph = graph_of(2, free_twins)
  index = each(-1, 3)
  expect audit_resilient(graph, [index]) fails error
    and "{error}" == "the graph has no edge {index}"
  expect audit_resilient(graph, [0], protected: [index]) fails refusal and refusal.index == index
}

// Compares an audit with the distances between every pair of nodes, after every loss.
fn check_audit(graph: Graph, kept: [Size], protected: [Int]) {
  ResilientAudit { verdict, lost } = audit_resilient(graph, kept, protected)
  left = model.without(kept, lost)
  var reported: model.Harm = :grown((1, 1))
  match verdict {
    :unchanged => {}
    :disconnected(index) => {
      edge = graph.edges[index]
      expect index != lost and model.distances(graph, left, edge.from)[edge.to] is none
      reported = :cut
    }
    :stretched(trip) | :unbounded(trip) => {
      edge = graph.edges[trip.edge]
      whole = model.without(model.all_edges(graph), lost)
      expect trip.edge != lost
      expect model.distances(graph, whole, edge.from)[edge.to] == i128(trip.length)
      expect model.distances(graph, left, edge.from)[edge.to] == trip.detour.length
      expect trip.detour.length > trip.length and (verdict is :unbounded(_)) == (trip.length == 0)
      model.check_route(graph, left, trip.detour.edges, edge.from, edge.to, trip.detour.length)
      reported = :grown((trip.detour.length, trip.length))
    }
  }

  possible = model.losses(graph, protected)
  expect possible.has(lost)
  for other in possible {
    expect model.is_no_worse(model.harm(graph, kept, other), reported)
  }

  expect (lost is none) == model.is_no_worse(reported, model.harm(graph, kept, none))
}

data Choice { edge: SmallEdge, is_kept: Bool, is_protected: Bool }

test "a small graph's audit agrees with the model" (choices: List<Choice>, excess: SmallExcess) {
  graph = model.small_graph(choices.map(choice => choice.edge))
  protected = model.all_edges(graph).filter(index => choices[index].is_protected)
  check_audit(graph, model.all_edges(graph).filter(index => choices[index].is_kept), protected)

  // Most drawn subgraphs are cut apart by some loss, but this one never is.
  check_audit(graph, spanner.select_resilient(graph, model.small_stretch(excess)), protected)
}

test "a medium graph's audit agrees with the model" {
  seed = each(0..30)
  graph = model.medium_graph(seed)
  check_audit(
    graph,
    model.some_edges(graph, each(6, 9), seed),
    model.some_edges(graph, each(0, 3), seed + 1),
  )
}
