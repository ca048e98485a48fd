import spanner { ResilientAudit, Route, Stretch, Trip, audit, audit_resilient }
import ../src/model { SmallEdge, SmallExcess, graph_of, kite }
import ./helpers { check_audit }

const unharmed = ResilientAudit { verdict: :unchanged, lost: none }
const free_twins = [(0, 1, 0), (0, 1, 0), (0, 1, 5)]

expect audit_resilient(graph_of(0, []), []) == unharmed

test "a triangle survives a loss, but two of its sides don't" {
  graph = graph_of(3, [(0, 1, 3), (1, 2, 4), (0, 2, 5)])
  expect audit_resilient(graph, [0, 1, 2]) == unharmed
  found = audit_resilient(graph, [0, 1])
  expect found.verdict == :disconnected(2) and found.lost is some(0 | 1)
  expect not found.is_within(Stretch.new(Int.max_value()))
}

test "a loss can stretch a subgraph that's otherwise unchanged" {
  expect audit(graph_of(4, kite), [0, 1, 2, 3]) == :unchanged
  found = audit_resilient(graph_of(4, kite), [0, 1, 2, 3])
  expect found.lost is some(0 | 1)
  expect found.verdict
    == :stretched(Trip { edge: 4, length: 4, detour: Route { edges: [2, 3], length: 6 } })
  expect found.is_within(Stretch.new(3, 2)) and not found.is_within(Stretch.new(7, 5))
}

test "a protected edge is never the one that's lost" {
  expect audit_resilient(graph_of(4, kite), [0, 1, 2, 3], protected: [0]).lost == 1
  expect audit_resilient(graph_of(4, kite), [0, 1, 2, 3], protected: [0, 1]) == unharmed
}

test "a loss can make a trip of length 0 grow" {
  trip = Trip { edge: 1, length: 0, detour: Route { edges: [2], length: 5 } }
  expect audit_resilient(graph_of(2, free_twins), [0, 2])
    == ResilientAudit { verdict: :unbounded(trip), lost: 0 }
}

test "being cut apart by a loss is worse than any growth, and a repeat is no spare" {
  expect audit(graph_of(2, free_twins), [2]) is :unbounded(_)
  found = audit_resilient(graph_of(2, free_twins), List.filled(each(1, 2), 2))
  expect found.verdict is :disconnected(0 | 1) and found.lost == 2
}

test "no loss is named if the subgraph is as bad without one" {
  cut = audit_resilient(graph_of(2, free_twins), [])
  expect cut.verdict is :disconnected(_) and cut.lost is none

  // Losing edge 1 makes the detour longer, but it was unbounded already.
  grown = audit_resilient(graph_of(2, [(0, 1, 0), (0, 1, 1), (0, 1, 9)]), [1, 2])
  expect grown.verdict is :unbounded(_) and grown.lost is none

  // Edge 0 grows by half if edge 1 is lost, but edge 3 does anyway.
  edges = [(0, 1, 2), (0, 1, 2), (0, 1, 3), (2, 3, 4), (2, 3, 6), (2, 3, 6)]
  tied = audit_resilient(graph_of(4, edges), [1, 2, 4, 5])
  expect tied.verdict is :stretched(trip) and trip.edge == 3 and tied.lost is none
}

test "an edge that the graph doesn't have is refused" {
  graph = graph_of(2, free_twins)
  index = each(-1, 3)
  expect audit_resilient(graph, [index]) fails error
    and "{error}" == "the graph has no edge {index}"
  expect audit_resilient(graph, [0], protected: [index]) fails refusal and refusal.index == index
}

data Choice { edge: SmallEdge, is_kept: Bool, is_protected: Bool }

test "a small graph's audit agrees with the model" (choices: List<Choice>, excess: SmallExcess) {
  graph = model.small_graph(choices.map(choice => choice.edge))
  protected = model.all_edges(graph).filter(index => choices[index].is_protected)
  kept = model.all_edges(graph).filter(index => choices[index].is_kept)
  check_audit(:resilient(protected), graph, kept)

  // Most drawn subgraphs are cut apart by some loss, but this one never is.
  check_audit(
    :resilient(protected),
    graph,
    spanner.select_resilient(graph, model.small_stretch(excess)),
  )
}

test "a medium graph's audit agrees with the model" {
  seed = each(0..30)
  graph = model.medium_graph(seed)
  protected = model.some_edges(graph, each(0, 3), seed + 1)
  check_audit(:resilient(protected), graph, model.some_edges(graph, each(6, 9), seed))
}
