// Limits the time of the resilient calls when long detours are protected.

import random
import spanner { Edge, Graph, Stretch }
import ./checks { ensure }
import ./inputs
import ./timing { patience, within }

fn check_known_answers(name: Str, railway: Graph, track: [Size], protected: [Size]) {
  kept = within(patience, "selecting with {name} protected", () => {
    spanner.select_resilient(railway, Stretch.new(2), protected)
  })

  ensure(kept == track, "more than the track is kept")
  found = within(patience, "auditing with {name} protected", () => {
    spanner.audit_resilient(railway, track, protected)
  })

  ensure(
    found.lost is none
      and found.verdict is :stretched(trip)
      and (trip.edge, trip.length, trip.detour.length) == (399_997, 1_799_993, 1_999_990),
    "the wrong trip is the worst",
  )
}

// Which edges can be lost. A doubled stretch has two unprotected tracks side by side.
type Unprotected = nothing | links | links_and_doubled_stretches

// A track of uneven lengths, and links to every stop from one or more depots. Each link is this
// many percent of the way by track. Links are longer than any edge of the track.
fn drawn(
  stop_count: Size,
  depot_count: Int,
  percent: Int,
  unprotected: Unprotected,
  edit rng: random.Rng,
) -> (Graph, List<Size>) {
  var edges = inputs.line(stop_count, () => 1 + rng.below(20)), positions: List<Int> = [0]
  for edge in edges { positions.push(positions[edge.from] + edge.length) }
  for _ in 0..depot_count {
    depot = rng.below(stop_count)
    for to, position in positions {
      length = 21 + (position - positions[depot]).abs() * percent / 100
      edges.push(Edge { from: depot, to, length })
    }
  }

  doubled = if unprotected is :links_and_doubled_stretches {
    rng.sample(inputs.first(stop_count - 1), 3)
  } else {
    []
  }

  for index in doubled { edges.push(edges[index]) }
  graph = inputs.scrambled(stop_count, edges, edit rng)
  protected = graph.edge_indexes().filter(index => {
    edge = graph.edges[index]
    unprotected is :nothing
      or (edge.length <= 20 and not doubled.has(Size(min(edge.from, edge.to))))
  })

  (graph, protected)
}

fn check_times(name: Str, graph: Graph, protected: [Size]) {
  stretch = Stretch.new(2)
  kept = within(patience, "selecting {name}", () => {
    spanner.select_resilient(graph, stretch, protected)
  })

  found = within(patience, "auditing {name}", () => spanner.audit_resilient(graph, kept, protected))
  ensure(found.is_within(stretch), "the audit rejects the plan")
}

fn main() {
  railway = inputs.railway(200_000)
  track = inputs.first(199_999)
  check_known_answers("every edge", railway, track, railway.edge_indexes())
  check_known_answers("the track", railway, track, track)

  // At 90% no link is needed, and at 40% the few that are become part of the others' detours.
  var rng = random.new(1)
  for unprotected in Unprotected.all {
    for (stop_count, depot_count, percent) in [
      (200_000, 1, 90),
      (200_000, 2, 90),
      (100_000, 1, 40),
    ] {
      (graph, protected) = drawn(stop_count, depot_count, percent, unprotected, edit rng)
      check_times(
        "{depot_count} depots, at {percent}%, with {unprotected} unprotected",
        graph,
        protected,
      )
    }
  }
}
