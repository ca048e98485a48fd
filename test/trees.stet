// Limits the time of auditing a spanning tree, alone or with a few more edges.

import graph { UnionFind }
import spanner { Audit, Graph }
import ./checks { ensure }
import ./inputs { Draws }
import ./timing { patience, within }

// The edges of a minimum spanning forest, with ties in the graph's order, and then the others.
fn cheapest_plan(whole: Graph) -> (List<Size>, List<Size>) {
  var parts = UnionFind.new(), tree = List<Size>(), others = List<Size>()
  for index in whole.edge_indexes().sorted_by(index => whole.edges[index].length) {
    edge = whole.edges[index]
    if parts.union(edge.from, edge.to) { tree.push(index) } else { others.push(index) }
  }

  (tree, others)
}

fn timed_audit(name: Str, whole: Graph, kept: [Size]) -> Audit {
  within(patience, "auditing {name}", () => spanner.audit(whole, kept))
}

fn check_known_audit(width: Size, edge: Size, length: Int, detour_length: i128) {
  var draws = Draws {}
  whole = Graph.new(width * width, inputs.grid(width, () => 1 + draws.below(1000)))
  ensure(
    timed_audit("the tree of {width} by {width}", whole, cheapest_plan(whole).0) is :stretched(trip)
      and (trip.edge, trip.length, trip.detour.length) == (edge, length, detour_length),
    "the wrong trip is the worst",
  )
}

fn main() {
  check_known_audit(500, 139_490, 560, 830_520)
  check_known_audit(1000, 1_587_281, 516, 1_665_872)
}
