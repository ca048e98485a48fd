// Limits the time of auditing a spanning tree, alone or with a few more edges.

import graph { UnionFind }
import random
import spanner { Audit, Graph }
import ../bench/shapes
import ./checks { ensure }
import ./inputs { Draws }
import ./timing { patience, within }

// The edges of a minimum spanning forest, with ties in the graph's order, and then the others.
fn cheapest_plan(whole: Graph) -> (List<Size>, List<Size>) {
  var parts = UnionFind.new(), tree = List<Size>(), others = List<Size>()
  for index in whole.edge_indexes().sorted_by(index => whole.edges[index].length) {
    edge = whole.edges[index]
    if parts.union(edge.from, edge.to) { tree.push(index) } else { others.push(index) }
  }

  (tree, others)
}

fn timed_audit(name: Str, whole: Graph, kept: [Size]) -> Audit {
  within(patience, "auditing {name}", () => spanner.audit(whole, kept))
}

fn check_known_audit(width: Size, edge: Size, length: Int, detour_length: i128) {
  var draws = Draws {}
  whole = Graph.new(width * width, shapes.grid(width * width, () => 1 + draws.below(1000)))
  ensure(
    timed_audit("the tree of {width} by {width}", whole, cheapest_plan(whole).0) is :stretched(trip)
      and (trip.edge, trip.length, trip.detour.length) == (edge, length, detour_length),
    "the wrong trip is the worst",
  )
}

table Layout | node_count: Size {
  grid       | 160_000
  tangle     | 40_000
}

type Lengths = even | uneven | often_zero | huge

fn next_length(lengths: Lengths, edit rng: random.Rng) -> Int {
  match lengths {
    :even => 100
    :uneven => 1 + rng.below(1000)
    :often_zero => rng.below(2)
    :huge => Int.max_value() - rng.below(1000)
  }
}

// Audits the cheapest plan, and then that plan with one in so many of the other edges.
fn check_plans(name: Str, whole: Graph) {
  (tree, others) = cheapest_plan(whole)
  _ = timed_audit("{name}, as a tree", whole, tree)
  for rarity in [10_000, 1000, 100] {
    extra = List.filled_by(others.size / rarity, i => others[i * rarity])
    _ = timed_audit("{name}, with 1 more edge in {rarity}", whole, copy tree + extra)
  }
}

fn main() {
  check_known_audit(500, 139_490, 560, 830_520)
  check_known_audit(1000, 1_587_281, 516, 1_665_872)

  var rng = random.new(1), length_rng = random.new(2)
  for layout in Layout.all {
    for lengths in Lengths.all {
      count = layout.node_count
      edges = match layout {
        :grid => shapes.grid(count, () => next_length(lengths, edit length_rng))
        :tangle =>
          shapes.tangle(count, 3 * count, edit rng, _ => next_length(lengths, edit length_rng))
      }

      check_plans("a {layout}, {lengths}", inputs.scrambled(count, edges, edit rng))
    }
  }

  // Taking equal edges in order makes a comb, whose worst trips tie.
  check_plans("a comb", Graph.new(250_000, shapes.grid(250_000, () => 100)))
}
