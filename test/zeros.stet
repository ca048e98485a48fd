// Limits the time of selecting from a network in which some or all of the lengths are 0.

import random
import spanner { Edge, Graph, Stretch }
import ../bench/shapes
import ./checks { ensure }
import ./inputs { Draws }
import ./timing { patience, within }

fn check_known_plan() {
  var draws = Draws {}
  graph = Graph.new(100_000, List.filled_by(300_000, _ => {
    from = draws.below(100_000)
    Edge { from, to: draws.below(100_000), length: 0 }
  }))

  kept = within(patience, "selecting free edges", () => spanner.select(graph, Stretch.new(3)))
  ensure(kept.size == 99_765 and kept.sum() == 5_919_852_868, "the wrong free edges are kept")
}

type Layout = grid | tangle

// This many percent of the edges are free, and one in a thousand is required.
fn drawn(
  layout: Layout,
  node_count: Size,
  percent: Int,
  longest: Int,
  edit rng: random.Rng,
) -> Graph {
  var edges = match layout {
    :grid => shapes.grid(node_count, () => 0)
    :tangle => shapes.tangle(node_count, 3 * node_count, edit rng, _ => 0)
  }

  for edit edge in edges {
    if rng.below(100) >= percent { edge.length = 1 + rng.below(longest) }
    edge.is_required = rng.below(1000) == 0
  }

  inputs.scrambled(node_count, edges, edit rng)
}

fn main() {
  check_known_plan()

  // Free edges start to join most of the nodes at a sixth in a tangle, and at a half in a grid.
  var rng = random.new(1)
  for layout in Layout.all {
    for percent in [10, 17, 25, 50, 90, 100] {
      // Until they do, a tangle costs about as much as one with no free edges.
      node_count = if layout is :tangle and percent <= 17 { 25_000 } else { 100_000 }
      for longest in [1, 1000] {
        graph = drawn(layout, node_count, percent, longest, edit rng)
        _ = within(patience, "selecting from a {layout}, {percent}% free, up to {longest}", () => {
          spanner.select(graph, Stretch.new(3))
        })
      }
    }
  }
}
