// Limits the time of selecting from a network in which some or all of the lengths are 0.

import random
import spanner { Edge, Graph, Stretch }
import ./checks { ensure }
import ./inputs { Draws }
import ./timing { patience, within }

fn check_known_plan() {
  var draws = Draws {}
  graph = Graph.new(100_000, List.filled_by(300_000, _ => {
    from = draws.below(100_000)
    Edge { from, to: draws.below(100_000), length: 0 }
  }))

  kept = within(patience, "selecting free edges", () => spanner.select(graph, Stretch.new(3)))
  ensure(kept.size == 99_765 and kept.sum() == 5_919_852_868, "the wrong free edges are kept")
}

type Layout = grid | tangle

// About 100,000 nodes. This many percent of the edges are free, and one in a thousand is required.
fn drawn(layout: Layout, percent: Int, longest: Int, edit rng: random.Rng) -> Graph {
  var edges = match layout {
    :grid => inputs.grid(316, () => 0)
    :tangle => inputs.tangle(100_000, 300_000, edit rng, () => 0)
  }

  for edit edge in edges {
    if rng.below(100) >= percent { edge.length = 1 + rng.below(longest) }
    edge.is_required = rng.below(1000) == 0
  }

  inputs.scrambled(100_000, edges, edit rng)
}

fn main() {
  check_known_plan()

  // Free edges start to join most of the nodes at a sixth in a tangle, and at a half in a grid.
  var rng = random.new(1)
  for layout in Layout.all {
    for percent in [17, 25, 50, 90, 100] {
      for longest in [1, 1000] {
        graph = drawn(layout, percent, longest, edit rng)
        _ = within(patience, "selecting from a {layout}, {percent}% free, up to {longest}", () => {
          spanner.select(graph, Stretch.new(3))
        })
      }
    }
  }
}
