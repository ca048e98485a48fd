// Limits the time of selecting from a network in which some or all of the lengths are 0.

import spanner { Edge, Graph, Stretch }
import ./checks { ensure }
import ./inputs { Draws }
import ./timing { patience, within }

fn check_known_plan() {
  var draws = Draws {}
  graph = Graph.new(100_000, List.filled_by(300_000, _ => {
    from = draws.below(100_000)
    Edge { from, to: draws.below(100_000), length: 0 }
  }))

  kept = within(patience, "selecting free edges", () => spanner.select(graph, Stretch.new(3)))
  ensure(kept.size == 99_765 and kept.sum() == 5_919_852_868, "the wrong free edges are kept")
}

fn main() { check_known_plan() }
