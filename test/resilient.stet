// Limits the time of the resilient calls when no edge is protected.

import random
import spanner { Graph, Stretch }
import ../bench/shapes
import ./inputs
import ./timing { within }

fn check_times(name: Str, graph: Graph, stretch: Stretch, limit: Duration) {
  // Thinning starts by selecting, so this limits both.
  within(limit, "thinning {name} resiliently", () => { _ = spanner.thin_resilient(graph, stretch) })

  kept = spanner.select_resilient(graph, stretch)
  within(limit, "auditing {name} resiliently", () => { _ = spanner.audit_resilient(graph, kept) })
}

fn main() {
  check_times("a plane", shapes.generate(:plane, 400), Stretch.new(3, 2), 45s)
  check_times("a grid", shapes.generate(:grid, 40_000), Stretch.new(3), 10s)

  // Every edge of a chain is weak.
  var rng = random.new(1)
  chain = Graph.new(100_000, inputs.line(100_000, () => 1 + rng.below(1000)))
  check_times("a chain", chain, Stretch.new(2), 3s)
}
