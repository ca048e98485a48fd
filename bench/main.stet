// Times the package on a large graph. Its arguments are a shape, a number of nodes and a stretch:
//
//     main plane 1000 3 2

import spanner { Stretch }
import ./shapes { Shape }

data Usage {}

Usage is Shown {
  fn text(self) -> Text {
    "usage: main plane|dense|grid|sparse|wheel NODES NUMERATOR DENOMINATOR"
  }
}

fn main() {
  [name, nodes, numerator, denominator] = Env.args() else fail Usage {}
  shape = Shape.all.first_where(shape => shape.name == name) else fail Usage {}
  node_count = Size.of(nodes.to_int() else fail Usage {}) else fail Usage {}
  stretch =
    Stretch.new(numerator.to_int() else fail Usage {}, denominator.to_int() else fail Usage {})
  graph = shapes.generate(shape, node_count)

  started = Clock.monotonic()
  kept = spanner.select(graph, stretch)
  selected = Clock.monotonic()
  thinned = spanner.thin(graph, stretch)
  thinned_at = Clock.monotonic()
  _ = spanner.audit(graph, kept)
  audited = Clock.monotonic()

  Console.print("{shape}: {kept.size} edges kept, {thinned.omissions.size} left out")
  Console.print("  select {(selected - started).ms()} ms")
  Console.print("  thin   {(thinned_at - selected).ms()} ms")
  Console.print("  audit  {(audited - thinned_at).ms()} ms")
}
