// Times the package on a large graph. Its arguments are a shape, a number of nodes and a stretch:
//
//     main plane 1000 3 2
//
// With `resilient` after those, it times the resilient calls instead.

import spanner { Graph, Stretch }
import ./shapes { Shape }

data Usage {}

Usage is Shown {
  fn text(self) -> Text {
    "usage: main plane|dense|grid|sparse|wheel NODES NUMERATOR DENOMINATOR [resilient]"
  }
}

fn main() {
  args = Env.args()
  [name, nodes, numerator, denominator, ..] = args else fail Usage {}
  shape = Shape.all.first_where(shape => shape.name == name) else fail Usage {}
  node_count = Size.of(nodes.to_int() else fail Usage {}) else fail Usage {}
  stretch =
    Stretch.new(numerator.to_int() else fail Usage {}, denominator.to_int() else fail Usage {})
  graph = shapes.generate(shape, node_count)
  match args[4..] {
    [] => time_ordinary(shape, graph, stretch)
    ["resilient"] => time_resilient(shape, graph, stretch)
    else => fail Usage {}
  }
}

fn time_ordinary(shape: Shape, graph: Graph, stretch: Stretch) {
  kept = timed("select", () => spanner.select(graph, stretch))
  thinned = timed("thin", () => spanner.thin(graph, stretch))
  _ = timed("audit", () => spanner.audit(graph, kept))
  Console.print("{shape}: {kept.size} edges kept, {thinned.omissions.size} left out")
}

fn time_resilient(shape: Shape, graph: Graph, stretch: Stretch) {
  kept = timed("select", () => spanner.select_resilient(graph, stretch))
  thinned = timed("thin", () => spanner.thin_resilient(graph, stretch))
  _ = timed("audit", () => spanner.audit_resilient(graph, kept))
  Console.print("{shape}: {kept.size} edges kept, {thinned.omissions.size} left out")
}

fn timed<T: Owned, E>(name: Str, work: fn() -> T fails E) -> T fails E {
  started = Clock.monotonic()
  answer = work()
  Console.print("{name.pad_end(6)} {(Clock.monotonic() - started).ms()} ms")
  answer
}
