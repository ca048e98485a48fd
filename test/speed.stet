// Checks that one search serves all of a depot's edges. Each call here takes a small part of its
// limit if so, and many times the limit if each of those edges costs a walk across the graph.

import spanner { Edge, Graph }
import tasks

const cpu_limit = 3s

data TooSlow { what: Text }

TooSlow is Shown {
  fn text(self) -> Text { "{@what} took more than {cpu_limit}" }
}

fn ensure_quick<E: Copy>(what: Str, work: concurrent fn() fails E) {
  started = Clock.monotonic()
  tasks.isolated(limits: tasks.Limits { cpu: :total(cpu_limit) }, work) catch tasks.StopReport(_) {
    fail TooSlow { what }
  }

  Log.line("{what}: {(Clock.monotonic() - started).ms()} ms")
}

// A railway's stops in a row, and then a direct link from the first stop to each of the others.
fn railway(stop_count: Size) -> Graph {
  track = List.filled_by(stop_count - 1, stop => Edge { from: stop, to: stop + 1, length: 10 })
  direct =
    List.filled_by(stop_count - 1, stop => Edge { from: 0, to: stop + 1, length: 9 * stop + 11 })
  Graph.new(stop_count, track + direct)
}

fn main() {
  graph = railway(100_000)
  track = List.filled_by(graph.node_count - 1, index => index)
  ensure_quick("auditing a railway", () => { _ = spanner.audit(graph, track) })
}
