// Limits the time of the ordinary calls on networks with depots, at stretches so loose that the
// depots' links aren't needed. Each call takes a small part of its limit if one search serves all
// of a depot's links, retired or not, and many times the limit if each costs a walk of its own.

import random
import spanner { Edge, Graph, Stretch }
import ../bench/shapes
import ./inputs { railway, reversed }
import ./timing { within }

const cpu_limit = 3s
const town_count = 100_000

fn ensure_quick<E: Copy>(what: Str, work: concurrent fn() fails E) { within(cpu_limit, what, work) }

// How the towns are joined. A trip has very many edges in a chain, and few in a tangle.
type Layout = chain | branches | grid | tangle

fn roads(layout: Layout, edit rng: random.Rng) -> List<Edge> {
  match layout {
    :chain => tree(1, edit rng)
    :branches => tree(5, edit rng)
    :grid => shapes.generate(:grid, town_count).edges
    :tangle => tree(town_count, edit rng)
  }
}

// Joins each town to one of the `reach` towns before it.
fn tree(reach: Int, edit rng: random.Rng) -> List<Edge> {
  List.filled_by(town_count - 1, town => Edge {
    from: town + 1,
    to: town - rng.below(min(reach, town + 1)),
    length: 1 + rng.below(1000),
  })
}

// Draws some depots, with direct links to most of the towns or to just a few thousand. A link may
// be written from either end.
fn direct_links(edit rng: random.Rng) -> List<Edge> {
  var links = List<Edge>()
  for rarity in [1 + rng.below(3), 10 + rng.below(30)] {
    depot = rng.below(town_count)
    for town in 0..town_count {
      if rng.below(rarity) != 0 { continue }
      link = Edge { from: depot, to: town, length: 1_000_000_000 + rng.below(1000) }
      links.push(if rng.below(2) == 0 { link } else { reversed(link) })
    }
  }

  links
}

fn check_depots(layout: Layout, edit rng: random.Rng) {
  local = roads(layout, edit rng)
  graph = Graph.new(town_count, local + direct_links(edit rng))
  kept = inputs.first(local.size)
  ensure_quick("auditing {layout}", () => { _ = spanner.audit(graph, kept) })
  stretch = Stretch.new(3, 2)
  ensure_quick("selecting from {layout}", () => { _ = spanner.select(graph, stretch) })

  // The depots close, or lose every other link.
  for step in [1, 2] {
    retired = List.filled_by((graph.edges.size - local.size) / step, i => local.size + i * step)
    ensure_quick("retiring 1 link in {step} from {layout}", () => {
      _ = spanner.select_retiring(graph, stretch, retired)
    })
  }

  // Elsewhere, the detours have too many edges to list.
  if layout is :tangle {
    ensure_quick("thinning {layout}", () => { _ = spanner.thin(graph, stretch) })
  }
}

fn main() {
  graph = railway(town_count)
  track = inputs.first(graph.node_count - 1)
  ensure_quick("auditing a railway", () => { _ = spanner.audit(graph, track) })
  ensure_quick("selecting from a railway", () => { _ = spanner.select(graph, Stretch.new(2)) })
  direct = track.map(index => track.size + index)
  ensure_quick("retiring a railway's direct links", () => {
    _ = spanner.select_retiring(graph, Stretch.new(2), direct)
  })

  inbound = Graph.new(graph.node_count, graph.edges.map(edge => reversed(edge)))
  ensure_quick("auditing a railway that's written backward", () => {
    _ = spanner.audit(inbound, track)
  })

  var rng = random.new(1)
  for layout in Layout.all { check_depots(layout, edit rng) }
}
