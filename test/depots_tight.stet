// Limits the time of selecting from a network with one depot, when trips may hardly grow.

import random
import spanner { Edge, Graph, Stretch }
import ../bench/shapes
import ./checks { ensure }
import ./inputs
import ./timing { patience, within }

// Even streets, and then a straight link from one corner to each other junction.
fn town(width: Size) -> Graph {
  links = List.filled_by(width * width - 1, i => {
    to = i + 1
    Edge { from: 0, to, length: (10_000 * ((to / width).pow(2) + (to % width).pow(2))).isqrt() }
  })

  Graph.new(width * width, shapes.grid(width * width, () => 100) + links)
}

// Expects the roads to be kept in order, and returns the links that are kept after them.
fn kept_links(name: Str, graph: Graph, road_count: Size, stretch: Stretch) -> List<Size> {
  kept = within(patience, "selecting from {name}", () => spanner.select(graph, stretch))
  ensure(kept.first_items(road_count) == inputs.first(road_count), "{name} keeps the wrong roads")
  kept[road_count..]
}

fn check_known_plans() {
  in_town = kept_links("the town", town(300), 179_400, Stretch.new(11, 10))
  ensure(
    in_town.size == 58 and in_town is [179_700, 180_001, 180_302, .., 268_195],
    "the town keeps the wrong links",
  )

  by_rail = kept_links("the railway", inputs.railway(200_000), 199_999, Stretch.new(21, 20))
  ensure(
    by_rail.size == 18 and by_rail is [200_002, 200_006, 200_013, .., 324_655],
    "the railway keeps the wrong links",
  )
}

// Where the junctions are. A line is a single row.
table Layout | width: Size | node_count: Size {
  line       | 200_000     | 200_000
  square     | 300         | 90_000
}

// What a link's length depends on. From a few links to most of them have to be kept.
type Pricing = by_distance | roughly_by_distance | flat_and_low | flat_and_high | random

fn link_length(pricing: Pricing, distance: Int, edit rng: random.Rng) -> Int {
  match pricing {
    :by_distance => distance * 7 / 10
    :roughly_by_distance => distance * rng.between(50, 150) / 100
    :flat_and_low => 10_000 + rng.below(1000)
    :flat_and_high => 1_000_000 + rng.below(1000)
    :random => 1 + rng.below(100_000)
  }
}

// Roads that are 100 long on average, and a link from a random junction to each of the others.
fn drawn(layout: Layout, pricing: Pricing, edit rng: random.Rng) -> Graph {
  spread = rng.below(100)
  var edges = match layout {
    :line => inputs.line(layout.width, () => 100 + rng.between(-spread, spread))
    :square => shapes.grid(layout.node_count, () => 100 + rng.between(-spread, spread))
  }

  depot = rng.below(layout.node_count)
  for to in 0..layout.node_count {
    rows = to / layout.width - depot / layout.width
    columns = to % layout.width - depot % layout.width
    distance = (10_000 * (rows.pow(2) + columns.pow(2))).isqrt()
    edges.push(Edge { from: depot, to, length: link_length(pricing, distance, edit rng) })
  }

  inputs.scrambled(layout.node_count, edges, edit rng)
}

fn main() {
  check_known_plans()

  var rng = random.new(1)
  for layout in Layout.all {
    for pricing in Pricing.all {
      graph = drawn(layout, pricing, edit rng)
      for percent in [101, 105, 110] {
        _ = within(patience, "selecting from a {layout}, {pricing}, at {percent}%", () => {
          spanner.select(graph, Stretch.new(percent, 100))
        })
      }
    }
  }
}
