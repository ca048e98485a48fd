// Limits the time of selecting from a network with one depot, when trips may hardly grow.

import spanner { Edge, Graph, Stretch }
import ./checks { ensure }
import ./inputs
import ./timing { patience, within }

// Even streets, and then a straight link from one corner to each other junction.
fn town(width: Size) -> Graph {
  links = List.filled_by(width * width - 1, i => {
    to = i + 1
    Edge { from: 0, to, length: (10_000 * ((to / width).pow(2) + (to % width).pow(2))).isqrt() }
  })

  Graph.new(width * width, inputs.grid(width, () => 100) + links)
}

// Expects the roads to be kept in order, and returns the links that are kept after them.
fn kept_links(name: Str, graph: Graph, road_count: Size, stretch: Stretch) -> List<Size> {
  kept = within(patience, "selecting from {name}", () => spanner.select(graph, stretch))
  ensure(kept.first_items(road_count) == inputs.first(road_count), "{name} keeps the wrong roads")
  kept[road_count..]
}

fn check_known_plans() {
  in_town = kept_links("the town", town(300), 179_400, Stretch.new(11, 10))
  ensure(
    in_town.size == 58 and in_town is [179_700, 180_001, 180_302, .., 268_195],
    "the town keeps the wrong links",
  )

  by_rail = kept_links("the railway", inputs.railway(200_000), 199_999, Stretch.new(21, 20))
  ensure(
    by_rail.size == 18 and by_rail is [200_002, 200_006, 200_013, .., 324_655],
    "the railway keeps the wrong links",
  )
}

fn main() { check_known_plans() }
