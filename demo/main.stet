// Decides which ferry links to run between some islands, so that no trip grows by more than half.
// Then it audits two other plans.

import spanner { Audit, Edge, Graph, Omission, Stretch }

const islands: List<Text> = ["Aster", "Bram", "Corrie", "Dunlin", "Eider"]

// Lengths are in minutes. The mail contract requires the link from Aster to Eider.
const links: List<Edge> = [
  Edge { from: 0, to: 1, length: 20 },
  Edge { from: 0, to: 2, length: 35 },
  Edge { from: 0, to: 3, length: 50 },
  Edge { from: 0, to: 4, length: 55, is_required: true },
  Edge { from: 1, to: 2, length: 25 },
  Edge { from: 1, to: 3, length: 32 },
  Edge { from: 1, to: 4, length: 50 },
  Edge { from: 2, to: 3, length: 30 },
  Edge { from: 2, to: 4, length: 28 },
  Edge { from: 3, to: 4, length: 45 },
]

fn link_name(index: Size) -> Text { "{islands[links[index].from]}-{islands[links[index].to]}" }

fn describe_detour(omission: Omission) -> Text {
  var at = links[omission.edge].from, stops = islands[at]
  for index in omission.detour.edges {
    at = links[index].other_end(at)
    stops += " > {islands[at]}"
  }

  "{stops} takes {omission.detour.length} minutes instead of {links[omission.edge].length}"
}

fn describe_audit(audit: Audit) -> Text {
  match audit {
    :unchanged => "no trip gets longer"
    :stretched(trip) | :unbounded(trip) => {
      "at worst, {link_name(trip.edge)} grows from {trip.length} to {trip.detour.length} minutes"
    }
    :disconnected(index) => "{link_name(index)} can't be traveled at all"
  }
}

fn main() {
  graph = Graph.new(islands.size, links)
  plan = spanner.thin(graph, Stretch.new(3, 2))
  Console.print("Run {plan.kept.map(index => link_name(index)).join(", ")}.")
  for omission in plan.omissions {
    Console.print("Drop {link_name(omission.edge)}: {describe_detour(omission)}.")
  }

  Console.print("With this plan, {describe_audit(spanner.audit(graph, plan.kept))}.")
  Console.print("With only Aster's links, {describe_audit(spanner.audit(graph, [0, 1, 2, 3]))}.")
  Console.print("With only the shortest three, {describe_audit(spanner.audit(graph, [0, 4, 8]))}.")
}
