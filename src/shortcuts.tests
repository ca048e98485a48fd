import ./model

// The proofs allow any real route's length, but audits are only quick if it's the shortest.
test "an estimate that settles for nothing less is the model's distance" {
  seed = each(0..30)
  graph = model.medium_graph(seed)
  kept = model.some_edges(graph, each(3, 5, 10), seed)
  var network = Network.new(graph)
  for index in kept + kept.first_items(3) { network.add(index) }
  var shortcuts = Shortcuts.new(network)
  for from in 0..graph.node_count {
    for to, distance in model.distances(graph, kept, from) {
      found = shortcuts.estimate(from, to, enough: 0, effort: 1_000_000)
      expect if distance is some(length) { found == :at_most(length) } else { found is :no_route }
    }
  }
}

test "a long chain is crossed with little effort, but not with none" {
  graph = model.graph_of(1001, List.filled_by(1000, from => (from, from + 1, Int.max_value())))
  var network = Network.new(graph)
  for index in 0..1000 { network.add(index) }
  var shortcuts = Shortcuts.new(network)
  expect shortcuts.estimate(1, 999, enough: 0, effort: 150) == :at_most(i128(Int.max_value()) * 998)
  expect shortcuts.estimate(1, 999, enough: 0, effort: 0) is :too_costly
}
