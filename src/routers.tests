import random
import ./graphs { Edge }
import ./model { SmallEdge, SmallNode }

test "a new edge is used by the next question from the same node" {
  graph = Graph.new(3, [
    Edge { from: 1, to: 0, length: 4 },
    Edge { from: 1, to: 2, length: 5 },
    Edge { from: 0, to: 2, length: 6 },
  ])

  var router = Router.new(graph)
  router.add(0)
  expect router.shortest_route(0, 2) is none
  router.add(1)
  expect router.shortest_route(0, 2) == Route { edges: [0, 1], length: 9 }
  router.add(2)
  expect router.shortest_route(0, 2) == Route { edges: [2], length: 6 }
}

fn check_question(edit router: Router, graph: Graph, from: Size, to: Size, lost: Size? = none) {
  usable = model.without(router.network.edges, lost)
  distance = model.distances(graph, usable, from)[to] else {
    expect not router.is_within(from, to, i128.max_value(), lost)
    expect router.distance(from, to, lost) is none
    expect router.shortest_route(from, to, lost) is none
    return
  }

  expect not router.is_within(from, to, distance - 1, lost)
  expect router.is_within(from, to, distance, lost)
  expect router.distance(from, to, lost) == distance
  route = router.shortest_route(from, to, lost) else panic("the model found a route")
  expect route.length == distance
  model.check_route(graph, usable, route.edges, from, to, distance)
}

test "only a loss in a route's unprotected part can lengthen its trip" {
  seed = each(0..12)
  graph = model.medium_graph(seed)
  kept = model.some_edges(graph, 4, seed)
  rarity = each(1, 3)
  protected = model.all_edges(graph).filter(index => index % rarity != 0)
  unprotected = Unprotected.new(graph, protected)
  var router = Router.of(graph, kept, unprotected)
  for to, distance in model.distances(graph, kept, 0) {
    found = router.unprotected_part(0, to)
    expect found?.length == distance
    named = found?.edges else continue
    expect named.all(index => not protected.has(index) and kept.has(index))
    for lost in kept.filter(index => not protected.has(index) and not named.has(index)) {
      expect model.distances(graph, model.without(kept, lost), 0)[to] == distance
    }
  }
}

data Turn { edge: SmallEdge, questions: List<(SmallNode, SmallNode)> }

test "answers match the model's while edges are added" (turns: List<Turn>) {
  graph = model.small_graph(turns.map(turn => turn.edge))
  var router = Router.new(graph)
  for index, turn in turns {
    router.add(index)
    for (from, to) in turn.questions { check_question(edit router, graph, from, to) }
  }
}

test "a depot's answers match the model's while edges are added" {
  seed = each(0..40)
  graph = model.medium_graph(seed)
  var router = Router.new(graph), rng = random.new(seed)
  for index in 0..graph.edges.size {
    if index == seed % 8 { router.set_depot(0) }
    router.add(index)
    if rng.below(2) == 0 {
      check_question(edit router, graph, rng.below(graph.node_count), 0)
    }

    check_question(edit router, graph, rng.below(graph.node_count), 0, lost: index)
  }
}

test "answers match the model's for every pair of nodes" {
  graph = model.medium_graph(each(0..40))
  var router = Router.of(graph, model.all_edges(graph))
  for from in 0..graph.node_count {
    for to in 0..graph.node_count { check_question(edit router, graph, from, to) }
  }
}

test "a lost edge is avoided, but only by the questions that name it" {
  graph = model.medium_graph(each(0..20))
  var router = Router.of(graph, model.all_edges(graph))
  for lost in 0..graph.edges.size {
    edge = graph.edges[lost]
    for to in 0..graph.node_count { check_question(edit router, graph, edge.from, to, lost) }
    check_question(edit router, graph, edge.from, edge.to)
  }
}

test "exploring finds real lengths, and doesn't spoil later answers" {
  graph = model.medium_graph(each(0..20))
  effort = each(0, 25, 1_000_000)
  var router = Router.of(graph, model.all_edges(graph))
  router.explore(0, effort)
  expect router.known_length(1, 0) is none
  for to, distance in model.distances(graph, router.network.edges, 0) {
    known = router.known_length(0, to)
    if known is some(length) { expect distance is some(shortest) and shortest <= length }
    if effort == 1_000_000 { expect known == distance }
  }

  for to in 0..graph.node_count { check_question(edit router, graph, 0, to) }
}
