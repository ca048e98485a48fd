test "a search forgets its old labels when it runs out of rounds" {
  var search = Search.new(3)
  search.start(0)
  search.round = Size.largest() - 1

  // This passes the round in which node 0 was labeled.
  for origin in [1, 2, 1, 2] {
    search.start(origin)
    for node in 0..3 {
      expect search.distance(node) == if node == origin { 0 } else { none }
    }
  }
}
