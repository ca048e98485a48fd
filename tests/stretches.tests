import spanner { BadStretch, Stretch }

expect Stretch.new(3, 2).limit(10) == 15
expect Stretch.new(3, 2).limit(7) == 10
expect Stretch.new(5).limit(0) == 0

test "the largest numbers neither overflow nor round" {
  most = Int.max_value()
  expect Stretch.new(most).limit(most) == i128(most) * most
  expect Stretch.new(most, most - 1).limit(most - 1) == most
  expect Stretch.new(most, most - 1).limit(most - 2) == most - 2
}

test "a factor is at least 1, and both of its parts are positive" {
  (numerator, denominator) = each((1, 2), (0, 1), (1, 0), (0, 0), (-3, 2), (3, -2), (-3, -2))
  expect Stretch.new(numerator, denominator) fails BadStretch { .. }
}

expect "{BadStretch { numerator: 1, denominator: 2 }}"
  == "1/2 isn't a stretch, which needs 1 <= denominator <= numerator"
