fn flap(first: Size, second: Size) -> Link { Link { first, second, reverses: false } }
fn pivot(first: Size, second: Size) -> Link { Link { first, second, reverses: true } }

test "each pivot reverses the direction, and a piece with no link stays still" {
  result = spread(5, [pivot(2, 3), flap(1, 2), pivot(1, 0)], 0, 1)
  expect result == Spread { steps: [1, -1, -1, 1, 0], conflict: none }
}

test "a loop with an even number of pivots moves" {
  result = spread(3, [pivot(0, 1), pivot(1, 2), flap(2, 0)], 1, -1)
  expect result == Spread { steps: [1, -1, 1], conflict: none }
}

test "a loop with an odd number of pivots pulls a piece both ways" {
  expect spread(2, [pivot(0, 1), flap(0, 1)], 0, 1).conflict == 1
  expect spread(3, [pivot(0, 1), pivot(1, 2), pivot(2, 0)], 0, 1).conflict == 2
  expect spread(1, [pivot(0, 0)], 0, 1).conflict == 0
}

test "a knot in another mechanism doesn't stop this one" {
  expect spread(3, [pivot(0, 1), flap(0, 1)], 2, 1) == Spread { steps: [0, 0, 1], conflict: none }
}
