test "the counter wraps to zero" {
  ring = Ring(4)
  expect ring.size() == 16 and ring.capacity() == 7
  expect ring.advance(14, 1) == 15 and ring.advance(14, 2) == 0 and ring.advance(14, 5) == 3
  expect ring.distance(14, 3) == 5
  expect Ring(16).advance(65_535, 1) == 0
}

test "a number from before the wrap is older than one from after it" {
  ring = Ring(4)
  expect ring.precedes(15, 0) and not ring.precedes(0, 15) and not ring.precedes(3, 3)
  expect ring.older(2, 14) == 14 and ring.older(14, 2) == 14
}

test "a stamp that falls too far behind seems to come from the future" {
  ring = Ring(4)
  expect ring.precedes(1, 8)
  expect not ring.precedes(1, 9)
  expect ring.precedes(10, 1)
}
