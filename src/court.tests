test "spots have the names that a coach uses" {
  expect Spot { x: 0, y: 2 }.name() == "the basket"
  expect Spot { x: -3, y: 3 }.name() == "the left block"
  expect Spot { x: 3, y: 9 }.name() == "the right elbow"
  expect Spot { x: -9, y: 9 }.name() == "the left wing"
  expect Spot { x: 11, y: 2 }.name() == "the right corner"
  expect Spot { x: 0, y: 13 }.name() == "the top of the key"
  expect Spot { x: -12, y: 20 }.name() == "half court on the left"
}

test "a shift stops at the edge of the court" {
  expect Spot { x: 0, y: 5 }.shifted(-1, 4) == Spot { x: -1, y: 9 }
  expect Spot { x: 11, y: 1 }.shifted(4, -4) == Spot { x: 12, y: 0 }
}
