test "spots have the names that a coach uses" {
  expect Spot { x: 0, y: 2 }.name() == "the basket"
  expect Spot { x: -3, y: 3 }.name() == "the left block"
  expect Spot { x: 3, y: 9 }.name() == "the right elbow"
  expect Spot { x: -9, y: 9 }.name() == "the left wing"
  expect Spot { x: 11, y: 2 }.name() == "the right corner"
  expect Spot { x: 0, y: 13 }.name() == "the top of the key"
  expect Spot { x: -12, y: 20 }.name() == "half court on the left"
}

test "a shift stops at the edge of the court" {
  expect Spot { x: 0, y: 5 }.shifted(-1, 4) == Spot { x: -1, y: 9 }
  expect Spot { x: 11, y: 1 }.shifted(4, -4) == Spot { x: 12, y: 0 }
}

test "a defender reaches a pass from one square away, but not from two" {
  (from, to) = (Spot { x: -5, y: 9 }, Spot { x: 5, y: 9 })
  expect can_reach(Spot { x: each(-6..=6), y: each(8..=10) }, from, to)
  expect not can_reach(Spot { x: 0, y: 11 }, from, to)
  expect not can_reach(Spot { x: 7, y: 9 }, from, to)
    and not can_reach(Spot { x: -7, y: 9 }, from, to)
}

test "a pass of no length is reached only from beside it" {
  spot = Spot { x: 0, y: 9 }
  expect can_reach(Spot { x: 1, y: 10 }, spot, spot)
    and not can_reach(Spot { x: 2, y: 9 }, spot, spot)
}

// Follows the ball in small steps, and returns the nearest that it comes, in feet.
fn nearest_feet(defender: Spot, from: Spot, to: Spot) -> F64 {
  var nearest = F64.infinity()
  for step in 0..=1000 {
    part = F64(step) / 1000.0
    x = F64(from.x - defender.x) + part * F64(to.x - from.x)
    y = F64(from.y - defender.y) + part * F64(to.y - from.y)
    nearest = min(nearest, 2.0 * (x * x + y * y).sqrt())
  }

  nearest
}

test "reach agrees with following the ball" (from: Spot, to: Spot, row: Out) {
  for x in -half_width..=half_width {
    defender = Spot { x, y: row }
    feet = nearest_feet(defender, from, to)

    // The steps can overstate a distance of 3 feet by a thousandth of a foot.
    expect if can_reach(defender, from, to) { feet <= 3.001 } else { feet > 3.0 }
  }
}

test "a flipped spot has the other side's name" {
  spot = Spot { x: each(1..=half_width), y: each(0..=depth) }
  expect spot.flipped().name() == spot.name().replace("right", "left")
}
