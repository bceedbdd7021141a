// The half court, as a grid of two-foot squares, seen with the basket at the top.
import ./proofs/follow_rules { clash }

part proofs/court

pub const half_width = 12
pub const depth = 20

// Squares to the right of the middle. The sidelines are the two ends of the range.
pub type Across = Int where -half_width <= it <= half_width

// Squares out from the baseline.
pub type Out = Int where 0 <= it <= depth

pub data Spot { x: Across, y: Out }

// Returns the spot that's this many squares away, stopping at the edge of the court.
pub fn Spot.shifted(self, right: i8, down: i8) -> Spot {
  Spot { x: (@x + right).clamp(-half_width, half_width), y: (@y + down).clamp(0, depth) }
}

pub fn Spot.flipped(self) -> Spot { Spot { x: -@x, y: @y } }

// What a coach calls this spot. Left and right are those of a player who faces the basket.
pub fn Spot.name(self) -> Text {
  // The proofs about cues compare names, and have to know that each spot has one.
  claim never panics
  claim terminates

  area(@x.abs(), @y).replace("SIDE", if @x < 0 { "left" } else { "right" })
}

table area(from_middle: Int, from_baseline: Int) -> Str {
  0..=1 | 0..=4   => "the basket"
  2..=4 | 0..=4   => "the SIDE block"
  5..=8 | 0..=4   => "the SIDE short corner"
  _     | 0..=4   => "the SIDE corner"
  0..=1 | 5..=7   => "the middle of the lane"
  2..=5 | 5..=7   => "the SIDE side of the lane"
  0..=1 | 8..=10  => "the free-throw line"
  2..=5 | 8..=10  => "the SIDE elbow"
  0..=2 | 11..=15 => "the top of the key"
  3..=6 | 11..=15 => "the SIDE slot"
  _     | 5..=15  => "the SIDE wing"
  0..=4 | _       => "half court"
  _     | _       => "half court on the SIDE"
}

// Where a player starts, or where one of her moves ends.
pub data Place { spot: Spot, is_screen: Bool = false }

// Whether two teammates would be in each other's way. A screen is meant to be right beside one.
pub fn Place.clashes_with(self, other: Place) -> Bool {
  claim result == clash(self, other)

  apart = max((@spot.x - other.spot.x).abs(), (@spot.y - other.spot.y).abs())
  apart <= if @is_screen or other.is_screen { 0 } else { 1 }
}

const feet_per_square = 2

// How far a defender can reach to steal a pass.
const reach_feet = 3

// How far along its path the ball has gone.
pub spec data Progress { part: Int, whole: Int }

// Whether the ball is within 3 feet of the defender at that point, on two-foot squares. Each length
// is multiplied by `whole`, so that nothing is rounded.
pub spec fn is_near_at(defender: Spot, from: Spot, to: Spot, progress: Progress) -> Bool {
  Progress { part, whole } = progress
  x_feet = 2 * (whole * (from.x - defender.x) + part * (to.x - from.x))
  y_feet = 2 * (whole * (from.y - defender.y) + part * (to.y - from.y))
  0 <= part <= whole and whole > 0 and x_feet * x_feet + y_feet * y_feet <= 9 * whole * whole
}

pub spec fn comes_near(defender: Spot, from: Spot, to: Spot) -> Bool {
  any progress: Progress { is_near_at(defender, from, to, progress) }
}

// Whether a defender can reach any point of the straight line between two spots.
pub fn can_reach(defender: Spot, from: Spot, to: Spot) -> Bool {
  claim result == comes_near(defender, from, to)

  proof nearest_point_decides(defender, from, to)
  (line_x, line_y) = (to.x - from.x, to.y - from.y)
  (x, y) = (defender.x - from.x, defender.y - from.y)
  length_squared = line_x * line_x + line_y * line_y
  along = x * line_x + y * line_y
  if along <= 0 { return is_in_reach(x * x + y * y, 1) }
  if along >= length_squared {
    return is_in_reach((x - line_x) * (x - line_x) + (y - line_y) * (y - line_y), 1)
  }

  across = x * line_y - y * line_x
  is_in_reach(across * across, length_squared)
}

// Takes the square of a distance on the grid as a fraction, so that nothing is rounded.
fn is_in_reach(numerator: Int, denominator: Int) -> Bool {
  numerator * feet_per_square * feet_per_square <= reach_feet * reach_feet * denominator
}
