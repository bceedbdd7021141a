// Shows that the ball comes near a defender just if it does where its path is nearest to her.
part of court

// The path runs from the origin to (line_x, line_y), and the defender is at (x, y).
spec fn is_near_path(x: Int, y: Int, line_x: Int, line_y: Int) -> Bool {
  length_squared = line_x * line_x + line_y * line_y
  along = x * line_x + y * line_y
  if along <= 0 { return 4 * (x * x + y * y) <= 9 }
  if along >= length_squared {
    return 4 * ((x - line_x) * (x - line_x) + (y - line_y) * (y - line_y)) <= 9
  }

  across = x * line_y - y * line_x
  4 * across * across <= 9 * length_squared
}

spec fn is_near_point(x: Int, y: Int, line_x: Int, line_y: Int, part: Int, whole: Int) -> Bool {
  (gap_x, gap_y) = (part * line_x - whole * x, part * line_y - whole * y)
  4 * (gap_x * gap_x + gap_y * gap_y) <= 9 * whole * whole
}

proof fn nearest_point_decides(defender: Spot, from: Spot, to: Spot) {
  claim comes_near(defender, from, to)
    == is_near_path(defender.x - from.x, defender.y - from.y, to.x - from.x, to.y - from.y)

  (x, y) = (defender.x - from.x, defender.y - from.y)
  (line_x, line_y) = (to.x - from.x, to.y - from.y)
  length_squared = line_x * line_x + line_y * line_y
  along = x * line_x + y * line_y
  prove every progress: Progress {
    if is_near_at(defender, from, to, progress) { is_near_path(x, y, line_x, line_y) }
  } by {
    no_point_is_nearer(x, y, line_x, line_y, progress.part, progress.whole)
  }

  if is_near_path(x, y, line_x, line_y) {
    if along <= 0 {
      prove is_near_at(defender, from, to, Progress { part: 0, whole: 1 })
    } else if along >= length_squared {
      prove is_near_at(defender, from, to, Progress { part: 1, whole: 1 })
    } else {
      foot_is_near(x, y, line_x, line_y, along, length_squared)
      near_point_counts(defender, from, to, Progress { part: along, whole: length_squared })
    }
  }
}

proof fn near_point_counts(defender: Spot, from: Spot, to: Spot, progress: Progress) {
  require 0 < progress.part < progress.whole
  require is_near_point(
    defender.x - from.x,
    defender.y - from.y,
    to.x - from.x,
    to.y - from.y,
    progress.part,
    progress.whole,
  )
  claim is_near_at(defender, from, to, progress)
}

// The foot is where a line from the defender meets the path at a right angle.
proof fn foot_is_near(x: Int, y: Int, line_x: Int, line_y: Int, part: Int, whole: Int) {
  require whole == line_x * line_x + line_y * line_y, part == x * line_x + y * line_y
  require 0 < part < whole, is_near_path(x, y, line_x, line_y)
  claim is_near_point(x, y, line_x, line_y, part, whole)

  (gap_x, gap_y) = (part * line_x - whole * x, part * line_y - whole * y)
  across = x * line_y - y * line_x
  prove gap_x * gap_x + gap_y * gap_y == whole * (across * across)
}

proof fn no_point_is_nearer(x: Int, y: Int, line_x: Int, line_y: Int, part: Int, whole: Int) {
  require 0 <= part <= whole, whole > 0, is_near_point(x, y, line_x, line_y, part, whole)
  claim is_near_path(x, y, line_x, line_y)

  length_squared = line_x * line_x + line_y * line_y
  along = x * line_x + y * line_y
  if along <= 0 {
    // She's behind the passer, and in the next case she's beyond the receiver.
    start_is_nearest(x, y, line_x, line_y, part, whole)
  } else if along >= length_squared {
    start_is_nearest(x - line_x, y - line_y, -line_x, -line_y, whole - part, whole)
  } else {
    foot_is_nearest(x, y, line_x, line_y, part, whole)
  }
}

proof fn start_is_nearest(x: Int, y: Int, line_x: Int, line_y: Int, part: Int, whole: Int) {
  require part >= 0, whole > 0, is_near_point(x, y, line_x, line_y, part, whole)
  require x * line_x + y * line_y <= 0
  claim 4 * (x * x + y * y) <= 9
}

proof fn foot_is_nearest(x: Int, y: Int, line_x: Int, line_y: Int, part: Int, whole: Int) {
  require whole > 0, is_near_point(x, y, line_x, line_y, part, whole)
  claim 4 * (x * line_y - y * line_x) * (x * line_y - y * line_x)
    <= 9 * (line_x * line_x + line_y * line_y)

  (gap_x, gap_y) = (part * line_x - whole * x, part * line_y - whole * y)
  length_squared = line_x * line_x + line_y * line_y
  gap_squared = gap_x * gap_x + gap_y * gap_y
  scales(length_squared, 4 * gap_squared, 9 * whole * whole)
}

proof fn scales(factor: Int, a: Int, b: Int) {
  require factor >= 0, a <= b
  claim factor * a <= factor * b
}
