// The court's markings, and its cells. A square is two columns by one row, so it looks square.
import extra/tui { Frame, Style }
import ./court { Spot }

// There's a spare column on each side, for a player who stands on a sideline.
pub const columns = 4 * court.half_width + 3
pub const rows = court.depth + 1

const markings = """
  ┌─────────────────┬───────────┬─────────────────┐
  │   .             │   _____   │             .   │
  │   .             │     O     │             .   │
  │   .             │           │             .   │
  │   .             │           │             .   │
  │    .            │           │            .    │
  │     .           │           │           .     │
  │      .          │           │          .      │
  │       .         │           │         .       │
  │         .       └───────────┘       .         │
  │           .                       .           │
  │              .                 .              │
  │                 .  .  .  .  .                 │
  │                                               │
  │                                               │
  │                                               │
  │                                               │
  │                                               │
  │                    .  .  .                    │
  │                  .         .                  │
  └───────────────────────────────────────────────┘
  """

pub data Cell { column: Int, row: Int }

// The O in the markings.
pub const basket = Cell { column: columns / 2, row: 2 }

pub fn column_of(spot: Spot) -> Int { 2 * (spot.x + court.half_width) + 1 }

pub fn cell_of(spot: Spot) -> Cell { Cell { column: column_of(spot), row: spot.y } }

pub fn Cell.beside(self, right: Int) -> Cell { Cell { ..self, column: @column + right } }

// The way to the middle of the court, which is -1 for left and 1 for right.
pub fn Cell.inward(self) -> Int {
  if @column > columns / 2 { -1 } else { 1 }
}

pub fn Cell.is_on_court(self) -> Bool { 0 <= @column < columns and 0 <= @row < rows }

// The cells that the ball or the cursor takes around its spot, if it's on the court.
pub fn brackets(around: Spot?) -> List<Cell> {
  middle = cell_of(around else return [])
  [middle.beside(-1), middle.beside(1)]
}

pub fn draw_court(edit frame: Frame) {
  for row, line in markings.lines() { frame.put(1, row, line, Style { dim: true }) }
}
