// Draws the court and what's on it. A square is two columns by one row, so it looks square.
import extra/tui { Frame, Style }
import ./court { Spot }
import ./team { Formation, Player, players }

// There's a spare column on each side, for a player who stands on a sideline.
pub const columns = 4 * court.half_width + 3
pub const rows = court.depth + 1

const markings = """
  ┌─────────────────┬───────────┬─────────────────┐
  │   .             │   _____   │             .   │
  │   .             │     O     │             .   │
  │   .             │           │             .   │
  │   .             │           │             .   │
  │    .            │           │            .    │
  │     .           │           │           .     │
  │      .          │           │          .      │
  │       .         │           │         .       │
  │         .       └───────────┘       .         │
  │           .                       .           │
  │              .                 .              │
  │                 .  .  .  .  .                 │
  │                                               │
  │                                               │
  │                                               │
  │                                               │
  │                                               │
  │                    .  .  .                    │
  │                  .         .                  │
  └───────────────────────────────────────────────┘
  """

pub fn column_of(spot: Spot) -> Int { 2 * (spot.x + court.half_width) + 1 }

pub fn draw_court(edit frame: Frame) {
  for row, line in markings.lines() { frame.put(1, row, line, Style { dim: true }) }
}

pub fn draw_player(edit frame: Frame, player: Player, spot: Spot) {
  frame.put(column_of(spot), spot.y, "{player}", Style { bold: true })
}

pub fn draw_players(edit frame: Frame, formation: Formation, selected: Player?) {
  for player in players {
    spot = formation.spot(player)

    // Players who share a spot stand side by side, so that none is hidden.
    sharing = players.count(other => other < player and formation.spot(other) == spot)
    column = column_of(spot) + if spot.x > 0 { -sharing } else { sharing }
    frame.put(column, spot.y, "{player}", Style { bold: true, reverse: selected == player })
  }
}

pub fn draw_defenders(edit frame: Frame, defenders: [Spot]) {
  for spot in defenders {
    frame.put(column_of(spot), spot.y, "X", Style { color: :red, bold: true })
  }
}

// A small number shows where a player's arrows take her.
pub fn draw_stop(edit frame: Frame, player: Player, spot: Spot) {
  frame.put(column_of(spot), spot.y, ["₁", "₂", "₃", "₄", "₅"][player - 1], Style {})
}

// The player who has the ball is circled.
pub fn draw_ball(edit frame: Frame, spot: Spot) {
  frame.put(column_of(spot) - 1, spot.y, "(", Style { bold: true })
  frame.put(column_of(spot) + 1, spot.y, ")", Style { bold: true })
}

pub fn draw_cursor(edit frame: Frame, spot: Spot) {
  style = Style { color: :yellow, bold: true }
  frame.put(column_of(spot) - 1, spot.y, "[", style)
  frame.put(column_of(spot) + 1, spot.y, "]", style)
}
