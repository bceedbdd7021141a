// Draws the court and what's on it. A square is two columns by one row, so it looks square.
import extra/tui { Frame, Style }
import ./court { Spot }
import ./team { Formation, Player }

// There's a spare column on each side, for a player who stands on a sideline.
pub const columns = 4 * court.half_width + 3
pub const rows = court.depth + 1

const markings = """
  ┌─────────────────┬───────────┬─────────────────┐
  │   .             │   _____   │             .   │
  │   .             │     O     │             .   │
  │   .             │           │             .   │
  │   .             │           │             .   │
  │    .            │           │            .    │
  │     .           │           │           .     │
  │      .          │           │          .      │
  │       .         │           │         .       │
  │         .       └───────────┘       .         │
  │           .                       .           │
  │              .                 .              │
  │                 .  .  .  .  .                 │
  │                                               │
  │                                               │
  │                                               │
  │                                               │
  │                                               │
  │                    .  .  .                    │
  │                  .         .                  │
  └───────────────────────────────────────────────┘
  """

pub data Cell { column: Int, row: Int }

// The O in the markings.
pub const basket = Cell { column: columns / 2, row: 2 }

// One character that stands for a player, a defender or a player's stop. Its cell is in the middle
// of its spot, unless it shares that.
pub data Figure { spot: Spot, cell: Cell, symbol: Text, style: Style }

pub fn column_of(spot: Spot) -> Int { 2 * (spot.x + court.half_width) + 1 }

pub fn cell_of(spot: Spot) -> Cell { Cell { column: column_of(spot), row: spot.y } }

pub fn Cell.beside(self, right: Int) -> Cell { Cell { ..self, column: @column + right } }

// The way to the middle of the court, which is -1 for left and 1 for right.
pub fn Cell.inward(self) -> Int {
  if @column > columns / 2 { -1 } else { 1 }
}

pub fn Cell.is_on_court(self) -> Bool { 0 <= @column < columns and 0 <= @row < rows }

// The cells that the ball or the cursor takes, around a spot.
pub fn brackets(spot: Spot) -> List<Cell> { [cell_of(spot).beside(-1), cell_of(spot).beside(1)] }

pub fn draw_court(edit frame: Frame) {
  for row, line in markings.lines() { frame.put(1, row, line, Style { dim: true }) }
}

// Gives each of these players, and each defender, a cell of her own. Of those who share a square,
// the ball's holder or else the first stays in its middle, and the others stand to the side.
pub fn figures(
  shown: [Player],
  formation: Formation,
  holder: Player,
  defenders: [Spot],
  selected: Player? = none,
) -> List<Figure> {
  var all = shown.sorted_by(player => player != holder).map(player => Figure {
    spot: formation.spot(player),
    cell: cell_of(formation.spot(player)),
    symbol: "{player}",
    style: Style { bold: true, reverse: selected == player },
  })

  for spot in Set.of(defenders) {
    all.push(Figure {
      spot,
      cell: cell_of(spot),
      symbol: "X",
      style: Style { color: :red, bold: true },
    })
  }

  var taken = Set.of(all.map(figure => figure.cell)), seen = Set<Cell>()
  if shown.has(holder) { taken.extend(brackets(formation.spot(holder))) }

  for edit figure in all {
    if seen.has(figure.cell) {
      // There's always room toward the middle of the court.
      inward = figure.cell.inward()
      while taken.has(figure.cell) { figure.cell = figure.cell.beside(inward) }
      taken.add(figure.cell)
    }

    seen.add(figure.cell)
  }

  all
}

// A small number shows where a player's arrows take her.
pub fn stop(player: Player, spot: Spot) -> Figure {
  Figure {
    spot,
    cell: cell_of(spot),
    symbol: ["₁", "₂", "₃", "₄", "₅"][player - 1],
    style: Style {},
  }
}

// Gives each of these stops a cell of its own, and leaves the other figures where they are.
pub fn with_stops(all: [Figure], ball: [Spot], stops: [Figure]) -> List<Figure> {
  var owners = Map.of(all, figure => (figure.cell, figure.spot)), placed = copy all
  for spot in ball {
    for cell in brackets(spot) { owners[cell] = spot }
  }

  // The first on each empty square keeps its middle.
  var crowded_out = List<Figure>()
  for figure in stops {
    if owners.has(figure.cell) { crowded_out.push(figure) } else { placed.push(figure) }
    _ = owners.get_or_insert(figure.cell, figure.spot)
  }

  for figure in crowded_out {
    cell = room_beside(figure.spot, owners)
    owners[cell] = figure.spot
    placed.push(Figure { ..figure, cell })
  }

  placed
}

// The first free cell toward the middle of the court, or the other way if that passes less that
// belongs to other squares.
fn room_beside(spot: Spot, owners: Map<Cell, Spot>) -> Cell {
  middle = cell_of(spot)
  choices = [middle.inward(), -middle.inward()].filter_map(way => {
    var cell = middle, strangers = 0
    while owners.get(cell) is some(owner) {
      if owner != spot { strangers += 1 }
      cell = cell.beside(way)
    }

    if cell.is_on_court() { (cell, strangers) } else { none }
  })

  choices.min_by(((_, strangers)) => strangers)?.0
    else panic("there's always room toward the middle")
}

// Later figures cover earlier ones, so any stops that may be hidden go first.
pub fn draw_figures(edit frame: Frame, all: [Figure]) {
  for figure in all {
    frame.put(figure.cell.column, figure.cell.row, figure.symbol, figure.style)
  }
}

// The player who has the ball is circled.
pub fn draw_ball(edit frame: Frame, spot: Spot) {
  frame.put(column_of(spot) - 1, spot.y, "(", Style { bold: true })
  frame.put(column_of(spot) + 1, spot.y, ")", Style { bold: true })
}

pub fn draw_cursor(edit frame: Frame, spot: Spot) {
  style = Style { color: :yellow, bold: true }
  frame.put(column_of(spot) - 1, spot.y, "[", style)
  frame.put(column_of(spot) + 1, spot.y, "]", style)
}
