// Works out which cells an arrow goes through, and which way it points.
import ./diagram { Cell, column_of }
import ./play { Route }

pub table Heading | head: Str | bar: Str {
  left            | "◄"       | "┣"
  right           | "►"       | "┫"
  up              | "▲"       | "┳"
  down            | "▼"       | "┻"
}

// The last of the cells is for the tip, and the rest are the line. A very short arrow has none.
pub type Shape {
  pub readonly route: Route,
  pub readonly heading: Heading,
  pub readonly cells: List<Cell>,
}

pub fn Shape.of(route: Route) -> Shape {
  heading = heading_of(route)
  Shape { route, heading, cells: cells_between(route, heading) }
}

pub fn Shape.line(self) -> [Cell] { @cells[..max(@cells.size - 1, 0)] }

// Where the tip goes if nothing is in its way.
pub fn Shape.usual_tip(self) -> Cell? { @cells.last() }

// The piece of a solid line that leads on from one of its cells.
pub fn Shape.stroke_at(self, at: Size) -> Str {
  (cell, next) = (@cells[at], @cells[at + 1])
  stroke((next.column - cell.column).sign(), next.row - cell.row)
}

table stroke(right: Int, down: Int) -> Str {
  _  | 0  => "━"
  0  | _  => "┃"
  1  | 1  => "\u{2572}"
  -1 | -1 => "\u{2572}"
  _  | _  => "\u{2571}"
}

fn heading_of(route: Route) -> Heading {
  (right, down) = (route.to.x - route.from.x, route.to.y - route.from.y)
  if right.abs() > down.abs() {
    return if right < 0 { :left } else { :right }
  }

  if down > 0 { :down } else { :up }
}

// The cells strictly between the route's ends, which are left for the players.
fn cells_between(route: Route, heading: Heading) -> List<Cell> {
  (column, row) = (column_of(route.from), route.from.y)
  (right, down) = (column_of(route.to) - column, route.to.y - row)

  // A steep line has one cell in each row. A shallow one has one in each column, and stops short
  // so that brackets around a player don't hide its tip.
  is_steep = heading is :up | :down
  steps = if is_steep { down.abs() } else { right.abs() }
  end = if is_steep or steps == 2 { steps } else { steps - 1 }
  var cells = List<Cell>()
  for step in 1..end {
    cells.push(Cell {
      column: column + share(right, step, steps),
      row: row + share(down, step, steps),
    })
  }

  cells
}

// Halves round away from 0, so that a flipped line has the same shape.
fn share(total: Int, step: Int, steps: Int) -> Int {
  total.sign() * ((2 * total.abs() * step + steps) / (2 * steps))
}
