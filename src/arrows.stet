// Draws actions as coaches do: a solid line for a cut, a wavy one for a dribble, a dotted one for a
// pass, and a line that ends in a bar for a screen.
import extra/tui { Color, Frame, Style }
import ./action { Kind }
import ./diagram { Cell, column_of }
import ./plan { Plan }
import ./play { Route }
import ./words

pub data Arrow { kind: Kind, route: Route, label: Text, style: Style, is_selected: Bool = false }

pub const legend = "━━► cut   ~~► dribble   ••► pass   ━━┫ screen   X defender"

table Heading | head: Str | bar: Str {
  left        | "◄"       | "┣"
  right       | "►"       | "┫"
  up          | "▲"       | "┳"
  down        | "▼"       | "┻"
}

table color_of(kind: Kind) -> Color {
  :cut(_)     => :green
  :dribble(_) => :yellow
  :pass(_)    => :cyan
  :screen(_)  => :magenta
}

pub const circle_style = Style { color: :white, background: :red, bold: true }

pub fn style_of(plan: Plan, at: Size) -> Style {
  if plan.schedule.is_in_circle[at] { return circle_style }
  color: Color = if plan.play.is_risky(at) { :red } else { color_of(plan.actions()[at].kind) }
  Style { color, dim: plan.schedule.pictures[at] is none }
}

pub fn for_action(plan: Plan, at: Size) -> Arrow {
  Arrow {
    kind: plan.actions()[at].kind,
    route: plan.play.route(at),
    label: words.tag(plan.play, at),
    style: style_of(plan, at),
  }
}

fn heading(route: Route) -> Heading {
  (right, down) = (route.to.x - route.from.x, route.to.y - route.from.y)
  if right.abs() > down.abs() {
    return if right < 0 { :left } else { :right }
  }

  if down > 0 { :down } else { :up }
}

// Halves round away from 0, so that a flipped line has the same shape.
fn share(total: Int, step: Int, steps: Int) -> Int {
  total.sign() * ((2 * total.abs() * step + steps) / (2 * steps))
}

// The cells strictly between the route's ends, which are left for the players.
fn cells_between(route: Route) -> List<Cell> {
  (column, row) = (column_of(route.from), route.from.y)
  (right, down) = (column_of(route.to) - column, route.to.y - row)

  // A steep line has one cell in each row. A shallow one has one in each column, and stops short
  // so that brackets around a player don't hide its tip.
  is_steep = heading(route) is :up | :down
  steps = if is_steep { down.abs() } else { right.abs() }
  end = if is_steep or steps == 2 { steps } else { steps - 1 }
  var cells = List<Cell>()
  for step in 1..end {
    cells.push(Cell {
      column: column + share(right, step, steps),
      row: row + share(down, step, steps),
    })
  }

  cells
}

// The piece of a solid line that leads from one cell to the next.
table stroke(right: Int, down: Int) -> Str {
  _  | 0  => "━"
  0  | _  => "┃"
  1  | 1  => "\u{2572}"
  -1 | -1 => "\u{2572}"
  _  | _  => "\u{2571}"
}

fn draw_line(edit frame: Frame, arrow: Arrow) {
  cells = cells_between(arrow.route)
  for at in 1..cells.size {
    (cell, next) = (cells[at - 1], cells[at])
    piece = match arrow.kind {
      :cut(_) | :screen(_) => stroke((next.column - cell.column).sign(), next.row - cell.row)
      :dribble(_) => "~"
      :pass(_) => "•"
    }

    frame.put(cell.column, cell.row, piece, arrow.style)
  }
}

// Draws the arrow's label and its tip. One that's too short for a line has its tip at its end.
fn draw_marks(edit frame: Frame, arrow: Arrow) {
  cells = cells_between(arrow.route)
  if cells.size >= 3 {
    middle = cells[(cells.size - 1) / 2]
    column = middle.column - arrow.label.size / 2
    frame.put(column, middle.row, arrow.label, Style {
      ..arrow.style,
      bold: true,
      reverse: arrow.is_selected,
    })
  }

  way = heading(arrow.route)
  tip = cells.last() else Cell { column: column_of(arrow.route.to) + 1, row: arrow.route.to.y }
  frame.put(
    tip.column,
    tip.row,
    if arrow.kind is :screen(_) { way.bar } else { way.head },
    arrow.style,
  )
}

// Later arrows cover earlier ones, but no line covers a tip or a label.
pub fn draw(edit frame: Frame, arrows: [Arrow]) {
  for arrow in arrows { draw_line(edit frame, arrow) }
  for arrow in arrows { draw_marks(edit frame, arrow) }
}
