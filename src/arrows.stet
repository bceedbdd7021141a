// Draws actions as coaches do: a solid line for a cut, a wavy one for a dribble, a dotted one for a
// pass, and a line that ends in a bar for a screen.
import extra/tui { Color, Frame, Style }
import ./action { Kind }
import ./diagram { Cell, Figure, column_of }
import ./plan { Plan }
import ./play { Route }
import ./words

pub data Arrow { kind: Kind, route: Route, label: Text, style: Style, is_selected: Bool = false }

pub const legend = "━━► cut   ~~► dribble   ••► pass   ━━┫ screen   X defender"

table Heading | head: Str | bar: Str {
  left        | "◄"       | "┣"
  right       | "►"       | "┫"
  up          | "▲"       | "┳"
  down        | "▼"       | "┻"
}

table color_of(kind: Kind) -> Color {
  :cut(_)     => :green
  :dribble(_) => :yellow
  :pass(_)    => :cyan
  :screen(_)  => :magenta
}

pub const circle_style = Style { color: :white, background: :red, bold: true }

pub fn style_of(plan: Plan, at: Size) -> Style {
  if plan.schedule.is_in_circle[at] { return circle_style }
  color: Color = if plan.play.is_risky(at) { :red } else { color_of(plan.actions()[at].kind) }
  Style { color, dim: plan.schedule.pictures[at] is none }
}

pub fn for_action(plan: Plan, at: Size) -> Arrow {
  Arrow {
    kind: plan.actions()[at].kind,
    route: plan.play.route(at),
    label: words.tag(plan, at),
    style: style_of(plan, at),
  }
}

fn heading(route: Route) -> Heading {
  (right, down) = (route.to.x - route.from.x, route.to.y - route.from.y)
  if right.abs() > down.abs() {
    return if right < 0 { :left } else { :right }
  }

  if down > 0 { :down } else { :up }
}

// Halves round away from 0, so that a flipped line has the same shape.
fn share(total: Int, step: Int, steps: Int) -> Int {
  total.sign() * ((2 * total.abs() * step + steps) / (2 * steps))
}

// The cells strictly between the route's ends, which are left for the players.
fn cells_between(route: Route) -> List<Cell> {
  (column, row) = (column_of(route.from), route.from.y)
  (right, down) = (column_of(route.to) - column, route.to.y - row)

  // A steep line has one cell in each row. A shallow one has one in each column, and stops short
  // so that brackets around a player don't hide its tip.
  is_steep = heading(route) is :up | :down
  steps = if is_steep { down.abs() } else { right.abs() }
  end = if is_steep or steps == 2 { steps } else { steps - 1 }
  var cells = List<Cell>()
  for step in 1..end {
    cells.push(Cell {
      column: column + share(right, step, steps),
      row: row + share(down, step, steps),
    })
  }

  cells
}

// The piece of a solid line that leads from one cell to the next.
table stroke(right: Int, down: Int) -> Str {
  _  | 0  => "━"
  0  | _  => "┃"
  1  | 1  => "\u{2572}"
  -1 | -1 => "\u{2572}"
  _  | _  => "\u{2571}"
}

fn draw_line(edit frame: Frame, arrow: Arrow) {
  cells = cells_between(arrow.route)
  for at in 1..cells.size {
    (cell, next) = (cells[at - 1], cells[at])
    piece = match arrow.kind {
      :cut(_) | :screen(_) => stroke((next.column - cell.column).sign(), next.row - cell.row)
      :dribble(_) => "~"
      :pass(_) => "•"
    }

    frame.put(cell.column, cell.row, piece, arrow.style)
  }
}

// An arrow that's too short for a line has its tip at its end.
fn tip_of(route: Route) -> Cell {
  cells_between(route).last() else Cell { column: column_of(route.to) + 1, row: route.to.y }
}

fn draw_tip(edit frame: Frame, arrow: Arrow) {
  (tip, way) = (tip_of(arrow.route), heading(arrow.route))
  frame.put(
    tip.column,
    tip.row,
    if arrow.kind is :screen(_) { way.bar } else { way.head },
    arrow.style,
  )
}

// Where a label begins: on its line, as near the middle as there's room. A short line has none.
fn place_label(arrow: Arrow, taken: Set<Cell>) -> Cell? {
  (cells, width) = (cells_between(arrow.route), arrow.label.size)
  if cells.size < 3 { return none }

  var nearest: Cell? = none, distance = cells.size
  for at, cell in cells {
    (first, from_middle) = (cell.beside(-(width / 2)), (at - (cells.size - 1) / 2).abs())
    if from_middle < distance and has_room(first, width, taken) {
      (nearest, distance) = (first, from_middle)
    }
  }

  nearest
}

fn has_room(first: Cell, width: Size, taken: Set<Cell>) -> Bool {
  for right in 0..width {
    if taken.has(first.beside(right)) { return false }
  }

  0 <= first.column <= diagram.columns - width
}

// Takes a space on each side too, since a label "#2" beside player 2 would read as "#22".
fn reserve(edit taken: Set<Cell>, first: Cell, width: Size) {
  for right in -1..=width { taken.add(first.beside(right)) }
}

// Later lines and tips cover earlier ones, but no line covers a tip. Labels keep clear of the tips,
// the figures and one another, and the later arrows choose their places first.
pub fn draw(edit frame: Frame, arrows: [Arrow], figures: [Figure]) {
  for arrow in arrows { draw_line(edit frame, arrow) }
  for arrow in arrows { draw_tip(edit frame, arrow) }

  var taken = Set.of(arrows.map(arrow => tip_of(arrow.route)))
  reserve(edit taken, diagram.basket, 1)
  for figure in figures { reserve(edit taken, figure.cell, 1) }
  for arrow in reverse arrows {
    first = place_label(arrow, taken) else continue
    reserve(edit taken, first, arrow.label.size)
    style = Style { ..arrow.style, bold: true, reverse: arrow.is_selected }
    frame.put(first.column, first.row, arrow.label, style)
  }
}
