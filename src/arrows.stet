// Draws actions as coaches do: a solid line for a cut, a wavy one for a dribble, a dotted one for a
// pass, and a line that ends in a bar for a screen.
import extra/tui { Color, Frame, Style }
import ./action { Kind }
import ./diagram { Cell, column_of }
import ./lines { Line, Mark }
import ./plan { Plan }
import ./play { Route }
import ./words

pub data Arrow { kind: Kind, route: Route, label: Text, style: Style, is_selected: Bool = false }

pub const legend = "━━► cut   ~~► dribble   ••► pass   ━━┫ screen   X defender"

table Heading | head: Str | bar: Str {
  left        | "◄"       | "┣"
  right       | "►"       | "┫"
  up          | "▲"       | "┳"
  down        | "▼"       | "┻"
}

table color_of(kind: Kind) -> Color {
  :cut(_)     => :green
  :dribble(_) => :yellow
  :pass(_)    => :cyan
  :screen(_)  => :magenta
}

pub const circle_style = Style { color: :white, background: :red, bold: true }

pub fn style_of(plan: Plan, at: Size) -> Style {
  if plan.schedule.is_in_circle[at] { return circle_style }
  color: Color = if plan.play.is_risky(at) { :red } else { color_of(plan.actions()[at].kind) }
  Style { color, dim: plan.schedule.pictures[at] is none }
}

pub fn for_action(plan: Plan, at: Size) -> Arrow {
  Arrow {
    kind: plan.actions()[at].kind,
    route: plan.play.route(at),
    label: words.tag(plan, at),
    style: style_of(plan, at),
  }
}

fn heading(route: Route) -> Heading {
  (right, down) = (route.to.x - route.from.x, route.to.y - route.from.y)
  if right.abs() > down.abs() {
    return if right < 0 { :left } else { :right }
  }

  if down > 0 { :down } else { :up }
}

// Halves round away from 0, so that a flipped line has the same shape.
fn share(total: Int, step: Int, steps: Int) -> Int {
  total.sign() * ((2 * total.abs() * step + steps) / (2 * steps))
}

// The cells strictly between the route's ends, which are left for the players.
fn cells_between(route: Route) -> List<Cell> {
  (column, row) = (column_of(route.from), route.from.y)
  (right, down) = (column_of(route.to) - column, route.to.y - row)

  // A steep line has one cell in each row. A shallow one has one in each column, and stops short
  // so that brackets around a player don't hide its tip.
  is_steep = heading(route) is :up | :down
  steps = if is_steep { down.abs() } else { right.abs() }
  end = if is_steep or steps == 2 { steps } else { steps - 1 }
  var cells = List<Cell>()
  for step in 1..end {
    cells.push(Cell {
      column: column + share(right, step, steps),
      row: row + share(down, step, steps),
    })
  }

  cells
}

// The piece of a solid line that leads from one cell to the next.
table stroke(right: Int, down: Int) -> Str {
  _  | 0  => "━"
  0  | _  => "┃"
  1  | 1  => "\u{2572}"
  -1 | -1 => "\u{2572}"
  _  | _  => "\u{2571}"
}

table mark_of(kind: Kind) -> Mark {
  :pass(_)              => :dot
  :dribble(_)           => :wave
  :cut(_) or :screen(_) => :solid
}

// The last of the cells is left for the tip.
fn line_of(arrow: Arrow) -> Line {
  var cells = cells_between(arrow.route)
  _ = cells.pop()
  Line { mark: mark_of(arrow.kind), cells }
}

// Draws the pieces of a line that are in cells where its mark is to be shown.
fn draw_line(edit frame: Frame, arrow: Arrow, marks: Map<Cell, Mark>) {
  (cells, mark) = (cells_between(arrow.route), mark_of(arrow.kind))
  for at in 1..cells.size {
    (cell, next) = (cells[at - 1], cells[at])
    piece = match mark {
      :solid => stroke((next.column - cell.column).sign(), next.row - cell.row)
      :wave => "~"
      :dot => "•"
    }

    if marks.get(cell) == mark { frame.put(cell.column, cell.row, piece, arrow.style) }
  }
}

// A tip is in the last cell of its line if that's free, and else as near its end as there's room.
fn place_tips(arrows: [Arrow], occupied: Set<Cell>, may_overlap: Bool) -> List<Cell> {
  claim result.size == arrows.size and every tip in result { not occupied.has(tip) }
  claim may_overlap or every later in 0..result.size {
    every earlier in 0..later { result[earlier] != result[later] }
  }

  // A tip that has to move keeps out of the others' usual cells, too.
  usual = arrows.map(arrow => cells_between(arrow.route).last())
  var tips = List<Cell>(), wanted = Set.of(usual.filter_map(cell => cell))
  for at, arrow in arrows {
    invariant tips.size == at and every tip in tips { wanted.has(tip) and not occupied.has(tip) }

    tip = match usual[at] {
      some(cell) if not occupied.has(cell) and (may_overlap or not tips.has(cell)) => cell
      else => room_for_tip(arrow.route, occupied, wanted, may_overlap)
    }

    tips.push(tip)
    wanted.add(tip)
  }

  tips
}

// The columns and rows from one cell to every other, nearest first. A row is as far as two columns.
const offsets = List
  .filled_by(2 * diagram.columns, at => at - diagram.columns)
  .flat_map(across => List.filled_by(2 * diagram.rows, at => (across, at - diagram.rows)))
  .sorted_by(((across, down)) => (across * across + 4 * down * down, -across, -down))

// Of cells that are equally near the end, this prefers those toward the start, so that a flipped
// tip is in the opposite cell.
fn room_for_tip(route: Route, occupied: Set<Cell>, wanted: Set<Cell>, may_overlap: Bool) -> Cell {
  end = diagram.cell_of(route.to)
  back = if route.from.x == route.to.x { end.inward() } else { (route.from.x - route.to.x).sign() }
  for (across, down) in offsets {
    cell = Cell {
      column: end.column + back * across,
      row: end.row + if route.from.y < route.to.y { -down } else { down },
    }

    // Tips that may overlap stop spreading at a square's distance, or they could fill the court.
    may_cover = may_overlap and (across.abs() > 2 or down.abs() > 1)
    if cell.is_on_court() and not occupied.has(cell) and (may_cover or not wanted.has(cell)) {
      return cell
    }
  }

  panic("most of the cells between squares are always free")
}

fn draw_tip(edit frame: Frame, arrow: Arrow, tip: Cell) {
  way = heading(arrow.route)
  frame.put(
    tip.column,
    tip.row,
    if arrow.kind is :screen(_) { way.bar } else { way.head },
    arrow.style,
  )
}

// Where a label begins: on its line, as near the middle as there's room. A short line has none.
fn place_label(arrow: Arrow, taken: Set<Cell>) -> Cell? {
  (cells, width) = (cells_between(arrow.route), arrow.label.size)
  if cells.size < 3 { return none }

  var nearest: Cell? = none, distance = cells.size
  for at, cell in cells {
    (first, from_middle) = (cell.beside(-(width / 2)), (at - (cells.size - 1) / 2).abs())
    if from_middle < distance and has_room(first, width, taken) {
      (nearest, distance) = (first, from_middle)
    }
  }

  nearest
}

fn has_room(first: Cell, width: Size, taken: Set<Cell>) -> Bool {
  for right in 0..width {
    if taken.has(first.beside(right)) { return false }
  }

  0 <= first.column <= diagram.columns - width
}

// Takes a space on each side too, since a label "#2" beside player 2 would read as "#22".
fn reserve(edit taken: Set<Cell>, first: Cell, width: Size) {
  for right in -1..=width { taken.add(first.beside(right)) }
}

// Labels keep clear of the tips, the figures and one another, and the later arrows choose their
// places first. Returns the cells that they're drawn in.
fn draw_labels(edit frame: Frame, arrows: [Arrow], figures: [Cell], tips: [Cell]) -> List<Cell> {
  var taken = Set.of(tips), cells = List<Cell>()
  reserve(edit taken, diagram.basket, 1)
  for figure in figures { reserve(edit taken, figure, 1) }
  for arrow in reverse arrows {
    first = place_label(arrow, taken) else continue
    reserve(edit taken, first, arrow.label.size)
    style = Style { ..arrow.style, bold: true, reverse: arrow.is_selected }
    frame.put(first.column, first.row, arrow.label, style)
    for right in 0..arrow.label.size { cells.push(first.beside(right)) }
  }

  cells
}

// Tips keep clear of the figures' cells, and of the ball's and the cursor's brackets. Where they
// overlap, the later one is seen. Lines get the cells that are left.
pub fn draw(
  edit frame: Frame,
  arrows: [Arrow],
  figures: [Cell],
  brackets: [Cell],
  tips_may_overlap: Bool,
) {
  var occupied = Set.of(figures + brackets)
  tips = place_tips(arrows, occupied, tips_may_overlap)
  for at, arrow in arrows { draw_tip(edit frame, arrow, tips[at]) }

  occupied.extend(tips + draw_labels(edit frame, arrows, figures, tips))
  marks = lines.share_out(arrows.map(line_of), occupied)
  for arrow in arrows { draw_line(edit frame, arrow, marks) }
}
