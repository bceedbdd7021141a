// Draws actions as coaches do: a solid line for a cut, a wavy one for a dribble, a dotted one for a
// pass, and a line that ends in a bar for a screen.
import extra/tui { Frame, Style }
import ./action { Kind }
import ./colors
import ./diagram { Cell }
import ./lines { Line, Mark }
import ./plan { Plan }
import ./play { Route }
import ./shape { Heading, Shape }
import ./words

pub data Arrow { kind: Kind, route: Route, label: Text, style: Style, is_selected: Bool = false }

pub const legend = "━━► cut   ~~► dribble   ••► pass   ━━┫ screen   X defender"

pub fn for_action(plan: Plan, at: Size) -> Arrow {
  Arrow {
    kind: plan.actions()[at].kind,
    route: plan.play.route(at),
    label: words.tag(plan, at),
    style: colors.style_of(plan, at),
  }
}

table mark_of(kind: Kind) -> Mark {
  :pass(_)              => :dot
  :dribble(_)           => :wave
  :cut(_) or :screen(_) => :solid
}

// Draws the pieces of a line that are in cells where its mark is to be shown.
fn draw_line(edit frame: Frame, arrow: Arrow, shape: Shape, marks: Map<Cell, Mark>) {
  mark = mark_of(arrow.kind)
  for at, cell in shape.line() {
    piece = match mark {
      :solid => shape.stroke_at(at)
      :wave => "~"
      :dot => "•"
    }

    if marks.get(cell) == mark { frame.put(cell.column, cell.row, piece, arrow.style) }
  }
}

// A tip is in the last cell of its line if that's free, and else as near its end as there's room.
fn place_tips(shapes: [Shape], occupied: Set<Cell>, may_overlap: Bool) -> List<Cell> {
  claim result.size == shapes.size and every tip in result { not occupied.has(tip) }
  claim may_overlap or every later in 0..result.size {
    every earlier in 0..later { result[earlier] != result[later] }
  }

  // A tip that has to move keeps out of the others' usual cells, too.
  usual = shapes.map(shape => shape.usual_tip())
  var tips = List<Cell>(), wanted = Set.of(usual.filter_map(cell => cell))
  for at, shape in shapes {
    invariant tips.size == at and every tip in tips { wanted.has(tip) and not occupied.has(tip) }

    tip = match usual[at] {
      some(cell) if not occupied.has(cell) and (may_overlap or not tips.has(cell)) => cell
      else => room_for_tip(shape.route, occupied, wanted, may_overlap)
    }

    tips.push(tip)
    wanted.add(tip)
  }

  tips
}

// The columns and rows from one cell to every other, nearest first. A row is as far as two columns.
const offsets = List
  .filled_by(2 * diagram.columns, at => at - diagram.columns)
  .flat_map(across => List.filled_by(2 * diagram.rows, at => (across, at - diagram.rows)))
  .sorted_by(((across, down)) => (across * across + 4 * down * down, -across, -down))

// Of cells that are equally near the end, this prefers those toward the start, so that a flipped
// tip is in the opposite cell.
fn room_for_tip(route: Route, occupied: Set<Cell>, wanted: Set<Cell>, may_overlap: Bool) -> Cell {
  end = diagram.cell_of(route.to)
  back = if route.from.x == route.to.x { end.inward() } else { (route.from.x - route.to.x).sign() }
  for (across, down) in offsets {
    cell = Cell {
      column: end.column + back * across,
      row: end.row + if route.from.y < route.to.y { -down } else { down },
    }

    // Tips that may overlap stop spreading at a square's distance, or they could fill the court.
    may_cover = may_overlap and (across.abs() > 2 or down.abs() > 1)
    if cell.is_on_court() and not occupied.has(cell) and (may_cover or not wanted.has(cell)) {
      return cell
    }
  }

  panic("most of the cells between squares are always free")
}

fn draw_tip(edit frame: Frame, arrow: Arrow, way: Heading, tip: Cell) {
  frame.put(
    tip.column,
    tip.row,
    if arrow.kind is :screen(_) { way.bar } else { way.head },
    arrow.style,
  )
}

// Where a label begins: on its line, as near the middle as there's room. A short line has none.
fn place_label(shape: Shape, width: Size, taken: Set<Cell>) -> Cell? {
  cells = shape.cells
  if cells.size < 3 { return none }

  var nearest: Cell? = none, distance = cells.size
  for at, cell in cells {
    (first, from_middle) = (cell.beside(-(width / 2)), (at - (cells.size - 1) / 2).abs())
    if from_middle < distance and has_room(first, width, taken) {
      (nearest, distance) = (first, from_middle)
    }
  }

  nearest
}

fn has_room(first: Cell, width: Size, taken: Set<Cell>) -> Bool {
  for right in 0..width {
    if taken.has(first.beside(right)) { return false }
  }

  0 <= first.column <= diagram.columns - width
}

// Takes a space on each side too, since a label "#2" beside player 2 would read as "#22".
fn reserve(edit taken: Set<Cell>, first: Cell, width: Size) {
  for right in -1..=width { taken.add(first.beside(right)) }
}

// Labels keep clear of the tips, the figures and one another, and the later arrows choose their
// places first. Returns the cells that they're drawn in.
fn draw_labels(
  edit frame: Frame,
  arrows: [Arrow],
  shapes: [Shape],
  figures: [Cell],
  tips: [Cell],
) -> List<Cell> {
  var taken = Set.of(tips), cells = List<Cell>()
  reserve(edit taken, diagram.basket, 1)
  for figure in figures { reserve(edit taken, figure, 1) }
  for at, arrow in reverse arrows {
    first = place_label(shapes[at], arrow.label.size, taken) else continue
    reserve(edit taken, first, arrow.label.size)
    style = Style { ..arrow.style, bold: true, reverse: arrow.is_selected }
    frame.put(first.column, first.row, arrow.label, style)
    for right in 0..arrow.label.size { cells.push(first.beside(right)) }
  }

  cells
}

// Tips keep clear of the figures' cells, and of the ball's and the cursor's brackets. Where they
// overlap, the later one is seen. Lines get the cells that are left.
pub fn draw(
  edit frame: Frame,
  arrows: [Arrow],
  figures: [Cell],
  brackets: [Cell],
  tips_may_overlap: Bool,
) {
  shapes = arrows.map(arrow => Shape.of(arrow.route))
  var occupied = Set.of(figures + brackets)
  tips = place_tips(shapes, occupied, tips_may_overlap)
  for at, arrow in arrows { draw_tip(edit frame, arrow, shapes[at].heading, tips[at]) }

  occupied.extend(tips + draw_labels(edit frame, arrows, shapes, figures, tips))
  all_lines = List.filled_by(arrows.size, at => Line {
    mark: mark_of(arrows[at].kind),
    cells: shapes[at].line(),
  })

  marks = lines.share_out(all_lines, occupied)
  for at, arrow in arrows { draw_line(edit frame, arrow, shapes[at], marks) }
}
