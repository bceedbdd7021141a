// Draws actions as coaches do: a solid line for a cut, a wavy one for a dribble, a dotted one for a
// pass, and a line that ends in a bar for a screen.
import extra/tui { Frame, Style }
import ./action { Kind }
import ./colors
import ./diagram { Cell }
import ./labels { LabelRoom }
import ./lines { Line, Mark }
import ./plan { Plan }
import ./play { Route }
import ./shape { Heading, Shape }
import ./tips { place_tips }
import ./words

pub data Arrow { kind: Kind, route: Route, label: Text, style: Style, is_selected: Bool = false }

pub const legend = "━━► cut   ~~► dribble   ••► pass   ━━┫ screen   X defender"

pub fn for_action(plan: Plan, at: Size) -> Arrow {
  Arrow {
    kind: plan.actions()[at].kind,
    route: plan.play.route(at),
    label: words.tag(plan, at),
    style: colors.style_of(plan, at),
  }
}

table mark_of(kind: Kind) -> Mark {
  :pass(_)              => :dot
  :dribble(_)           => :wave
  :cut(_) or :screen(_) => :solid
}

// Draws the pieces of a line that are in cells where its mark is to be shown.
fn draw_line(edit frame: Frame, arrow: Arrow, shape: Shape, marks: Map<Cell, Mark>) {
  mark = mark_of(arrow.kind)
  for at, cell in shape.line() {
    piece = match mark {
      :solid => shape.stroke_at(at)
      :wave => "~"
      :dot => "•"
    }

    if marks.get(cell) == mark { frame.put(cell.column, cell.row, piece, arrow.style) }
  }
}

fn draw_tip(edit frame: Frame, arrow: Arrow, way: Heading, tip: Cell) {
  frame.put(
    tip.column,
    tip.row,
    if arrow.kind is :screen(_) { way.bar } else { way.head },
    arrow.style,
  )
}

// The later arrows choose their labels' places first. Returns the cells that they're drawn in.
fn draw_labels(
  edit frame: Frame,
  arrows: [Arrow],
  shapes: [Shape],
  take room: LabelRoom,
) -> List<Cell> {
  var cells = List<Cell>()
  for at, arrow in reverse arrows {
    first = room.place(shapes[at], arrow.label.size) else continue
    style = Style { ..arrow.style, bold: true, reverse: arrow.is_selected }
    frame.put(first.column, first.row, arrow.label, style)
    for right in 0..arrow.label.size { cells.push(first.beside(right)) }
  }

  cells
}

// Tips keep clear of the figures' cells, and of the ball's and the cursor's brackets. Where they
// overlap, the later one is seen. Lines get the cells that are left.
pub fn draw(
  edit frame: Frame,
  arrows: [Arrow],
  figures: [Cell],
  brackets: [Cell],
  tips_may_overlap: Bool,
) {
  shapes = arrows.map(arrow => Shape.of(arrow.route))
  var occupied = Set.of(figures + brackets)
  tip_cells = place_tips(shapes, occupied, tips_may_overlap)
  for at, arrow in arrows {
    draw_tip(edit frame, arrow, shapes[at].heading, tip_cells[at])
  }

  room = LabelRoom.new(figures, tip_cells)
  occupied.extend(tip_cells + draw_labels(edit frame, arrows, shapes, room))
  all_lines = List.filled_by(arrows.size, at => Line {
    mark: mark_of(arrows[at].kind),
    cells: shapes[at].line(),
  })

  marks = lines.share_out(all_lines, occupied)
  for at, arrow in arrows { draw_line(edit frame, arrow, shapes[at], marks) }
}
