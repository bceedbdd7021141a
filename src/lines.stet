// Shares out the cells where arrows' lines meet, so that no kind of line is lost under another.
import ./diagram { Cell }

// Each takes turns with those after it, in the cells that those before it have left.
pub type Mark = dot | wave | solid

pub data Line { mark: Mark, cells: [Cell] }

// The mark to show in each of the lines' cells that isn't occupied.
pub fn share_out(take lines: List<Line>, take occupied: Set<Cell>) -> Map<Cell, Mark> {
  var marks = Map<Cell, Mark>()
  for mark in Mark.all {
    if not lines.any(line => line.mark == mark) { continue }

    // Where lines don't take turns, the later one is seen.
    var has_turn = take_turns(lines, mark, occupied)
    for line in reverse lines {
      for cell in line.cells {
        if has_turn.get_or_insert(cell, line.mark == mark) and occupied.add(cell) {
          marks[cell] = mark
        }
      }
    }

    lines.retain(line => line.mark != mark)
  }

  marks
}

// Whether a mark has its turn in each cell where its lines run along others. Occupied cells use up
// no turn, or the labels on a short line could take all of one mark's.
fn take_turns(lines: [Line], mark: Mark, occupied: Set<Cell>) -> Map<Cell, Bool> {
  var others = Set<Cell>()
  for line in lines {
    if line.mark != mark { others.extend(line.cells) }
  }

  // In this order, each stretch of one straight line has just those before it to keep in step with.
  var stretches =
    lines.flat_map(line => if line.mark == mark { stretches_in(line, others) } else { [] })
  stretches.sort_by(stretch => stretch.map(cell => (cell.column, cell.row)).sorted())

  var has_turn = Map<Cell, Bool>()
  for stretch in stretches {
    seen = stretch.filter(cell => not occupied.has(cell))
    has_even_turns = goes_first(seen, has_turn)
    for at, cell in seen {
      _ = has_turn.get_or_insert(cell, (at % 2 == 0) == has_even_turns)
    }
  }

  has_turn
}

// Whether a mark has the first turn on a stretch, and so every second one. It does, unless that
// would be out of step with the first cell whose turn an overlapping stretch has already settled.
fn goes_first(stretch: [Cell], has_turn: Map<Cell, Bool>) -> Bool {
  for at, cell in stretch {
    if has_turn.get(cell) is some(has_this_turn) { return has_this_turn == (at % 2 == 0) }
  }

  true
}

// The stretches of a line that go through the other cells, from one square to the next. A cell on
// its own is just a crossing.
fn stretches_in(line: Line, others: Set<Cell>) -> List<List<Cell>> {
  var stretches = List<List<Cell>>()
  for cell in line.cells.filter(cell => others.has(cell)) {
    if edit stretches.last() is some(stretch)
        and stretch.last() is some(last)
        and are_near(last, cell) {
      stretch.push(cell)
    } else {
      stretches.push([cell])
    }
  }

  stretches.filter(stretch => stretch.size > 1)
}

fn are_near(a: Cell, b: Cell) -> Bool {
  (a.column - b.column).abs() <= 2 and (a.row - b.row).abs() <= 1
}
