// Finds a cell for each arrow's tip, which is its arrowhead or a screen's bar.
import ./diagram { Cell }
import ./play { Route }
import ./shape { Shape }

// A tip is in the last cell of its line if that's free, and else as near its end as there's room.
pub fn place_tips(shapes: [Shape], occupied: Set<Cell>, may_overlap: Bool) -> List<Cell> {
  claim result.size == shapes.size and every tip in result { not occupied.has(tip) }
  claim may_overlap or every later in 0..result.size {
    every earlier in 0..later { result[earlier] != result[later] }
  }

  // A tip that has to move keeps out of the others' usual cells, too.
  usual = shapes.map(shape => shape.usual_tip())
  var tips = List<Cell>(), wanted = Set.of(usual.filter_map(cell => cell))
  for at, shape in shapes {
    invariant tips.size == at and every tip in tips { wanted.has(tip) and not occupied.has(tip) }

    tip = match usual[at] {
      some(cell) if not occupied.has(cell) and (may_overlap or not tips.has(cell)) => cell
      else => room_for_tip(shape.route, occupied, wanted, may_overlap)
    }

    tips.push(tip)
    wanted.add(tip)
  }

  tips
}

// The columns and rows from one cell to every other, nearest first. A row is as far as two columns.
// Of those that are equally near, the positive ones come first.
const offsets = List
  .filled_by(2 * diagram.columns, at => at - diagram.columns)
  .flat_map(across => List.filled_by(2 * diagram.rows, at => (across, at - diagram.rows)))
  .sorted_by(((across, down)) => (across * across + 4 * down * down, -across, -down))

// Of cells that are equally near the end, this prefers those toward the start, so that a flipped
// tip is in the opposite cell.
fn room_for_tip(route: Route, occupied: Set<Cell>, wanted: Set<Cell>, may_overlap: Bool) -> Cell {
  end = diagram.cell_of(route.to)
  (column_step, row_step) = toward_start(route)
  for (across, down) in offsets {
    cell = Cell { column: end.column + column_step * across, row: end.row + row_step * down }

    // Tips that may overlap stop spreading at a square's distance, or they could fill the court.
    may_cover = may_overlap and (across.abs() > 2 or down.abs() > 1)
    if cell.is_on_court() and not occupied.has(cell) and (may_cover or not wanted.has(cell)) {
      return cell
    }
  }

  panic("most of the cells between squares are always free")
}

// Which way is back toward a route's start, as -1 or 1 for columns and for rows. On a route that
// goes straight up or down, the middle of the court stands in, since a flip turns that round too.
fn toward_start(route: Route) -> (Int, Int) {
  (from, to) = (diagram.cell_of(route.from), diagram.cell_of(route.to))
  columns = if from.column == to.column { to.inward() } else { (from.column - to.column).sign() }
  (columns, if from.row < to.row { -1 } else { 1 })
}
