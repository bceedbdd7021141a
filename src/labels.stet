// Finds room on each arrow for its label, clear of the tips, the figures and the other labels.
import ./diagram { Cell }
import ./shape { Shape }

pub type LabelRoom { taken: Set<Cell> }

pub fn LabelRoom.new(figures: [Cell], tips: [Cell]) -> LabelRoom {
  var room = LabelRoom { taken: Set.of(tips) }
  room.reserve(diagram.basket, 1)
  for cell in figures { room.reserve(cell, 1) }
  room
}

// Takes room on an arrow, as near its middle as there is any, and returns the first cell. A short
// arrow gets none.
pub fn LabelRoom.place(edit self, shape: Shape, width: Size) -> Cell? {
  cells = shape.cells
  if cells.size < 3 { return none }

  var nearest: Cell? = none, distance = cells.size
  for at, cell in cells {
    (first, from_middle) = (cell.beside(-(width / 2)), (at - (cells.size - 1) / 2).abs())
    if from_middle < distance and @is_free(first, width) {
      (nearest, distance) = (first, from_middle)
    }
  }

  @reserve(try nearest, width)
  nearest
}

fn LabelRoom.is_free(self, first: Cell, width: Size) -> Bool {
  for right in 0..width {
    if @taken.has(first.beside(right)) { return false }
  }

  0 <= first.column <= diagram.columns - width
}

// Takes a space on each side too, since a label "#2" beside player 2 would read as "#22".
fn LabelRoom.reserve(edit self, first: Cell, width: Size) {
  for right in -1..=width { @taken.add(first.beside(right)) }
}
