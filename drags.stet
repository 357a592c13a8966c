// Works out what a move does to a list's row numbers, without the list. A move is the selected
// rows and a position, both as they were before the drag.

// What's wrong with a move, or with the marks to follow. An entry counts from 0.
pub type MoveError =
  | position_outside
  | row_outside(Size)
  | row_not_ascending(Size)
  | mark_outside(Size)

MoveError is Shown {
  fn text(self) -> Text {
    match self {
      :position_outside => "the position is outside the list"
      :row_outside(entry) => "row entry {entry} is outside the list"
      :row_not_ascending(entry) => "row entry {entry} isn't above the row before"
      :mark_outside(entry) => "mark entry {entry} is outside the list"
    }
  }
}

// Fails with the move's first fault, unless it fits a list of this size.
pub fn check_move(size: Int, rows: [Int], position: Int) fails MoveError {
  if position < 0 or position > size { fail :position_outside }
  for entry, row in rows {
    if row < 0 or row >= size { fail :row_outside(entry) }
    if entry > 0 and row <= rows[entry - 1] { fail :row_not_ascending(entry) }
  }
}

// The stretch from the position to the farthest selected row on each side.
pub fn reach(rows: [Int], position: Int) -> (Int, Int) {
  if rows.is_empty() { return (position, position) }
  (min(rows[0], position), max(rows[rows.size - 1] + 1, position))
}
