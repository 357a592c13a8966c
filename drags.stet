// Works out what a move does to a list's row numbers, without the list. A move is the selected
// rows and a position, both as they were before the drag.

// What's wrong with a move, or with the marks to follow. An entry counts from 0.
pub type MoveError =
  | position_outside
  | row_outside(Size)
  | row_not_ascending(Size)
  | mark_outside(Size)

MoveError is Shown {
  fn text(self) -> Text {
    match self {
      :position_outside => "the position is outside the list"
      :row_outside(entry) => "row entry {entry} is outside the list"
      :row_not_ascending(entry) => "row entry {entry} isn't above the row before"
      :mark_outside(entry) => "mark entry {entry} is outside the list"
    }
  }
}

// Fails with the move's first fault, unless it fits a list of this size.
pub fn check_move(size: Int, rows: [Int], position: Int) fails MoveError {
  if position < 0 or position > size { fail :position_outside }
  for entry, row in rows {
    if row < 0 or row >= size { fail :row_outside(entry) }
    if entry > 0 and row <= rows[entry - 1] { fail :row_not_ascending(entry) }
  }
}

// The stretch from the position to the farthest selected row on each side.
pub fn reach(rows: [Int], position: Int) -> (Int, Int) {
  if rows.is_empty() { return (position, position) }
  (min(rows[0], position), max(rows[rows.size - 1] + 1, position))
}

// Fails with the first mark that's outside a list of this size.
pub fn check_marks(size: Int, marks: [Int]) fails MoveError {
  for entry, mark in marks {
    if mark < 0 or mark >= size { fail :mark_outside(entry) }
  }
}

// How many of the selected rows are before this gap.
pub fn selected_before(rows: [Int], gap: Int) -> Size { rows.partition_point(row => row < gap) }

// Where the item in `row` is after gathering, if the span starts at `start`.
pub fn row_after(rows: [Int], start: Int, row: Int) -> Int {
  passed = selected_before(rows, row)
  if rows.get(passed) == row { return start + passed }

  rank = row - passed
  if rank < start { rank } else { rank + rows.size }
}

// The reverse of `row_after`.
pub fn row_before(rows: [Int], start: Int, row: Int) -> Int {
  if start <= row < start + rows.size { return rows[row - start] }

  // A selected row has `rows[entry] - entry` unselected ones before it.
  rank = if row < start { row } else { row - rows.size }
  rank + rows.size.partition_point(entry => rows[entry] - entry <= rank)
}
