// Works out what a move does to a list's row numbers, without the list. A move is the selected
// rows and a position, both as they were before gathering.

part proofs/moves

// What's wrong with a move, or with the marks to follow. An entry counts from 0.
pub type MoveError =
  | position_outside
  | row_outside(Size)
  | row_not_ascending(Size)
  | mark_outside(Size)

MoveError is Shown {
  fn text(self) -> Text {
    match self {
      :position_outside => "the position is outside the list"
      :row_outside(entry) => "row entry {entry} is outside the list"
      :row_not_ascending(entry) => "row entry {entry} isn't above the row before"
      :mark_outside(entry) => "mark entry {entry} is outside the list"
    }
  }
}

pub spec fn are_inside(size: Int, rows: [Int]) -> Bool {
  every row in rows { 0 <= row < size }
}

pub spec fn fits(size: Int, rows: [Int], position: Int) -> Bool {
  0 <= position <= size
    and are_inside(size, rows)
    and every entry in 1..rows.size { rows[entry - 1] < rows[entry] }
}

pub spec fn count_below(rows: [Int], gap: Int) -> Int {
  opaque

  claim 0 <= result <= rows.size

  rows.count(row => row < gap)
}

pub spec fn span_start(rows: [Int], position: Int) -> Int { position - count_below(rows, position) }

// Where gathering takes the item in `row`. The selected ones fill the span from `start`, in order,
// and the others fill the remaining rows, in order.
pub spec fn destination(rows: [Int], start: Int, row: Int) -> Int {
  below = count_below(rows, row)
  if rows.has(row) { return start + below }
  if row - below < start { row - below } else { row - below + rows.size }
}

// Whether each row has the item from where gathering would take that row's.
pub spec fn is_put_back<T: Exact>(now: [T], was: [T], rows: [Int], position: Int) -> Bool {
  now.size == was.size and every row in 0..was.size {
    from = destination(rows, span_start(rows, position), row)
    0 <= from < was.size and identical(now[row], was[from])
  }
}

// Whether gathering takes the item at each of the marks `from` to the same entry of `to`.
pub spec fn are_followed(from: [Int], to: [Int], size: Int, rows: [Int], position: Int) -> Bool {
  from.size == to.size
    and are_inside(size, from)
    and are_inside(size, to)
    and every entry in 0..from.size {
      to[entry] == destination(rows, span_start(rows, position), from[entry])
    }
}

// Fails unless the position is a gap in a list of this size.
pub inline fn check_position(size: Int, position: Int) fails MoveError {
  if position < 0 or position > size { fail :position_outside }
}

// Fails with the move's first fault, unless it fits a list of this size.
pub fn check_move(size: Int, rows: [Int], position: Int) fails MoveError {
  claim succeeds == fits(size, rows, position)

  check_position(size, position)
  for entry, row in rows {
    if row < 0 or row >= size { fail :row_outside(entry) }
    if entry > 0 and row <= rows[entry - 1] { fail :row_not_ascending(entry) }
  }
}

// The stretch from the position to the farthest selected row on each side.
pub fn reach(rows: [Int], position: Int) -> (Int, Int) {
  if rows.is_empty() { return (position, position) }
  (min(rows[0], position), max(rows[rows.size - 1] + 1, position))
}

// Fails with the first mark that's outside a list of this size.
pub fn check_marks(size: Int, marks: [Int]) fails MoveError {
  claim succeeds == are_inside(size, marks)

  for entry, mark in marks {
    if mark < 0 or mark >= size { fail :mark_outside(entry) }
  }
}

// How many of the selected rows are before this gap.
pub fn selected_before(rows: [Int], gap: Int) -> Size {
  claim result <= rows.size
  claim if are_ascending(rows) { result == count_below(rows, gap) }

  proof if are_ascending(rows) { count_splits(rows, gap) }
  rows.partition_point(row => row < gap)
}

// Where the selected items start after gathering.
internal inline fn find_span_start(rows: [Int], position: Int, size: ProofOnly<Int>) -> Int {
  proved require fits(size, rows, position)
  claim result == span_start(rows, position) and has_span(size, rows, result)

  proof span_is_inside(size, rows, position)
  position - selected_before(rows, position)
}

// Where the item in `row` is after gathering, if the span starts at `start`.
internal fn row_after(rows: [Int], start: Int, row: Int, size: ProofOnly<Int>) -> Int {
  proved require has_span(size, rows, start), 0 <= row < size
  claim 0 <= result < size and result == destination(rows, start, row)

  passed = selected_before(rows, row)
  if rows.get(passed) == row { return start + passed }

  rank = row - passed
  if rank < start { rank } else { rank + rows.size }
}

// The reverse of `row_after`.
internal fn row_before(rows: [Int], start: Int, row: Int, size: ProofOnly<Int>) -> Int {
  proved require has_span(size, rows, start), 0 <= row < size
  claim 0 <= result < size and row == destination(rows, start, result)

  if start <= row < start + rows.size {
    proof count_splits(rows, rows[row - start])
    return rows[row - start]
  }

  // A selected row has `rows[entry] - entry` unselected ones before it.
  rank = if row < start { row } else { row - rows.size }
  passed = rows.size.partition_point(entry => rows[entry] - entry <= rank)
  proof count_splits(rows, rank + passed)
  rank + passed
}
