// Facts about counting a move's rows.

part of moves

// This compares every two rows, which saves the proofs an induction.
pub spec fn are_ascending(rows: [Int]) -> Bool {
  every j in 0..rows.size {
    every i in 0..j { rows[j] - rows[i] >= j - i }
  }
}

// Whether a list of this size has these rows, and room for a span of as many from `start`.
pub spec fn has_span(size: Int, rows: [Int], start: Int) -> Bool {
  are_ascending(rows) and are_inside(size, rows) and 0 <= start <= size - rows.size
}

pub proof fn neighbors_are_enough(rows: [Int]) {
  require every entry in 1..rows.size { rows[entry - 1] < rows[entry] }
  decreases rows.size
  claim are_ascending(rows)

  if rows.size > 0 { neighbors_are_enough(rows[..rows.size - 1]) }
}

// The rows that are below a gap come first, and are few enough to fit there.
pub proof fn count_splits(rows: [Int], gap: Int) {
  require are_ascending(rows)
  decreases rows.size

  spec below = count_below(rows, gap)
  claim every entry in 0..rows.size { (entry < below) == (rows[entry] < gap) }
  claim rows.has(gap) == (below < rows.size and rows[below] == gap)
  claim below == 0 or rows[0] + below <= gap
  claim below == rows.size or gap + rows.size - below <= rows[rows.size - 1] + 1

  if rows.size > 0 {
    earlier = rows[..rows.size - 1]
    count_splits(earlier, gap)
  }
}

pub proof fn span_is_inside(size: Int, rows: [Int], position: Int) {
  require fits(size, rows, position)
  claim has_span(size, rows, span_start(rows, position))

  // Each row is above the last, so those on either side of the position have room there.
  neighbors_are_enough(rows)
  count_splits(rows, position)
}

// No two rows go to the same place.
pub proof fn destinations_differ(rows: [Int], start: Int, one: Int, other: Int) {
  require are_ascending(rows)
  claim one == other or destination(rows, start, one) != destination(rows, start, other)

  count_splits(rows, one)
  count_splits(rows, other)
}
