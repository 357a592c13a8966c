// The words that the claims about sweeping are written in. None of this is compiled.
//
// A tally says which items are marked to be carried. `tally[at]` counts those before `at`.

part proofs/tallies

import ./batches { ones_below }
import ./rotation { is_rotated_within }

pub spec fn is_tally(tally: [Int], size: Int) -> Bool {
  tally.size == size + 1 and every j in 0..tally.size {
    every i in 0..j { 0 <= tally[j] - tally[i] <= j - i }
  }
}

pub spec fn is_marked(tally: [Int], at: Int) -> Bool {
  require 0 <= at < tally.size - 1

  tally[at + 1] > tally[at]
}

// Where an item goes when a queue of `size` items moves on from `start`, until it ends at `end`. It
// takes in the marked items, and the others pass it.
pub spec fn swept_place(tally: [Int], start: Int, size: Int, end: Int, at: Int) -> Int {
  require 0 <= start <= start + size <= end < tally.size

  from = start + size
  new_start = end - size - (tally[end] - tally[from])
  if at < start or at >= end {
    at
  } else if at < from {
    new_start + at - start
  } else if is_marked(tally, at) {
    new_start + size + tally[at] - tally[from]
  } else {
    at - size - (tally[at] - tally[from])
  }
}

pub spec fn can_sweep(tally: [Int], start: Int, size: Int, end: Int) -> Bool {
  is_tally(tally, tally.size - 1) and 0 <= start <= start + size <= end < tally.size
}

pub spec fn is_swept<T: Exact>(
  now: [T],
  was: [T],
  tally: [Int],
  start: Int,
  size: Int,
  end: Int,
) -> Bool {
  opaque

  now.size == was.size
    and tally.size == was.size + 1
    and can_sweep(tally, start, size, end)
    and every at in 0..was.size {
      identical(now[swept_place(tally, start, size, end, at)], was[at])
    }
}

// Marks the items that a batch's bits stand for.
pub spec fn tally_of_batch(mask: u64, batch_start: Int, size: Int) -> [Int] {
  opaque

  require size >= 0
  claim result.size == size + 1
  claim every at in 0..size + 1 { result[at] == ones_below(mask, at - batch_start) }

  range_list(0, size + 1).map(at => ones_below(mask, at - batch_start))
}

// Marks the items that aren't marked.
pub spec fn opposite(tally: [Int]) -> [Int] {
  opaque

  claim result.size == tally.size
  claim every at in 0..tally.size { result[at] == at - tally[at] }

  range_list(0, tally.size).map(at => at - tally[at])
}

pub spec fn tally_of(marks: [Bool]) -> [Int] {
  opaque

  decreases marks.size
  claim is_tally(result, marks.size) and result[0] == 0
  claim every at in 0..marks.size { is_marked(result, at) == marks[at] }

  last = marks.last() else return [0]
  earlier = tally_of(marks[..marks.size - 1])
  earlier + [earlier[marks.size - 1] + Int(last)]
}

// The same marks, counted from the other end.
pub spec fn mirrored(tally: [Int]) -> [Int] {
  opaque

  claim result.size == tally.size
  claim every at in 0..tally.size {
    result[at] == tally[tally.size - 1] - tally[tally.size - 1 - at]
  }

  range_list(0, tally.size).map(at => tally[tally.size - 1] - tally[tally.size - 1 - at])
}

// Whether all the marked items come before the others.
pub spec fn are_first(tally: [Int]) -> Bool {
  tally.size >= 1
    and tally[0] == 0
    and every at in 0..tally.size { tally[at] == min(at, tally[tally.size - 1]) }
}

pub spec fn are_last(tally: [Int]) -> Bool {
  size = tally.size - 1
  size >= 0
    and tally[0] == 0
    and every at in 0..tally.size { tally[at] == max(0, at - size + tally[size]) }
}
