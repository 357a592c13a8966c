// This file is only here for its claims, and the package's users can't import it. What one call
// leaves and returns is claimed on that call, in grouping.stet. The other rules each have a section
// here:
//
// - No item is lost or duplicated
// - Scratch makes no difference
// - Undo
// - Nothing is allocated
// - Every call ends, without a panic
//
// A generic function is proved for the types and tests that it's given. The tests here answer from
// a number's remainder, so some list makes them give any series of answers, and fail at any point.

import ./grouping
import ./moves
import ./stability

pub data Refusal { number: Int }

fn class_of(number: Int) -> Int fails Refusal {
  if number < 0 { fail Refusal { number } }
  number % 3
}

fn is_even(number: Int) -> Bool fails Refusal {
  if number < 0 { fail Refusal { number } }
  number % 2 == 0
}

// --- No item is lost or duplicated ---

// This holds whether or not the test fails. For `partition` and `gather`, it's their own claim
// `keeps_sides`.
pub fn group_loses_nothing(edit items: [Int], edit scratch: [Int]) {
  claim is_permutation(items, old items)

  _bounds = grouping.group_with<Int, 3>(edit items, edit scratch, class_of) catch _ {
    proof stability.kept_items(items, old items, class_of)
    return
  }

  proof stability.grouping_keeps_classes(items, old items, _bounds, class_of)
  proof stability.kept_items(items, old items, class_of)
}

// --- Scratch makes no difference ---
// Whatever scratch a call is offered, it returns and leaves the same as one that has none, unless
// the test fails.

pub fn group_ignores_scratch(edit items: [Int], edit twins: [Int], edit scratch: [Int]) -> Bool
    fails Refusal {
  require items == twins
  claim if succeeds { result and items == twins }

  bounds = grouping.group<Int, 3>(edit items, class_of)
  other_bounds = grouping.group_with<Int, 3>(edit twins, edit scratch, class_of)
  proof stability.grouping_is_unique(items, twins, old items, bounds, other_bounds, class_of)
  bounds == other_bounds
}

pub fn partition_ignores_scratch(edit items: [Int], edit twins: [Int], edit scratch: [Int]) -> Bool
    fails Refusal {
  require items == twins
  claim if succeeds { result and items == twins }

  split = grouping.partition(edit items, is_even)
  split == grouping.partition_with(edit twins, edit scratch, is_even)
}

pub fn gather_ignores_scratch(
  edit items: [Int],
  edit twins: [Int],
  position: Int,
  edit scratch: [Int],
) -> Bool fails Refusal {
  require items == twins, 0 <= position <= items.size
  claim if succeeds { result and items == twins }

  span = grouping.gather(edit items, position, is_even)
  span == grouping.gather_with(edit twins, position, edit scratch, is_even)
}

pub fn put_back_ignores_scratch(
  edit items: [Int],
  edit twins: [Int],
  rows: [Int],
  position: Int,
  edit scratch: [Int],
) fails grouping.MoveError {
  require items == twins
  claim items == twins

  grouping.put_back(edit items, rows, position)
  grouping.put_back_with(edit twins, rows, position, edit scratch)
}

// --- Undo ---

pub fn rotate_there_and_back(edit items: [Int], middle: Int, edit scratch: [Int]) {
  require 0 <= middle <= items.size
  claim items == old items

  moved_to = grouping.rotate(edit items, middle)
  grouping.rotate_with(edit items, moved_to, edit scratch)
}

pub fn follow_there_and_back(edit marks: [Int], size: Int, rows: [Int], position: Int)
    fails grouping.MoveError {
  claim marks == old marks

  grouping.follow(edit marks, size, rows, position)
  grouping.follow_back(edit marks, size, rows, position)
  proof moves.span_is_inside(size, rows, position)
  prove every entry in 0..marks.size { marks[entry] == (old marks)[entry] } by {
    moves.destinations_differ(
      rows,
      moves.span_start(rows, position),
      marks[entry],
      (old marks)[entry],
    )
  }
}

pub fn follow_back_and_there(edit marks: [Int], size: Int, rows: [Int], position: Int)
    fails grouping.MoveError {
  claim marks == old marks

  grouping.follow_back(edit marks, size, rows, position)
  grouping.follow(edit marks, size, rows, position)
}

// The items can be any numbers, so it's the same item and not just an equal one.
pub fn undo_keeps_marks_on_items(edit items: [Int], edit marks: [Int], rows: [Int], position: Int)
    fails grouping.MoveError {
  claim if succeeds {
    every entry in 0..marks.size { items[marks[entry]] == (old items)[(old marks)[entry]] }
  }

  grouping.follow_back(edit marks, items.size, rows, position)
  grouping.put_back(edit items, rows, position)
}

// A failed recording gather leaves no new row number. So rows that were kept in any stretch of the
// record are just as they were, or else no longer fit the list, which gets a move refused.
pub fn failure_keeps_or_refuses_undo(
  edit items: [Int],
  position: Int,
  edit record: [Int],
  edit scratch: [Int],
  kept: grouping.Span,
  kept_position: Int,
) fails grouping.MoveError | grouping.RecordTooSmall | Refusal {
  require kept.start <= kept.end <= record.size
  claim if fails {
    every entry in 0..record.size { record[entry] == (old record)[entry] or record[entry] < 0 }
  }

  claim if fails and moves.fits(items.size, record[kept.start..kept.end], kept_position) {
    record[kept.start..kept.end] == (old record)[kept.start..kept.end]
  }

  grouping.gather_recording_with(edit items, position, edit record, edit scratch, is_even)
}

// --- Nothing is allocated ---
// A caller's test may allocate, so the functions that take one can't claim that they never do.
// These give them a test that doesn't. The other calls make the claim themselves.

pub fn group_never_allocates(edit words: [Text]) {
  claim never allocates

  grouping.group<Text, 3>(edit words, word => min(word.size, 2))
}

pub fn partition_never_allocates(edit words: [Text]) {
  claim never allocates

  grouping.partition(edit words, word => word.is_empty())
}

pub fn gather_never_allocates(edit words: [Text]) {
  claim never allocates

  grouping.gather(edit words, words.size / 2, word => word.is_empty())
}

pub fn gather_recording_never_allocates(edit words: [Text], edit record: [Int])
    fails grouping.MoveError | grouping.RecordTooSmall {
  claim never allocates

  grouping.gather_recording(edit words, words.size / 2, edit record, word => word.is_empty())
}

// This one has a test that can fail.
pub fn failed_gather_recording_never_allocates(
  edit items: [Int],
  position: Int,
  edit record: [Int],
  edit scratch: [Int],
) fails grouping.MoveError | grouping.RecordTooSmall | Refusal {
  claim never allocates

  grouping.gather_recording_with(edit items, position, edit record, edit scratch, is_even)
}

// --- Every call ends, without a panic ---
// A flag chooses between two calls. If they ran one after the other, an input that failed the first
// would never reach the second.

pub fn group_ends(edit items: [Int], edit scratch: [Int], has_scratch: Bool) fails Refusal {
  claim never panics except ["deep recursion"]
  claim terminates

  if has_scratch {
    grouping.group_with<Int, 3>(edit items, edit scratch, class_of)
  } else {
    grouping.group<Int, 3>(edit items, class_of)
  }
}

// The most classes fill the tables, and are counted in another way.
pub fn group_in_most_classes_ends(edit items: [Int], edit scratch: [Int]) {
  claim never panics except ["deep recursion"]
  claim terminates

  grouping.group_with<Int, 256>(edit items, edit scratch, number => number & 255)
}

pub fn partition_ends(edit items: [Int], edit scratch: [Int], has_scratch: Bool) fails Refusal {
  claim never panics except ["deep recursion"]
  claim terminates

  if has_scratch {
    grouping.partition_with(edit items, edit scratch, is_even)
  } else {
    grouping.partition(edit items, is_even)
  }
}

pub fn gather_ends(edit items: [Int], position: Int, edit scratch: [Int], has_scratch: Bool)
    fails Refusal {
  require 0 <= position <= items.size
  claim never panics except ["deep recursion"]
  claim terminates

  if has_scratch {
    grouping.gather_with(edit items, position, edit scratch, is_even)
  } else {
    grouping.gather(edit items, position, is_even)
  }
}

pub fn rotate_ends(edit items: [Int], middle: Int, edit scratch: [Int], has_scratch: Bool) {
  require 0 <= middle <= items.size
  claim never panics
  claim terminates

  if has_scratch {
    grouping.rotate_with(edit items, middle, edit scratch)
  } else {
    grouping.rotate(edit items, middle)
  }
}

// The prover can't see that the two counters in `gather_rows_with` stop at the list's size.
pub fn gather_rows_ends(
  edit items: [Int],
  rows: [Int],
  position: Int,
  edit scratch: [Int],
  has_scratch: Bool,
) fails grouping.MoveError {
  claim never panics except ["deep recursion", grouping.gather_rows_with]
  claim terminates

  if has_scratch {
    grouping.gather_rows_with(edit items, rows, position, edit scratch)
  } else {
    grouping.gather_rows(edit items, rows, position)
  }
}

pub fn gather_recording_ends(
  edit items: [Int],
  position: Int,
  edit record: [Int],
  edit scratch: [Int],
  has_scratch: Bool,
) fails grouping.MoveError | grouping.RecordTooSmall | Refusal {
  claim never panics except ["deep recursion", grouping.gather_rows_with]
  claim terminates

  if has_scratch {
    grouping.gather_recording_with(edit items, position, edit record, edit scratch, is_even)
  } else {
    grouping.gather_recording(edit items, position, edit record, is_even)
  }
}

pub fn put_back_ends(
  edit items: [Int],
  rows: [Int],
  position: Int,
  edit scratch: [Int],
  has_scratch: Bool,
) fails grouping.MoveError {
  claim never panics except ["deep recursion"]
  claim terminates

  if has_scratch {
    grouping.put_back_with(edit items, rows, position, edit scratch)
  } else {
    grouping.put_back(edit items, rows, position)
  }
}

pub fn follow_ends(edit marks: [Int], size: Int, rows: [Int], position: Int, is_undo: Bool)
    fails grouping.MoveError {
  claim never panics
  claim terminates

  if is_undo {
    grouping.follow_back(edit marks, size, rows, position)
  } else {
    grouping.follow(edit marks, size, rows, position)
  }
}
