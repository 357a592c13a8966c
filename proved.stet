// This file is only here for its claims, and the package's users can't import it.
//
// A generic function is proved for the types and tests that it's given. The tests here answer from
// a number's remainder, so some list makes them give any series of answers, and fail at any point.

import ./grouping
import ./moves
import ./stability

pub data Refusal { number: Int }

fn class_of(number: Int) -> Int fails Refusal {
  if number < 0 { fail Refusal { number } }
  number % 3
}

fn is_even(number: Int) -> Bool fails Refusal {
  if number < 0 { fail Refusal { number } }
  number % 2 == 0
}

// Whatever scratch a call is offered, it returns and leaves the same as one that has none, unless
// the test fails.
pub fn group_ignores_scratch(edit items: [Int], edit twins: [Int], edit scratch: [Int]) -> Bool
    fails Refusal {
  require items == twins
  claim if succeeds { result and items == twins }
  claim never panics except ["deep recursion"]
  claim terminates

  bounds = grouping.group<Int, 3>(edit items, class_of)
  other_bounds = grouping.group_with<Int, 3>(edit twins, edit scratch, class_of)
  proof stability.grouping_is_unique(items, twins, old items, bounds, other_bounds, class_of)
  bounds == other_bounds
}

pub fn partition_ignores_scratch(edit items: [Int], edit twins: [Int], edit scratch: [Int]) -> Bool
    fails Refusal {
  require items == twins
  claim if succeeds { result and items == twins }
  claim never panics except ["deep recursion"]
  claim terminates

  split = grouping.partition(edit items, is_even)
  split == grouping.partition_with(edit twins, edit scratch, is_even)
}

pub fn gather_ignores_scratch(
  edit items: [Int],
  edit twins: [Int],
  position: Int,
  edit scratch: [Int],
) -> Bool fails Refusal {
  require items == twins, 0 <= position <= items.size
  claim if succeeds { result and items == twins }
  claim never panics except ["deep recursion"]
  claim terminates

  span = grouping.gather(edit items, position, is_even)
  span == grouping.gather_with(edit twins, position, edit scratch, is_even)
}

// No item is lost or duplicated, whether or not the test fails.
pub fn group_loses_nothing(edit items: [Int], edit scratch: [Int]) {
  claim is_permutation(items, old items)
  claim never panics except ["deep recursion"]
  claim terminates

  _bounds = grouping.group_with<Int, 3>(edit items, edit scratch, class_of) catch _ {
    proof stability.kept_items(items, old items, class_of)
    return
  }

  proof stability.grouping_keeps_classes(items, old items, _bounds, class_of)
  proof stability.kept_items(items, old items, class_of)
}

// In the comparisons above, a test that fails stops the first call, and never meets the scratch.
pub fn partition_ends(edit items: [Int], edit scratch: [Int]) fails Refusal {
  claim never panics except ["deep recursion"]
  claim terminates

  grouping.partition_with(edit items, edit scratch, is_even)
}

pub fn gather_ends(edit items: [Int], position: Int, edit scratch: [Int]) fails Refusal {
  require 0 <= position <= items.size
  claim never panics except ["deep recursion"]
  claim terminates

  grouping.gather_with(edit items, position, edit scratch, is_even)
}

// The most classes fill the tables, and are counted in another way.
pub fn group_in_most_classes(edit items: [Int], edit scratch: [Int]) {
  claim never panics except ["deep recursion"]
  claim terminates

  grouping.group_with<Int, 256>(edit items, edit scratch, number => number & 255)
}

pub fn rotate_there_and_back(edit items: [Int], middle: Int, edit scratch: [Int]) {
  require 0 <= middle <= items.size
  claim items == old items
  claim never panics
  claim terminates

  moved_to = grouping.rotate(edit items, middle)
  grouping.rotate_with(edit items, moved_to, edit scratch)
}

// Whatever scratch putting back is offered, it leaves the same as with none.
pub fn put_back_ignores_scratch(
  edit items: [Int],
  edit twins: [Int],
  rows: [Int],
  position: Int,
  edit scratch: [Int],
) fails grouping.MoveError {
  require items == twins
  claim items == twins
  claim never panics except ["deep recursion"]
  claim terminates

  grouping.put_back(edit items, rows, position)
  grouping.put_back_with(edit twins, rows, position, edit scratch)
}

// The prover can't see that the two counters in `gather_rows_with` stop at the list's size.
pub fn gather_rows_ends(edit items: [Int], rows: [Int], position: Int, edit scratch: [Int])
    fails grouping.MoveError {
  claim never panics except ["deep recursion", grouping.gather_rows_with]
  claim terminates

  grouping.gather_rows_with(edit items, rows, position, edit scratch)
}

pub fn gather_recording_ends(
  edit items: [Int],
  position: Int,
  edit record: [Int],
  edit scratch: [Int],
) fails grouping.MoveError | grouping.RecordTooSmall | Refusal {
  claim never panics except ["deep recursion", grouping.gather_rows_with]
  claim terminates

  grouping.gather_recording_with(edit items, position, edit record, edit scratch, is_even)
  grouping.gather_recording(edit items, position, edit record, is_even)
}

// A failed recording gather leaves no new row number. So rows that were kept in any stretch of the
// record are just as they were, or else no longer fit the list, which gets a move refused.
pub fn failure_keeps_or_refuses_undo(
  edit items: [Int],
  position: Int,
  edit record: [Int],
  edit scratch: [Int],
  kept: grouping.Span,
  kept_position: Int,
) fails grouping.MoveError | grouping.RecordTooSmall | Refusal {
  require kept.start <= kept.end <= record.size
  claim if fails {
    every entry in 0..record.size { record[entry] == (old record)[entry] or record[entry] < 0 }
  }

  claim if fails and moves.fits(items.size, record[kept.start..kept.end], kept_position) {
    record[kept.start..kept.end] == (old record)[kept.start..kept.end]
  }

  claim never allocates

  grouping.gather_recording_with(edit items, position, edit record, edit scratch, is_even)
}

// The items can be any numbers, so it's the same item and not just an equal one.
pub fn undo_keeps_marks_on_items(edit items: [Int], edit marks: [Int], rows: [Int], position: Int)
    fails grouping.MoveError {
  claim if succeeds {
    every entry in 0..marks.size { items[marks[entry]] == (old items)[(old marks)[entry]] }
  }

  grouping.follow_back(edit marks, items.size, rows, position)
  grouping.put_back(edit items, rows, position)
}

pub fn follow_there_and_back(edit marks: [Int], size: Int, rows: [Int], position: Int)
    fails grouping.MoveError {
  claim marks == old marks
  claim never panics
  claim terminates

  grouping.follow(edit marks, size, rows, position)
  grouping.follow_back(edit marks, size, rows, position)
  proof moves.span_is_inside(size, rows, position)
  prove every entry in 0..marks.size { marks[entry] == (old marks)[entry] } by {
    moves.destinations_differ(
      rows,
      moves.span_start(rows, position),
      marks[entry],
      (old marks)[entry],
    )
  }
}

pub fn follow_back_and_there(edit marks: [Int], size: Int, rows: [Int], position: Int)
    fails grouping.MoveError {
  claim marks == old marks
  claim never panics
  claim terminates

  grouping.follow_back(edit marks, size, rows, position)
  grouping.follow(edit marks, size, rows, position)
}

// A caller's test may allocate, so the functions that take one can't claim that they never do.
// These give them a test that doesn't.
pub fn group_by_length(edit words: [Text]) {
  claim never allocates

  grouping.group<Text, 3>(edit words, word => min(word.size, 2))
}

pub fn put_empty_first(edit words: [Text]) {
  claim never allocates

  grouping.partition(edit words, word => word.is_empty())
}

pub fn gather_empty_words(edit words: [Text]) {
  claim never allocates

  grouping.gather(edit words, words.size / 2, word => word.is_empty())
}

pub fn record_empty_words(edit words: [Text], edit record: [Int])
    fails grouping.MoveError | grouping.RecordTooSmall {
  claim never allocates

  grouping.gather_recording(edit words, words.size / 2, edit record, word => word.is_empty())
}
