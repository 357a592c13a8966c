// Rearranges the items of a slice in place, and keeps their order within each class.
//
// - `group`, `partition` and `gather` bring items together by a test, and `rotate` exchanges two
//   neighboring stretches.
// - `gather_rows` makes a move, which is some row numbers and a position. `put_back` undoes it, and
//   `follow` and `follow_back` keep marks on their items. `gather_recording` gathers by a test and
//   records the rows, so that it can be undone too.
//
// Each call that rearranges items has a `_with` form that takes scratch. Nothing is allocated, and
// a slice that's already as it should be isn't written to.
//
// A call that succeeds has run the caller's test exactly once for each item, from the first to the
// last, and one that fails has run it at most once. If the test fails, the call stops with that
// failure, and the items are all still there, with each class in order.

pub module

import ./batches { ask }
import ./classes as by_class
import ./labels { classify }
import ./moves { are_followed, are_inside, fits, is_put_back, span_start }
import ./recording { are_selected, is_struck_out }
import ./rotation
import ./sides { accepted, are_answered, is_partition, is_separated, keeps_sides, rejected }
import ./spreading
import ./stability { is_grouping, is_in_order, keeps_classes }
import ./swaps { note_swap }
import ./sweeping

// Puts the items of class 0 first, then those of class 1, and so on, and keeps each class in order.
// Class `c` is then `items[result[c]..result[c + 1]]`.
//
//     bounds = group<Task, 3>(edit tasks, task => Int(task.priority))
//
// There can be from 1 to 256 classes. It panics if `class_of` returns a number outside
// `0..classes`.
pub fn group<T: Any, classes, E>(
  edit items: [T],
  class_of: fn(T) -> Int fails E,
) -> ignorable [Size; classes + 1] fails E {
  require 1 <= classes <= by_class.max_classes
  claim if succeeds { classify.calls.size == items.size }
  claim if succeeds {
    result[classes] == items.size and is_grouping(items, old items, result, class_of)
  } else {
    keeps_classes(items, old items, class_of)
  }

  claim if succeeds and is_in_order(old items, class_of) { note_swap never called }

  with_empty_scratch(edit items, (edit all, edit scratch) => {
    group_with<T, classes, E>(edit all, edit scratch, class_of)
  })
}

// Like `group`, but often faster with scratch. It never needs more than there are items. The
// scratch keeps its values, though not their order.
pub fn group_with<T: Any, classes, E>(
  edit items: [T],
  edit scratch: [T],
  class_of: fn(T) -> Int fails E,
) -> ignorable [Size; classes + 1] fails E {
  require 1 <= classes <= by_class.max_classes
  claim if succeeds { classify.calls.size == items.size }
  claim if succeeds {
    result[classes] == items.size and is_grouping(items, old items, result, class_of)
  } else {
    keeps_classes(items, old items, class_of)
  }

  claim if succeeds and is_in_order(old items, class_of) { note_swap never called }

  by_class.group<T, classes, E>(edit items, edit scratch, class_of)
}

// Moves the items that pass the test to the front, and returns how many there are. Both they and
// the others stay in order. It's usually faster than `group` with two classes.
pub fn partition<T: Any, E>(edit items: [T], is_front: fn(T) -> Bool fails E) -> ignorable Size
    fails E {
  claim if succeeds { ask.calls.size == items.size }
  claim if succeeds { is_partition(items, old items, result, is_front) }

  claim keeps_sides(items, old items, is_front)
  claim if succeeds and is_separated(old items, is_front) { note_swap never called }

  with_empty_scratch(edit items, (edit all, edit scratch) => {
    partition_with(edit all, edit scratch, is_front)
  })
}

// Like `partition`, with scratch as for `group_with`.
pub fn partition_with<T: Any, E>(
  edit items: [T],
  edit scratch: [T],
  is_front: fn(T) -> Bool fails E,
) -> ignorable Size fails E {
  claim if succeeds { ask.calls.size == items.size }
  claim if succeeds { is_partition(items, old items, result, is_front) }

  claim keeps_sides(items, old items, is_front)
  claim if succeeds and is_separated(old items, is_front) { note_swap never called }

  sweeping.separate(edit items, edit scratch, :fewer, is_front)
}

// The stretch `items[start..end]`.
pub data Span { start: Size, end: Size }

// Brings the selected items together at `position`, which is the gap before `items[position]`, and
// returns where they are now. Both they and the others stay in order.
//
// Items beyond the farthest selected one on either side aren't written to. The rest take a few
// swaps each, and one more each time that the number of selected items doubles beyond about 16,000.
pub fn gather<T: Any, E>(
  edit items: [T],
  position: Int,
  is_selected: fn(T) -> Bool fails E,
) -> ignorable Span fails E {
  require 0 <= position <= items.size
  claim if succeeds { ask.calls.size == items.size }
  claim if succeeds {
    is_gathering(items, old items, position, result, is_selected)
  }

  claim keeps_sides(items, old items, is_selected)
  claim if succeeds and is_gathered(old items, position, is_selected) { note_swap never called }

  with_empty_scratch(edit items, (edit all, edit scratch) => {
    gather_with(edit all, position, edit scratch, is_selected)
  })
}

// Like `gather`, with scratch as for `group_with`. With room for all the selected items, it takes
// only a few swaps for each item, however many are selected.
pub fn gather_with<T: Any, E>(
  edit items: [T],
  position: Int,
  edit scratch: [T],
  is_selected: fn(T) -> Bool fails E,
) -> ignorable Span fails E {
  require 0 <= position <= items.size
  claim if succeeds { ask.calls.size == items.size }
  claim if succeeds {
    is_gathering(items, old items, position, result, is_selected)
  }

  claim keeps_sides(items, old items, is_selected)
  claim if succeeds and is_gathered(old items, position, is_selected) { note_swap never called }

  start = carry_to_end(edit items[..position], edit scratch, is_selected) catch failure {
    proof sides.kept_in_parts(items, old items, position, is_selected)
    fail failure
  }

  from_right = sweeping.separate(
    edit items[position..],
    edit scratch,
    :front,
    is_selected,
  ) catch failure {
    proof sides.kept_in_parts(items, old items, position, is_selected)
    fail failure
  }

  proof sides.kept_in_parts(items, old items, position, is_selected)
  proof sides.side_of_parts(old items, 0, position, items.size, sides.front, is_selected)
  Span { start, end: position + from_right }
}

// Why a move was refused: `position_outside`, or else `row_outside`, `row_not_ascending` or
// `mark_outside` with the entry that's at fault.
pub type MoveError = moves.MoveError

// Like `gather`, for the items in these rows, which have to be strictly ascending. It doesn't read
// or write beyond the position and the farthest of them on each side.
//
// A move that doesn't fit the list is refused, and nothing changes.
pub fn gather_rows<T: Any>(edit items: [T], rows: [Int], position: Int) -> ignorable Span
    fails MoveError {
  claim succeeds == fits(items.size, rows, position)
  claim if succeeds {
    is_span_of(result, items.size, rows, position)
  } else {
    identical(items, old items)
  }

  claim never allocates

  with_empty_scratch(edit items, (edit all, edit scratch) => {
    gather_rows_with(edit all, rows, position, edit scratch)
  })
}

// Like `gather_rows`, with scratch as for `gather_with`.
pub fn gather_rows_with<T: Any>(
  edit items: [T],
  rows: [Int],
  position: Int,
  edit scratch: [T],
) -> ignorable Span fails MoveError {
  claim succeeds == fits(items.size, rows, position)
  claim if succeeds {
    is_span_of(result, items.size, rows, position)
  } else {
    identical(items, old items) and identical(scratch, old scratch)
  }

  claim never allocates

  moves.check_move(items.size, rows, position)
  (start, end) = moves.reach(rows, position)

  // The test sees the items in order, so it can count them.
  var row = start, found = 0, next = rows.first() else end
  gather_with(edit items[start..end], position - start, edit scratch, _ => {
    is_selected = row == next
    row += 1
    if is_selected {
      found += 1
      next = rows.get(found) else end
    }

    is_selected
  })

  first = moves.find_span_start(rows, position, proof_only(items.size))
  Span { start: first, end: first + rows.size }
}

// Undoes `gather_rows`, given the same move. The items in its span go to the rows, in order, and
// the others fill the remaining rows, in order. It goes by place alone, so the items may have been
// edited since. It reaches no further than `gather_rows`, and has the same limit on swaps.
//
// Only a move that doesn't fit the list is refused, and then nothing changes. If rows have been
// inserted, removed or reordered since, undo that first, or drop the move.
pub fn put_back<T: Any>(edit items: [T], rows: [Int], position: Int) fails MoveError {
  claim succeeds == fits(items.size, rows, position)
  claim if succeeds {
    is_put_back(items, old items, rows, position)
  } else {
    identical(items, old items)
  }

  claim never allocates

  with_empty_scratch(edit items, (edit all, edit scratch) => {
    put_back_with(edit all, rows, position, edit scratch)
  })
}

// Like `put_back`, with scratch as for `gather_with`.
pub fn put_back_with<T: Any>(edit items: [T], rows: [Int], position: Int, edit scratch: [T])
    fails MoveError {
  claim succeeds == fits(items.size, rows, position)
  claim if succeeds {
    is_put_back(items, old items, rows, position)
  } else {
    identical(items, old items) and identical(scratch, old scratch)
  }

  claim never allocates

  moves.check_move(items.size, rows, position)
  spreading.put_back(edit items, edit scratch, rows, position)
}

// Replaces each mark with the row that its item has after `gather_rows`, in a list of this size.
// Marks can be in any order, and may repeat.
//
// If the move or a mark doesn't fit the list, the call is refused, and no mark changes.
pub fn follow(edit marks: [Int], size: Int, rows: [Int], position: Int) fails MoveError {
  claim succeeds == (fits(size, rows, position) and are_inside(size, old marks))
  claim if succeeds {
    are_followed(old marks, marks, size, rows, position)
  } else {
    marks == old marks
  }

  claim never allocates

  moves.check_move(size, rows, position)
  moves.check_marks(size, marks)
  start = moves.find_span_start(rows, position, proof_only(size))
  for edit mark in marks { mark = moves.row_after(rows, start, mark, proof_only(size)) }
}

// The reverse of `follow`, given the same move.
pub fn follow_back(edit marks: [Int], size: Int, rows: [Int], position: Int) fails MoveError {
  claim succeeds == (fits(size, rows, position) and are_inside(size, old marks))
  claim if succeeds {
    are_followed(marks, old marks, size, rows, position)
  } else {
    marks == old marks
  }

  claim never allocates

  moves.check_move(size, rows, position)
  moves.check_marks(size, marks)
  start = moves.find_span_start(rows, position, proof_only(size))
  for edit mark in marks { mark = moves.row_before(rows, start, mark, proof_only(size)) }
}

// More items were selected than the record has room for. `selected` counts them all.
pub data RecordTooSmall { selected: Size }

RecordTooSmall is Shown {
  fn text(self) -> Text {
    "the record needs room for {@selected.with_noun("row", "rows")}"
  }
}

// Like `gather`, but also writes the selected rows at the start of the record, as many as the span
// is long. With the position, they're a move for `put_back`, `follow` or `gather_rows`.
//
// It refuses a position outside the list before it runs the test, and a record that's too small
// afterward. Then, or if the test fails, no item changes. The record starts with a -1 for each item
// that was selected by then, as far as it has room, and the rest of it is left alone. So rows that
// were kept there are either as they were, or refused as a move.
pub fn gather_recording<T: Any, E>(
  edit items: [T],
  position: Int,
  edit record: [Int],
  is_selected: fn(T) -> Bool fails E,
) -> ignorable Span fails MoveError | RecordTooSmall | E {
  spec selected = accepted(old items, is_selected).size
  spec is_counted = 0 <= position <= items.size and are_answered(old items, is_selected)
  claim succeeds == (is_counted and selected <= record.size)
  claim if position < 0 or position > items.size {
    fails MoveError.position_outside and record == old record
  } else if fails {
    is_struck_out(record, old record, sides.count_until_failure(old items, is_selected))
  }

  claim if is_counted and fails {
    fails RecordTooSmall { selected: needed } and needed == selected
  }

  claim if succeeds {
    are_selected(record[..selected], old items, is_selected)
      and record[selected..] == (old record)[selected..]
      and is_span_of(result, items.size, record[..selected], position)
  } else {
    identical(items, old items)
  }

  with_empty_scratch(edit items, (edit all, edit scratch) => {
    gather_recording_with(edit all, position, edit record, edit scratch, is_selected)
  })
}

// Like `gather_recording`, with scratch as for `gather_with`.
pub fn gather_recording_with<T: Any, E>(
  edit items: [T],
  position: Int,
  edit record: [Int],
  edit scratch: [T],
  is_selected: fn(T) -> Bool fails E,
) -> ignorable Span fails MoveError | RecordTooSmall | E {
  spec selected = accepted(old items, is_selected).size
  spec is_counted = 0 <= position <= items.size and are_answered(old items, is_selected)
  claim succeeds == (is_counted and selected <= record.size)
  claim if position < 0 or position > items.size {
    fails MoveError.position_outside and record == old record
  } else if fails {
    is_struck_out(record, old record, sides.count_until_failure(old items, is_selected))
  }

  claim if is_counted and fails {
    fails RecordTooSmall { selected: needed } and needed == selected
  }

  claim if succeeds {
    are_selected(record[..selected], old items, is_selected)
      and record[selected..] == (old record)[selected..]
      and is_span_of(result, items.size, record[..selected], position)
  } else {
    identical(items, old items) and identical(scratch, old scratch)
  }

  moves.check_position(items.size, position)

  // Recording as `gather` goes would save a pass, but items would have moved before a refusal.
  count = recording.record_rows(items, edit record, is_selected)
  if count > record.size { fail RecordTooSmall { selected: count } }
  gather_rows_with(edit items, record[..count], position, edit scratch)
}

// Exchanges `items[..middle]` with `items[middle..]`, and returns where the first of those starts
// now. If either is empty, nothing is written.
pub fn rotate<T: Any>(edit items: [T], middle: Int) -> ignorable Size {
  require 0 <= middle <= items.size
  claim result == items.size - middle
  claim identical(items, (old items)[middle..] + (old items)[..middle])
  claim never allocates
  claim if succeeds and (middle == 0 or middle == items.size) { note_swap never called }

  rotation.rotate(edit items, middle)
  items.size - middle
}

// Like `rotate`, but faster when one side is short and fits in the scratch, which it overwrites.
// Only copying gains from scratch here, so the items have to be plain.
pub fn rotate_with<T: Plain>(edit items: [T], middle: Int, edit scratch: [T]) -> ignorable Size {
  require 0 <= middle <= items.size
  claim result == items.size - middle
  claim identical(items, (old items)[middle..] + (old items)[..middle])
  claim never allocates

  rotation.rotate_by_copying(edit items, middle, edit scratch)
  items.size - middle
}

// The rest of this file is private: two helpers, and then the words that the claims above use.

// Lends all the items and an empty scratch, which is the slice before the first item. An empty
// array of our own wouldn't do, since we couldn't drop it if the items' type is `must finish`.
inline fn with_empty_scratch<T: Any, R, E>(
  edit items: [T],
  work: fn(edit [T], edit [T]) -> R fails E,
) -> R fails E {
  // Slicing both at 0 shows the compiler that they don't overlap.
  work(edit items[0..], edit items[..0])
}

// Moves the selected items to the end, and returns where they start.
inline fn carry_to_end<T: Any, E>(
  edit items: [T],
  edit scratch: [T],
  is_selected: fn(T) -> Bool fails E,
) -> Size fails E {
  claim if succeeds { ask.calls.size == items.size }
  claim if succeeds {
    result <= items.size
      and identical(items[..result], rejected(old items, is_selected))
      and identical(items[result..], accepted(old items, is_selected))
  }

  claim keeps_sides(items, old items, is_selected)
  claim if succeeds and sides.comes_first(sides.back, old items, is_selected) {
    note_swap never called
  }

  sweeping.separate(edit items, edit scratch, :back, item => not is_selected(item))
}

// Whether the selected items are together at the position already.
spec fn is_gathered<T: Exact, E>(
  items: [T],
  position: Int,
  is_selected: fn(T) -> Bool fails E,
) -> Bool {
  0 <= position <= items.size
    and sides.comes_first(sides.back, items[..position], is_selected)
    and is_separated(items[position..], is_selected)
}

// Whether the span now has the selected items, and each side of it the others from that side of the
// position, all in order.
spec fn is_gathering<T: Exact, E>(
  now: [T],
  was: [T],
  position: Int,
  span: Span,
  is_selected: fn(T) -> Bool fails E,
) -> Bool {
  now.size == was.size
    and span.start <= position <= span.end <= now.size
    and identical(now[..span.start], rejected(was[..position], is_selected))
    and identical(now[span.start..span.end], accepted(was, is_selected))
    and identical(now[span.end..], rejected(was[position..], is_selected))
}

// Whether this is the span that a move's rows fill after gathering, in a list of this size.
spec fn is_span_of(span: Span, size: Int, rows: [Int], position: Int) -> Bool {
  span.start == span_start(rows, position)
    and span.end == span.start + rows.size
    and span.end <= size
}
