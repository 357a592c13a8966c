// Turns a caller's test into a move's rows, without moving any item.

import ./batches { ask }
import ./moves { fits }
import ./sides { accepted, are_answered, count_until_failure, front, side_of }

// Whether these are exactly the rows whose items pass the test, in ascending order.
pub spec fn are_selected<T: Exact, E>(
  rows: [Int],
  items: [T],
  is_selected: fn(T) -> Bool fails E,
) -> Bool {
  fits(items.size, rows, 0)
    and every row in 0..items.size { rows.has(row) == (side_of(items[row], is_selected) == front) }
}

// Whether the record now starts with `count` entries of -1, as far as it has room, and the rest was
// left alone.
pub spec fn is_struck_out(now: [Int], was: [Int], count: Int) -> Bool {
  now.size == was.size and every entry in 0..was.size {
    now[entry] == if entry < count { -1 } else { was[entry] }
  }
}

// Writes the rows that pass the test at the start of the record, as far as it has room. Returns how
// many passed in all.
//
// If the test fails or the room runs out, each row that was written becomes -1. Those rows aren't
// the caller's move, but could pass for one.
pub fn record_rows<T: Any, E>(
  items: [T],
  edit record: [Int],
  is_selected: fn(T) -> Bool fails E,
) -> Size fails E {
  claim if succeeds { ask.calls.size == items.size }
  claim succeeds == are_answered(items, is_selected)
  claim if succeeds { result == accepted(items, is_selected).size }
  claim if succeeds and result <= record.size {
    are_selected(record[..result], items, is_selected)
      and record[result..] == (old record)[result..]
  } else {
    is_struck_out(record, old record, count_until_failure(items, is_selected))
  }

  var selected: Size = 0
  for row, item in items {
    invariant ask.calls.size == row and selected <= row
    invariant are_answered(items[..row], is_selected)
    invariant selected == accepted(items[..row], is_selected).size
    invariant if selected <= record.size {
      are_selected(record[..selected], items[..row], is_selected)
        and record[selected..] == (old record)[selected..]
    }

    passes = ask(item, is_selected) catch failure {
      record[..min(selected, record.size)].fill(-1)
      fail failure
    }

    if not passes { continue }
    if selected < record.size { record[selected] = row }
    selected += 1
  }

  if selected > record.size { record.fill(-1) }
  selected
}
