// Rearranges a small block whose destinations are known.

import ./moves

// The most items that are rearranged at once. Their destinations are kept on the stack.
pub const capacity = 16_384

// Lends a table of zeros with room for `size`. Its own size is a power of two, from 256 up.
// Clearing the largest one would take longer than rearranging a short block does.
pub inline fn with_table<R, E>(size: Size, work: fn(edit [u16]) -> R fails E) -> R fails E {
  require size <= capacity

  if size <= 256 {
    var table = [u16(0); 256]
    work(edit table)
  } else if size <= 2048 {
    with_long_table<R, 2048, E>(work)
  } else {
    with_long_table<R, capacity, E>(work)
  }
}

// This isn't inline, or a short block would take as much stack as a long one.
fn with_long_table<R, size, E>(work: fn(edit [u16]) -> R fails E) -> R fails E {
  var table = [u16(0); size]
  work(edit table)
}

// Beyond this, two swaps through the scratch cost more than one that waits for the table.
const longest_through_scratch = 1024

// Moves `items[i]` to `items[destinations[i]]`, and may spoil the destinations.
pub fn permute<T: Any>(edit items: [T], edit destinations: [u16], edit scratch: [T]) {
  require destinations.size == items.size

  if items.size <= min(scratch.size, longest_through_scratch) {
    for at in 0..items.size {
      moves.swap_pair(edit items[at], edit scratch[destinations[at]])
    }

    moves.exchange(edit items, edit scratch[..items.size])
  } else {
    follow_cycles(edit items, edit destinations)
  }
}

// This takes fewer swaps than going through scratch, but is slower, since each waits for the last.
fn follow_cycles<T: Any>(edit items: [T], edit destinations: [u16]) {
  require destinations.size == items.size

  for at in 0..items.size {
    // Each swap sends the item at `at` home, and brings in the next one of its cycle.
    var to = destinations[at]
    while to != at {
      moves.swap_at(edit items, at, to)
      to = replace(edit destinations[to], to)
    }
  }
}
