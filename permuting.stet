// Rearranges a small block whose destinations are known.

import ./moves

// The most items that a sweep carries at once without scratch. Their ranks are on the stack.
pub const block_capacity = 4096

// Beyond this, two swaps through the scratch cost more than one that waits for the table.
const longest_through_scratch = 1024

// Moves `items[i]` to `items[destinations[i]]`, and may spoil the destinations.
pub fn permute<T: Any>(edit items: [T], edit destinations: [u16], edit scratch: [T]) {
  require destinations.size == items.size

  if items.size <= min(scratch.size, longest_through_scratch) {
    for at in 0..items.size {
      moves.swap_pair(edit items[at], edit scratch[destinations[at]])
    }

    moves.exchange(edit items, edit scratch[..items.size])
  } else {
    follow_cycles(edit items, edit destinations)
  }
}

// This takes fewer swaps than going through scratch, but is slower, since each waits for the last.
fn follow_cycles<T: Any>(edit items: [T], edit destinations: [u16]) {
  require destinations.size == items.size

  for at in 0..items.size {
    // Each swap sends the item at `at` home, and brings in the next one of its cycle.
    var to = destinations[at]
    while to != at {
      moves.swap_at(edit items, at, to)
      to = replace(edit destinations[to], to)
    }
  }
}
