// Rearranges a small block whose destinations are known.

import ./moves

// The most items that are rearranged at once. Their destinations are kept on the stack, and a
// block of numbers this long still fits in the first-level cache.
pub const block_capacity = 4096

// Moves `items[i]` to `items[destinations[i]]`, and may spoil the destinations.
pub fn permute<T: Any>(edit items: [T], edit destinations: [u16], edit scratch: [T]) {
  require destinations.size == items.size

  if items.size <= scratch.size {
    for at in 0..items.size {
      moves.swap_pair(edit items[at], edit scratch[destinations[at]])
    }

    moves.exchange(edit items, edit scratch[..items.size])
  } else {
    follow_cycles(edit items, edit destinations)
  }
}

// This takes fewer swaps than going through scratch, but is slower, since each waits for the last.
fn follow_cycles<T: Any>(edit items: [T], edit destinations: [u16]) {
  require destinations.size == items.size

  for at in 0..items.size {
    // Each swap sends the item at `at` home, and brings in the next one of its cycle.
    var to = destinations[at]
    while to != at {
      moves.swap_at(edit items, at, to)
      to = replace(edit destinations[to], to)
    }
  }
}
