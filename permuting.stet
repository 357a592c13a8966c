// Rearranges a small block whose destinations are known.

import ./moves

// The most items that are rearranged at once. Their destinations are kept on the stack.
pub const capacity = 16_384

// Lends a table of zeros with room for `size`. Its own size is a power of two, from 256 up.
// Clearing the largest one would take longer than rearranging a short block does.
pub inline fn with_table<R, E>(size: Size, work: fn(edit [u16]) -> R fails E) -> R fails E {
  require size <= capacity

  if size <= 256 {
    var table = [u16(0); 256]
    work(edit table)
  } else if size <= 2048 {
    with_long_table<R, 2048, E>(work)
  } else {
    with_long_table<R, capacity, E>(work)
  }
}

// This isn't inline, or a short block would take as much stack as a long one.
fn with_long_table<R, size, E>(work: fn(edit [u16]) -> R fails E) -> R fails E {
  var table = [u16(0); size]
  work(edit table)
}

// Beyond this, two swaps through the scratch cost more than one that waits for the table.
const longest_through_scratch = 1024

// A shorter block's cycles end too often for following two at once to pay.
const shortest_in_pairs = 512

// Moves `items[i]` to `items[destinations[i]]`, and may spoil the destinations.
pub fn permute<T: Any>(edit items: [T], edit destinations: [u16], edit scratch: [T]) {
  require destinations.size == items.size

  if items.size <= min(scratch.size, longest_through_scratch) {
    // The scratch comes first here and second below, so that a record is read back the same way
    // that it was written. Otherwise the processor stalls on each one.
    for at in 0..items.size {
      moves.swap_pair(edit scratch[destinations[at]], edit items[at])
    }

    moves.exchange(edit items, edit scratch[..items.size])
  } else if items.size < shortest_in_pairs {
    follow_cycles(edit items, edit destinations)
  } else {
    follow_cycles_in_pairs(edit items, edit destinations)
  }
}

// This takes fewer swaps than going through scratch, but is slower, since each waits for the last.
fn follow_cycles<T: Any>(edit items: [T], edit destinations: [u16]) {
  require destinations.size == items.size

  for at in 0..items.size {
    // Each swap sends the item at `at` home, and brings in the next one of its cycle.
    var to = destinations[at]
    while to != at {
      moves.swap_at(edit items, at, to)
      to = replace(edit destinations[to], to)
    }
  }
}

// Sends items home from the first two places that have a wrong one, so that the processor can work
// on one swap while the other waits. Every other place up to the second has its own item.
fn follow_cycles_in_pairs<T: Any>(edit items: [T], edit destinations: [u16]) {
  require destinations.size == items.size

  var first = next_misplaced(destinations, 0), second = next_misplaced(destinations, first + 1)
  while second < items.size {
    var first_to = destinations[first], second_to = destinations[second]
    while min(first_to, second_to) > second {
      (first_next, second_next) = (destinations[first_to], destinations[second_to])
      destinations[first_to] = first_to
      destinations[second_to] = second_to
      moves.swap_at(edit items, first, first_to)
      moves.swap_at(edit items, second, second_to)
      (first_to, second_to) = (first_next, second_next)
    }

    // At least one of the two items belongs in one of the two places.
    if first_to == second or second_to == first {
      moves.swap_at(edit items, first, second)
      (first_to, second_to) = (second_to, first_to)
    }

    (destinations[first], destinations[second]) = (first_to, second_to)
    if first_to == first { first = next_misplaced(destinations, second) }
    second = next_misplaced(destinations, max(second, first + 1))
  }
}

// The first place from `start` on that has a wrong item, or else one that's past the end.
inline fn next_misplaced(destinations: [u16], start: Size) -> Size {
  var at = start
  while at < destinations.size and destinations[at] == at { at += 1 }
  at
}
