// Rearranges a small block whose destinations are known.

part proofs/shuffles

import ./swaps { note_swap }

// The most items that are rearranged at once. Their destinations are kept on the stack.
pub const capacity = 16_384

// Lends a table of zeros with room for `size`. Its own size is a power of two, from 256 up.
// Clearing the largest one would take longer than rearranging a short block does.
pub inline fn with_table<R, E>(size: Size, work: fn(edit [u16]) -> R fails E) -> R fails E {
  require size <= capacity

  if size <= 256 {
    var table = [u16(0); 256]
    work(edit table)
  } else if size <= 2048 {
    with_long_table<R, 2048, E>(work)
  } else {
    with_long_table<R, capacity, E>(work)
  }
}

// This isn't inline, or a short block would take as much stack as a long one.
fn with_long_table<R, size, E>(work: fn(edit [u16]) -> R fails E) -> R fails E {
  var table = [u16(0); size]
  work(edit table)
}

// Beyond this, two swaps through the scratch cost more than one that waits for the table.
const longest_through_scratch = 1024

// A shorter block's cycles end too often for following two at once to pay.
const shortest_in_pairs = 512

// Whether these are the numbers below their size, each exactly once.
pub spec fn is_shuffle(destinations: [u16]) -> Bool {
  every j in 0..destinations.size {
    destinations[j] < destinations.size and every i in 0..j { destinations[i] != destinations[j] }
  }
}

// Whether sending each item to its destination would give `goal`.
pub spec fn leads_to<T: Exact>(items: [T], destinations: [u16], goal: [T]) -> Bool {
  items.size == goal.size
    and destinations.size == goal.size
    and is_shuffle(destinations)
    and every at in 0..goal.size { identical(items[at], goal[destinations[at]]) }
}

// Moves `items[i]` to `items[destinations[i]]`, and may spoil the destinations.
internal fn permute<T: Any>(edit items: [T], edit destinations: [u16], edit scratch: [T]) {
  require destinations.size == items.size
  proved require is_shuffle(destinations)
  claim leads_to(old items, old destinations, items)
  claim if (old items).size == 0 { note_swap never called }

  if items.size <= min(scratch.size, longest_through_scratch) {
    // The scratch comes first here and second below, so that a record is read back the same way
    // that it was written. Otherwise the processor stalls on each one.
    for at in 0..items.size {
      invariant every i in 0..at { identical(scratch[destinations[i]], (old items)[i]) }
      invariant every i in at..items.size { identical(items[i], (old items)[i]) }

      swaps.swap_pair(edit scratch[destinations[at]], edit items[at])
    }

    swaps.exchange(edit items, edit scratch[..items.size])
  } else if items.size < shortest_in_pairs {
    follow_cycles(edit items, edit destinations)
  } else {
    follow_cycles_in_pairs(edit items, edit destinations)
  }
}

// This takes fewer swaps than going through scratch, but is slower, since each waits for the last.
fn follow_cycles<T: Any>(edit items: [T], edit destinations: [u16]) {
  require destinations.size == items.size
  proved require is_shuffle(destinations)
  claim leads_to(old items, old destinations, items)

  // The table is out of date at the place that's being worked on, and at those before it.
  proof goal_exists(items, destinations)
  spec goal = permuted(items, destinations)
  spec var current = destinations
  for at in 0..items.size {
    invariant leads_to(items, current, goal)
    invariant every i in 0..items.size {
      current[i] == if i < at { i } else { destinations[i] }
    }

    // Each swap sends the item at `at` home, and brings in the next one of its cycle.
    var to = destinations[at]
    while to != at {
      invariant leads_to(items, current, goal)
      invariant every i in 0..items.size {
        current[i] == if i < at { i } else if i == at { to } else { destinations[i] }
      }

      decreases misplaced(current)

      proof sending_home(items, current, goal, at)
      spec current = swapped(current, at, to)
      swaps.swap_at(edit items, at, to)
      to = replace(edit destinations[to], to)
    }
  }
}

// Sends items home from the first two places that have a wrong one, so that the processor can work
// on one swap while the other waits. Every other place up to the second has its own item.
fn follow_cycles_in_pairs<T: Any>(edit items: [T], edit destinations: [u16]) {
  require destinations.size == items.size
  proved require is_shuffle(destinations)
  claim leads_to(old items, old destinations, items)

  proof goal_exists(items, destinations)
  spec goal = permuted(items, destinations)
  var first = next_misplaced(destinations, 0), second = next_misplaced(destinations, first + 1)
  while second < items.size {
    invariant leads_to(items, destinations, goal)
    invariant first < second
    invariant every i in 0..min(second, items.size) { i == first or destinations[i] == i }
    decreases items.size - second

    var first_to = destinations[first], second_to = destinations[second]
    spec var current = destinations
    while min(first_to, second_to) > second {
      invariant leads_to(items, current, goal)
      invariant current[first] == first_to and current[second] == second_to
      invariant every i in 0..items.size {
        i == first or i == second or current[i] == destinations[i]
      }

      invariant every i in 0..second { i == first or destinations[i] == i }
      decreases misplaced(current)

      proof sending_home(items, current, goal, first)
      spec current = swapped(current, first, first_to)
      proof sending_home(swapped(items, first, first_to), current, goal, second)
      spec current = swapped(current, second, second_to)
      (first_next, second_next) = (destinations[first_to], destinations[second_to])
      destinations[first_to] = first_to
      destinations[second_to] = second_to
      swaps.swap_at(edit items, first, first_to)
      swaps.swap_at(edit items, second, second_to)
      (first_to, second_to) = (first_next, second_next)
    }

    // At least one of the two items belongs in one of the two places.
    prove first_to == first or first_to >= second
    prove second_to == first or second_to >= second
    if first_to == second or second_to == first {
      proof swapping_keeps_goal(items, current, goal, first, second)
      spec current = swapped(current, first, second)
      swaps.swap_at(edit items, first, second)
      (first_to, second_to) = (second_to, first_to)
    }

    (destinations[first], destinations[second]) = (first_to, second_to)
    prove destinations == current
    if first_to == first { first = next_misplaced(destinations, second) }
    second = next_misplaced(destinations, max(second, first + 1))
  }

  // No other item is left to take the first one's place.
  proof if first < items.size { prove destinations[source_of(destinations, first)] == first }
}

// The first place from `start` on that has a wrong item, or else one that's past the end.
inline fn next_misplaced(destinations: [u16], start: Size) -> Size {
  claim start <= result <= max(start, destinations.size)
  claim result >= destinations.size or destinations[result] != result
  claim every at in start..result { destinations[at] == at }

  var at = start
  while at < destinations.size and destinations[at] == at { at += 1 }
  at
}
