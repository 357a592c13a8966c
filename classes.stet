// Groups a slice into any number of classes, a block at a time.

import ./fetching { step_size }
import ./joining { Bounds, bounds_of }
import ./pages
import ./permuting { block_capacity }

// A class is kept in a byte.
pub const max_classes = 256

// Blocks are only shrunk to fit the scratch if it's this large. Below that, the extra joins cost
// more than the scratch saves.
const least_scratch_per_class = 256

// Setting up a whole block's tables would take longer than grouping a short slice does.
const short_capacity = 256

pub fn group<T: Any, classes, E>(
  edit items: [T],
  edit scratch: [T],
  class_of: fn(T) -> Int fails E,
) -> Bounds<classes> fails E {
  (prefix, next_class) = grouped_prefix<T, classes, E>(items, class_of)

  // The test has already seen the item that ended the prefix, and mustn't see it again.
  var known_class = copy next_class
  joining.group_rest(edit items, edit scratch, prefix, (edit all, edit spare, start) => {
    first_class = known_class.take() else checked_class<classes>(class_of(all[start]))
    counts = group_block<T, classes, E>(edit all[start..], edit spare, first_class, class_of)
    bounds_of(start, counts)
  })
}

// Groups a block at the start of `items`, in the fastest way that the scratch allows, and returns
// the size of each class in it.
fn group_block<T: Any, classes, E>(
  edit items: [T],
  edit scratch: [T],
  first_class: u8,
  class_of: fn(T) -> Int fails E,
) -> [Size; classes] fails E {
  if min(items.size, scratch.size) >= pages.smallest_block(classes) {
    return pages.group_block<T, classes, E>(edit items, edit scratch, first_class, item => {
      checked_class<classes>(class_of(item))
    })
  }

  if items.size <= short_capacity {
    return sort_block<T, classes, short_capacity, E>(
      edit items,
      edit scratch,
      first_class,
      class_of,
    )
  }

  var size = min(items.size, block_capacity)
  if scratch.size >= classes * least_scratch_per_class { size = min(size, scratch.size) }
  sort_block<T, classes, block_capacity, E>(edit items[..size], edit scratch, first_class, class_of)
}

// An answer that isn't one of the classes is the caller's mistake, and panics here.
inline fn checked_class<classes>(answer: Int) -> u8 {
  claim result < classes

  if not (0 <= answer < classes) { panic("the test returned a class that's out of range") }
  u8(answer)
}

// Finds the longest prefix that's grouped already, and the class of the item after it.
simd fn grouped_prefix<T: Any, classes, E>(
  items: [T],
  class_of: fn(T) -> Int fails E,
) -> (Bounds<classes>, u8?) fails E {
  var bounds: Bounds<classes> = [0; classes + 1], current: u8 = 0, from: Size = 0
  while find_other_class(items, from, current, class_of) is some((at, answer)) {
    decreases items.size - from

    class = checked_class<classes>(answer)
    bounds[Int(current) + 1..].fill(at)
    if class < current { return (bounds, class) }
    current = class
    from = at + 1
  }

  bounds[Int(current) + 1..].fill(items.size)
  (bounds, none)
}

// Finds the next item that isn't of this class, and returns its position and the test's answer.
inline fn find_other_class<T: Any, E>(
  items: [T],
  from: Size,
  class: Int,
  class_of: fn(T) -> Int fails E,
) -> (Size, Int)? fails E {
  claim if succeeds and result is some((at, _)) { from <= at < items.size }

  var start = from
  while start + fetching.shortest_fetched <= items.size {
    fetching.fetch_after(items, start)
    for k, item in items[start..start + step_size] {
      answer = class_of(item)
      if answer != class { return (start + k, answer) }
    }

    start += step_size
  }

  for at in start..items.size {
    answer = class_of(items[at])
    if answer != class { return (at, answer) }
  }

  none
}

// Groups all of `items` by a counting sort. Nothing moves until the test has seen them all.
fn sort_block<T: Any, classes, capacity, E>(
  edit items: [T],
  edit scratch: [T],
  first_class: u8,
  class_of: fn(T) -> Int fails E,
) -> [Size; classes] fails E {
  require 1 <= items.size <= capacity

  size = items.size
  var labels = [first_class; capacity], destinations = [u16(0); capacity]
  var counts: [Size; classes] = [0; classes]
  counts[first_class] = 1
  for at in 1..size {
    class = checked_class<classes>(class_of(items[at]))
    labels[at] = class
    destinations[at] = u16(counts[class])
    counts[class] += 1
  }

  // So far, each destination is counted from the start of its own class.
  var starts = [u16(0); classes]
  for class in 1..classes { starts[class] = starts[class - 1] + u16(counts[class - 1]) }
  for at in 0..size { destinations[at] += starts[labels[at]] }

  permuting.permute(edit items, edit destinations[..size], edit scratch)
  counts
}
