// Runs a test on a batch of items at a time, and keeps each one's class as a label. A loop that
// does nothing else has no branch that depends on an answer, and often runs on vectors.

import masks
import ./fetching { step_size }
import ./joining { Bounds }
import ./rows { bits_below, each_bit }

pub const batch_size = 64

// A grouped prefix that's shorter than this is left to the first block, which saves a join.
const shortest_prefix = 32

// An answer that isn't one of the classes is the caller's mistake, and panics here.
pub inline fn checked_class<classes>(answer: Int) -> u8 {
  claim result < classes

  if not (0 <= answer < classes) { panic("the test returned a class that's out of range") }
  u8(answer)
}

// Labels the batch that begins at `start`, and returns its size.
pub inline fn read_batch<T: Any, classes, E>(
  items: [T],
  start: Size,
  edit labels: [u8],
  class_of: fn(T) -> Int fails E,
) -> Size fails E {
  require start < items.size, labels.size == batch_size
  claim if succeeds { result == min(batch_size, items.size - start) }

  if start + batch_size <= items.size {
    batch = items[start..start + batch_size]
    for k in 0..batch_size { labels[k] = checked_class<classes>(class_of(batch[k])) }
    return batch_size
  }

  for k, item in items[start..] { labels[k] = checked_class<classes>(class_of(item)) }
  items.size - start
}

// Finds a prefix that's grouped already, which is the whole slice if that is. Also returns the part
// of `labels` that has the classes of the items after it that the test has seen.
pub simd fn grouped_prefix<T: Any, classes, E>(
  items: [T],
  edit labels: [u8; batch_size + 1],
  class_of: fn(T) -> Int fails E,
) -> (Bounds<classes>, Size, Size) fails E {
  // The first label is that of the item before the batch.
  var ends: Bounds<classes> = [0; classes + 1], current: u8 = 0
  for start in 0..items.size by batch_size {
    if start + fetching.shortest_fetched <= items.size {
      for step in 0..batch_size by step_size { fetching.fetch_after(items, start + step) }
    }

    size = read_batch<T, classes, E>(items, start, edit labels[1..], class_of)
    if masks.bitmask_x64(k => labels[k + 1] != current) == 0 { continue }

    labels[0] = current
    descents = masks.bitmask_x64(k => labels[k + 1] < labels[k])
    ascents = masks.bitmask_x64(k => labels[k + 1] > labels[k])
    count = min(descents.trailing_zeros(), size)
    if count < size and start + count < shortest_prefix { return (ends, 1, size + 1) }

    each_bit(if count < 64 { ascents & bits_below(count) } else { ascents }, k => {
      ends[Int(labels[k]) + 1] = start + k
    })

    current = labels[count]
    if count < size {
      return (with_empty_classes(ends, current, start + count), count + 1, size + 1)
    }
  }

  (with_empty_classes(ends, current, items.size), 0, 0)
}

// Completes the bounds of a prefix, given the ends of its earlier classes that have any items.
inline fn with_empty_classes<classes>(
  ends: Bounds<classes>,
  last: u8,
  size: Size,
) -> Bounds<classes> {
  var bounds = ends
  for class in 0..classes {
    bounds[class + 1] = if class < last { max(ends[class + 1], bounds[class]) } else { size }
  }

  bounds
}
