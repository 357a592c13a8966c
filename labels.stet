// Runs a test on a batch of items at a time, and keeps each one's class as a label. A loop that
// does nothing else has no branch that depends on an answer, and often runs on vectors.

part proofs/prefixes

import masks
import ./batches { batch_size, bits_below, bits_of }
import ./fetching { step_size }
import ./joining { Bounds }
import ./stability { are_bounds, are_labels, is_grouping, is_in_order, is_in_place, label }

// A grouped prefix that's shorter than this is left to the first block, which saves a join.
const shortest_prefix = 32

// Every run of the test is a call of this, so that claims can count them. An answer that isn't one
// of the classes is the caller's mistake, and panics here.
pub inline fn classify<T: Any, classes, E>(item: T, class_of: fn(T) -> Int fails E) -> u8 fails E {
  claim if succeeds { result < classes }
  claim if succeeds { result == label(item, class_of) }

  answer = class_of(item)
  if not (0 <= answer < classes) { panic("the test returned a class that's out of range") }
  u8(answer)
}

// Labels the batch that begins at `start`, and returns its size.
pub inline fn read_labels<T: Any, classes, E>(
  items: [T],
  start: Size,
  edit labels: [u8],
  class_of: fn(T) -> Int fails E,
) -> Size fails E {
  require start < items.size, labels.size == batch_size
  claim if succeeds { classify.calls.size == result }
  claim if succeeds { result == min(batch_size, items.size - start) }
  claim if succeeds {
    every k in 0..result { labels[k] < classes }
  }

  claim if succeeds {
    every k in 0..result { labels[k] == label(items[start + k], class_of) }
  }

  if start + batch_size <= items.size {
    batch = items[start..start + batch_size]
    for k in 0..batch_size {
      invariant classify.calls.size == k
      invariant every i in 0..k { labels[i] < classes }
      invariant every i in 0..k { labels[i] == label(items[start + i], class_of) }

      labels[k] = classify<T, classes, E>(batch[k], class_of)
    }

    return batch_size
  }

  for k, item in items[start..] {
    invariant classify.calls.size == k
    invariant every i in 0..k { labels[i] < classes }
    invariant every i in 0..k { labels[i] == label(items[start + i], class_of) }

    labels[k] = classify<T, classes, E>(item, class_of)
  }

  items.size - start
}

// Finds a prefix that's grouped already, which is the whole slice if that is. Also returns the part
// of `labels` that has the classes of the items after it that the test has seen.
pub simd fn grouped_prefix<T: Any, classes, E>(
  items: [T],
  edit labels: [u8; batch_size + 1],
  class_of: fn(T) -> Int fails E,
) -> (Bounds<classes>, Size, Size) fails E {
  claim if succeeds {
    classify.calls.size == result.0[classes] + result.2 - result.1
  }

  claim if succeeds {
    (bounds, from, to) = result
    are_bounds(bounds, items.size)
      and from <= to <= labels.size
      and to - from <= min(batch_size, items.size - bounds[classes])
      and every class in labels[from..to] { class < classes }
  }

  claim if succeeds { is_grouping(items, items, result.0, class_of) }
  claim if succeeds {
    are_labels(labels[result.1..result.2], items[result.0[classes]..], class_of)
  }

  claim if succeeds and is_in_order(items, class_of) { result.0[classes] == items.size }

  // The first label is that of the item before the batch.
  var ends: Bounds<classes> = [0; classes + 1], current: u8 = 0
  var start: Size = 0
  while start < items.size {
    invariant classify.calls.size == start
    invariant start <= items.size and (start == 0 or start >= min(batch_size, items.size))
    invariant current < classes and are_ends(ends, start) and (start > 0 or current == 0)
    invariant is_prefix(labels_of(items, class_of), ends, current, start)

    if start + fetching.shortest_fetched <= items.size {
      for step in 0..batch_size by step_size { fetching.fetch_after(items, start + step) }
    }

    size = read_labels<T, classes, E>(items, start, edit labels[1..], class_of)
    prove every at in start..start + size { label(items[at], class_of) == labels[at - start + 1] }
    if masks.bitmask_x64(k => labels[k + 1] != current) == 0 {
      prove every k in 0..batch_size { labels[k + 1] == current }
      start += size
      continue
    }

    labels[0] = current
    count = count_in_order(labels, size)
    prove if is_in_order(items, class_of) { count == size }
    if count < size and start + count < shortest_prefix {
      proof stability.grouped_in_place(items, ends, class_of)
      return (ends, 1, size + 1)
    }

    spec earlier_ends = ends
    note_ends(edit ends, labels, start, count)
    proof prefix_grows(labels_of(items, class_of), earlier_ends, ends, labels, start, count)
    current = labels[count]
    if count < size {
      bounds = with_empty_classes(ends, current, start + count)
      proof prefix_is_grouped(items, ends, current, bounds, class_of)
      return (bounds, count + 1, size + 1)
    }

    start += size
  }

  bounds = with_empty_classes(ends, current, items.size)
  proof prefix_is_grouped(items, ends, current, bounds, class_of)
  (bounds, 0, 0)
}

// How many of the `size` labels after the first are at least as large as all before them.
inline fn count_in_order(labels: [u8; batch_size + 1], size: Size) -> Size {
  require size <= batch_size
  claim result <= size and (result == size or labels[result + 1] < labels[result])
  claim every j in 0..result + 1 {
    every i in 0..j { labels[i] <= labels[j] }
  }

  descents = masks.bitmask_x64(k => labels[k + 1] < labels[k])
  count = min(descents.trailing_zeros(), size)
  proof batches.lowest_bit(descents)
  prove every k in 0..count { labels[k] <= labels[k + 1] } by { prove not has_bit(descents, k) }
  proof steps_ascend(labels, count)
  count
}

// Notes where each class ends that does so among the first `count` items of a batch.
inline fn note_ends(edit ends: [Size], labels: [u8; batch_size + 1], start: Size, count: Size) {
  require count <= batch_size
  proved require every k in 0..count + 1 { labels[k] < ends.size - 1 }
  proved require every j in 0..count + 1 {
    every i in 0..j { labels[i] <= labels[j] }
  }

  claim are_noted(ends, old ends, labels, start, count)

  ascents = masks.bitmask_x64(k => labels[k + 1] > labels[k])
  counted = if count < 64 { ascents & bits_below(count) } else { ascents }
  prove every k in 0..64 { has_bit(counted, k) == (k < count and has_bit(ascents, k)) } by bits
  prove every k in 0..64 {
    has_bit(counted, k) == (k < count and labels[k + 1] > labels[k])
  }

  for k in bits_of(counted) {
    invariant _rest.mask == counted
    invariant are_noted(ends, old ends, labels, start, min(_rest.lowest(), count))

    ends[Int(labels[k]) + 1] = start + k
  }
}

// Completes the bounds of a prefix, given the ends of its earlier classes that have any items.
inline fn with_empty_classes<classes>(
  ends: Bounds<classes>,
  last: u8,
  size: Size,
) -> Bounds<classes> {
  proved require are_ends(ends, size), last < classes
  claim are_bounds(result, size) and result[classes] == size
  claim every class in 0..classes { is_completed(result, ends, last, size, class) }

  var bounds = ends
  for class in 0..classes {
    invariant are_bounds(bounds[..class + 1], size)
    invariant every c in 0..class { is_completed(bounds, ends, last, size, c) }

    bounds[class + 1] = if class < last { max(ends[class + 1], bounds[class]) } else { size }
  }

  bounds
}
