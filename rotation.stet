// Exchanges two adjacent stretches of a slice.

import ./moves

// Exchanging stretches that are shorter than this is slower than reversing, since each exchange has
// to wait for the stores of the one before.
const shortest_exchange = 32

// Moves the items before `middle` to the end, in at most one swap for each item. If either side is
// empty, it writes nothing.
pub fn rotate<T: Any>(edit items: [T], middle: Size) {
  require middle <= items.size

  // Each pass takes the shorter side past as many items of the longer, which are then in place.
  var start: Size = 0, split = middle, end = items.size
  while min(split - start, end - split) >= shortest_exchange {
    decreases end - start

    left_size = split - start
    right_size = end - split
    if left_size <= right_size {
      moves.exchange(edit items[start..split], edit items[split..split + left_size])
      start = split
      split += left_size
    } else {
      moves.exchange(edit items[split - right_size..split], edit items[split..end])
      end = split
      split -= right_size
    }
  }

  if start < split < end {
    moves.rotate_by_reversing(edit items[start..end], split - start)
  }
}

// Like `rotate`, but copies the shorter side out to the scratch if it fits there.
pub fn rotate_by_copying<T: Plain>(edit items: [T], middle: Size, edit scratch: [T]) {
  require middle <= items.size

  right_size = items.size - middle
  shorter = min(middle, right_size)
  if shorter == 0 { return }

  // The shorter side is copied twice, so once it's much of the whole, swapping is faster.
  if shorter > scratch.size or shorter > items.size / 16 {
    rotate(edit items, middle)
  } else if middle <= right_size {
    scratch[..middle].copy_from(items[..middle])
    items.copy_items(middle, 0, right_size)
    items[right_size..].copy_from(scratch[..middle])
  } else {
    scratch[..right_size].copy_from(items[middle..])
    items.copy_items(0, right_size, middle)
    items[..right_size].copy_from(scratch[..right_size])
  }
}
