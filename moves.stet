// The ways that items are moved. Apart from the copies in `rotate_with`, every write to a caller's
// items or scratch is a call of `swap_pair` or `swap_at`, so that the tests can count them. Swaps
// work for any type of item, and can't lose or duplicate one.

import ./fetching { Place, step_size }

pub inline fn swap_pair<T: Any>(edit left: T, edit right: T) {
  note_swap(left, right)
  swap(edit left, edit right)
}

// This is faster than `swap_pair` on records, since it moves several fields at a time.
pub inline fn swap_at<T: Any>(edit items: [T], i: Int, j: Int) {
  note_swap(items[i], items[j])
  items.swap(i, j)
}

// The tests record the calls of this. Recording those of `swap_at` would copy the slice each time.
inline fn note_swap<T: Any>(_left: T, _right: T) {}

// Swaps each item of one stretch with the item at the same place in the other.
pub simd fn exchange<T: Any>(edit left: [T], edit right: [T]) {
  require left.size == right.size

  for i in 0..left.size { swap_pair(edit left[i], edit right[i]) }
}

// Exchanges two stretches of one slice, and meanwhile fetches the one that starts at `next`.
pub inline fn exchange_at<T: Any>(
  edit items: [T],
  left: Size,
  right: Size,
  size: Size,
  next: Place,
) {
  require left + size <= items.size, right + size <= items.size

  var done: Size = 0
  while done + step_size <= size {
    fetching.fetch_share(items, next, size, done)
    for k in done..done + step_size { swap_at(edit items, left + k, right + k) }
    done += step_size
  }

  for k in done..size { swap_at(edit items, left + k, right + k) }
}

// Moves all but the first `distance` items that far toward the start. Those first ones end up
// last, rotated by the number of items that passed them.
pub simd fn slide_down<T: Any>(edit items: [T], distance: Size) {
  require distance <= items.size

  count = items.size - distance
  var done: Size = 0
  while done + step_size <= count {
    fetching.fetch_after(items, done + distance)
    for at in done..done + step_size { swap_at(edit items, at, at + distance) }
    done += step_size
  }

  for at in done..count { swap_at(edit items, at, at + distance) }
}

// The mirror image of `slide_down`.
pub simd fn slide_up<T: Any>(edit items: [T], distance: Size) {
  require distance <= items.size

  var left: Size = items.size - distance
  while left >= step_size {
    fetching.fetch_before(items, left)
    for at in reverse left - step_size..left { swap_at(edit items, at, at + distance) }
    left -= step_size
  }

  for at in reverse 0..left { swap_at(edit items, at, at + distance) }
}

pub inline fn reverse_items<T: Any>(edit items: [T]) {
  for at in 0..items.size / 2 { swap_at(edit items, at, items.size - 1 - at) }
}

// Reverses `items[start..end]`, and meanwhile fetches half as many items from `next`.
pub inline fn reverse_fetching<T: Any>(edit items: [T], start: Size, end: Size, next: Place) {
  require start <= end <= items.size

  half = (end - start) / 2
  var done: Size = 0
  while done + step_size <= half {
    fetching.fetch_share(items, next, half, done)
    for k in done..done + step_size { swap_at(edit items, start + k, end - 1 - k) }
    done += step_size
  }

  reverse_items(edit items[start + done..end - done])
}
