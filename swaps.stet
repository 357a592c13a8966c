// The ways that items are swapped. Apart from the copies in `rotate_with`, every write to a
// caller's items or scratch is a call of `swap_pair` or `swap_at`, so that the tests can count
// them. Swaps work for any type of item, and can't lose or duplicate one.

import ./fetching { Place, step_size }

pub inline fn swap_pair<T: Any>(edit left: T, edit right: T) {
  note_swap(left, right)
  swap(edit left, edit right)
}

// This is faster than `swap_pair` on records, since it moves several fields at a time.
pub inline fn swap_at<T: Any>(edit items: [T], i: Int, j: Int) {
  note_swap(items[i], items[j])
  items.swap(i, j)
}

// Claims and tests ask about the calls of this. Recording those of `swap_at` would copy the slice
// each time.
pub inline fn note_swap<T: Any>(_left: T, _right: T) {}

// Swaps each item of one stretch with the item at the same place in the other.
pub simd fn exchange<T: Any>(edit left: [T], edit right: [T]) {
  require left.size == right.size
  claim identical(left, old right) and identical(right, old left)
  claim if (old left).size == 0 { note_swap never called }

  for i in 0..left.size { swap_pair(edit left[i], edit right[i]) }
}

// Whether two stretches of this size have changed places, and nothing else has moved.
pub spec fn is_exchanged<T: Exact>(now: [T], was: [T], left: Int, right: Int, size: Int) -> Bool {
  now.size == was.size
    and 0 <= left <= was.size - size
    and 0 <= right <= was.size - size
    and every at in 0..was.size {
      from = if left <= at < left + size {
        at - left + right
      } else if right <= at < right + size {
        at - right + left
      } else {
        at
      }

      identical(now[at], was[from])
    }
}

// Exchanges two stretches of one slice, and meanwhile fetches the one that starts at `next`.
pub inline fn exchange_at<T: Any>(
  edit items: [T],
  left: Size,
  right: Size,
  size: Size,
  next: Place,
) {
  require left + size <= items.size, right + size <= items.size
  spec are_apart = left + size <= right or right + size <= left
  claim if are_apart { is_exchanged(items, old items, left, right, size) }

  var done: Size = 0
  while done + step_size <= size {
    invariant done <= size
    invariant if are_apart { is_exchanged(items, old items, left, right, done) }

    fetching.fetch_share(items, next, size, done)
    for k in done..done + step_size {
      invariant if are_apart { is_exchanged(items, old items, left, right, k) }

      swap_at(edit items, left + k, right + k)
    }

    done += step_size
  }

  for k in done..size {
    invariant if are_apart { is_exchanged(items, old items, left, right, k) }

    swap_at(edit items, left + k, right + k)
  }
}

// Whether the first `distance` items have been passed by `count` others.
pub spec fn has_slid_down<T: Exact>(now: [T], was: [T], distance: Int, count: Int) -> Bool {
  now.size == was.size
    and 0 <= distance
    and 0 <= count <= was.size - distance
    and every at in 0..was.size {
      from = if at < count {
        at + distance
      } else if at < count + distance {
        at % distance
      } else {
        at
      }

      identical(now[at], was[from])
    }
}

// Whether the last `distance` items have been passed by all the others from `left` on.
pub spec fn has_slid_up<T: Exact>(now: [T], was: [T], distance: Int, left: Int) -> Bool {
  last = was.size - 1
  now.size == was.size
    and 0 <= distance
    and 0 <= left <= was.size - distance
    and every at in 0..was.size {
      from = if at < left {
        at
      } else if at < left + distance {
        last - (last - at) % distance
      } else {
        at - distance
      }

      identical(now[at], was[from])
    }
}

// Moves all but the first `distance` items that far toward the start. Those first ones end up
// last, rotated by the number of items that passed them.
pub simd fn slide_down<T: Any>(edit items: [T], distance: Size) {
  require distance <= items.size
  claim has_slid_down(items, old items, distance, items.size - distance)

  count = items.size - distance
  var done: Size = 0
  while done + step_size <= count {
    invariant has_slid_down(items, old items, distance, done)

    fetching.fetch_after(items, done + distance)
    for at in done..done + step_size {
      invariant has_slid_down(items, old items, distance, at)

      swap_at(edit items, at, at + distance)
    }

    done += step_size
  }

  for at in done..count {
    invariant has_slid_down(items, old items, distance, at)

    swap_at(edit items, at, at + distance)
  }
}

// The mirror image of `slide_down`.
pub simd fn slide_up<T: Any>(edit items: [T], distance: Size) {
  require distance <= items.size
  claim has_slid_up(items, old items, distance, 0)

  var left: Size = items.size - distance
  while left >= step_size {
    invariant has_slid_up(items, old items, distance, left)

    fetching.fetch_before(items, left)
    for at in reverse left - step_size..left {
      invariant has_slid_up(items, old items, distance, at)

      swap_at(edit items, at, at + distance)
    }

    left -= step_size
  }

  for at in reverse 0..left {
    invariant has_slid_up(items, old items, distance, at)

    swap_at(edit items, at, at + distance)
  }
}

// Whether the outer `count` items at each end of `start..end` have been reversed.
spec fn is_reversed<T: Exact>(now: [T], was: [T], start: Int, end: Int, count: Int) -> Bool {
  now.size == was.size
    and 0 <= start
    and 0 <= 2 * count <= end - start
    and end <= was.size
    and every at in 0..was.size {
      has_moved = start <= at < start + count or end - count <= at < end
      identical(now[at], was[if has_moved { start + end - 1 - at } else { at }])
    }
}

pub inline fn reverse_items<T: Any>(edit items: [T]) {
  claim every at in 0..items.size { identical(items[at], (old items)[items.size - 1 - at]) }

  for at in 0..items.size / 2 {
    invariant is_reversed(items, old items, 0, items.size, at)

    swap_at(edit items, at, items.size - 1 - at)
  }
}

// Reverses `items[start..end]`, and meanwhile fetches half as many items from `next`.
pub inline fn reverse_fetching<T: Any>(edit items: [T], start: Size, end: Size, next: Place) {
  require start <= end <= items.size
  claim every at in 0..items.size {
    identical(items[at], (old items)[if start <= at < end { start + end - 1 - at } else { at }])
  }

  half = (end - start) / 2
  var done: Size = 0
  while done + step_size <= half {
    invariant is_reversed(items, old items, start, end, done)

    fetching.fetch_share(items, next, half, done)
    for k in done..done + step_size {
      invariant is_reversed(items, old items, start, end, k)

      swap_at(edit items, start + k, end - 1 - k)
    }

    done += step_size
  }

  reverse_items(edit items[start + done..end - done])
}
