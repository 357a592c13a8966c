// The ways that items are moved. Apart from the copies in `rotate_with`, every write to a caller's
// items or scratch is a call of `swap_pair`, so that the tests can count them. Swaps work for any
// type of item, and can't lose or duplicate one.

pub inline fn swap_pair<T: Any>(edit left: T, edit right: T) { swap(edit left, edit right) }

pub inline fn swap_at<T: Any>(edit items: [T], i: Int, j: Int) {
  require i != j

  items.edit_two(i, j, (edit left, edit right) => swap_pair(edit left, edit right))
}

// Swaps each item of one stretch with the item at the same place in the other.
pub simd fn exchange<T: Any>(edit left: [T], edit right: [T]) {
  require left.size == right.size

  for i in 0..left.size { swap_pair(edit left[i], edit right[i]) }
}

// Moves the items before `middle` to the end, in at most one swap for each item.
pub simd fn rotate_by_reversing<T: Any>(edit items: [T], middle: Size) {
  require middle <= items.size

  reverse_items(edit items[..middle])
  reverse_items(edit items[middle..])
  reverse_items(edit items)
}

inline fn reverse_items<T: Any>(edit items: [T]) {
  half = items.size / 2
  items.edit_split(items.size - half, (edit left, edit right) => {
    for i in 0..half { swap_pair(edit left[i], edit right[half - 1 - i]) }
  })
}
