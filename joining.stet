// Joins neighboring blocks that are each grouped, by rotation.

part proofs/joins

import ./rotation { is_rotated_within }
import ./stability { are_bounds, is_ascending, is_grouping, of_class }

// Where each class of a grouped block starts, and then where the block ends. These count from the
// start of the block, so class `c` is `block[bounds[c]..bounds[c + 1]]`.
pub type Bounds<classes> = [Size; classes + 1]

// The height of a tree of joins that takes in the whole slice, since none has 2^64 blocks.
pub const unlimited_height = 64

// Makes one grouped block of the two that `items` starts with. In each class, the left block's
// items come first.
internal fn join<T: Any, classes>(
  edit items: [T],
  left: Bounds<classes>,
  right: Bounds<classes>,
) -> Bounds<classes> {
  proved require are_bounds(left, items.size), are_bounds(right, items.size - left[classes])
  claim is_joined(items, old items, left, right, result)
  claim are_bounds(result, items.size) and result[classes] == left[classes] + right[classes]

  joined = sum_of<classes>(left, right)
  interleave(edit items[..joined[classes]], left, right)
  joined
}

// The bounds that two blocks will have once they're joined.
internal inline fn sum_of<classes>(
  left: Bounds<classes>,
  right: Bounds<classes>,
) -> Bounds<classes> {
  proved require every class in 0..classes + 1 { left[class] + right[class] <= 1 << 56 }
  claim every class in 0..classes + 1 { result[class] == left[class] + right[class] }

  var joined = left
  for class in 0..classes + 1 {
    invariant every c in 0..classes + 1 {
      joined[c] == left[c] + if c < class { right[c] } else { 0 }
    }

    joined[class] += right[class]
  }

  joined
}

pub spec fn is_joined<T: Exact>(
  now: [T],
  was: [T],
  left: [Size],
  right: [Size],
  joined: [Size],
) -> Bool {
  now.size == was.size
    and joined.size == left.size
    and right.size == left.size
    and are_bounds(joined, was.size)
    and (every class in 0..joined.size { joined[class] == left[class] + right[class] })
    and identical(now[joined[joined.size - 1]..], was[joined[joined.size - 1]..])
    and is_interleaved(now[..joined[joined.size - 1]], was[..joined[joined.size - 1]], left, right)
}

// Whether two blocks with these bounds fill a slice of this size.
pub spec fn fill(size: Int, left: [Size], right: [Size]) -> Bool {
  left.size == right.size
    and left.size >= 1
    and is_ascending(left)
    and is_ascending(right)
    and size == left[left.size - 1] - left[0] + right[right.size - 1] - right[0]
}

pub spec fn is_interleaved<T: Exact>(now: [T], was: [T], left: [Size], right: [Size]) -> Bool {
  now.size == was.size
    and fill(was.size, left, right)
    and every class in 0..left.size - 1 { is_together(now, was, left, right, class) }
}

// Whether a class has its items from the left block, and then those from the right one.
pub spec fn is_together<T: Exact>(
  now: [T],
  was: [T],
  left: [Size],
  right: [Size],
  class: Int,
) -> Bool {
  require now.size == was.size, fill(was.size, left, right), 0 <= class < left.size - 1

  (left_start, left_end) = (left[class] - left[0], left[class + 1] - left[0])
  (right_start, right_end) = (right[class] - right[0], right[class + 1] - right[0])
  middle = left[left.size - 1] - left[0]
  identical(now[left_start + right_start..left_end + right_start], was[left_start..left_end])
    and identical(
      now[left_end + right_start..left_end + right_end],
      was[middle + right_start..middle + right_end],
    )
}

// `items` holds some classes of the left block, and then the same classes of the right one. This
// puts each class of the right block after that of the left. Only the differences between bounds
// matter here.
internal fn interleave<T: Any>(edit items: [T], left: [Size], right: [Size]) {
  require left.size == right.size, left.size >= 1
  proved require fill(items.size, left, right)
  decreases left.size
  claim is_interleaved(items, old items, left, right)

  classes = left.size - 1
  if classes < 2 { return }
  if right[classes] - right[0] <= (left[classes] - left[0]) / classes {
    return carry_right_block(edit items, left, right)
  }

  // One rotation brings the lower half of the classes together, and so the upper half too. An item
  // is then in at most log2(classes) rotations, rounded up.
  half = classes / 2
  left_lower = left[half] - left[0]
  left_upper = left[classes] - left[half]
  right_lower = right[half] - right[0]
  rotation.rotate(edit items[left_lower..][..left_upper + right_lower], left_upper)
  spec rotated = items
  prove is_rotated_within(rotated, old items, left_lower, left_upper, right_lower)

  lower = left_lower + right_lower

  // allow(deep-input): Each level halves the number of classes.
  interleave(edit items[..lower], left[..=half], right[..=half])
  spec low = items[..lower]
  interleave(edit items[lower..], left[half..], right[half..])
  prove identical(items[..lower], low)
  proof halves_interleave(items, rotated, old items, left, right, half)
}

// Interleaves a right block that's much the shorter. It's carried toward the start, and drops off
// each class on the way, so the items of the left block move only once.
fn carry_right_block<T: Any>(edit items: [T], left: [Size], right: [Size]) {
  require left.size == right.size, left.size >= 1
  proved require fill(items.size, left, right)
  claim is_interleaved(items, old items, left, right)

  var carried_start = left[left.size - 1] - left[0]
  for class in reverse 1..left.size {
    invariant is_carried(items, old items, left, right, class - 1, carried_start)

    if right[class] == right[class - 1] {
      proof passing_a_class(items, old items, left, right, class, carried_start)
      continue
    }

    stop = left[class] - left[0]
    carried_end = carried_start + right[class] - right[0]
    spec before = items
    rotation.rotate(edit items[stop..carried_end], carried_start - stop)
    prove is_rotated_within(items, before, stop, carried_start - stop, right[class] - right[0])
    proof dropping_a_class(items, before, old items, left, right, class, carried_start)
    carried_start = stop
  }

  proof carried_all_the_way(items, old items, left, right, carried_start)
}
