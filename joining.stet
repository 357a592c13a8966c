// Joins neighboring blocks that are each grouped, by rotation.

import ./rotation

// Where each class of a grouped block starts, and then where the block ends. These are positions in
// the whole slice, so class `c` is `items[bounds[c]..bounds[c + 1]]`.
pub type Bounds<classes> = [Size; classes + 1]

// The bounds of a block that starts at `start`, given its bounds within itself.
pub inline fn shifted<classes>(bounds: Bounds<classes>, start: Size) -> Bounds<classes> {
  var moved = bounds
  for edit bound in moved { bound += start }
  moved
}

// Groups all of `items`, given the bounds of a prefix that's grouped already. `group_block` groups
// one or more items from the position that it's given, and is called from left to right. The
// scratch is only handed on to it.
pub fn group_rest<T: Any, classes, E>(
  edit items: [T],
  edit scratch: [T],
  prefix: Bounds<classes>,
  group_block: fn(edit [T], edit [T], Size) -> Bounds<classes> fails E,
) -> Bounds<classes> fails E {
  if prefix[classes] == items.size { return prefix }

  // The prefix may be most of the slice, so it's kept out of the tree and joined only once.
  rest = group_tree<T, classes, E>(
    edit items,
    edit scratch,
    prefix[classes],
    unlimited_height,
    group_block,
  )
  if prefix[classes] == 0 { rest } else { join<T, classes>(edit items, prefix, rest) }
}

// No slice has 2^64 blocks.
const unlimited_height = 64

// Groups the next 2^height blocks, or as many as there are. Only runs of equally many blocks are
// joined, apart from the last, so an item takes part in one join for each doubling. Each join comes
// as early as it can, while its items are still in the cache.
fn group_tree<T: Any, classes, E>(
  edit items: [T],
  edit scratch: [T],
  start: Size,
  height: Size,
  group_block: fn(edit [T], edit [T], Size) -> Bounds<classes> fails E,
) -> Bounds<classes> fails E {
  decreases height

  var left = group_block(edit items, edit scratch, start)
  for level in 0..height {
    if left[classes] == items.size { break }

    // allow(deep-input): It goes one level deeper for each doubling of the number of blocks.
    right = group_tree<T, classes, E>(edit items, edit scratch, left[classes], level, group_block)
    left = join<T, classes>(edit items, left, right)
  }

  left
}

// Makes one grouped block of two neighbors. In each class, the left block's items come first.
fn join<T: Any, classes>(
  edit items: [T],
  left: Bounds<classes>,
  right: Bounds<classes>,
) -> Bounds<classes> {
  require left[classes] == right[0]

  var joined = left
  for class in 0..=classes { joined[class] += right[class] - right[0] }
  interleave(edit items[joined[0]..joined[classes]], left, right)
  joined
}

// `items` holds some classes of the left block, and then the same classes of the right one. This
// puts each class of the right block after that of the left. Only the differences between bounds
// matter here.
pub fn interleave<T: Any>(edit items: [T], left: [Size], right: [Size]) {
  require left.size == right.size, left.size >= 1
  decreases left.size

  classes = left.size - 1
  if classes < 2 { return }
  if right[classes] - right[0] <= (left[classes] - left[0]) / classes {
    return carry_right_block(edit items, left, right)
  }

  // One rotation brings the lower half of the classes together, and so the upper half too. An item
  // is then in at most log2(classes) rotations, rounded up.
  half = classes / 2
  left_lower = left[half] - left[0]
  left_upper = left[classes] - left[half]
  right_lower = right[half] - right[0]
  rotation.rotate(edit items[left_lower..][..left_upper + right_lower], left_upper)

  lower = left_lower + right_lower

  // allow(deep-input): Each level halves the number of classes.
  interleave(edit items[..lower], left[..=half], right[..=half])
  interleave(edit items[lower..], left[half..], right[half..])
}

// Interleaves a right block that's much the shorter. It's carried toward the start, and drops off
// each class on the way, so the items of the left block move only once.
fn carry_right_block<T: Any>(edit items: [T], left: [Size], right: [Size]) {
  require left.size == right.size, left.size >= 1

  var carried_start = left[left.size - 1] - left[0]
  for class in reverse 1..left.size {
    if right[class] == right[class - 1] { continue }

    stop = left[class] - left[0]
    carried_end = carried_start + right[class] - right[0]
    rotation.rotate(edit items[stop..carried_end], carried_start - stop)
    carried_start = stop
  }
}
