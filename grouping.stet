// Partitions, gathers and rotates stretches of an array in place, while preserving order.

pub module

import ./rotation

// Exchanges `items[..middle]` with `items[middle..]`, and returns where the first of those starts
// now. If either is empty, nothing is written.
pub fn rotate<T: Any>(edit items: [T], middle: Int) -> ignorable Size {
  require 0 <= middle <= items.size
  claim result == items.size - middle
  tested claim identical(items, (old items)[middle..] + (old items)[..middle])
  claim never allocates

  rotation.rotate(edit items, middle)
  items.size - middle
}

// Like `rotate`, but faster when one side is short and fits in the scratch, which it overwrites.
// Only copying gains from scratch here, so the items have to be plain.
pub fn rotate_with<T: Plain>(edit items: [T], middle: Int, edit scratch: [T]) -> ignorable Size {
  require 0 <= middle <= items.size
  claim result == items.size - middle
  tested claim identical(items, (old items)[middle..] + (old items)[..middle])
  claim never allocates

  rotation.rotate_by_copying(edit items, middle, edit scratch)
  items.size - middle
}
