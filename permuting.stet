// Rearranges a small block whose destinations are known.

// The most items that are rearranged at once. Their destinations are kept on the stack, and the
// block should fit in the first-level cache.
pub const block_capacity = 1024

// Moves `items[i]` to `items[destinations[i]]`, and spoils the destinations. It takes less than one
// swap for each item, and doesn't write to an item that's in place.
pub fn permute<T: Any>(edit items: [T], edit destinations: [u16]) {
  require destinations.size == items.size

  for at in 0..items.size {
    // Each swap sends the item at `at` home, and brings in the next one of its cycle.
    var to = destinations[at]
    while to != at {
      items.swap(at, to)
      to = replace(edit destinations[to], to)
    }
  }
}
