// Asks for items from memory a little before they're needed.
//
// The processor only reads ahead within one page of memory, which doesn't keep the memory busy. So
// while one chunk is worked on, the next is fetched from four places at once. On a list of records
// that's too long for the cache, that saves about a third of the time.

pub const chunk_size = 512

// How many items are worked on between fetches.
pub const step_size = 16

// A loop that only reads leaves this many items at the end unfetched, and so fetches nothing from
// a slice that's likely to be in the cache.
pub const shortest_fetched = 16_384

// A position that may be a little outside its slice.
pub type Place = Int where -(1 << 58) <= it <= 1 << 58

// Fetches a share of the `size` items from `start`, once `done` of as many others have been worked
// on. The stretch needn't be inside the slice. Every other item is skipped, since the processor
// fetches its neighbors anyway.
pub inline fn fetch_share<T: Any>(items: [T], start: Place, size: Size, done: Size) {
  for quarter in 0..4 {
    at = start + quarter * (size / 4) + done / 4
    items.prefetch(at)
    items.prefetch(at + 2)
  }
}

// For a loop that goes forward through the slice, and calls this at every step.
pub inline fn fetch_after<T: Any>(items: [T], at: Size) {
  done = at % chunk_size
  fetch_share(items, at - done + chunk_size, chunk_size, done)
}

// For a loop that goes backward.
pub inline fn fetch_before<T: Any>(items: [T], at: Size) {
  done = at % chunk_size
  fetch_share(items, at - done - chunk_size, chunk_size, done)
}
