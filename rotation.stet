// Exchanges two adjacent stretches of a slice. Every way of doing it here takes about one swap for
// each item. They differ in how well they use the cache and the processor's vectors.

import ./fetching { chunk_size }
import ./moves

// Reversing goes over the items twice, so it's for slices that fit in the first-level cache.
const longest_reversal = 1024

// Sliding by less than this is slow, since each swap has to wait for the stores of an earlier one.
pub const shortest_slide = 16

// Narrower strips are used up before the next one has come from memory.
const narrowest_strip = 128

// Moves the items before `middle` to the end. If either side is empty, it writes nothing.
pub inline fn rotate<T: Any>(edit items: [T], middle: Size) {
  require middle <= items.size

  if 0 < middle < items.size {
    if items.size <= longest_reversal {
      rotate_by_reversing(edit items, middle)
    } else {
      rotate_long(edit items, middle)
    }
  }
}

simd fn rotate_by_reversing<T: Any>(edit items: [T], middle: Size) {
  require middle <= items.size

  moves.reverse_items(edit items[..middle])
  moves.reverse_items(edit items[middle..])
  moves.reverse_items(edit items)
}

fn rotate_long<T: Any>(edit items: [T], middle: Size) {
  require 0 < middle < items.size

  if min(middle, items.size - middle) >= narrowest_strip {
    rotate_by_strips(edit items, middle)
  } else {
    rotate_past_few(edit items, middle)
  }
}

// Takes the shorter side past the longer one, in one pass.
fn rotate_past_few<T: Any>(edit items: [T], middle: Size) {
  require middle <= items.size

  right_size = items.size - middle
  if min(middle, right_size) == 0 { return }

  // A slide by a whole number of turns leaves the short side in order.
  if middle < shortest_slide {
    carry_few_up(edit items, middle)
  } else if right_size < shortest_slide {
    carry_few_down(edit items, right_size)
  } else if middle <= right_size {
    passed = right_size - right_size % middle
    moves.slide_down(edit items[..middle + passed], middle)
    if passed < right_size { rotate_by_reversing(edit items[passed..], middle) }
  } else {
    rest = middle % right_size
    moves.slide_up(edit items[rest..], right_size)
    if rest > 0 { rotate_by_reversing(edit items[..rest + right_size], rest) }
  }
}

// Moves the first few items to the end, by rotating them past a chunk at a time.
simd fn carry_few_up<T: Any>(edit items: [T], few: Size) {
  require few <= items.size

  var start: Size = 0
  while start + few + chunk_size <= items.size {
    end = start + few + chunk_size
    moves.reverse_items(edit items[start..start + few])
    moves.reverse_fetching(edit items, start + few, end, end)
    moves.reverse_fetching(edit items, start, end, end + chunk_size / 2)
    start += chunk_size
  }

  rotate_by_reversing(edit items[start..], few)
}

// The mirror image of `carry_few_up`.
simd fn carry_few_down<T: Any>(edit items: [T], few: Size) {
  require few <= items.size

  var end: Size = items.size
  while end >= few + chunk_size {
    start = end - few - chunk_size
    moves.reverse_items(edit items[end - few..end])
    moves.reverse_fetching(edit items, start, end - few, start - chunk_size / 2)
    moves.reverse_fetching(edit items, start, end, start - chunk_size)
    end -= chunk_size
  }

  rotate_by_reversing(edit items[..end], end - few)
}

// Follows the rotation's cycles with a strip of neighboring items at a time, so that each item
// comes from memory only once.
//
// Each position gets its item from `middle` places further on, wrapping around. Following those
// links from a short stretch at the start, the base, until they come back to it, covers the slice
// exactly once. They come back rotated, by an amount that Euclid's algorithm finds. So the base is
// rotated first, and then its strips are swapped along the links.
fn rotate_by_strips<T: Any>(edit items: [T], middle: Size) {
  require 0 < middle < items.size

  var left_size: Size = middle, right_size: Size = items.size - middle
  while min(left_size, right_size) >= narrowest_strip and left_size + right_size > 2 * chunk_size {
    decreases left_size + right_size

    if left_size > right_size { left_size -= right_size } else { right_size -= left_size }
  }

  // Strips on either side of `right_size` take different paths.
  base_size = left_size + right_size
  rotate_past_few(edit items[..base_size], left_size)
  follow_links(edit items, middle, base_size, 0, right_size)
  follow_links(edit items, middle, base_size, right_size, base_size)
}

// Swaps `items[start..end]` along its links, until they lead back to the base.
simd fn follow_links<T: Any>(
  edit items: [T],
  middle: Size,
  base_size: Size,
  start: Size,
  end: Size,
) {
  require middle <= items.size

  strips = (end - start).ceil_div(chunk_size)
  for strip in 0..strips {
    var at: Size = start + (end - start) * strip / strips
    width: Size = start + (end - start) * (strip + 1) / strips - at
    var source = source_of(at, middle, items.size)
    while source >= base_size {
      next = source_of(source, middle, items.size)
      moves.exchange_at(edit items, at, source, width, next)
      at = source
      source = next
    }
  }
}

inline fn source_of(at: Size, middle: Size, size: Size) -> Size {
  if at + middle < size { at + middle } else { at + middle - size }
}

// Like `rotate`, but copies the shorter side out to the scratch if it fits there.
pub fn rotate_by_copying<T: Plain>(edit items: [T], middle: Size, edit scratch: [T]) {
  require middle <= items.size

  right_size = items.size - middle
  shorter = min(middle, right_size)
  if shorter == 0 { return }

  // The shorter side is copied twice, so once it's much of the whole, swapping is faster.
  if shorter > scratch.size or shorter > items.size / 16 {
    rotate(edit items, middle)
  } else if middle <= right_size {
    scratch[..middle].copy_from(items[..middle])
    items.copy_items(middle, 0, right_size)
    items[right_size..].copy_from(scratch[..middle])
  } else {
    scratch[..right_size].copy_from(items[middle..])
    items.copy_items(0, right_size, middle)
    items[..right_size].copy_from(scratch[..right_size])
  }
}
