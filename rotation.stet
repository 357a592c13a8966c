// Exchanges two adjacent stretches of a slice. Every way of doing it here takes about one swap for
// each item. They differ in how well they use the cache and the processor's vectors.

part proofs/towers

import ./fetching { chunk_size }
import ./swaps { note_swap }

// Reversing goes over the items twice, so it's for slices that fit in the first-level cache.
const longest_reversal = 1024

// Sliding by less than this is slow, since each swap has to wait for the stores of an earlier one.
pub const shortest_slide = 16

// Narrower strips are used up before the next one has come from memory.
const narrowest_strip = 128

// Whether the items before `middle` have gone to the end.
pub spec fn is_rotated<T: Exact>(now: [T], was: [T], middle: Int) -> Bool {
  now.size == was.size
    and 0 <= middle <= was.size
    and every at in 0..was.size { identical(now[at], was[further(at, middle, was.size)]) }
}

// Whether two adjacent stretches from `start` have changed places, and nothing else has moved.
pub spec fn is_rotated_within<T: Exact>(
  now: [T],
  was: [T],
  start: Int,
  first_size: Int,
  second_size: Int,
) -> Bool {
  (middle, end) = (start + first_size, start + first_size + second_size)
  now.size == was.size and 0 <= start <= middle <= end <= was.size and every at in 0..was.size {
    from = if at < start or at >= end {
      at
    } else if at < start + second_size {
      at + first_size
    } else {
      at - second_size
    }

    identical(now[at], was[from])
  }
}

// The position that's `steps` after `at`, wrapping around at `size`.
pub spec fn further(at: Int, steps: Int, size: Int) -> Int {
  if at + steps < size { at + steps } else { at + steps - size }
}

// Moves the items before `middle` to the end. If either side is empty, it writes nothing.
pub inline fn rotate<T: Any>(edit items: [T], middle: Size) {
  require middle <= items.size
  claim is_rotated(items, old items, middle)
  claim if succeeds and (middle == 0 or middle == items.size) { note_swap never called }

  if 0 < middle < items.size {
    if items.size <= longest_reversal {
      rotate_by_reversing(edit items, middle)
    } else {
      rotate_long(edit items, middle)
    }
  }
}

simd fn rotate_by_reversing<T: Any>(edit items: [T], middle: Size) {
  require middle <= items.size
  claim is_rotated(items, old items, middle)

  swaps.reverse_items(edit items[..middle])
  swaps.reverse_items(edit items[middle..])
  swaps.reverse_items(edit items)
}

fn rotate_long<T: Any>(edit items: [T], middle: Size) {
  require 0 < middle < items.size
  claim is_rotated(items, old items, middle)

  if min(middle, items.size - middle) >= narrowest_strip {
    rotate_by_strips(edit items, middle)
  } else {
    rotate_past_few(edit items, middle)
  }
}

// Takes the shorter side past the longer one, in one pass.
fn rotate_past_few<T: Any>(edit items: [T], middle: Size) {
  require middle <= items.size
  claim is_rotated(items, old items, middle)

  right_size = items.size - middle
  if min(middle, right_size) == 0 { return }

  // A slide by a whole number of turns leaves the short side in order.
  if middle < shortest_slide {
    carry_few_up(edit items, middle)
  } else if right_size < shortest_slide {
    carry_few_down(edit items, right_size)
  } else if middle <= right_size {
    passed = right_size - right_size % middle
    proof whole_turns(right_size, middle)
    swaps.slide_down(edit items[..middle + passed], middle)
    if passed < right_size { rotate_by_reversing(edit items[passed..], middle) }
  } else {
    rest = middle % right_size
    proof whole_turns(middle, right_size)
    swaps.slide_up(edit items[rest..], right_size)
    if rest > 0 { rotate_by_reversing(edit items[..rest + right_size], rest) }
  }
}

// Moves the first few items to the end, by rotating them past a chunk at a time.
simd fn carry_few_up<T: Any>(edit items: [T], few: Size) {
  require few <= items.size
  claim is_rotated(items, old items, few)

  var start: Size = 0
  while start + few + chunk_size <= items.size {
    invariant start + few <= items.size
    invariant every at in 0..items.size {
      from = if at < start + few { further(at, few, start + few) } else { at }
      identical(items[at], (old items)[from])
    }

    end = start + few + chunk_size
    swaps.reverse_items(edit items[start..start + few])
    swaps.reverse_fetching(edit items, start + few, end, end)
    swaps.reverse_fetching(edit items, start, end, end + chunk_size / 2)
    start += chunk_size
  }

  rotate_by_reversing(edit items[start..], few)
}

// The mirror image of `carry_few_up`.
simd fn carry_few_down<T: Any>(edit items: [T], few: Size) {
  require few <= items.size
  claim is_rotated(items, old items, items.size - few)

  var end: Size = items.size
  while end >= few + chunk_size {
    invariant few <= end <= items.size
    invariant every at in 0..items.size {
      from = if at < end - few { at } else if at < end { at + items.size - end } else { at - few }
      identical(items[at], (old items)[from])
    }

    start = end - few - chunk_size
    swaps.reverse_items(edit items[end - few..end])
    swaps.reverse_fetching(edit items, start, end - few, start - chunk_size / 2)
    swaps.reverse_fetching(edit items, start, end, start - chunk_size)
    end -= chunk_size
  }

  rotate_by_reversing(edit items[..end], end - few)
}

// Follows the rotation's cycles with a strip of neighboring items at a time, so that each item
// comes from memory only once.
//
// Each position gets its item from `middle` places further on, wrapping around. Following those
// links from a short stretch at the start, the base, until they come back to it, covers the slice
// exactly once. They come back rotated, by an amount that Euclid's algorithm finds. So the base is
// rotated first, and then its strips are swapped along the links.
fn rotate_by_strips<T: Any>(edit items: [T], middle: Size) {
  require 0 < middle < items.size
  claim is_rotated(items, old items, middle)

  var left_size: Size = middle, right_size: Size = items.size - middle
  spec var towers = Towers.flat(middle, items.size)
  while min(left_size, right_size) >= narrowest_strip and left_size + right_size > 2 * chunk_size {
    invariant towers.is_valid(middle, items.size)
    invariant towers.left_size == left_size and towers.right_size == right_size
    decreases left_size + right_size

    proof stacking_is_valid(towers, middle, items.size)
    spec towers = towers.stacked()
    if left_size > right_size { left_size -= right_size } else { right_size -= left_size }
  }

  // Strips on either side of `right_size` take different paths.
  base_size = left_size + right_size
  rotate_past_few(edit items[..base_size], left_size)
  spec rotated = items
  follow_links(edit items, middle, base_size, 0, right_size, proof_only(towers))
  spec halfway = items
  follow_links(edit items, middle, base_size, right_size, base_size, proof_only(towers))
  proof lowerings_add_up(towers, rotated, halfway, items, middle, 0, right_size, base_size)
  prove every at in 0..items.size {
    identical(items[at], (old items)[further(at, middle, items.size)])
  } by {
    link_stays_in_tower(towers, middle, items.size, at)
  }
}

// Swaps `items[start..end]` along its links, until they lead back to the base.
simd fn follow_links<T: Any>(
  edit items: [T],
  middle: Size,
  base_size: Size,
  start: Size,
  end: Size,
  towers: ProofOnly<Towers>,
) {
  require middle <= items.size, start <= end <= base_size <= items.size
  proved require towers.is_valid(middle, items.size), base_size == towers.base_size()
  proved require end <= towers.right_size or start >= towers.right_size
  claim towers.are_lowered(items, old items, middle, start, end)

  var from = start
  for strips_left in reverse 1..(end - start).ceil_div(chunk_size) + 1 {
    invariant start <= from <= end and (strips_left > 1 or from == end)
    invariant towers.are_lowered(items, old items, middle, start, from)

    width: Size = (end - from).ceil_div(strips_left)
    spec before = items
    if width > 0 {
      follow_strip(edit items, middle, base_size, from, width, towers)
    }

    proof if width > 0 {
      lowerings_add_up(towers, old items, before, items, middle, start, from, from + width)
    }

    from += width
  }
}

inline fn follow_strip<T: Any>(
  edit items: [T],
  middle: Size,
  base_size: Size,
  start: Size,
  width: Size,
  towers: ProofOnly<Towers>,
) {
  proved require towers.is_valid(middle, items.size), base_size == towers.base_size()
  proved require 0 < width and start + width <= base_size
  proved require start + width <= towers.right_size or start >= towers.right_size
  claim towers.are_lowered(items, old items, middle, start, start + width)

  var at = start, source = source_of(at, middle, items.size)
  spec floors = towers.floors_over(start)
  spec var depth = 0
  proof strip_has_floor(towers, middle, items.size, start, width, 0)
  while source >= base_size {
    invariant 0 <= depth < floors.size and at == start + floors[depth]
    invariant source == further(at, middle, items.size)
    invariant towers.are_lowered_to(items, old items, middle, start, start + width, depth)
    decreases floors.size - depth

    proof strip_has_floor(towers, middle, items.size, start, width, depth)
    proof strip_has_floor(towers, middle, items.size, start, width, depth + 1)
    next = source_of(source, middle, items.size)
    swaps.exchange_at(edit items, at, source, width, next)
    at = source
    source = next
    spec depth += 1
  }

  proof strip_has_floor(towers, middle, items.size, start, width, depth)
}

inline fn source_of(at: Size, middle: Size, size: Size) -> Size {
  if at + middle < size { at + middle } else { at + middle - size }
}

// Like `rotate`, but copies the shorter side out to the scratch if it fits there.
pub fn rotate_by_copying<T: Plain>(edit items: [T], middle: Size, edit scratch: [T]) {
  require middle <= items.size
  claim is_rotated(items, old items, middle)

  right_size = items.size - middle
  shorter = min(middle, right_size)
  if shorter == 0 { return }

  // The shorter side is copied twice, so once it's much of the whole, swapping is faster.
  if shorter > scratch.size or shorter > items.size / 16 {
    rotate(edit items, middle)
  } else if middle <= right_size {
    scratch[..middle].copy_from(items[..middle])
    items.copy_items(middle, 0, right_size)
    items[right_size..].copy_from(scratch[..middle])
  } else {
    scratch[..right_size].copy_from(items[middle..])
    items.copy_items(0, right_size, middle)
    items[..right_size].copy_from(scratch[..right_size])
  }
}
