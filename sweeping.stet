// Separates a slice into a front and a back, by carrying the items of one side past the others. A
// block holds any number of passing items, so when few are carried, the whole slice is one block.

import ./fetching { step_size }
import ./joining { unlimited_height }
import ./permuting
import ./queues { Queue, backward, forward }
import ./rotation
import ./rows { bits_in_row, read_row, row_size, run_starts }

// Which items to carry. It makes no difference to the result. `fewer` chooses for each block.
pub type Carry = front | back | fewer

// The most items that a queue can track without scratch.
const ring_capacity = permuting.capacity - row_size

// Making room for more answers than this would take longer than separating a short slice does.
const few_rows = 4

// A queue pays for each run, and a sort for each item. So a slice that's shorter than a row is
// sorted, if it has a run of fronts for every this many items.
const items_per_run = 8

// Moves the items that pass the test to the front, and returns how many there are.
pub inline fn separate<T: Any, E>(
  edit items: [T],
  edit scratch: [T],
  carry: Carry,
  is_front: fn(T) -> Bool fails E,
) -> Size fails E {
  if items.size <= few_rows * row_size {
    separate_block<T, few_rows, E>(edit items, edit scratch, carry, is_front)
  } else if items.size <= ring_capacity {
    separate_block<T, ring_capacity / row_size, E>(edit items, edit scratch, carry, is_front)
  } else {
    separate_blocks(edit items, edit scratch, carry, is_front)
  }
}

// For a slice that's sure to be one block, the test sees every item first. The front can then be
// carried backward, straight to where it belongs.
simd fn separate_block<T: Any, most_rows, E>(
  edit items: [T],
  edit scratch: [T],
  carry: Carry,
  is_front: fn(T) -> Bool fails E,
) -> Size fails E {
  require items.size <= most_rows * row_size

  var answers = [u64(0); most_rows], fronts: Size = 0
  edit masks = answers[..items.size.ceil_div(row_size)]
  for number, edit mask in masks {
    mask = read_row(items, number * row_size, is_front)
    fronts += mask.count_ones()
  }

  backs = items.size - fronts
  if fronts == 0 or backs == 0 { return fronts }

  if items.size < row_size and items.size <= run_starts(masks[0]).count_ones() * items_per_run {
    sort_row(edit items, edit scratch, masks[0])
  } else if carry is :front or (carry is :fewer and fronts <= backs) {
    sweep_answers<T, backward>(edit items, edit scratch, masks, fronts)
  } else {
    sweep_answers<T, forward>(edit items, edit scratch, masks, backs)
  }

  fronts
}

// Sends each item straight to its place, given which belong in front. The fronts at the start and
// the backs at the end aren't touched.
simd fn sort_row<T: Any>(edit items: [T], edit scratch: [T], fronts: u64) {
  (start, end) = ((~fronts).trailing_zeros(), fronts.bit_width())
  var destinations = [u16(0); row_size], fronts_before = start
  for at in start..end {
    // This chooses without a branch.
    is_front = Int((fronts >> at) & 1)
    as_back = fronts.count_ones() + at - fronts_before
    destinations[at] = u16(as_back + is_front * (fronts_before - as_back) - start)
    fronts_before += is_front
  }

  permuting.permute(edit items[start..end], edit destinations[start..end], edit scratch)
}

// Carries `count` items to the end that the direction leads to, given which belong in front.
inline fn sweep_answers<T: Any, direction>(
  edit items: [T],
  edit scratch: [T],
  masks: [u64],
  count: Size,
) {
  can_park = count <= scratch.size
  permuting.with_table(if can_park { 0 } else { count + row_size }, (edit ranks) => {
    sweep_masks<T, direction>(edit items, edit scratch, edit ranks, masks, can_park)
  })
}

simd fn sweep_masks<T: Any, direction>(
  edit items: [T],
  edit scratch: [T],
  edit ranks: [u16],
  masks: [u64],
  can_park: Bool,
) {
  require ranks.size.is_power_of_two()

  var queue = Queue<direction>.new(0, can_park)
  for step in 0..masks.size {
    number = if direction == forward { step } else { masks.size - 1 - step }
    start = number * row_size
    (row_start, carried) = if direction == forward {
      (start, ~masks[number] & bits_in_row(start, items.size))
    } else {
      (items.size - start - row_size, masks[number].reverse_bits())
    }

    queue.take_row(edit items, edit scratch, edit ranks, row_start, carried)
  }

  queue.finish(edit items, edit scratch, edit ranks, items.size)
}

// The answers for the row that begins at `start`, which is empty at the end of the slice.
type Row { start: Size, fronts: u64 }

// A longer slice is swept forward as the test sees it, while its items are still in the cache.
fn separate_blocks<T: Any, E>(
  edit items: [T],
  edit scratch: [T],
  carry: Carry,
  is_front: fn(T) -> Bool fails E,
) -> Size fails E {
  // This is always the first row that the test has seen and no block has taken.
  var row = Row { start: 0, fronts: read_row(items, 0, is_front) }
  can_park = scratch.size >= ring_capacity
  permuting.with_table(if can_park { 0 } else { permuting.capacity }, (edit ranks) => {
    sweep_tree(edit items, edit scratch, edit ranks, edit row, unlimited_height, carry, is_front)
  })
}

// Separates the next 2^height blocks, or as many as there are, and returns where their back starts.
// They're joined in the same order as those of `group_tree`.
fn sweep_tree<T: Any, E>(
  edit items: [T],
  edit scratch: [T],
  edit ranks: [u16],
  edit row: Row,
  height: Size,
  carry: Carry,
  is_front: fn(T) -> Bool fails E,
) -> Size fails E {
  decreases height

  var split = sweep_block(edit items, edit scratch, edit ranks, edit row, carry, is_front)
  for level in 0..height {
    middle = row.start
    if middle == items.size { break }

    // allow(deep-input): It goes one level deeper for each doubling of the number of blocks.
    right_split = sweep_tree(edit items, edit scratch, edit ranks, edit row, level, carry, is_front)
    rotation.rotate(edit items[split..right_split], middle - split)
    split += right_split - middle
  }

  split
}

// Separates rows until the queue is full, and returns where their back starts.
simd fn sweep_block<T: Any, E>(
  edit items: [T],
  edit scratch: [T],
  edit ranks: [u16],
  edit row: Row,
  carry: Carry,
  is_front: fn(T) -> Bool fails E,
) -> Size fails E {
  require ranks.size.is_power_of_two()

  carries_front = match carry {
    :front => true
    :back => false

    // Carrying the front takes one more rotation, so it has to be clearly fewer.
    :fewer => row.fronts.count_ones() * 5 < row_size * 2
  }

  start = row.start
  capacity = max(scratch.size, ring_capacity)
  var queue = Queue<forward>.new(start, scratch.size >= ring_capacity)
  while row.start < items.size {
    decreases items.size - row.start

    carried = if carries_front {
      row.fronts
    } else {
      ~row.fronts & bits_in_row(row.start, items.size)
    }

    if not queue.has_room(row.start, carried, capacity) { break }
    queue.take_row(edit items, edit scratch, edit ranks, row.start, carried)

    row.start = min(row.start + row_size, items.size)
    for step in 0..row_size by step_size { fetching.fetch_after(items, row.start + step) }
    row.fronts = read_row(items, row.start, is_front) catch failure {
      queue.finish(edit items, edit scratch, edit ranks, queue.end())
      fail failure
    }
  }

  if carries_front {
    queue.finish(edit items, edit scratch, edit ranks, queue.end())
    rotation.rotate(edit items[start..queue.end()], queue.start - start)
    start + queue.size
  } else {
    queue.finish(edit items, edit scratch, edit ranks, row.start)
    queue.start
  }
}
