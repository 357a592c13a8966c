// Separates a slice into a front and a back, by carrying the items of one side past the others. A
// block holds any number of passing items, so when few are carried, the whole slice is one block.

part proofs/sweeps

import ./batches {
  ask, is_one_run, is_batch, ones_below, others_in_batch, read_answers, batch_size, run_starts,
}
import ./fetching { step_size }
import ./joining { unlimited_height }
import ./permuting { is_shuffle, leads_to }
import ./queues { Queue, State, along, backward, forward }
import ./rings { is_ring_size }
import ./rotation { is_rotated_within }
import ./sides {
  are_answers, is_partition, is_separated, is_separation, keeps_sides, marks_side, side_of,
  tally_of_side,
}
import ./swaps { note_swap }
import ./tallies {
  are_first, are_last, is_marked, is_swept, is_tally, opposite, swept_place, tally_of_batch,
}

// Which items to carry. It makes no difference to the result. `fewer` chooses for each block.
pub type Carry = front | back | fewer

// The most items that a queue can track without scratch.
const ring_capacity = permuting.capacity - batch_size

// Making room for more answers than this would take longer than separating a short slice does.
const few_batches = 4

// A queue pays for each run, and a sort for each item. So a slice that's shorter than a batch is
// sorted, if it has a run of fronts for every this many items.
const items_per_run = 8

// Moves the items that pass the test to the front, and returns how many there are.
pub inline fn separate<T: Any, E>(
  edit items: [T],
  edit scratch: [T],
  carry: Carry,
  is_front: fn(T) -> Bool fails E,
) -> Size fails E {
  claim if succeeds { ask.calls.size == items.size }
  claim if succeeds { is_partition(items, old items, result, is_front) }
  claim keeps_sides(items, old items, is_front)
  claim if succeeds and is_separated(old items, is_front) { note_swap never called }

  split = if items.size <= few_batches * batch_size {
    separate_block<T, few_batches, E>(edit items, edit scratch, carry, is_front)
  } else if items.size <= ring_capacity {
    separate_block<T, ring_capacity / batch_size, E>(edit items, edit scratch, carry, is_front)
  } else {
    separate_blocks(edit items, edit scratch, carry, is_front)
  }

  proof sides.whole_is_separated(items, old items, split, is_front)
  split
}

// For a slice that's sure to be one block, the test sees every item first. The front can then be
// carried backward, straight to where it belongs.
simd fn separate_block<T: Any, most_batches, E>(
  edit items: [T],
  edit scratch: [T],
  carry: Carry,
  is_front: fn(T) -> Bool fails E,
) -> Size fails E {
  require items.size <= most_batches * batch_size <= ring_capacity
  claim if succeeds { ask.calls.size == items.size }
  claim if succeeds { result <= items.size }
  claim if succeeds {
    is_separation(items, old items, 0, result, items.size, is_front)
  }

  claim if fails { identical(items, old items) }
  claim if succeeds and is_separated(old items, is_front) { note_swap never called }

  var answers = [u64(0); most_batches], fronts: Size = 0
  edit masks = answers[..items.size.ceil_div(batch_size)]
  for number in 0..masks.size {
    invariant ask.calls.size == min(number * batch_size, items.size)
    invariant fronts == ones_in(masks[..number])
    invariant every n in 0..number { is_batch(masks[n], n * batch_size, items.size) }
    invariant every n in 0..number { are_answers(masks[n], items, n * batch_size, is_front) }

    spec earlier = masks[..number]
    masks[number] = read_answers(items, number * batch_size, is_front)
    prove masks[..number + 1] == earlier + [masks[number]]
    fronts += masks[number].count_ones()
  }

  proof masks_are_counted(masks, items.size, masks.size)
  proof masks_come_first(items, masks, is_front)
  backs = items.size - fronts
  if fronts == 0 or backs == 0 {
    proof one_side_is_swept(items, tally_of_masks(masks, items.size))
  } else if items.size < batch_size
      and items.size <= run_starts(masks[0]).count_ones() * items_per_run {
    proof first_batch_is_settled(masks, items.size)
    sort_batch(edit items, edit scratch, masks[0])
    proof one_mask_is_swept(items, old items, masks)
  } else if carry is :front or (carry is :fewer and fronts <= backs) {
    sweep_answers<T, backward>(edit items, edit scratch, masks, fronts)
  } else {
    sweep_answers<T, forward>(edit items, edit scratch, masks, backs)
  }

  proof masks_separate(items, old items, masks, is_front)
  fronts
}

// Sends each item straight to its place, given which belong in front. The fronts at the start and
// the backs at the end aren't touched.
simd fn sort_batch<T: Any>(edit items: [T], edit scratch: [T], fronts: u64) {
  proved require is_batch(fronts, 0, items.size)
  claim is_swept(
    items,
    old items,
    opposite(tally_of_batch(fronts, 0, items.size)),
    0,
    0,
    items.size,
  )
  claim if is_settled(fronts) { note_swap never called }

  proof ends_are_settled(fronts)
  (start, end) = ((~fronts).trailing_zeros(), fronts.bit_width())
  var destinations = [u16(0); batch_size], fronts_before = start
  for at in start..end {
    invariant fronts_before == ones_below(fronts, at)
    invariant every i in start..at { destinations[i] == sorted_place(fronts, i) - start }

    // This chooses without a branch.
    is_front = Int((fronts >> at) & 1)
    prove is_front == Int(has_bit(fronts, at))
    as_back = fronts.count_ones() + at - fronts_before
    destinations[at] = u16(as_back + is_front * (fronts_before - as_back) - start)
    fronts_before += is_front
  }

  spec table = destinations[start..end]
  proof batch_shuffles(fronts, start, end, table)
  permuting.permute(edit items[start..end], edit destinations[start..end], edit scratch)
  proof batch_is_sorted(items, old items, fronts, start, end, table)
}

// Carries `count` items to the end that the direction leads to, given which belong in front.
inline fn sweep_answers<T: Any, direction>(
  edit items: [T],
  edit scratch: [T],
  masks: [u64],
  count: Size,
) {
  proved require are_masks(masks, items.size), count <= ring_capacity
  spec fronts = tally_of_masks(masks, items.size)
  proved require count
    == if direction == forward { items.size - fronts[items.size] } else { fronts[items.size] }
  claim is_swept(items, old items, opposite(fronts), 0, 0, items.size)
  claim if are_first(fronts) { note_swap never called }

  can_park = count <= scratch.size
  permuting.with_table(if can_park { 0 } else { count + batch_size }, (edit ranks) => {
    sweep_masks<T, direction>(edit items, edit scratch, edit ranks, masks, can_park)
  })
}

simd fn sweep_masks<T: Any, direction>(
  edit items: [T],
  edit scratch: [T],
  edit ranks: [u16],
  masks: [u64],
  can_park: Bool,
) {
  require ranks.size.is_power_of_two()
  proved require is_ring_size(ranks.size), are_masks(masks, items.size)
  spec fronts = tally_of_masks(masks, items.size)
  proved require (if direction == forward {
    items.size - fronts[items.size]
  } else {
    fronts[items.size]
  }) <= if can_park { scratch.size } else { ranks.size - batch_size }

  claim is_swept(items, old items, opposite(fronts), 0, 0, items.size)
  claim if are_first(fronts) { note_swap never called }

  var queue = Queue<direction>.new(0, can_park)
  spec tally = carried_tally(fronts, direction)
  spec was = along(items, direction)
  spec room = queue.room(scratch.size, ranks.size)
  proof carried_is_tally(fronts, direction)
  proof carried_are_last(fronts, direction)
  proof sweep_begins(queue.state(items, scratch, ranks), tally)
  for step in 0..masks.size {
    invariant queue.is_valid(items.size, scratch.size, ranks)
    invariant queue.room(scratch.size, ranks.size) == room
    invariant if are_first(fronts) { queue.is_in_order() and note_swap never called }
    invariant has_come(
      queue.state(items, scratch, ranks),
      was,
      tally,
      0,
      read_after(step, items.size, direction),
    )

    number = if direction == forward { step } else { masks.size - 1 - step }
    start = number * batch_size
    (batch_start, carried) = if direction == forward {
      (start, others_in_batch(masks[number], start, items.size))
    } else {
      (items.size - start - batch_size, masks[number].reverse_bits())
    }

    spec (read, next) =
      (read_after(step, items.size, direction), read_after(step + 1, items.size, direction))
    prove is_batch_of(carried, batch_start, tally, read, next) by {
      mask_is_batch(masks, items.size, number)
      if direction == forward {
        backs_are_batch(carried, masks[number], fronts, start, min(start + batch_size, items.size))
      } else {
        reversed_is_batch(masks[number], fronts, start, min(start + batch_size, items.size))
      }
    }

    proof batch_is_counted(carried, batch_start, tally, read, next)
    spec before = queue.state(items, scratch, ranks)
    proof batch_joins_on(before, was, tally, read, next, batch_start, carried)
    queue.take_batch(edit items, edit scratch, edit ranks, batch_start, carried)
    proof one_more_batch(
      queue.state(items, scratch, ranks),
      before,
      was,
      tally,
      0,
      read,
      next,
      batch_start,
      carried,
    )
  }

  spec last = queue.state(items, scratch, ranks)
  queue.finish(edit items, edit scratch, edit ranks, items.size)
  proof sweep_ends(along(items, direction), last, was, tally, 0, items.size, items.size)
  proof either_way_separates(items, old items, fronts, direction)
}

// The answers for the batch that begins at `start`, which is empty at the end of the slice. If the
// block before it carried the wrong side, `advice` is the other one.
type Batch { start: Size, fronts: u64, advice: Carry = :fewer }

spec fn Batch.end(self, size: Int) -> Int { min(@start + batch_size, size) }

spec fn Batch.is_within(self, size: Int) -> Bool {
  @start <= size and is_batch(@fronts, @start, size)
}

// The batch's items that are on the carried side, in a slice of this size.
inline fn Batch.carried(self, carries_front: Bool, size: Size) -> u64 {
  if carries_front { @fronts } else { others_in_batch(@fronts, @start, size) }
}

// Whether a queue can track `ring_capacity` items, in the scratch or else in the ring.
spec fn can_track(scratch_size: Int, ring_size: Int) -> Bool {
  is_ring_size(ring_size) and (scratch_size >= ring_capacity or ring_size == permuting.capacity)
}

// A longer slice is swept forward as the test sees it, while its items are still in the cache.
fn separate_blocks<T: Any, E>(
  edit items: [T],
  edit scratch: [T],
  carry: Carry,
  is_front: fn(T) -> Bool fails E,
) -> Size fails E {
  claim if succeeds { ask.calls.size == items.size }
  claim if succeeds { result <= items.size }
  claim if succeeds {
    is_separation(items, old items, 0, result, items.size, is_front)
  } else {
    keeps_sides(items, old items, is_front)
  }

  claim if succeeds and is_separated(old items, is_front) { note_swap never called }

  // This is always the first batch that the test has seen and no block has taken.
  var batch = Batch { start: 0, fronts: read_answers(items, 0, is_front) }
  can_park = scratch.size >= ring_capacity
  permuting.with_table(if can_park { 0 } else { permuting.capacity }, (edit ranks) => {
    sweep_tree(edit items, edit scratch, edit ranks, edit batch, unlimited_height, carry, is_front)
  })
}

// Separates the next 2^height blocks, or as many as there are, and returns where their back starts.
// They're joined in the same order as those of `group_tree`.
fn sweep_tree<T: Any, E>(
  edit items: [T],
  edit scratch: [T],
  edit ranks: [u16],
  edit batch: Batch,
  height: Size,
  carry: Carry,
  is_front: fn(T) -> Bool fails E,
) -> Size fails E {
  require ranks.size.is_power_of_two()
  proved require can_track(scratch.size, ranks.size), batch.is_within(items.size)
  decreases height
  spec is_known = are_answers(old batch.fronts, old items, old batch.start, is_front)
  claim if succeeds {
    ask.calls.size == batch.end(items.size) - (old batch).end(items.size)
  }

  claim if succeeds {
    batch.is_within(items.size)
      and old batch.start <= result <= batch.start
      and batch.start >= min(items.size, old batch.start + (1 << height))
  }

  claim if is_known {
    if succeeds {
      is_separation(items, old items, old batch.start, result, batch.start, is_front)
        and are_answers(batch.fronts, items, batch.start, is_front)
    } else {
      keeps_sides(items, old items, is_front)
    }
  }

  spec is_idle = is_known and old batch.start == 0 and is_separated(old items, is_front)
  claim if succeeds and is_idle { batch.start == items.size and note_swap never called }

  var split = sweep_block(edit items, edit scratch, edit ranks, edit batch, carry, is_front)
  for level in 0..height {
    invariant if is_idle { batch.start == items.size and note_swap never called }
    invariant ask.calls.size == batch.end(items.size) - (old batch).end(items.size)
    invariant batch.is_within(items.size) and old batch.start <= split <= batch.start
    invariant batch.start >= min(items.size, old batch.start + (1 << level))
    invariant if is_known {
      is_separation(items, old items, old batch.start, split, batch.start, is_front)
        and are_answers(batch.fronts, items, batch.start, is_front)
    }

    middle = batch.start
    if middle == items.size { break }

    spec half_done = items

    // allow(deep-input): It goes one level deeper for each doubling of the number of blocks.
    right_split = sweep_tree(
      edit items,
      edit scratch,
      edit ranks,
      edit batch,
      level,
      carry,
      is_front,
    ) catch failure {
      proof sides.separation_keeps_sides(
        half_done,
        old items,
        old batch.start,
        split,
        middle,
        is_front,
      )
      fail failure
    }

    spec apart = items
    rotation.rotate(edit items[split..right_split], middle - split)
    prove is_rotated_within(items, apart, split, middle - split, right_split - middle)
    proof sides.separations_join(
      items,
      apart,
      half_done,
      old items,
      old batch.start,
      split,
      middle,
      right_split,
      batch.start,
      is_front,
    )
    split += right_split - middle
  }

  split
}

// Separates batches until the queue is full, and returns where their back starts.
simd fn sweep_block<T: Any, E>(
  edit items: [T],
  edit scratch: [T],
  edit ranks: [u16],
  edit batch: Batch,
  carry: Carry,
  is_front: fn(T) -> Bool fails E,
) -> Size fails E {
  require ranks.size.is_power_of_two()
  proved require can_track(scratch.size, ranks.size), batch.is_within(items.size)
  spec is_known = are_answers(old batch.fronts, old items, old batch.start, is_front)
  claim if succeeds {
    ask.calls.size == batch.end(items.size) - (old batch).end(items.size)
  }

  claim if succeeds {
    batch.is_within(items.size)
      and old batch.start <= result <= batch.start
      and batch.start >= min(items.size, old batch.start + 1)
  }

  claim if is_known {
    if succeeds {
      is_separation(items, old items, old batch.start, result, batch.start, is_front)
        and are_answers(batch.fronts, items, batch.start, is_front)
    } else {
      keeps_sides(items, old items, is_front)
    }
  }

  spec is_idle = is_known and old batch.start == 0 and is_separated(old items, is_front)
  claim if succeeds and is_idle { batch.start == items.size and note_swap never called }

  start = batch.start
  carries_front = should_carry_front(carry, batch)
  spec (was, side) = (items, carried_side(carries_front))

  var queue = Queue<forward>.new(start, scratch.size >= ring_capacity)
  fill_queue(
    edit queue,
    edit items,
    edit scratch,
    edit ranks,
    edit batch,
    carries_front,
    is_front,
  ) catch failure {
    // The queue's items may be shuffled or in the scratch, so they have to be put back in order.
    spec stopped = queue.state(items, scratch, ranks)
    queue.finish(edit items, edit scratch, edit ranks, queue.end())
    proof stopping_keeps_sides(items, stopped, was, side, start, batch.start, is_front)
    fail failure
  }

  spec filled = queue.state(items, scratch, ranks)
  split = if carries_front {
    // The fronts stop where they are, and then change places with the backs that passed them.
    queue.finish(edit items, edit scratch, edit ranks, queue.end())
    spec swept = items
    rotation.rotate(edit items[start..queue.end()], queue.start - start)
    proof carried_fronts_separate(items, swept, filled, was, start, batch.start, is_front)
    start + queue.size
  } else {
    // The backs go on to the end of the block.
    queue.finish(edit items, edit scratch, edit ranks, batch.start)
    proof carried_backs_separate(items, filled, was, start, batch.start, is_front)
    queue.start
  }

  proof sides.separation_keeps_sides(items, was, start, split, batch.start, is_front)
  batch.advice = advice_after(carries_front, split - start, batch.start - start)
  split
}

// Gives a new queue the carried items of one batch after another, until it has no room for the next
// or the slice ends. The test is run on each batch as soon as the one before has been taken.
//
// It's inline so that the loop is built for the same vectors as `sweep_block`.
inline fn fill_queue<T: Any, E>(
  edit queue: Queue<forward>,
  edit items: [T],
  edit scratch: [T],
  edit ranks: [u16],
  edit batch: Batch,
  carries_front: Bool,
  is_front: fn(T) -> Bool fails E,
) fails E {
  proved require can_track(scratch.size, ranks.size), batch.is_within(items.size)
  proved require queue == Queue<forward>.new(batch.start, scratch.size >= ring_capacity)
  spec was = old items
  spec start = old batch.start
  spec side = carried_side(carries_front)
  spec tally = tally_of_side(was, side, is_front)
  spec is_known = are_answers(old batch.fronts, was, start, is_front)
  spec is_idle = is_known and start == 0 and is_separated(was, is_front)

  // The queue can be finished even if the test fails.
  claim queue.is_valid(items.size, scratch.size, ranks)
  claim start <= queue.start and queue.end() <= batch.start <= items.size

  // This is `has_carried` written out, since the prover can't read that call in a claim here.
  claim if is_known {
    has_come(queue.state(items, scratch, ranks), was, tally, start, batch.start)
      and marks_side(tally, was, start, batch.start, side, is_front)
  }

  claim if succeeds {
    ask.calls.size == batch.end(items.size) - (old batch).end(items.size)
  }

  claim if succeeds {
    batch.is_within(items.size) and batch.start >= min(items.size, start + 1)
  }

  claim if succeeds and is_known { are_answers(batch.fronts, was, batch.start, is_front) }
  claim if succeeds and is_idle and carries_front { queue.end() == queue.size }
  claim if succeeds and is_idle {
    batch.start == items.size and queue.is_in_order() and note_swap never called
  }

  capacity = max(scratch.size, ring_capacity)
  proof sides_are_together(was, side, is_front)
  proof sweep_begins(queue.state(items, scratch, ranks), tally)
  proof queues.forward_is_plain(items)
  while batch.start < items.size {
    invariant ask.calls.size == batch.end(items.size) - (old batch).end(items.size)
    invariant queue.is_valid(items.size, scratch.size, ranks) and batch.is_within(items.size)
    invariant queue.room(scratch.size, ranks.size) == capacity
    invariant if is_idle { queue.is_in_order() and note_swap never called }
    invariant if is_idle and carries_front { queue.end() == queue.size }
    invariant start <= queue.start and queue.end() <= batch.start
    invariant if is_known {
      has_carried(queue.state(items, scratch, ranks), was, side, start, batch.start, is_front)
        and are_answers(batch.fronts, was, batch.start, is_front)
    }

    decreases items.size - batch.start

    carried = batch.carried(carries_front, items.size)
    spec (before, taken) = (queue.state(items, scratch, ranks), batch)
    proof separated_batch_joins_on(before, was, taken, carries_front, carried, is_front)
    proof batches.one_run_is_counted(carried)
    if not queue.has_room(batch.start, carried, capacity) { break }

    queue.take_batch(edit items, edit scratch, edit ranks, batch.start, carried)
    spec state = queue.state(items, scratch, ranks)
    proof batch_is_carried(state, before, was, start, taken, carries_front, carried, is_front)
    proof queues.forward_is_plain(items)

    batch.start = min(batch.start + batch_size, items.size)
    for step in 0..batch_size by step_size { fetching.fetch_after(items, batch.start + step) }
    batch.fronts = read_answers(items, batch.start, is_front)
  }
}

// Chooses the side that a block carries, given its first batch.
inline fn should_carry_front(carry: Carry, first: Batch) -> Bool {
  choice = if carry is :fewer { first.advice } else { carry }
  match choice {
    :front => true
    :back => false
    :fewer => is_front_cheaper(first.fronts.count_ones(), batch_size)
  }
}

// Carrying the front takes one more rotation, so it has to be clearly fewer.
inline fn is_front_cheaper(fronts: Size, size: Size) -> Bool { fronts * 5 < size * 2 }

// A block often ends at a burst of the items that it let pass, which makes those look like the
// larger side. Going by that batch alone, every block could choose wrongly.
fn advice_after(carried_front: Bool, fronts: Size, size: Size) -> Carry {
  if carried_front == is_front_cheaper(fronts, size) { return :fewer }
  if carried_front { :back } else { :front }
}
