// Why a queue that takes in one batch after another separates them all.

part of sweeping

// Whether the queue holds the marked items in `from..read`, and the others are in order around it.
spec fn has_come<T: Exact>(state: State<T>, was: [T], tally: [Int], from: Int, read: Int) -> Bool {
  state.is_valid()
    and state.items.size == was.size
    and is_tally(tally, was.size)
    and 0 <= from <= state.end() <= read <= was.size
    and state.size == tally[read] - tally[from]
    and tally[read] == tally[state.end()]
    and is_swept(state.line(), was, tally, from, 0, state.end())
}

proof fn sweep_begins<T: Exact>(state: State<T>, tally: [Int]) {
  require state.is_valid(), state.size == 0, is_tally(tally, state.items.size)
  claim has_come(state, state.items, tally, state.start, state.start)

  queues.line_is_plain(state)
  tallies.taking_sweeps(state.items, tally, state.start, 0, state.start)
}

// Whether a batch's bits are the marks in `read..next`.
spec fn is_batch_of(carried: u64, batch_start: Int, tally: [Int], read: Int, next: Int) -> Bool {
  is_tally(tally, tally.size - 1)
    and 0 <= read <= next < tally.size
    and (every bit in 0..batch_size {
      not has_bit(carried, bit) or read <= batch_start + bit < next
    })
    and every at in read..next { is_marked(tally, at) == has_bit(carried, at - batch_start) }
}

proof fn batch_is_counted(carried: u64, batch_start: Int, tally: [Int], read: Int, next: Int) {
  require is_batch_of(carried, batch_start, tally, read, next)
  claim carried.count_ones() == tally[next] - tally[read]

  tallies.batch_is_tallied(carried, batch_start, tally.size - 1)
  tallies.tallies_agree(tally, tally_of_batch(carried, batch_start, tally.size - 1), read, next)
  batches.none_below(carried, read - batch_start)
  batches.all_below(carried, next - batch_start)
}

proof fn one_more_batch<T: Exact>(
  now: State<T>,
  before: State<T>,
  was: [T],
  tally: [Int],
  from: Int,
  read: Int,
  next: Int,
  batch_start: Int,
  carried: u64,
) {
  require now.has_taken(before, batch_start, carried)

  spec holds = has_come(before, was, tally, from, read)
    and is_batch_of(carried, batch_start, tally, read, next)
  claim if holds { has_come(now, was, tally, from, next) }

  if holds {
    batch = tally_of_batch(carried, batch_start, was.size)
    tallies.batch_is_tallied(carried, batch_start, was.size)
    prove now.end() <= next
    prove every at in before.end()..next { is_marked(batch, at) == is_marked(tally, at) }
    tallies.tallies_agree(batch, tally, before.end(), next)
    tallies.tally_of_run(batch, now.end(), next, false)
    tallies.swept_alike(
      now.line(),
      before.line(),
      batch,
      tally,
      before.start,
      before.size,
      now.end(),
    )
    tallies.sweeps_add_up(now.line(), before.line(), was, tally, from, 0, before.end(), now.end())
  }
}

proof fn unread_is_unmoved<T: Exact>(
  state: State<T>,
  was: [T],
  tally: [Int],
  from: Int,
  read: Int,
) {
  claim if has_come(state, was, tally, from, read) {
    every at in read..was.size { identical(state.items[at], was[at]) }
  }

  if has_come(state, was, tally, from, read) {
    queues.line_has_load(state)
    tallies.swept_parts(state.line(), was, tally, from, state.end())
  }
}

proof fn sweep_ends<T: Exact>(
  now: [T],
  state: State<T>,
  was: [T],
  tally: [Int],
  from: Int,
  read: Int,
  end: Int,
) {
  require state.is_valid(), end <= read
  require is_rotated_within(now, state.line(), state.start, state.size, end - state.end())
  claim if has_come(state, was, tally, from, read) { is_swept(now, was, tally, from, 0, end) }

  if has_come(state, was, tally, from, read) {
    tallies.rotating_sweeps(now, state.line(), tally, state.start, state.size, end)
    tallies.sweeps_add_up(now, state.line(), was, tally, from, 0, state.end(), end)
  }
}

// Whether these are the masks of a slice of this size.
spec fn are_masks(masks: [u64], size: Int) -> Bool {
  size >= 0
    and masks.size == size.ceil_div(batch_size)
    and every number in 0..masks.size { is_batch(masks[number], number * batch_size, size) }
}

// Marks the items whose bits are set.
spec fn tally_of_masks(masks: [u64], size: Int) -> [Int] {
  opaque

  require are_masks(masks, size)
  claim is_tally(result, size) and result[0] == 0
  claim every at in 0..size {
    is_marked(result, at) == has_bit(masks[at / batch_size], at % batch_size)
  }

  tallies.tally_of(range_list(0, size).map(at => has_bit(masks[at / batch_size], at % batch_size)))
}

spec fn ones_in(masks: [u64]) -> Int { masks.sum(mask => mask.count_ones()) }

proof fn mask_is_batch(masks: [u64], size: Int, number: Int) {
  require are_masks(masks, size), 0 <= number < masks.size

  spec start = number * batch_size
  claim is_batch_of(
    masks[number],
    start,
    tally_of_masks(masks, size),
    start,
    min(start + batch_size, size),
  )

  prove every at in start..start + batch_size {
    at / batch_size == number and at % batch_size == at - start
  }
}

proof fn masks_are_counted(masks: [u64], size: Int, count: Int) {
  require are_masks(masks, size), 0 <= count <= masks.size
  decreases count
  claim ones_in(masks[..count]) == tally_of_masks(masks, size)[min(count * batch_size, size)]

  if count > 0 {
    start = (count - 1) * batch_size
    masks_are_counted(masks, size, count - 1)
    mask_is_batch(masks, size, count - 1)
    batch_is_counted(
      masks[count - 1],
      start,
      tally_of_masks(masks, size),
      start,
      min(start + batch_size, size),
    )
    prove masks[..count] == masks[..count - 1] + [masks[count - 1]]
  }
}

// What a queue carries in this direction, given the tally of the front.
spec fn carried_tally(fronts: [Int], direction: Int) -> [Int] {
  if direction == forward { opposite(fronts) } else { tallies.mirrored(fronts) }
}

// How far a queue has read once it has taken in this many batches.
spec fn read_after(steps: Int, size: Int, direction: Int) -> Int {
  if direction == forward {
    min(steps * batch_size, size)
  } else {
    max(0, size - (size.ceil_div(batch_size) - steps) * batch_size)
  }
}

proof fn carried_is_tally(fronts: [Int], direction: Int) {
  require is_tally(fronts, fronts.size - 1), fronts[0] == 0

  spec size = fronts.size - 1
  spec tally = carried_tally(fronts, direction)
  claim is_tally(tally, size) and tally[0] == 0
  claim tally[size] == if direction == forward { size - fronts[size] } else { fronts[size] }

  tallies.opposite_is_tally(fronts)
  tallies.mirrored_is_tally(fronts)
}

proof fn backs_are_batch(backs: u64, fronts: u64, tally: [Int], start: Int, next: Int) {
  require is_batch_of(fronts, start, tally, start, next), next <= start + batch_size
  require every bit in 0..batch_size {
    has_bit(backs, bit) == (start + bit < next and not has_bit(fronts, bit))
  }

  claim is_batch_of(backs, start, opposite(tally), start, next)

  tallies.opposite_is_tally(tally)
}

proof fn reversed_is_batch(fronts: u64, tally: [Int], start: Int, next: Int) {
  require is_batch_of(fronts, start, tally, start, next), next <= start + batch_size

  spec size = tally.size - 1
  spec reversed = fronts.reverse_bits()
  claim is_batch_of(
    reversed,
    size - start - batch_size,
    tallies.mirrored(tally),
    size - next,
    size - start,
  )

  tallies.mirrored_is_tally(tally)
  prove every bit in 0..64 { has_bit(reversed, bit) == has_bit(fronts, 63 - bit) } by bits
}

proof fn either_way_separates<T: Exact>(now: [T], was: [T], fronts: [Int], direction: Int) {
  require is_tally(fronts, was.size)
  require is_swept(
    along(now, direction),
    along(was, direction),
    carried_tally(fronts, direction),
    0,
    0,
    was.size,
  )
  claim is_swept(now, was, opposite(fronts), 0, 0, was.size)

  unfold along(now, direction)
  unfold along(was, direction)
  if direction != forward { tallies.backward_sweep_is_opposite(now, was, fronts) }
}

proof fn one_side_is_swept<T: Exact>(items: [T], fronts: [Int]) {
  require is_tally(fronts, items.size), fronts[0] == 0
  require fronts[items.size] == 0 or fronts[items.size] == items.size
  claim is_swept(items, items, opposite(fronts), 0, 0, items.size)

  tallies.opposite_is_tally(fronts)
  unfold is_swept(items, items, opposite(fronts), 0, 0, items.size)
  prove every at in 0..items.size { swept_place(opposite(fronts), 0, 0, items.size, at) == at }
}

// Where an item of a short slice belongs, given which are in front.
spec fn sorted_place(fronts: u64, at: Int) -> Int {
  if has_bit(fronts, at) {
    ones_below(fronts, at)
  } else {
    fronts.count_ones() + at - ones_below(fronts, at)
  }
}

// Whether the items before `start` are all in front, and none from `end` on is.
spec fn are_unsettled(fronts: u64, start: Int, end: Int) -> Bool {
  0 <= start <= end <= batch_size
    and (every at in 0..start { has_bit(fronts, at) })
    and every at in end..batch_size { not has_bit(fronts, at) }
}

proof fn ends_are_settled(fronts: u64) {
  spec start = (~fronts).trailing_zeros()
  claim are_unsettled(fronts, start, fronts.bit_width()) and ones_below(fronts, start) == start
  claim fronts == 0 or has_bit(fronts, fronts.bit_width() - 1)

  batches.lowest_bit(~fronts)
  batches.highest_bit(fronts)
  prove every at in 0..64 { has_bit(~fronts, at) != has_bit(fronts, at) } by bits
  prove every at in 0..start { has_bit(fronts, at) }
  prove start == 0 or has_bit(fronts, start - 1)
  batches.ones_between(fronts, 0, start)
}

proof fn batch_places(fronts: u64, size: Int, start: Int, end: Int) {
  require are_unsettled(fronts, start, end), end <= size

  spec backs = opposite(tally_of_batch(fronts, 0, size))
  claim is_tally(backs, size)
  claim every at in 0..size {
    sorted_place(fronts, at) == swept_place(backs, 0, 0, size, at)
  }

  claim every at in 0..size {
    if start <= at < end {
      start <= sorted_place(fronts, at) < end
    } else {
      sorted_place(fronts, at) == at
    }
  }

  tally = tally_of_batch(fronts, 0, size)
  tallies.batch_is_tallied(fronts, 0, size)
  tallies.opposite_is_tally(tally)
  batches.all_below(fronts, end)
  batches.all_below(fronts, size)
  batches.ones_between(fronts, 0, start)
  prove tally[0] == 0 and tally[start] == start and tally[end] == tally[size]
  prove every at in 0..size {
    ones_below(fronts, at) == tally[at] and has_bit(fronts, at) == is_marked(tally, at)
  }
}

proof fn batch_shuffles(fronts: u64, start: Int, end: Int, destinations: [u16]) {
  require are_unsettled(fronts, start, end), destinations.size == end - start
  require every at in 0..destinations.size {
    destinations[at] == sorted_place(fronts, start + at) - start
  }

  claim is_shuffle(destinations)

  batch_places(fronts, end, start, end)
  tallies.places_differ(opposite(tally_of_batch(fronts, 0, end)))
}

proof fn batch_is_sorted<T: Exact>(
  now: [T],
  was: [T],
  fronts: u64,
  start: Int,
  end: Int,
  destinations: [u16],
) {
  require are_unsettled(fronts, start, end), end <= was.size, now.size == was.size
  require leads_to(was[start..end], destinations, now[start..end])
  require every at in 0..destinations.size {
    destinations[at] == sorted_place(fronts, start + at) - start
  }

  require every at in 0..was.size { start <= at < end or identical(now[at], was[at]) }

  spec backs = opposite(tally_of_batch(fronts, 0, was.size))
  claim is_swept(now, was, backs, 0, 0, was.size)

  batch_places(fronts, was.size, start, end)
  unfold is_swept(now, was, backs, 0, 0, was.size)
  prove every at in start..end { identical(now[sorted_place(fronts, at)], was[at]) } by {
    prove identical(was[start..end][at - start], now[start..end][destinations[at - start]])
  }
}

proof fn one_mask_is_swept<T: Exact>(now: [T], was: [T], masks: [u64]) {
  require are_masks(masks, was.size), masks.size == 1

  spec batch = tally_of_batch(masks[0], 0, was.size)
  spec fronts = tally_of_masks(masks, was.size)

  require is_swept(now, was, opposite(batch), 0, 0, was.size)

  claim is_swept(now, was, opposite(fronts), 0, 0, was.size)

  mask_is_batch(masks, was.size, 0)
  tallies.batch_is_tallied(masks[0], 0, was.size)
  tallies.opposite_is_tally(batch)
  tallies.opposite_is_tally(fronts)
  tallies.swept_alike(now, was, opposite(batch), opposite(fronts), 0, 0, was.size)
}

proof fn masks_separate<T: Exact, E>(
  now: [T],
  was: [T],
  masks: [u64],
  is_front: fn(T) -> Bool fails E,
) {
  require are_masks(masks, was.size), now.size == was.size

  spec fronts = tally_of_masks(masks, was.size)

  require is_swept(now, was, opposite(fronts), 0, 0, was.size)

  spec holds = every number in 0..masks.size {
    are_answers(masks[number], was, number * batch_size, is_front)
  }

  claim if holds {
    is_separation(now, was, 0, fronts[was.size], was.size, is_front)
  }

  tallies.opposite_is_tally(fronts)
  masks_are_answers(was, masks, is_front)
  sides.sweep_separates(now, was, opposite(fronts), 0, was.size, is_front)
}

proof fn fronts_separate<T: Exact, E>(
  now: [T],
  between: [T],
  was: [T],
  tally: [Int],
  start: Int,
  end: Int,
  read: Int,
  count: Int,
  is_front: fn(T) -> Bool fails E,
) {
  require is_rotated_within(now, between, start, end - count - start, count), end <= read

  spec holds = marks_side(tally, was, start, read, sides.front, is_front)
    and tally[read] == tally[end]
    and count == tally[end] - tally[start]
    and is_swept(between, was, tally, start, 0, end)
    and now.size == was.size
  claim if holds {
    is_separation(now, was, start, start + count, read, is_front)
  }

  if holds {
    tallies.rotated_sweep_is_opposite(now, between, was, tally, start, end, read)
    tallies.opposite_is_tally(tally)
    sides.sweep_separates(now, was, opposite(tally), start, read, is_front)
  }
}

spec fn carried_side(carries_front: Bool) -> Int {
  if carries_front { sides.front } else { sides.back }
}

// Whether the test has answered for all of `start..read`, and the queue holds that side's items.
spec fn has_carried<T: Exact, E>(
  state: State<T>,
  was: [T],
  side: Int,
  start: Int,
  read: Int,
  is_front: fn(T) -> Bool fails E,
) -> Bool {
  tally = tally_of_side(was, side, is_front)
  has_come(state, was, tally, start, read) and marks_side(tally, was, start, read, side, is_front)
}

// Whether these bits are those of the batch's items that are on the carried side.
spec fn are_carried(carried: u64, batch: Batch, carries_front: Bool, size: Int) -> Bool {
  batch.start <= size and every bit in 0..batch_size {
    has_bit(carried, bit)
      == (batch.start + bit < size and has_bit(batch.fronts, bit) == carries_front)
  }
}

// In a slice that's separated already, a batch's carried items are right behind the queue.
proof fn separated_batch_joins_on<T: Exact, E>(
  state: State<T>,
  was: [T],
  batch: Batch,
  carries_front: Bool,
  carried: u64,
  is_front: fn(T) -> Bool fails E,
) {
  require are_carried(carried, batch, carries_front, was.size)

  spec side = carried_side(carries_front)
  spec holds = has_carried(state, was, side, 0, batch.start, is_front)
    and are_answers(batch.fronts, was, batch.start, is_front)
    and is_separated(was, is_front)
  claim if holds {
    is_one_run(carried)
      and (carried == 0 or state.size == 0 or batch.start + carried.trailing_zeros() == state.end())
  }

  if holds {
    tally = tally_of_side(was, side, is_front)
    (read, next) = (batch.start, batch.end(was.size))
    sides_are_together(was, side, is_front)

    // The test's answers tie the batch's bits to the tally's marks.
    prove is_batch_of(carried, read, tally, read, next)
    batch_joins_on(state, was, tally, read, next, read, carried)
  }
}

proof fn batch_is_carried<T: Exact, E>(
  now: State<T>,
  before: State<T>,
  was: [T],
  start: Int,
  batch: Batch,
  carries_front: Bool,
  carried: u64,
  is_front: fn(T) -> Bool fails E,
) {
  require are_carried(carried, batch, carries_front, was.size)
  require now.has_taken(before, batch.start, carried)

  spec side = carried_side(carries_front)
  spec next = batch.end(was.size)
  spec holds = has_carried(before, was, side, start, batch.start, is_front)
    and are_answers(batch.fronts, was, batch.start, is_front)
  claim if holds { has_carried(now, was, side, start, next, is_front) }
  claim if holds {
    every at in next..was.size { identical(now.items[at], was[at]) }
  }

  // If the slice is separated already, no back has passed the fronts.
  claim if holds
      and carries_front
      and start == 0
      and before.start == 0
      and is_separated(was, is_front) {
    now.start == 0
  }

  if holds {
    (tally, read) = (tally_of_side(was, side, is_front), batch.start)
    sides_are_together(was, side, is_front)

    // The test's answers tie the batch's bits to the tally's marks.
    prove is_batch_of(carried, read, tally, read, next)
    prove marks_side(tally, was, start, next, side, is_front)
    one_more_batch(now, before, was, tally, start, read, next, read, carried)
    prove if carries_front and now.end() > before.end() { is_marked(tally, now.end() - 1) }
    unread_is_unmoved(now, was, tally, start, next)
  }
}

// Whether a queue that went forward has been put back in order, so that it ends at `end`.
spec fn is_finished<T: Exact>(now: [T], state: State<T>, end: Int) -> Bool {
  state.is_valid()
    and is_rotated_within(
      along(now, forward),
      state.line(),
      state.start,
      state.size,
      end - state.end(),
    )
}

proof fn stopping_keeps_sides<T: Exact, E>(
  now: [T],
  state: State<T>,
  was: [T],
  side: Int,
  start: Int,
  read: Int,
  is_front: fn(T) -> Bool fails E,
) {
  require is_finished(now, state, state.end()), now.size == was.size
  claim if has_carried(state, was, side, start, read, is_front) { keeps_sides(now, was, is_front) }

  if has_carried(state, was, side, start, read, is_front) {
    tally = tally_of_side(was, side, is_front)

    // Finishing the queue completes its sweep.
    queues.forward_is_plain(now)
    sweep_ends(now, state, was, tally, start, read, state.end())
    sides.sweep_keeps_sides(now, was, tally, start, state.end(), side, is_front)
  }
}

proof fn carried_fronts_separate<T: Exact, E>(
  now: [T],
  swept: [T],
  state: State<T>,
  was: [T],
  start: Int,
  read: Int,
  is_front: fn(T) -> Bool fails E,
) {
  require is_finished(swept, state, state.end()), now.size == was.size
  require is_rotated_within(now, swept, start, state.start - start, state.size)

  spec holds = has_carried(state, was, sides.front, start, read, is_front)
  claim if holds {
    is_separation(now, was, start, start + state.size, read, is_front)
  }

  if holds {
    tally = tally_of_side(was, sides.front, is_front)

    // Finishing the queue completes its sweep.
    queues.forward_is_plain(swept)
    sweep_ends(swept, state, was, tally, start, read, state.end())
    fronts_separate(now, swept, was, tally, start, state.end(), read, state.size, is_front)
  }
}

proof fn carried_backs_separate<T: Exact, E>(
  now: [T],
  state: State<T>,
  was: [T],
  start: Int,
  read: Int,
  is_front: fn(T) -> Bool fails E,
) {
  require is_finished(now, state, read), now.size == was.size

  spec holds = has_carried(state, was, sides.back, start, read, is_front)
  claim if holds {
    is_separation(now, was, start, read - state.size, read, is_front)
  }

  if holds {
    tally = tally_of_side(was, sides.back, is_front)

    // Finishing the queue completes its sweep.
    queues.forward_is_plain(now)
    sweep_ends(now, state, was, tally, start, read, read)
    sides.sweep_separates(now, was, tally, start, read, is_front)
  }
}

// If the carried items are together already, each batch's join the queue without a gap.
proof fn batch_joins_on<T: Exact>(
  state: State<T>,
  was: [T],
  tally: [Int],
  read: Int,
  next: Int,
  batch_start: Int,
  carried: u64,
) {
  claim if has_come(state, was, tally, 0, read)
      and is_batch_of(carried, batch_start, tally, read, next)
      and (are_first(tally) or are_last(tally)) {
    is_one_run(carried)
      and (carried == 0 or state.size == 0 or batch_start + carried.trailing_zeros() == state.end())
  }

  if has_come(state, was, tally, 0, read)
      and is_batch_of(carried, batch_start, tally, read, next)
      and (are_first(tally) or are_last(tally)) {
    count = tally[was.size]
    start = if are_first(tally) { 0 } else { was.size - count }
    prove every at in 0..was.size + 1 { tally[at] == max(0, min(at - start, count)) }
    prove every bit in 0..batch_size {
      has_bit(carried, bit) == (max(read, start) <= batch_start + bit < min(next, start + count))
    } by {
      if read <= batch_start + bit < next {
        prove is_marked(tally, batch_start + bit) == has_bit(carried, bit)
      }
    }

    batches.lowest_bit(carried)
    prove carried == 0 or not has_bit(carried, carried.trailing_zeros() - 1)
  }
}

proof fn carried_are_last(fronts: [Int], direction: Int) {
  claim if are_first(fronts) { are_last(carried_tally(fronts, direction)) }
}

proof fn masks_come_first<T: Exact, E>(items: [T], masks: [u64], is_front: fn(T) -> Bool fails E) {
  require are_masks(masks, items.size)

  spec fronts = tally_of_masks(masks, items.size)
  spec holds = is_separated(items, is_front) and every number in 0..masks.size {
    are_answers(masks[number], items, number * batch_size, is_front)
  }

  claim if holds { are_first(fronts) }

  if holds {
    masks_are_answers(items, masks, is_front)
    tallies.marked_come_first(fronts)
  }
}

proof fn masks_are_answers<T: Exact, E>(items: [T], masks: [u64], is_front: fn(T) -> Bool fails E) {
  require are_masks(masks, items.size)

  spec fronts = tally_of_masks(masks, items.size)
  spec holds = every number in 0..masks.size {
    are_answers(masks[number], items, number * batch_size, is_front)
  }

  claim if holds {
    marks_side(fronts, items, 0, items.size, sides.front, is_front)
  }

  if holds {
    prove every at in 0..items.size {
      side_of(items[at], is_front) == if is_marked(fronts, at) { sides.front } else { sides.back }
    } by {
      prove are_answers(masks[at / batch_size], items, at / batch_size * batch_size, is_front)
    }
  }
}

proof fn first_batch_is_settled(masks: [u64], size: Int) {
  require are_masks(masks, size), masks.size == 1
  claim if are_first(tally_of_masks(masks, size)) { is_settled(masks[0]) }

  fronts = tally_of_masks(masks, size)
  mask_is_batch(masks, size, 0)
  if are_first(fronts) {
    prove every at in 0..batch_size { has_bit(masks[0], at) == (at < fronts[size]) } by {
      if at < size { prove is_marked(fronts, at) == has_bit(masks[0], at) }
    }
  }
}

// Whether no item in front comes after one of the back.
spec fn is_settled(fronts: u64) -> Bool {
  every j in 0..batch_size {
    every i in 0..j { has_bit(fronts, i) or not has_bit(fronts, j) }
  }
}

proof fn sides_are_together<T: Exact, E>(items: [T], side: Int, is_front: fn(T) -> Bool fails E) {
  require side == sides.front or side == sides.back

  spec tally = tally_of_side(items, side, is_front)
  claim if is_separated(items, is_front) {
    if side == sides.front { are_first(tally) } else { are_last(tally) }
  }

  if is_separated(items, is_front) {
    if side == sides.front {
      tallies.marked_come_first(tally)
    } else {
      tallies.marked_come_last(tally)
    }
  }
}
