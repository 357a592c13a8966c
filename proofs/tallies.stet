// Facts about sweeps.

part of tallies

pub proof fn batch_is_tallied(mask: u64, batch_start: Int, size: Int) {
  require size >= 0

  spec tally = tally_of_batch(mask, batch_start, size)
  claim is_tally(tally, size)
  claim every at in 0..size { is_marked(tally, at) == has_bit(mask, at - batch_start) }

  prove every j in 0..size + 1 {
    every i in 0..j { 0 <= tally[j] - tally[i] <= j - i }
  } by {
    batches.ones_between(mask, i - batch_start, j - batch_start)
  }

  prove every at in 0..size { is_marked(tally, at) == has_bit(mask, at - batch_start) } by {
    batches.ones_between(mask, at - batch_start, at + 1 - batch_start)
  }
}

pub proof fn tally_of_run(tally: [Int], start: Int, end: Int, are_marked: Bool) {
  require is_tally(tally, tally.size - 1), 0 <= start <= end < tally.size
  require every at in start..end { is_marked(tally, at) == are_marked }
  decreases end
  claim tally[end] - tally[start] == if are_marked { end - start } else { 0 }

  if end > start {
    tally_of_run(tally, start, end - 1, are_marked)
    prove is_marked(tally, end - 1) == are_marked
  }
}

// Taking in marked items that are right behind the queue moves nothing.
pub proof fn taking_sweeps<T: Exact>(items: [T], tally: [Int], start: Int, size: Int, end: Int) {
  require can_sweep(tally, start, size, end), tally.size == items.size + 1
  require tally[end] - tally[start + size] == end - (start + size)
  claim is_swept(items, items, tally, start, size, end)

  unfold is_swept(items, items, tally, start, size, end)
  prove every at in 0..items.size { swept_place(tally, start, size, end, at) == at }
}

// Passing items that aren't marked is a rotation.
pub proof fn rotating_sweeps<T: Exact>(
  now: [T],
  was: [T],
  tally: [Int],
  start: Int,
  size: Int,
  end: Int,
) {
  require can_sweep(tally, start, size, end), tally.size == was.size + 1
  require tally[end] == tally[start + size]
  require is_rotated_within(now, was, start, size, end - (start + size))
  claim is_swept(now, was, tally, start, size, end)

  unfold is_swept(now, was, tally, start, size, end)
  prove every at in start + size..end { swept_place(tally, start, size, end, at) == at - size }
}

// A sweep to `middle`, and then on to `end`, is a sweep to `end`.
pub proof fn sweeps_add_up<T: Exact>(
  now: [T],
  between: [T],
  was: [T],
  tally: [Int],
  start: Int,
  size: Int,
  middle: Int,
  end: Int,
) {
  require can_sweep(tally, start, size, middle)

  spec grown = size + tally[middle] - tally[start + size]

  require is_swept(between, was, tally, start, size, middle)
  require is_swept(now, between, tally, middle - grown, grown, end)

  claim is_swept(now, was, tally, start, size, end)

  unfold is_swept(between, was, tally, start, size, middle)
  unfold is_swept(now, between, tally, middle - grown, grown, end)
  unfold is_swept(now, was, tally, start, size, end)
  prove every at in 0..was.size {
    identical(now[swept_place(tally, start, size, end, at)], was[at])
  } by {
    place = swept_place(tally, start, size, middle, at)
    places_add_up(tally, start, size, middle, end, at)
    prove identical(between[place], was[at])
    prove identical(now[swept_place(tally, middle - grown, grown, end, place)], between[place])
  }
}

proof fn places_add_up(tally: [Int], start: Int, size: Int, middle: Int, end: Int, at: Int) {
  require can_sweep(tally, start, size, middle), middle <= end < tally.size
  require 0 <= at < tally.size - 1

  spec grown = size + tally[middle] - tally[start + size]
  spec place = swept_place(tally, start, size, middle, at)
  claim 0 <= place < tally.size - 1
  claim swept_place(tally, middle - grown, grown, end, place)
    == swept_place(tally, start, size, end, at)
}

pub proof fn tallies_agree(one: [Int], other: [Int], start: Int, end: Int) {
  require is_tally(one, one.size - 1), is_tally(other, one.size - 1), 0 <= start <= end < one.size
  require every at in start..end { is_marked(one, at) == is_marked(other, at) }
  decreases end
  claim every at in start..end + 1 { one[at] - one[start] == other[at] - other[start] }

  if end > start {
    tallies_agree(one, other, start, end - 1)
    prove is_marked(one, end - 1) == is_marked(other, end - 1)
  }
}

// A sweep only depends on the marks that it comes to.
pub proof fn swept_alike<T: Exact>(
  now: [T],
  was: [T],
  one: [Int],
  other: [Int],
  start: Int,
  size: Int,
  end: Int,
) {
  require can_sweep(one, start, size, end), is_tally(other, one.size - 1)
  require is_swept(now, was, one, start, size, end)
  require every at in start + size..end { is_marked(one, at) == is_marked(other, at) }
  claim is_swept(now, was, other, start, size, end)

  unfold is_swept(now, was, one, start, size, end)
  unfold is_swept(now, was, other, start, size, end)
  tallies_agree(one, other, start + size, end)
  prove every at in 0..was.size {
    swept_place(one, start, size, end, at) == swept_place(other, start, size, end, at)
  }
}

// The marked items in `start..end`.
pub spec fn marked_items<T: Exact>(items: [T], tally: [Int], start: Int, end: Int) -> [T] {
  opaque

  require is_tally(tally, items.size), 0 <= start <= end <= items.size
  decreases end
  claim result.size == tally[end] - tally[start]
  claim every at in start..end {
    not is_marked(tally, at) or identical(result[tally[at] - tally[start]], items[at])
  }

  if end == start { return [] }

  earlier = marked_items(items, tally, start, end - 1)
  if is_marked(tally, end - 1) { earlier + [items[end - 1]] } else { earlier }
}

pub proof fn opposite_is_tally(tally: [Int]) {
  require is_tally(tally, tally.size - 1)
  claim is_tally(opposite(tally), tally.size - 1)
  claim every at in 0..tally.size - 1 { is_marked(opposite(tally), at) != is_marked(tally, at) }
}

pub proof fn mirrored_is_tally(tally: [Int]) {
  require is_tally(tally, tally.size - 1)

  spec size = tally.size - 1
  claim is_tally(mirrored(tally), size)
  claim every at in 0..size {
    is_marked(mirrored(tally), at) == is_marked(tally, size - 1 - at)
  }
}

proof fn marked_are_placed<T: Exact>(
  now: [T],
  was: [T],
  tally: [Int],
  start: Int,
  end: Int,
  to: Int,
) {
  require is_tally(tally, was.size), 0 <= start <= end <= was.size
  require 0 <= to, to + tally[end] - tally[start] <= now.size
  require every at in start..end {
    not is_marked(tally, at) or identical(now[to + tally[at] - tally[start]], was[at])
  }

  decreases end
  claim identical(now[to..to + tally[end] - tally[start]], marked_items(was, tally, start, end))

  unfold marked_items(was, tally, start, end)
  if end > start {
    marked_are_placed(now, was, tally, start, end - 1, to)
    prove not is_marked(tally, end - 1)
      or identical(now[to + tally[end - 1] - tally[start]], was[end - 1])
  }
}

// A sweep that starts with an empty queue leaves the marked items last.
pub proof fn swept_parts<T: Exact>(now: [T], was: [T], tally: [Int], start: Int, end: Int) {
  require is_tally(tally, was.size), 0 <= start <= end <= was.size, now.size == was.size
  require is_swept(now, was, tally, start, 0, end)

  spec split = end - (tally[end] - tally[start])
  claim identical(now[..start], was[..start]) and identical(now[end..], was[end..])
  claim is_tally(opposite(tally), was.size)
    and identical(now[start..split], marked_items(was, opposite(tally), start, end))
  claim identical(now[split..end], marked_items(was, tally, start, end))

  unfold is_swept(now, was, tally, start, 0, end)
  opposite_is_tally(tally)
  prove every at in 0..was.size { start <= at < end or identical(now[at], was[at]) } by {
    prove identical(now[swept_place(tally, start, 0, end, at)], was[at])
  }

  marked_are_placed(now, was, tally, start, end, split)
  marked_are_placed(now, was, opposite(tally), start, end, start)
}

// Sweeping some items to `end`, and rotating them back to the start, is the same as sweeping the
// others. It makes no difference to go on past more of those, as far as `read`.
pub proof fn rotated_sweep_is_opposite<T: Exact>(
  now: [T],
  between: [T],
  was: [T],
  tally: [Int],
  start: Int,
  end: Int,
  read: Int,
) {
  require is_tally(tally, was.size),
    0 <= start <= end <= read <= was.size,
    tally[read] == tally[end]

  spec count = tally[end] - tally[start]

  require is_swept(between, was, tally, start, 0, end)
  require is_rotated_within(now, between, start, end - count - start, count)

  claim is_swept(now, was, opposite(tally), start, 0, read)

  opposite_is_tally(tally)
  unfold is_swept(between, was, tally, start, 0, end)
  unfold is_swept(now, was, opposite(tally), start, 0, read)
  prove every at in 0..was.size {
    identical(now[swept_place(opposite(tally), start, 0, read, at)], was[at])
  } by {
    prove identical(between[swept_place(tally, start, 0, end, at)], was[at])
    cases is_marked(tally, at)
  }
}

// Sweeping some items backward is the same as sweeping the others forward.
pub proof fn backward_sweep_is_opposite<T: Exact>(now: [T], was: [T], tally: [Int]) {
  require is_tally(tally, was.size)
  require is_swept(now.reversed(), was.reversed(), mirrored(tally), 0, 0, was.size)
  claim is_swept(now, was, opposite(tally), 0, 0, was.size)

  size = was.size
  opposite_is_tally(tally)
  mirrored_is_tally(tally)
  unfold is_swept(now.reversed(), was.reversed(), mirrored(tally), 0, 0, size)
  unfold is_swept(now, was, opposite(tally), 0, 0, size)
  prove every at in 0..size {
    identical(now[swept_place(opposite(tally), 0, 0, size, at)], was[at])
  } by {
    place = swept_place(mirrored(tally), 0, 0, size, size - 1 - at)
    prove identical(now.reversed()[place], was.reversed()[size - 1 - at])
    prove place == size - 1 - swept_place(opposite(tally), 0, 0, size, at)
  }
}

pub proof fn places_differ(tally: [Int]) {
  require is_tally(tally, tally.size - 1)

  spec size = tally.size - 1
  claim every j in 0..size {
    every i in 0..j {
      swept_place(tally, 0, 0, size, i) != swept_place(tally, 0, 0, size, j)
    }
  }
}

// Where the parts of two neighboring blocks are, once a rotation has joined them.
pub proof fn blocks_are_joined<T: Exact>(
  now: [T],
  third: [T],
  second: [T],
  first: [T],
  start: Int,
  split: Int,
  middle: Int,
  right_split: Int,
  end: Int,
) {
  require 0 <= start <= split <= middle <= right_split <= end <= first.size
  require second.size == first.size, third.size == first.size
  require identical(second[..start], first[..start]), identical(second[middle..], first[middle..])
  require identical(third[..middle], second[..middle]), identical(third[end..], second[end..])
  require is_rotated_within(now, third, split, middle - split, right_split - middle)

  spec joined = split + right_split - middle
  claim identical(second[middle..end], first[middle..end])
  claim identical(now[..start], first[..start]) and identical(now[end..], first[end..])
  claim identical(now[start..joined], second[start..split] + third[middle..right_split])
  claim identical(now[joined..end], second[split..middle] + third[right_split..end])
}

pub proof fn marked_come_first(tally: [Int]) {
  require is_tally(tally, tally.size - 1), tally[0] == 0

  spec size = tally.size - 1

  require every j in 0..size {
    every i in 0..j { is_marked(tally, i) or not is_marked(tally, j) }
  }

  claim are_first(tally)

  prove every at in 0..size + 1 { tally[at] == min(at, tally[size]) } by {
    if at < size and is_marked(tally, at)
        or at == size and size > 0 and is_marked(tally, size - 1) {
      tally_of_run(tally, 0, at, true)
    } else {
      tally_of_run(tally, at, size, false)
    }
  }
}

pub proof fn marked_come_last(tally: [Int]) {
  require is_tally(tally, tally.size - 1), tally[0] == 0
  require every j in 0..tally.size - 1 {
    every i in 0..j { is_marked(tally, j) or not is_marked(tally, i) }
  }

  claim are_last(tally)

  opposite_is_tally(tally)
  marked_come_first(opposite(tally))
  prove every at in 0..tally.size { opposite(tally)[at] == at - tally[at] }
}
