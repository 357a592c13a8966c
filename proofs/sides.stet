// Facts about the two sides.

part of sides

pub proof fn side_of_parts<T: Exact, E>(
  items: [T],
  start: Int,
  middle: Int,
  end: Int,
  side: Int,
  is_front: fn(T) -> Bool fails E,
) {
  require 0 <= start <= middle <= end <= items.size
  claim identical(
    of_side(items[start..end], side, is_front),
    of_side(items[start..middle], side, is_front) + of_side(items[middle..end], side, is_front),
  )

  prove identical(items[start..end], items[start..middle] + items[middle..end])

  filter_join(items[start..middle], items[middle..end], item => side_of(item, is_front) == side)
}

proof fn side_is_absent<T: Exact, E>(items: [T], side: Int, is_front: fn(T) -> Bool fails E) {
  spec is_absent = every item in items { side_of(item, is_front) != side }
  claim if is_absent { of_side(items, side, is_front).size == 0 }

  if is_absent { filter_none(items, item => side_of(item, is_front) == side) }
}

proof fn side_of_run<T: Exact, E>(
  items: [T],
  first: Int,
  second: Int,
  is_front: fn(T) -> Bool fails E,
) {
  claim if every item in items { side_of(item, is_front) == first } {
    identical(of_side(items, second, is_front), if first == second { items } else { [] })
  }

  if every item in items { side_of(item, is_front) == first } {
    if first == second {
      filter_all(items, item => side_of(item, is_front) == second)
    } else {
      filter_none(items, item => side_of(item, is_front) == second)
    }
  }
}

// Whether the marked items in `start..end` are those of one side, and the rest are the other's.
pub spec fn marks_side<T: Exact, E>(
  tally: [Int],
  items: [T],
  start: Int,
  end: Int,
  side: Int,
  is_front: fn(T) -> Bool fails E,
) -> Bool {
  is_tally(tally, items.size)
    and 0 <= start <= end <= items.size
    and (side == front or side == back)
    and every at in start..end {
      side_of(items[at], is_front) == if is_marked(tally, at) { side } else { 1 - side }
    }
}

proof fn marked_are_side<T: Exact, E>(
  tally: [Int],
  items: [T],
  start: Int,
  end: Int,
  side: Int,
  is_front: fn(T) -> Bool fails E,
) {
  require is_tally(tally, items.size), 0 <= start <= end <= items.size
  decreases end

  spec holds = every at in start..end {
    (side_of(items[at], is_front) == side) == is_marked(tally, at)
  }

  claim if holds {
    identical(
      tallies.marked_items(items, tally, start, end),
      of_side(items[start..end], side, is_front),
    )
  }

  unfold tallies.marked_items(items, tally, start, end)
  if holds and end > start {
    marked_are_side(tally, items, start, end - 1, side, is_front)
    side_of_parts(items, start, end - 1, end, side, is_front)
    side_of_run(items[end - 1..end], side_of(items[end - 1], is_front), side, is_front)
    prove identical(items[end - 1..end], [items[end - 1]])
  }
}

proof fn swept_sides<T: Exact, E>(
  now: [T],
  was: [T],
  tally: [Int],
  start: Int,
  end: Int,
  side: Int,
  is_front: fn(T) -> Bool fails E,
) {
  require is_tally(tally, was.size), 0 <= start <= end <= was.size, now.size == was.size

  spec split = end - (tally[end] - tally[start])
  claim if is_swept(now, was, tally, start, 0, end)
      and marks_side(tally, was, start, end, side, is_front) {
    identical(now[..start], was[..start])
      and identical(now[start..split], of_side(was[start..end], 1 - side, is_front))
      and identical(now[split..end], of_side(was[start..end], side, is_front))
      and identical(now[end..], was[end..])
  }

  if is_swept(now, was, tally, start, 0, end)
      and marks_side(tally, was, start, end, side, is_front) {
    tallies.swept_parts(now, was, tally, start, end)
    tallies.opposite_is_tally(tally)
    marked_are_side(tally, was, start, end, side, is_front)
    marked_are_side(tallies.opposite(tally), was, start, end, 1 - side, is_front)
  }
}

// Carrying the back forward separates the sides.
pub proof fn sweep_separates<T: Exact, E>(
  now: [T],
  was: [T],
  tally: [Int],
  start: Int,
  end: Int,
  is_front: fn(T) -> Bool fails E,
) {
  require is_tally(tally, was.size), 0 <= start <= end <= was.size, now.size == was.size

  spec split = end - (tally[end] - tally[start])
  claim if is_swept(now, was, tally, start, 0, end)
      and marks_side(tally, was, start, end, back, is_front) {
    is_separation(now, was, start, split, end, is_front)
  }

  swept_sides(now, was, tally, start, end, back, is_front)
  unfold is_separation(now, was, start, split, end, is_front)
}

proof fn sorted_sides_are_kept<T: Exact, E>(
  now: [T],
  was: [T],
  start: Int,
  split: Int,
  end: Int,
  first: Int,
  is_front: fn(T) -> Bool fails E,
) {
  require 0 <= start <= split <= end <= was.size,
    now.size == was.size,
    first == front or first == back

  spec holds = identical(now[..start], was[..start])
    and identical(now[start..split], of_side(was[start..end], first, is_front))
    and identical(now[split..end], of_side(was[start..end], 1 - first, is_front))
    and identical(now[end..], was[end..])
    and every at in start..end { side_of(was[at], is_front) != unanswered }
  claim if holds { keeps_sides(now, was, is_front) }

  if holds {
    prove every side in unanswered..back + 1 {
      identical(of_side(now, side, is_front), of_side(was, side, is_front))
    } by {
      side_of_run(now[start..split], first, side, is_front)
      side_of_run(now[split..end], 1 - first, side, is_front)
      side_of_parts(now, start, split, end, side, is_front)
      side_is_absent(was[start..end], side, is_front)
      prove identical(
        of_side(now[start..end], side, is_front),
        of_side(was[start..end], side, is_front),
      )
      side_around(now, start, end, side, is_front)
      side_around(was, start, end, side, is_front)
    }
  }
}

proof fn side_around<T: Exact, E>(
  items: [T],
  start: Int,
  end: Int,
  side: Int,
  is_front: fn(T) -> Bool fails E,
) {
  require 0 <= start <= end <= items.size
  claim identical(
    of_side(items, side, is_front),
    of_side(items[..start], side, is_front)
      + of_side(items[start..end], side, is_front)
      + of_side(items[end..], side, is_front),
  )

  side_of_parts(items, 0, start, end, side, is_front)
  side_of_parts(items, 0, end, items.size, side, is_front)
  prove identical(items[0..items.size], items)
}

pub proof fn sweep_keeps_sides<T: Exact, E>(
  now: [T],
  was: [T],
  tally: [Int],
  start: Int,
  end: Int,
  side: Int,
  is_front: fn(T) -> Bool fails E,
) {
  require is_tally(tally, was.size), 0 <= start <= end <= was.size, now.size == was.size

  spec holds =
    is_swept(now, was, tally, start, 0, end) and marks_side(tally, was, start, end, side, is_front)
  claim if holds { keeps_sides(now, was, is_front) }

  if holds {
    swept_sides(now, was, tally, start, end, side, is_front)
    sorted_sides_are_kept(
      now,
      was,
      start,
      end - (tally[end] - tally[start]),
      end,
      1 - side,
      is_front,
    )
  }
}

pub proof fn separation_keeps_sides<T: Exact, E>(
  now: [T],
  was: [T],
  start: Int,
  split: Int,
  end: Int,
  is_front: fn(T) -> Bool fails E,
) {
  claim if is_separation(now, was, start, split, end, is_front) {
    keeps_sides(now, was, is_front)
      and now.size == was.size
      and 0 <= end <= was.size
      and identical(now[end..], was[end..])
  }

  unfold is_separation(now, was, start, split, end, is_front)
  if is_separation(now, was, start, split, end, is_front) {
    sorted_sides_are_kept(now, was, start, split, end, front, is_front)
  }
}

// Joining two separations gives a separation. The slice was `first`, was `second` once the left
// block had been separated, and was `third` once the right one had.
pub proof fn separations_join<T: Exact, E>(
  now: [T],
  third: [T],
  second: [T],
  first: [T],
  start: Int,
  split: Int,
  middle: Int,
  right_split: Int,
  end: Int,
  is_front: fn(T) -> Bool fails E,
) {
  require is_rotated_within(now, third, split, middle - split, right_split - middle)

  spec joined = split + right_split - middle
  spec holds = is_separation(second, first, start, split, middle, is_front)
    and is_separation(third, second, middle, right_split, end, is_front)
  claim if holds { is_separation(now, first, start, joined, end, is_front) }

  unfold is_separation(second, first, start, split, middle, is_front)
  unfold is_separation(third, second, middle, right_split, end, is_front)
  unfold is_separation(now, first, start, joined, end, is_front)
  if holds {
    tallies.blocks_are_joined(now, third, second, first, start, split, middle, right_split, end)
    side_of_parts(first, start, middle, end, front, is_front)
    side_of_parts(first, start, middle, end, back, is_front)
    prove every at in middle..end { identical(first[at], second[at]) }
  }
}

pub proof fn whole_is_separated<T: Exact, E>(
  now: [T],
  was: [T],
  split: Int,
  is_front: fn(T) -> Bool fails E,
) {
  claim if is_separation(now, was, 0, split, was.size, is_front) {
    is_partition(now, was, split, is_front) and keeps_sides(now, was, is_front)
  }

  unfold is_separation(now, was, 0, split, was.size, is_front)
  separation_keeps_sides(now, was, 0, split, was.size, is_front)
  prove identical(was[0..was.size], was)
}

// Each side is kept if it's kept on both sides of a cut.
pub proof fn kept_in_parts<T: Exact, E>(
  now: [T],
  was: [T],
  at: Int,
  is_front: fn(T) -> Bool fails E,
) {
  require 0 <= at <= was.size, now.size == was.size

  spec holds = keeps_sides(now[..at], was[..at], is_front)
    and (identical(now[at..], was[at..]) or keeps_sides(now[at..], was[at..], is_front))
  claim if holds { keeps_sides(now, was, is_front) }

  if holds {
    prove identical(now[0..now.size], now) and identical(was[0..was.size], was)
    prove every side in unanswered..back + 1 {
      identical(of_side(now, side, is_front), of_side(was, side, is_front))
    } by {
      side_of_parts(now, 0, at, now.size, side, is_front)
      side_of_parts(was, 0, at, was.size, side, is_front)
    }
  }
}
