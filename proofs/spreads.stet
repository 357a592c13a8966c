// Why spreading leaves each item at the row that gathering would take it from.

part of spreading

// The places of one side's rows, by rank.
spec fn places_of(rows: [Int], size: Int, direction: Int) -> [Int] {
  opaque

  claim result.size == rows.size
  claim every rank in 0..rows.size {
    result[rank]
      == if direction == forward { rows[rank] } else { size - 1 - rows[rows.size - 1 - rank] }
  }

  if direction == forward { rows } else { rows.reversed().map(row => size - 1 - row) }
}

spec fn are_before(places: [Int], end: Int, size: Int) -> Bool {
  are_ascending(places) and are_inside(end, places) and places.size <= end <= size
}

// Where the item that belongs at `at` is, while the selected ones are just before `end`.
spec fn source(places: [Int], end: Int, at: Int) -> Int {
  below = count_below(places, at)
  if at >= end { return at }
  if below < places.size and places[below] == at { end - places.size + below } else { at - below }
}

spec fn is_from<T: Exact>(item: T, was: [T], from: Int) -> Bool {
  0 <= from < was.size and identical(item, was[from])
}

spec fn is_spread<T: Exact>(now: [T], was: [T], places: [Int], end: Int) -> Bool {
  now.size == was.size
    and every at in 0..was.size { is_from(now[at], was, source(places, end, at)) }
}

proof fn run_is_spread<T: Exact>(now: [T], was: [T], places: [Int], end: Int) {
  spec count = places.size

  require are_before(places, end, was.size), count > 0, places[count - 1] - places[0] == count - 1
  require is_rotated_within(now, was, places[0], end - count - places[0], count)

  claim is_spread(now, was, places, end)

  prove every at in 0..was.size { is_from(now[at], was, source(places, end, at)) } by {
    count_splits(places, at)
  }
}

proof fn counts_add_up(places: [Int], half: Int, at: Int) {
  require 0 <= half <= places.size
  claim count_below(places, at) == count_below(places[..half], at) + count_below(places[half..], at)
}

proof fn halves_are_spread<T: Exact>(
  now: [T],
  halfway: [T],
  rotated: [T],
  was: [T],
  places: [Int],
  half: Int,
  end: Int,
) {
  require are_before(places, end, was.size), 0 <= half < places.size

  spec middle = places[half]

  require is_rotated_within(rotated, was, middle - half, end - places.size - (middle - half), half)
  require is_spread(halfway, rotated, places[..half], middle)
  require is_spread(now, halfway, places[half..], end)

  claim is_spread(now, was, places, end)

  prove every at in 0..was.size { is_from(now[at], was, source(places, end, at)) } by {
    counts_add_up(places, half, at)
    count_splits(places, at)
    count_splits(places[..half], at)
  }
}

proof fn sides_are_put_back<T: Exact>(
  now: [T],
  halfway: [T],
  was: [T],
  rows: [Int],
  position: Int,
) {
  require fits(was.size, rows, position), are_ascending(rows)

  spec left = count_below(rows, position)
  spec size = was.size
  spec near = places_of(rows[..left], size, forward)
  spec far = places_of(rows[left..], size, backward)

  require is_spread(along(halfway, forward), along(was, forward), near, position)
  require is_spread(along(now, backward), along(halfway, backward), far, size - position)

  claim is_put_back(now, was, rows, position)

  count_splits(rows, position)
  prove near == rows[..left]
  prove are_ascending(far)
  prove every row in 0..size {
    is_from(now[row], was, moves.destination(rows, position - left, row))
  } by {
    at = size - 1 - row
    count_splits(rows, row)
    count_splits(near, row)
    count_splits(far, at)
    from = source(far, size - position, at)
    prove is_from(along(now, backward)[at], along(halfway, backward), from)
    between = size - 1 - from
    prove is_from(
      along(halfway, forward)[between],
      along(was, forward),
      source(near, position, between),
    )
    prove if row < position {
      count_below(near, row) == count_below(rows, row)
    } else {
      count_below(far, at) == rows.size - count_below(rows, row) - Int(rows.has(row))
    }
  }
}

// Where the queue ends while it still has `size` items.
spec fn end_of_queue(places: [Int], end: Int, size: Int) -> Int {
  if 0 <= size < places.size { places[size] } else { end }
}

// The gap that the queue passes on its way to the row of this rank.
spec fn gap_after(places: [Int], end: Int, rank: Int) -> Int {
  end_of_queue(places, end, rank + 1) - end_of_queue(places, end, rank) - 1
}

// How many of a queue's last items become its first, as it retreats past a gap.
spec fn turn_of(size: Int, gap: Int) -> Int {
  if 0 <= gap < size { gap } else { 0 }
}

spec fn is_retreat<T: Exact>(now: [T], was: [T], end: Int, size: Int, gap: Int) -> Bool {
  start = end - size - gap
  now.size == was.size
    and 0 <= start < start + size <= end <= was.size
    and every at in 0..was.size {
      from = if at < start or at >= end {
        at
      } else if at >= end - gap {
        at - size
      } else {
        end - size + further(at - start, size - turn_of(size, gap), size)
      }

      identical(now[at], was[from])
    }
}

// Whether a queue of `size` items has left everything behind it where it belongs, and hasn't
// touched what's ahead of it.
spec fn has_retreated<T: Exact>(now: [T], was: [T], places: [Int], end: Int, size: Int) -> Bool {
  queue_end = end_of_queue(places, end, size)
  now.size == was.size and every at in 0..was.size {
    if at < queue_end - size {
      identical(now[at], was[at])
    } else {
      at < queue_end or is_from(now[at], was, source(places, end, at))
    }
  }
}

proof fn one_more_row<T: Exact>(
  now: [T],
  moved: [T],
  before: [T],
  was: [T],
  places: [Int],
  end: Int,
  rank: Int,
) {
  require are_before(places, end, was.size), 0 <= rank < places.size
  require has_retreated(before, was, places, end, rank + 1)
  require is_retreat(
    moved,
    before,
    end_of_queue(places, end, rank + 1),
    rank + 1,
    gap_after(places, end, rank),
  )
  require identical(now, moved.with_item_at(places[rank], was[end - places.size + rank]))
  claim has_retreated(now, was, places, end, rank)

  prove every at in places[rank]..end_of_queue(places, end, rank + 1) {
    is_from(now[at], was, source(places, end, at))
  } by {
    count_splits(places, at)
  }
}

proof fn all_have_retreated<T: Exact>(now: [T], was: [T], places: [Int], end: Int) {
  require are_before(places, end, was.size), has_retreated(now, was, places, end, 0)
  claim is_spread(now, was, places, end)
}

// The rank that each item will be left at, while the queue still has `size` items.
spec fn ranks_of(places: [Int], end: Int, size: Int) -> [Int] {
  opaque

  decreases size
  claim result.size == max(size, 0)

  if size <= 0 { return [] }
  joined = ranks_of(places, end, size - 1) + [size - 1]
  turn = turn_of(size, gap_after(places, end, size - 1))
  joined[turn..] + joined[..turn]
}

proof fn queue_turns(places: [Int], end: Int, rank: Int) {
  require rank >= 0
  claim every at in 0..rank + 1 {
    from = further(at, turn_of(rank + 1, gap_after(places, end, rank)), rank + 1)
    ranks_of(places, end, rank + 1)[at]
      == if from == rank { rank } else { ranks_of(places, end, rank)[from] }
  }
}

proof fn ranks_are_shuffled(places: [Int], end: Int, size: Int) {
  require size >= 0
  decreases size

  spec ranks = ranks_of(places, end, size)
  claim every j in 0..size {
    0 <= ranks[j] < size and every i in 0..j { ranks[i] != ranks[j] }
  }

  if size > 0 { ranks_are_shuffled(places, end, size - 1) }
}

// Whether each of the queue's `size` items is the selected one of the rank that it will be left at.
spec fn is_ranked<T: Exact>(now: [T], selected: [T], places: [Int], end: Int, size: Int) -> Bool {
  start = end_of_queue(places, end, size) - size
  0 <= start <= start + size <= now.size and every at in start..start + size {
    is_from(now[at], selected, ranks_of(places, end, size)[at - start])
  }
}

proof fn last_is_dropped<T: Exact>(
  now: [T],
  before: [T],
  selected: [T],
  places: [Int],
  end: Int,
  rank: Int,
) {
  require 0 <= rank < places.size, is_ranked(before, selected, places, end, rank + 1)

  spec queue_end = end_of_queue(places, end, rank + 1)
  spec gap = gap_after(places, end, rank)

  require is_retreat(now, before, queue_end, rank + 1, gap)

  claim is_ranked(now, selected, places, end, rank) and is_from(now[places[rank]], selected, rank)

  // The retreat undoes the turn that the ranks were given, which leaves this rank last.
  queue_turns(places, end, rank)
}

// Whether pulling from these sources would give `goal`, and the first `done` places have theirs.
spec fn is_pulling<T: Exact>(
  now: [T],
  was: [T],
  start: Int,
  sources: [u16],
  goal: [T],
  done: Int,
) -> Bool {
  end = start + sources.size
  now.size == was.size
    and 0 <= start <= end <= was.size
    and leads_to(goal, sources, now[start..end])
    and (every i in 0..sources.size { i >= done or sources[i] == i })
    and every at in 0..was.size { start <= at < end or identical(now[at], was[at]) }
}

proof fn one_is_pulled<T: Exact>(
  now: [T],
  was: [T],
  start: Int,
  sources: [u16],
  goal: [T],
  first: Int,
) {
  require is_pulling(now, was, start, sources, goal, first), 0 <= first < sources.size
  require sources[first] != first

  spec at = Int(sources[first])
  spec next = permuting.swapped(sources, first, at)
  claim is_pulling(
    permuting.swapped(now, start + at, start + sources[at]),
    was,
    start,
    next,
    goal,
    first,
  )
  claim misplaced(next) < misplaced(sources)

  permuting.sending_home(goal, sources, now[start..start + sources.size], first)
}
