// The words that the claims about a yes-or-no test are written in. None of this is compiled.

part proofs/sides

import ./rotation { is_rotated_within }
import ./tallies { is_marked, is_swept, is_tally }

// An item's side is one of these, by whether it passes the test.
pub const front = 0
pub const back = 1
const unanswered = -1

pub spec fn side_of<T: Exact, E>(item: T, is_front: fn(T) -> Bool fails E) -> Int {
  passes = is_front(item) catch _ { return unanswered }
  if passes { front } else { back }
}

pub spec fn of_side<T: Exact, E>(items: [T], side: Int, is_front: fn(T) -> Bool fails E) -> [T] {
  items.filter(item => side_of(item, is_front) == side)
}

// The items that pass the test, in order.
pub spec fn accepted<T: Exact, E>(items: [T], is_front: fn(T) -> Bool fails E) -> [T] {
  of_side(items, front, is_front)
}

pub spec fn rejected<T: Exact, E>(items: [T], is_front: fn(T) -> Bool fails E) -> [T] {
  of_side(items, back, is_front)
}

// Whether the test answers for every item, and fails on none.
pub spec fn are_answered<T: Exact, E>(items: [T], is_front: fn(T) -> Bool fails E) -> Bool {
  every item in items { side_of(item, is_front) != unanswered }
}

// How many items pass the test before it first fails, or in all if it never does.
pub spec fn count_until_failure<T: Exact, E>(items: [T], is_front: fn(T) -> Bool fails E) -> Int {
  end = items.find_where(item => side_of(item, is_front) == unanswered) else items.size
  accepted(items[..end], is_front).size
}

pub spec fn is_partition<T: Exact, E>(
  now: [T],
  was: [T],
  split: Int,
  is_front: fn(T) -> Bool fails E,
) -> Bool {
  0 <= split <= now.size
    and identical(now[..split], accepted(was, is_front))
    and identical(now[split..], rejected(was, is_front))
}

// Whether the test answers for every item, and those of the `first` side all come first.
pub spec fn comes_first<T: Exact, E>(
  first: Int,
  items: [T],
  is_front: fn(T) -> Bool fails E,
) -> Bool {
  every j in 0..items.size {
    side_of(items[j], is_front) != unanswered and every i in 0..j {
      side_of(items[i], is_front) == first or side_of(items[j], is_front) != first
    }
  }
}

pub spec fn is_separated<T: Exact, E>(items: [T], is_front: fn(T) -> Bool fails E) -> Bool {
  comes_first(front, items, is_front)
}

// Whether `start..end` now has its front and then its back, and the rest was left alone.
pub spec fn is_separation<T: Exact, E>(
  now: [T],
  was: [T],
  start: Int,
  split: Int,
  end: Int,
  is_front: fn(T) -> Bool fails E,
) -> Bool {
  opaque

  now.size == was.size
    and 0 <= start <= split <= end <= was.size
    and identical(now[..start], was[..start])
    and identical(now[start..split], of_side(was[start..end], front, is_front))
    and identical(now[split..end], of_side(was[start..end], back, is_front))
    and identical(now[end..], was[end..])
    and every at in start..end { side_of(was[at], is_front) != unanswered }
}

// Whether each side has the same items as before, in the same order, as do those that have none.
pub spec fn keeps_sides<T: Exact, E>(now: [T], was: [T], is_front: fn(T) -> Bool fails E) -> Bool {
  identical(accepted(now, is_front), accepted(was, is_front))
    and identical(rejected(now, is_front), rejected(was, is_front))
    and identical(of_side(now, unanswered, is_front), of_side(was, unanswered, is_front))
}

// Whether a batch's set bits are those of its items that belong in front.
pub spec fn are_answers<T: Exact, E>(
  fronts: u64,
  items: [T],
  start: Int,
  is_front: fn(T) -> Bool fails E,
) -> Bool {
  start >= 0 and every at in start..min(start + 64, items.size) {
    side_of(items[at], is_front) == if has_bit(fronts, at - start) { front } else { back }
  }
}

// Marks the items of one side.
pub spec fn tally_of_side<T: Exact, E>(
  items: [T],
  side: Int,
  is_front: fn(T) -> Bool fails E,
) -> [Int] {
  opaque

  claim is_tally(result, items.size) and result[0] == 0
  claim every at in 0..items.size {
    is_marked(result, at) == (side_of(items[at], is_front) == side)
  }

  tallies.tally_of(items.map(item => side_of(item, is_front) == side))
}
