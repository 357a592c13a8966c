// Why the rotations of a join bring each class together.

part of joining

proof fn halves_interleave<T: Exact>(
  now: [T],
  rotated: [T],
  was: [T],
  left: [Size],
  right: [Size],
  half: Int,
) {
  require fill(was.size, left, right), 0 <= half < left.size, now.size == was.size

  spec (left_lower, right_lower) = (left[half] - left[0], right[half] - right[0])
  spec lower = left_lower + right_lower

  require is_rotated_within(rotated, was, left_lower, left[left.size - 1] - left[half], right_lower)
  require is_interleaved(now[..lower], rotated[..lower], left[..=half], right[..=half])
  require is_interleaved(now[lower..], rotated[lower..], left[half..], right[half..])

  claim is_interleaved(now, was, left, right)

  prove every class in 0..half { is_together(now, was, left, right, class) } by {
    prove is_together(now[..lower], rotated[..lower], left[..=half], right[..=half], class)
  }

  prove every class in half..left.size - 1 { is_together(now, was, left, right, class) } by {
    prove is_together(now[lower..], rotated[lower..], left[half..], right[half..], class - half)
  }
}

// Whether the right block's first `classes` classes are being carried at `at`. It has dropped off
// the later ones, though it hasn't yet passed the left block's items of any that it lacked.
spec fn is_carried<T: Exact>(
  now: [T],
  was: [T],
  left: [Size],
  right: [Size],
  classes: Int,
  at: Int,
) -> Bool {
  require fill(was.size, left, right), 0 <= classes < left.size

  middle = left[left.size - 1] - left[0]
  count = right[classes] - right[0]
  now.size == was.size
    and left[classes] - left[0] <= at <= middle
    and identical(now[..at], was[..at])
    and identical(now[at..at + count], was[middle..middle + count])
    and every class in classes..left.size - 1 {
      is_dropped(now, was, left, right, class, at, count)
    }
}

spec fn is_dropped<T: Exact>(
  now: [T],
  was: [T],
  left: [Size],
  right: [Size],
  class: Int,
  at: Int,
  count: Int,
) -> Bool {
  require now.size == was.size, fill(was.size, left, right), 0 <= class < left.size - 1

  (left_start, left_end) = (left[class] - left[0], left[class + 1] - left[0])
  (right_start, right_end) = (right[class] - right[0], right[class + 1] - right[0])
  middle = left[left.size - 1] - left[0]
  is_passed = if left_start >= at {
    identical(now[left_start + right_start..left_end + right_start], was[left_start..left_end])
  } else {
    left_end <= at and right_start == count
  }

  is_passed
    and (right_start == right_end or left_end >= at)
    and identical(
      now[left_end + right_start..left_end + right_end],
      was[middle + right_start..middle + right_end],
    )
}

proof fn passing_a_class<T: Exact>(
  now: [T],
  was: [T],
  left: [Size],
  right: [Size],
  class: Int,
  at: Int,
) {
  require fill(was.size, left, right), 1 <= class < left.size, right[class] == right[class - 1]
  require is_carried(now, was, left, right, class, at)
  claim is_carried(now, was, left, right, class - 1, at)

  prove is_dropped(now, was, left, right, class - 1, at, right[class] - right[0])
}

proof fn dropping_a_class<T: Exact>(
  now: [T],
  before: [T],
  was: [T],
  left: [Size],
  right: [Size],
  class: Int,
  at: Int,
) {
  require fill(was.size, left, right), 1 <= class < left.size

  spec stop = left[class] - left[0]

  require is_carried(before, was, left, right, class, at)
  require is_rotated_within(now, before, stop, at - stop, right[class] - right[0])

  claim is_carried(now, was, left, right, class - 1, stop)

  (count, rest) = (right[class] - right[0], right[class - 1] - right[0])
  middle = left[left.size - 1] - left[0]
  prove identical(now[..stop], was[..stop])
  prove identical(now[stop..stop + count], was[middle..middle + count])
  prove identical(now[stop + count..at + count], was[stop..at])
  prove identical(now[at + count..], before[at + count..])
  prove is_dropped(now, was, left, right, class - 1, stop, rest)
  prove every later in class..left.size - 1 {
    is_dropped(now, was, left, right, later, stop, rest)
  } by {
    prove is_dropped(before, was, left, right, later, at, count)
  }
}

proof fn carried_all_the_way<T: Exact>(now: [T], was: [T], left: [Size], right: [Size], at: Int) {
  require fill(was.size, left, right), is_carried(now, was, left, right, 0, at)
  claim is_interleaved(now, was, left, right)

  prove every class in 0..left.size - 1 { is_together(now, was, left, right, class) } by {
    prove is_dropped(now, was, left, right, class, at, 0)
  }
}

// A class of the joined block, as one stretch.
pub proof fn class_is_together<T: Exact>(
  now: [T],
  was: [T],
  left: [Size],
  right: [Size],
  class: Int,
) {
  require is_interleaved(now, was, left, right),
    0 <= class < left.size - 1,
    left[0] == 0,
    right[0] == 0

  spec middle = left[left.size - 1]
  claim identical(
    now[left[class] + right[class]..left[class + 1] + right[class + 1]],
    was[left[class]..left[class + 1]] + was[middle + right[class]..middle + right[class + 1]],
  )

  prove is_together(now, was, left, right, class)
}

// Joining two groupings gives a grouping. The slice was `first`, was `second` once the left block
// had been grouped, and was `third` once the right one had.
pub proof fn groupings_join<T: Exact, E>(
  now: [T],
  third: [T],
  second: [T],
  first: [T],
  left: [Size],
  right: [Size],
  joined: [Size],
  class_of: fn(T) -> Int fails E,
) {
  require is_joined(now, third, left, right, joined), are_bounds(left, first.size)

  spec middle = left[left.size - 1]

  require second.size == first.size,
    third.size == first.size,
    identical(third[..middle], second[..middle])

  spec are_grouped = is_grouping(second, first, left, class_of)
    and is_grouping(third[middle..], second[middle..], right, class_of)
  claim if are_grouped { is_grouping(now, first, joined, class_of) }

  unfold is_grouping(second, first, left, class_of)
  unfold is_grouping(third[middle..], second[middle..], right, class_of)
  unfold is_grouping(now, first, joined, class_of)
  if are_grouped {
    classes = left.size - 1
    end = joined[classes]
    prove identical(second[middle..][..right[classes]], first[..end][middle..])
    prove identical(third[end..], third[middle..][right[classes]..])
    prove identical(first[end..], second[middle..][right[classes]..])
    prove every at in middle..end { identical(first[at], second[middle..][at - middle]) }
    prove every class in 0..classes {
      identical(now[joined[class]..joined[class + 1]], of_class(first[..end], class, class_of))
    } by {
      class_is_together(now[..end], third[..end], left, right, class)
      stability.class_of_parts(first[..end], middle, class, class_of)
      prove identical(first[..end][..middle], first[..middle])
      prove identical(
        third[..end][left[class]..left[class + 1]],
        second[left[class]..left[class + 1]],
      )
      prove identical(
        third[..end][middle + right[class]..middle + right[class + 1]],
        third[middle..][right[class]..right[class + 1]],
      )
    }
  }
}
