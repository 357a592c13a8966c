// Facts about groupings.

part of stability

pub proof fn class_of_parts<T: Exact, E>(
  items: [T],
  at: Int,
  class: Int,
  class_of: fn(T) -> Int fails E,
) {
  require 0 <= at <= items.size
  claim identical(
    of_class(items, class, class_of),
    of_class(items[..at], class, class_of) + of_class(items[at..], class, class_of),
  )

  prove identical(items, items[..at] + items[at..])

  filter_join(items[..at], items[at..], item => label(item, class_of) == class)
}

pub proof fn class_of_one_more<T: Exact, E>(
  items: [T],
  at: Int,
  class: Int,
  class_of: fn(T) -> Int fails E,
) {
  require 0 <= at < items.size

  spec earlier = of_class(items[..at], class, class_of)
  claim identical(
    of_class(items[..at + 1], class, class_of),
    if label(items[at], class_of) == class { earlier + [items[at]] } else { earlier },
  )
}

proof fn class_of_class<T: Exact, E>(
  items: [T],
  first: Int,
  second: Int,
  class_of: fn(T) -> Int fails E,
) {
  spec chosen = of_class(items, first, class_of)
  claim identical(of_class(chosen, second, class_of), if first == second { chosen } else { [] })
}

pub proof fn nothing_moved<T: Exact, E>(items: [T], class_of: fn(T) -> Int fails E) {
  claim keeps_classes(items, items, class_of)

  unfold keeps_classes(items, items, class_of)
}

pub proof fn kept_twice<T: Exact, E>(
  now: [T],
  between: [T],
  was: [T],
  class_of: fn(T) -> Int fails E,
) {
  claim if keeps_classes(now, between, class_of) and keeps_classes(between, was, class_of) {
    keeps_classes(now, was, class_of)
  }

  unfold keeps_classes(now, between, class_of)
  unfold keeps_classes(between, was, class_of)
  unfold keeps_classes(now, was, class_of)
}

// Each class is kept if it's kept on both sides of a cut.
pub proof fn kept_in_parts<T: Exact, E>(
  now: [T],
  was: [T],
  at: Int,
  class_of: fn(T) -> Int fails E,
) {
  require 0 <= at <= was.size, now.size == was.size

  spec is_kept_before =
    identical(now[..at], was[..at]) or keeps_classes(now[..at], was[..at], class_of)
  spec is_kept_after =
    identical(now[at..], was[at..]) or keeps_classes(now[at..], was[at..], class_of)
  claim if is_kept_before and is_kept_after { keeps_classes(now, was, class_of) }

  unfold keeps_classes(now[..at], was[..at], class_of)
  unfold keeps_classes(now[at..], was[at..], class_of)
  unfold keeps_classes(now, was, class_of)
  if is_kept_before and is_kept_after {
    prove every class: Int {
      identical(of_class(now, class, class_of), of_class(was, class, class_of))
    } by {
      class_of_parts(now, at, class, class_of)
      class_of_parts(was, at, class, class_of)
    }
  }
}

proof fn class_before_bound<T: Exact, E>(
  now: [T],
  was: [T],
  bounds: [Size],
  count: Int,
  class: Int,
  class_of: fn(T) -> Int fails E,
) {
  require is_grouping(now, was, bounds, class_of),
    are_bounds(bounds, was.size),
    now.size == was.size
  require 0 <= count < bounds.size
  decreases count

  spec block = was[..bounds[bounds.size - 1]]
  claim identical(
    of_class(now[..bounds[count]], class, class_of),
    if 0 <= class < count { of_class(block, class, class_of) } else { [] },
  )

  unfold is_grouping(now, was, bounds, class_of)
  if count > 0 {
    class_before_bound(now, was, bounds, count - 1, class, class_of)
    class_of_parts(now[..bounds[count]], bounds[count - 1], class, class_of)
    prove identical(now[..bounds[count]][bounds[count - 1]..], of_class(block, count - 1, class_of))
    class_of_class(block, count - 1, class, class_of)
  }
}

pub proof fn grouping_keeps_classes<T: Exact, E>(
  now: [T],
  was: [T],
  bounds: [Size],
  class_of: fn(T) -> Int fails E,
) {
  claim if is_grouping(now, was, bounds, class_of) { keeps_classes(now, was, class_of) }

  unfold is_grouping(now, was, bounds, class_of)
  if is_grouping(now, was, bounds, class_of) {
    classes = bounds.size - 1
    end = bounds[classes]
    unfold keeps_classes(now[..end], was[..end], class_of)
    prove every class: Int {
      identical(of_class(now[..end], class, class_of), of_class(was[..end], class, class_of))
    } by {
      class_before_bound(now, was, bounds, classes, class, class_of)
      if not (0 <= class < classes) {
        filter_none(was[..end], item => label(item, class_of) == class)
      }
    }

    kept_in_parts(now, was, end, class_of)
  }
}

pub proof fn kept_items<T: Exact, E>(now: [T], was: [T], class_of: fn(T) -> Int fails E) {
  claim if keeps_classes(now, was, class_of) { is_permutation(now, was) }

  unfold keeps_classes(now, was, class_of)
  if keeps_classes(now, was, class_of) {
    prove every item in now + was { now.count_of(item) == was.count_of(item) } by {
      count_in_class(now, item, class_of)
      count_in_class(was, item, class_of)
    }
  }
}

proof fn count_in_class<T: Exact, E>(items: [T], item: T, class_of: fn(T) -> Int fails E) {
  claim items.count_of(item) == of_class(items, label(item, class_of), class_of).count_of(item)
}

// A grouping of the start of a slice is a grouping of the slice.
pub proof fn grouping_extends<T: Exact, E>(
  now: [T],
  was: [T],
  at: Int,
  bounds: [Size],
  class_of: fn(T) -> Int fails E,
) {
  require 0 <= at <= was.size, now.size == was.size
  claim if is_grouping(now[..at], was[..at], bounds, class_of) and identical(now[at..], was[at..]) {
    is_grouping(now, was, bounds, class_of)
  }

  unfold is_grouping(now[..at], was[..at], bounds, class_of)
  unfold is_grouping(now, was, bounds, class_of)
  if is_grouping(now[..at], was[..at], bounds, class_of) and identical(now[at..], was[at..]) {
    end = bounds[bounds.size - 1]
    prove identical(was[..at][..end], was[..end])
    prove identical(now[end..], now[..at][end..] + now[at..])
    prove identical(was[end..], was[..at][end..] + was[at..])
  }
}

pub spec fn is_in_place<T: Exact, E>(
  items: [T],
  at: Int,
  bounds: [Size],
  class_of: fn(T) -> Int fails E,
) -> Bool {
  require 0 <= at < items.size

  class = label(items[at], class_of)
  0 <= class < bounds.size - 1 and bounds[class] <= at < bounds[class + 1]
}

// Items that are between their class's bounds are grouped already.
pub proof fn grouped_in_place<T: Exact, E>(
  items: [T],
  bounds: [Size],
  class_of: fn(T) -> Int fails E,
) {
  require are_bounds(bounds, items.size)

  spec classes = bounds.size - 1
  spec are_in_place = every at in 0..bounds[classes] { is_in_place(items, at, bounds, class_of) }
  claim if are_in_place { is_grouping(items, items, bounds, class_of) }

  unfold is_grouping(items, items, bounds, class_of)
  if are_in_place {
    block = items[..bounds[classes]]
    prove every class in 0..classes {
      identical(items[bounds[class]..bounds[class + 1]], of_class(block, class, class_of))
    } by {
      (start, end) = (bounds[class], bounds[class + 1])
      prove every at in 0..block.size {
        (label(block[at], class_of) == class) == (start <= at < end)
      }

      class_in_one_stretch(block, start, end, class, class_of)
    }
  }
}

proof fn class_in_one_stretch<T: Exact, E>(
  items: [T],
  start: Int,
  end: Int,
  class: Int,
  class_of: fn(T) -> Int fails E,
) {
  require 0 <= start <= end <= items.size
  require every at in 0..items.size { (label(items[at], class_of) == class) == (start <= at < end) }
  claim identical(items[start..end], of_class(items, class, class_of))

  class_of_parts(items, end, class, class_of)
  class_of_parts(items[..end], start, class, class_of)
  filter_none(items[..end][..start], item => label(item, class_of) == class)
  filter_all(items[..end][start..], item => label(item, class_of) == class)
  filter_none(items[end..], item => label(item, class_of) == class)
}

// Grouping again would change nothing.
pub proof fn grouping_is_settled<T: Exact, E>(
  now: [T],
  was: [T],
  bounds: [Size],
  class_of: fn(T) -> Int fails E,
) {
  claim if is_grouping(now, was, bounds, class_of) { is_grouping(now, now, bounds, class_of) }

  unfold is_grouping(now, was, bounds, class_of)
  if is_grouping(now, was, bounds, class_of) {
    classes = bounds.size - 1
    prove every at in 0..bounds[classes] { is_in_place(now, at, bounds, class_of) } by {
      class = class_at(bounds, at, classes)
      prove identical(
        now[at],
        of_class(was[..bounds[classes]], class, class_of)[at - bounds[class]],
      )
    }

    grouped_in_place(now, bounds, class_of)
  }
}

// Which of the first `count` classes has this position.
spec fn class_at(bounds: [Size], at: Int, count: Int) -> Int {
  require 0 <= count < bounds.size, bounds[0] <= at < bounds[count]
  decreases count
  claim 0 <= result < count and bounds[result] <= at < bounds[result + 1]

  if at >= bounds[count - 1] { count - 1 } else { class_at(bounds, at, count - 1) }
}

// Slices that keep each other's classes have the same grouping.
pub proof fn grouping_of_kept<T: Exact, E>(
  now: [T],
  between: [T],
  was: [T],
  bounds: [Size],
  class_of: fn(T) -> Int fails E,
) {
  require bounds.size >= 1, bounds[bounds.size - 1] == was.size, between.size == was.size

  spec holds = is_grouping(now, between, bounds, class_of) and keeps_classes(between, was, class_of)
  claim if holds { is_grouping(now, was, bounds, class_of) }

  unfold is_grouping(now, between, bounds, class_of)
  unfold is_grouping(now, was, bounds, class_of)
  unfold keeps_classes(between, was, class_of)
  if holds {
    kept_items(between, was, class_of)
    permutation_all(was, between, item => 0 <= label(item, class_of) < bounds.size - 1)
    prove identical(was[..was.size], was) and identical(between[..was.size], between)
    prove every class in 0..bounds.size - 1 {
      identical(now[bounds[class]..bounds[class + 1]], of_class(was, class, class_of))
    } by {
      prove identical(of_class(between, class, class_of), of_class(was, class, class_of))
    }
  }
}

// There's only one way to group a whole slice.
pub proof fn grouping_is_unique<T: Exact, E>(
  one: [T],
  other: [T],
  was: [T],
  bounds: [Size],
  other_bounds: [Size],
  class_of: fn(T) -> Int fails E,
) {
  require bounds.size >= 1, other_bounds.size == bounds.size

  spec classes = bounds.size - 1
  spec holds = bounds[classes] == was.size
    and other_bounds[classes] == was.size
    and is_grouping(one, was, bounds, class_of)
    and is_grouping(other, was, other_bounds, class_of)
  claim if holds { identical(one, other) and bounds == other_bounds }

  unfold is_grouping(one, was, bounds, class_of)
  unfold is_grouping(other, was, other_bounds, class_of)
  if holds {
    prove every class in 0..classes {
      identical(
        one[bounds[class]..bounds[class + 1]],
        other[other_bounds[class]..other_bounds[class + 1]],
      )
    }

    same_classes(one, other, bounds, other_bounds, classes)
  }
}

proof fn same_classes<T: Exact>(
  one: [T],
  other: [T],
  bounds: [Size],
  other_bounds: [Size],
  count: Int,
) {
  require are_bounds(bounds, one.size), are_bounds(other_bounds, other.size)
  require 0 <= count < bounds.size, other_bounds.size == bounds.size
  require every class in 0..count {
    identical(
      one[bounds[class]..bounds[class + 1]],
      other[other_bounds[class]..other_bounds[class + 1]],
    )
  }

  decreases count
  claim every class in 0..count + 1 { bounds[class] == other_bounds[class] }
  claim identical(one[..bounds[count]], other[..other_bounds[count]])

  if count > 0 {
    same_classes(one, other, bounds, other_bounds, count - 1)
    prove identical(
      one[bounds[count - 1]..bounds[count]],
      other[other_bounds[count - 1]..other_bounds[count]],
    )
    prove identical(
      one[..bounds[count]],
      one[..bounds[count - 1]] + one[bounds[count - 1]..bounds[count]],
    )
  }
}
