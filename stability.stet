// The words that the claims about grouping are written in. None of this is compiled.

part proofs/stability

// An item's class, or -1 if the test fails on it.
pub spec fn label<T: Exact, E>(item: T, class_of: fn(T) -> Int fails E) -> Int {
  class_of(item) catch _ { -1 }
}

pub spec fn of_class<T: Exact, E>(items: [T], class: Int, class_of: fn(T) -> Int fails E) -> [T] {
  items.filter(item => label(item, class_of) == class)
}

pub spec fn is_ascending(bounds: [Size]) -> Bool {
  every j in 0..bounds.size {
    every i in 0..j { bounds[i] <= bounds[j] }
  }
}

// Whether the bounds cut up the first part of a slice of this size.
pub spec fn are_bounds(bounds: [Size], size: Int) -> Bool {
  bounds.size >= 1 and bounds[0] == 0 and is_ascending(bounds) and bounds[bounds.size - 1] <= size
}

// Whether the items before the last bound have been grouped, and the others left alone.
pub spec fn is_grouping<T: Exact, E>(
  now: [T],
  was: [T],
  bounds: [Size],
  class_of: fn(T) -> Int fails E,
) -> Bool {
  opaque

  classes = bounds.size - 1
  now.size == was.size
    and are_bounds(bounds, was.size)
    and identical(now[bounds[classes]..], was[bounds[classes]..])
    and (every at in 0..bounds[classes] { 0 <= label(was[at], class_of) < classes })
    and every class in 0..classes {
      identical(
        now[bounds[class]..bounds[class + 1]],
        of_class(was[..bounds[classes]], class, class_of),
      )
    }
}

// Whether each class has the same items as before, in the same order.
pub spec fn keeps_classes<T: Exact, E>(now: [T], was: [T], class_of: fn(T) -> Int fails E) -> Bool {
  opaque

  every class: Int {
    identical(of_class(now, class, class_of), of_class(was, class, class_of))
  }
}

// Whether these are the classes of the first few items.
pub spec fn are_labels<T: Exact, E>(
  labels: [u8],
  items: [T],
  class_of: fn(T) -> Int fails E,
) -> Bool {
  labels.size <= items.size
    and every at in 0..labels.size { labels[at] == label(items[at], class_of) }
}

pub spec fn is_in_order<T: Exact, E>(items: [T], class_of: fn(T) -> Int fails E) -> Bool {
  every j in 0..items.size {
    every i in 0..j { label(items[i], class_of) <= label(items[j], class_of) }
  }
}
