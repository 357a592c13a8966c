// Why the ends that are noted along a prefix give its bounds.

part of labels

spec fn labels_of<T: Exact, E>(items: [T], class_of: fn(T) -> Int fails E) -> [Int] {
  opaque

  claim result.size == items.size
  claim every at in 0..items.size { result[at] == label(items[at], class_of) }

  items.map(item => label(item, class_of))
}

spec fn are_ends(ends: [Size], size: Int) -> Bool {
  ends.size >= 1 and ends[0] == 0 and every end in ends { end <= size }
}

// Whether the first `size` labels rise to `last`, and each earlier class that's among them has its
// end noted. The other classes' ends needn't be.
spec fn is_prefix(found: [Int], ends: [Size], last: Int, size: Int) -> Bool {
  0 <= size <= found.size
    and last < ends.size - 1
    and (size == 0 or found[size - 1] == last)
    and (every at in 0..size {
      0 <= found[at] <= last and (found[at] == last or at < ends[found[at] + 1])
    })
    and every class in 0..ends.size - 1 {
      ends[class + 1] <= size and every at in 0..ends[class + 1] { found[at] <= class }
    }
}

spec fn are_noted(now: [Size], was: [Size], labels: [u8], start: Int, count: Int) -> Bool {
  now.size == was.size
    and 0 <= count < labels.size
    and (every k in 0..count {
      labels[k] + 1 < now.size and (labels[k + 1] == labels[k] or now[labels[k] + 1] == start + k)
    })
    and every at in 0..now.size {
      k = now[at] - start
      now[at] == was[at] or 0 <= k < count and labels[k] == at - 1 and labels[k + 1] > labels[k]
    }
}

spec fn is_completed(bounds: [Size], ends: [Size], last: Int, size: Int, class: Int) -> Bool {
  require 0 <= class < bounds.size - 1, ends.size == bounds.size

  bounds[class + 1] == if class < last { max(ends[class + 1], bounds[class]) } else { size }
}

proof fn steps_ascend(labels: [u8], count: Int) {
  require 0 <= count < labels.size, every k in 0..count { labels[k] <= labels[k + 1] }
  decreases count
  claim every j in 0..count + 1 {
    every i in 0..j { labels[i] <= labels[j] }
  }

  if count > 0 { steps_ascend(labels, count - 1) }
}

// The last place up to `count` that has the same label as `k`.
spec fn end_of_run(labels: [u8], k: Int, count: Int) -> Int {
  require 0 <= k <= count < labels.size
  decreases count - k
  claim k <= result <= count and labels[result] == labels[k]
  claim result == count or labels[result + 1] != labels[result]

  if k == count or labels[k + 1] != labels[k] { k } else { end_of_run(labels, k + 1, count) }
}

proof fn prefix_grows(
  found: [Int],
  was: [Size],
  now: [Size],
  labels: [u8],
  start: Int,
  count: Int,
) {
  require are_noted(now, was, labels, start, count), labels[count] < now.size - 1
  require 0 <= start, start + count <= found.size
  require every j in 0..count + 1 {
    every i in 0..j { labels[i] <= labels[j] }
  }

  spec holds = is_prefix(found, was, labels[0], start)
    and every at in start..start + count { found[at] == labels[at - start + 1] }
  claim if holds { is_prefix(found, now, labels[count], start + count) }

  if holds {
    prove every at in 0..start + count { 0 <= found[at] <= labels[count] }
    prove every at in 0..start + count {
      found[at] == labels[count] or at < now[found[at] + 1]
    } by {
      end = end_of_run(labels, max(0, at - start + 1), count)
      prove end == count or now[labels[end] + 1] == start + end
    }

    prove every class in 0..now.size - 1 {
      now[class + 1] <= start + count and every at in 0..now[class + 1] { found[at] <= class }
    }
  }
}

proof fn earlier_labels_are_lower(
  found: [Int],
  ends: [Size],
  last: Int,
  bounds: [Size],
  class: Int,
) {
  require bounds.size == ends.size, bounds.size >= 1, bounds[0] == 0, 0 <= class < bounds.size

  spec size = bounds[bounds.size - 1]

  require is_prefix(found, ends, last, size)
  require every c in 0..bounds.size - 1 { is_completed(bounds, ends, last, size, c) }
  decreases class

  claim bounds[class] <= size and every at in 0..bounds[class] { found[at] < class }

  if class > 0 {
    earlier_labels_are_lower(found, ends, last, bounds, class - 1)
    prove is_completed(bounds, ends, last, size, class - 1)
  }
}

proof fn prefix_is_grouped<T: Exact, E>(
  items: [T],
  ends: [Size],
  last: Int,
  bounds: [Size],
  class_of: fn(T) -> Int fails E,
) {
  require bounds.size == ends.size, are_bounds(bounds, items.size)

  spec size = bounds[bounds.size - 1]

  require every c in 0..bounds.size - 1 { is_completed(bounds, ends, last, size, c) }

  spec found = labels_of(items, class_of)
  spec holds = is_prefix(found, ends, last, size)
  claim if holds { is_grouping(items, items, bounds, class_of) }

  if holds {
    prove every at in 0..size { is_in_place(items, at, bounds, class_of) } by {
      earlier_labels_are_lower(found, ends, last, bounds, found[at])
      prove is_completed(bounds, ends, last, size, found[at])
    }

    stability.grouped_in_place(items, bounds, class_of)
  }
}
