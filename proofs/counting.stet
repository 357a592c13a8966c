// Why a counting sort is stable, and sends each item to a different place.

part of sorting

pub proof fn none_is_below_zero(labels: [u16]) { claim count_below(labels, 0) == 0 }

pub proof fn all_are_below(labels: [u16], classes: Int) {
  require every class in labels { class < classes }
  claim count_below(labels, classes) == labels.size
}

pub proof fn counting_one_more(labels: [u16], at: Int) {
  require 0 <= at < labels.size
  claim every class in 0..65_536 {
    count_in(labels[..at + 1], class) == count_in(labels[..at], class) + Int(labels[at] == class)
  }
}

pub proof fn counting_one_more_class(labels: [u16], class: Int) {
  claim count_below(labels, class + 1) == count_below(labels, class) + count_in(labels, class)
  claim 0 <= count_below(labels, class) <= count_below(labels, class + 1) <= labels.size
}

pub proof fn more_are_below(labels: [u16], low: Int, high: Int) {
  require low <= high
  claim count_below(labels, low) <= count_below(labels, high)
}

proof fn starts_ascend(labels: [u16], bounds: [Size]) {
  require bounds.size >= 1,
    every class in 0..bounds.size { bounds[class] == count_below(labels, class) }
  claim are_bounds(bounds, labels.size)

  none_is_below_zero(labels)
  prove every j in 0..bounds.size {
    every i in 0..j { bounds[i] <= bounds[j] }
  } by {
    more_are_below(labels, i, j)
  }
}

proof fn labels_are_counted(labels: [u16], start: Int, class: Int, mask: u64) {
  require 0 <= start, start + 64 <= labels.size
  require every k in 0..64 { has_bit(mask, k) == (labels[start + k] >= class) }
  claim count_from(labels[..start + 64], class)
    == count_from(labels[..start], class) + mask.count_ones()

  batches.ones_are_counted(mask)
  bits_are_counted(labels, start, class, mask, 64)
}

proof fn bits_are_counted(labels: [u16], start: Int, class: Int, mask: u64, end: Int) {
  require 0 <= start, 0 <= end, start + end <= labels.size
  require every k in 0..end { has_bit(mask, k) == (labels[start + k] >= class) }
  decreases end
  claim count_from(labels[..start + end], class)
    == count_from(labels[..start], class) + ones_below(mask, end)

  if end > 0 {
    bits_are_counted(labels, start, class, mask, end - 1)
    prove labels[..start + end] == labels[..start + end - 1] + [labels[start + end - 1]]
  }
}

proof fn zeros_dont_count(labels: [u16], size: Int, end: Int, class: Int) {
  require 0 <= size <= labels.size, 0 <= end <= labels.size, class >= 1
  require every at in size..labels.size { labels[at] == 0 }
  claim count_from(labels[..end], class) <= size
  claim if end >= size {
    count_from(labels[..end], class) == size - count_below(labels[..size], class)
  }

  if end >= size {
    prove labels[..end] == labels[..size] + labels[size..end]
    prove count_from(labels[size..end], class) == 0
    prove count_from(labels[..size], class) + count_below(labels[..size], class) == size
  }
}

pub proof fn later_count_is_larger(labels: [u16], at: Int, end: Int) {
  require 0 <= at < end <= labels.size
  claim count_in(labels[..at], labels[at]) < count_in(labels[..end], labels[at])

  prove labels[..end] == labels[..at] + [labels[at]] + labels[at + 1..end]
}

pub proof fn place_is_in_class(labels: [u16], at: Int) {
  require 0 <= at < labels.size
  claim count_below(labels, labels[at])
    <= sorted_place(labels, at)
    < count_below(labels, labels[at] + 1)
    <= labels.size

  later_count_is_larger(labels, at, labels.size)
  prove labels[..labels.size] == labels
  counting_one_more_class(labels, labels[at])
}

proof fn places_differ(labels: [u16], i: Int, j: Int) {
  require 0 <= i < j < labels.size
  claim sorted_place(labels, i) != sorted_place(labels, j)

  place_is_in_class(labels, i)
  place_is_in_class(labels, j)
  later_count_is_larger(labels, i, j)
  if labels[i] < labels[j] { more_are_below(labels, labels[i] + 1, labels[j]) }
  if labels[j] < labels[i] { more_are_below(labels, labels[j] + 1, labels[i]) }
}

pub proof fn sorting_shuffles(labels: [u16], places: [u16]) {
  require places.size == labels.size,
    every at in 0..labels.size { places[at] == sorted_place(labels, at) }
  claim is_shuffle(places)

  prove every at in 0..places.size { places[at] < places.size } by { place_is_in_class(labels, at) }
  prove every j in 0..places.size {
    every i in 0..j { places[i] != places[j] }
  } by {
    places_differ(labels, i, j)
  }
}

proof fn class_is_sorted<T: Exact, E>(
  now: [T],
  was: [T],
  labels: [u16],
  class: Int,
  end: Int,
  class_of: fn(T) -> Int fails E,
) {
  require now.size == was.size, labels.size == was.size, 0 <= end <= was.size
  require every at in 0..was.size { labels[at] == label(was[at], class_of) }
  require every at in 0..was.size {
    0 <= sorted_place(labels, at) < was.size and identical(was[at], now[sorted_place(labels, at)])
  }

  decreases end

  spec start = count_below(labels, class)
  spec count = count_in(labels[..end], class)
  claim start + count <= now.size
    and identical(now[start..start + count], of_class(was[..end], class, class_of))

  if end > 0 {
    class_is_sorted(now, was, labels, class, end - 1, class_of)
    stability.class_of_one_more(was, end - 1, class, class_of)
    prove count == count_in(labels[..end - 1], class) + Int(labels[end - 1] == class)
    prove identical(was[end - 1], now[sorted_place(labels, end - 1)])
  }
}

proof fn sorted_is_grouped<T: Exact, E>(
  now: [T],
  was: [T],
  labels: [u16],
  places: [u16],
  bounds: [Size],
  class_of: fn(T) -> Int fails E,
) {
  require leads_to(was, places, now), labels.size == was.size
  require every at in 0..labels.size {
    places[at] == sorted_place(labels, at) and labels[at] < bounds.size - 1
  }

  require are_bounds(bounds, was.size), bounds[bounds.size - 1] == was.size
  require every class in 0..bounds.size { bounds[class] == count_below(labels, class) }

  spec are_right = every at in 0..was.size { labels[at] == label(was[at], class_of) }
  claim if are_right { is_grouping(now, was, bounds, class_of) }

  unfold is_grouping(now, was, bounds, class_of)
  if are_right {
    prove labels[..was.size] == labels
    prove every class in 0..bounds.size - 1 {
      identical(now[bounds[class]..bounds[class + 1]], of_class(was[..was.size], class, class_of))
    } by {
      class_is_sorted(now, was, labels, class, was.size, class_of)
      counting_one_more_class(labels, class)
    }
  }
}
