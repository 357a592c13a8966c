// Groups a small block by a counting sort, in one swap for each item.

part proofs/counting

import masks
import ./batches { ones_below }
import ./joining { Bounds }
import ./labels { classify }
import ./permuting { capacity, is_shuffle, leads_to }
import ./stability { are_bounds, are_labels, is_grouping, label, of_class }

// Groups all of `items`, given the classes of the first few. Nothing moves until the test has seen
// the rest.
internal inline fn sort_block<T: Any, classes, E>(
  edit items: [T],
  edit scratch: [T],
  known: [u8],
  class_of: fn(T) -> Int fails E,
) -> Bounds<classes> fails E {
  require known.size <= items.size <= capacity
  proved require every class in known { class < classes }
  claim if succeeds { classify.calls.size == items.size - known.size }
  claim if succeeds {
    are_bounds(result, items.size) and result[classes] == items.size
  }

  claim if succeeds and are_labels(known, old items, class_of) {
    is_grouping(items, old items, result, class_of)
  }

  claim if fails { identical(items, old items) }

  permuting.with_table(items.size, (edit places) => {
    sort_by_table<T, classes, E>(edit items, edit scratch, edit places, known, class_of)
  })
}

simd fn sort_by_table<T: Any, classes, E>(
  edit items: [T],
  edit scratch: [T],
  edit places: [u16],
  known: [u8],
  class_of: fn(T) -> Int fails E,
) -> Bounds<classes> fails E {
  require known.size <= items.size <= places.size <= capacity, places.size % 64 == 0

  // An importer's proofs can't follow a `proved require` about `known` through `with_table`.
  require known.all(class => class < classes)
  proved require every place in places { place == 0 }
  spec is_known = are_labels(known, old items, class_of)
  claim if succeeds { classify.calls.size == items.size - known.size }
  claim if succeeds {
    are_bounds(result, items.size) and result[classes] == items.size
  }

  claim if succeeds and is_known { is_grouping(items, old items, result, class_of) }
  claim if fails { identical(items, old items) }

  // The table has each item's class at first, and then its destination.
  for at, class in known {
    invariant every i in 0..places.size {
      places[i] == if i < at { known[i] } else { 0 }
    }

    places[at] = class
  }

  for at in known.size..items.size {
    invariant classify.calls.size == at - known.size
    invariant every i in 0..places.size {
      places[i] < if i < at { classes } else { 1 }
    }

    invariant if is_known {
      every i in 0..at { places[i] == label(items[i], class_of) }
    }

    places[at] = classify<T, classes, E>(items[at], class_of)
  }

  spec found = places[..items.size]
  var next = starts_of_classes<classes>(places, items.size)
  var bounds: Bounds<classes> = [items.size; classes + 1]
  for class in 0..classes {
    invariant every c in 0..classes + 1 {
      bounds[c] == if c < class { next[c] } else { items.size }
    }

    bounds[class] = next[class]
  }

  proof all_are_below(found, classes)
  proof starts_ascend(found, bounds)
  edit table = places[..items.size]
  assign_places(edit table, edit next)
  spec destinations = table
  permuting.permute(edit items, edit table, edit scratch)
  proof sorted_is_grouped(items, old items, found, destinations, bounds, class_of)
  bounds
}

// Where each class will start, given the classes of `size` items, followed by zeros.
inline fn starts_of_classes<classes>(labels: [u16], size: Size) -> [u16; classes] {
  require size <= labels.size <= capacity, labels.size % 64 == 0
  proved require every at in 0..labels.size {
    labels[at] < if at < size { classes } else { 1 }
  }

  claim every class in 0..classes { result[class] == count_below(labels[..size], class) }

  var starts = [u16(size); classes]
  starts[0] = 0
  proof none_is_below_zero(labels[..size])
  if classes <= 16 {
    // Comparing vectors with each class is faster than counting one item at a time. The rest of the
    // table is zeros, which don't count.
    var start: Size = 0
    while start < size {
      invariant start % 64 == 0 and start <= labels.size and starts[0] == 0
      invariant every c in 1..classes { starts[c] == size - count_from(labels[..start], c) }

      batch = labels[start..start + 64]
      for class in 1..classes {
        invariant starts[0] == 0
        invariant every c in 1..classes {
          starts[c] == size - count_from(labels[..if c < class { start + 64 } else { start }], c)
        }

        later = masks.bitmask_x64(k => batch[k] >= u16(class))
        proof labels_are_counted(labels, start, class, later)
        proof zeros_dont_count(labels, size, start + 64, class)
        starts[class] -= u16(later.count_ones())
      }

      start += 64
    }

    prove every class in 1..classes { starts[class] == count_below(labels[..size], class) } by {
      zeros_dont_count(labels, size, start, class)
    }
  } else {
    starts.fill(0)
    for at in 0..size {
      invariant every c in 0..classes { starts[c] == count_in(labels[..at], c) }

      proof counting_one_more(labels, at)
      starts[labels[at]] += 1
    }

    var start: u16 = 0
    for class in 0..classes {
      invariant start == count_below(labels[..size], class)
      invariant every c in 0..classes {
        starts[c]
          == if c < class { count_below(labels[..size], c) } else { count_in(labels[..size], c) }
      }

      proof counting_one_more_class(labels[..size], class)
      start += replace(edit starts[class], start)
    }
  }

  starts
}

// How many of the labels are this class, are below it, and are the rest.
pub spec fn count_in(labels: [u16], class: Int) -> Int { labels.count(each => each == class) }
pub spec fn count_below(labels: [u16], class: Int) -> Int { labels.count(each => each < class) }
spec fn count_from(labels: [u16], class: Int) -> Int { labels.count(each => each >= class) }

// Where a stable sort sends the item at `at`.
pub spec fn sorted_place(labels: [u16], at: Int) -> Int {
  require 0 <= at < labels.size

  count_below(labels, labels[at]) + count_in(labels[..at], labels[at])
}

// Replaces each class in the table with its item's destination, given where each class starts.
internal inline fn assign_places(edit table: [u16], edit next: [u16]) {
  proved require table.size <= capacity, every class in table { class < next.size }
  proved require every class in 0..next.size { next[class] == count_below(table, class) }
  claim every at in 0..table.size { table[at] == sorted_place(old table, at) }
  claim is_shuffle(table)

  for at in 0..table.size {
    invariant every i in 0..table.size {
      table[i] == if i < at { sorted_place(old table, i) } else { (old table)[i] }
    }

    invariant every c in 0..next.size {
      next[c] == count_below(old table, c) + count_in((old table)[..at], c)
    }

    proof counting_one_more(old table, at)
    proof place_is_in_class(old table, at)
    edit slot = next[table[at]]
    table[at] = slot
    slot += 1
  }

  proof sorting_shuffles(old table, table)
}
