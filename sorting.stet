// Groups a small block by a counting sort, in one swap for each item.

import masks
import ./joining { Bounds }
import ./labels { checked_class }
import ./permuting { capacity }

// Groups all of `items`, given the classes of the first few. Nothing moves until the test has seen
// the rest.
pub inline fn sort_block<T: Any, classes, E>(
  edit items: [T],
  edit scratch: [T],
  known: [u8],
  class_of: fn(T) -> Int fails E,
) -> Bounds<classes> fails E {
  require known.size <= items.size <= capacity

  permuting.with_table(items.size, (edit places) => {
    sort_by_table<T, classes, E>(edit items, edit scratch, edit places, known, class_of)
  })
}

simd fn sort_by_table<T: Any, classes, E>(
  edit items: [T],
  edit scratch: [T],
  edit places: [u16],
  known: [u8],
  class_of: fn(T) -> Int fails E,
) -> Bounds<classes> fails E {
  require known.size <= items.size <= places.size <= capacity, places.size % 64 == 0

  // The table has each item's class at first, and then its destination.
  for at, class in known { places[at] = class }
  for at in known.size..items.size { places[at] = checked_class<classes>(class_of(items[at])) }

  var next = [u16(items.size); classes], bounds: Bounds<classes> = [items.size; classes + 1]
  next[0] = 0
  if classes <= 16 {
    // Comparing vectors with each class is faster than counting one item at a time. The rest of the
    // table is zeros, which don't count.
    for start in 0..items.size by 64 {
      row = places[start..start + 64]
      for class in 1..classes {
        next[class] -= u16(masks.bitmask_x64(k => row[k] >= u16(class)).count_ones())
      }
    }
  } else {
    next.fill(0)
    for class in places[..items.size] { next[class] += 1 }
    var start: u16 = 0
    for edit count in next { start += replace(edit count, start) }
  }

  edit table = places[..items.size]
  for class in 0..classes { bounds[class] = next[class] }
  for edit place in table {
    edit slot = next[place]
    place = slot
    slot += 1
  }

  permuting.permute(edit items, edit table, edit scratch)
  bounds
}
