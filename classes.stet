// Groups a slice into any number of classes, a block at a time.

import ./joining { Bounds }
import ./labels { batch_size, checked_class }
import ./pages { max_pages }
import ./permuting
import ./sorting

// A class is kept in a byte.
pub const max_classes = 256

pub fn group<T: Any, classes, E>(
  edit items: [T],
  edit scratch: [T],
  class_of: fn(T) -> Int fails E,
) -> Bounds<classes> fails E {
  var batch = [u8(0); batch_size + 1]
  (prefix, from, to) = labels.grouped_prefix<T, classes, E>(items, edit batch, class_of)

  // The test has already seen a few items after the prefix, and mustn't see them again.
  joining.group_rest(edit items, edit scratch, prefix, (edit all, edit spare, start) => {
    known = batch[from..if start == prefix[classes] { to } else { from }]
    joining.shifted(
      group_block<T, classes, E>(edit all[start..], edit spare, known, class_of),
      start,
    )
  })
}

// Groups a block at the start of `items`, given the classes of its first few.
fn group_block<T: Any, classes, E>(
  edit items: [T],
  edit scratch: [T],
  known: [u8],
  class_of: fn(T) -> Int fails E,
) -> Bounds<classes> fails E {
  if items.size <= permuting.capacity {
    return sorting.sort_block<T, classes, E>(edit items, edit scratch, known, class_of)
  }

  page_size = pages.size_for<classes>(items.size, scratch.size)
  edit block = items.first_items(max_pages * page_size)
  head =
    sort_blocks<T, classes, E>(edit block[..classes * page_size], edit scratch, known, class_of)
  pages.group_block<T, classes, E>(edit block, edit scratch, head, class_of)
}

// Groups all of `items` without pages.
fn sort_blocks<T: Any, classes, E>(
  edit items: [T],
  edit scratch: [T],
  known: [u8],
  class_of: fn(T) -> Int fails E,
) -> Bounds<classes> fails E {
  joining.group_rest<T, classes, E>(
    edit items,
    edit scratch,
    [0; classes + 1],
    (edit all, edit spare, start) => {
      edit block = all[start..].first_items(permuting.capacity)
      first = known[..if start == 0 { known.size } else { 0 }]
      joining.shifted(
        sorting.sort_block<T, classes, E>(edit block, edit spare, first, class_of),
        start,
      )
    },
  )
}
