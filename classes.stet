// Groups a slice into any number of classes, a block at a time.

import ./batches { batch_size }
import ./joining { Bounds, unlimited_height }
import ./labels { classify }
import ./pages { PageSize, max_pages }
import ./permuting
import ./sorting
import ./stability { are_bounds, are_labels, is_grouping, is_in_order, keeps_classes }
import ./swaps { note_swap }

// A class is kept in a byte.
pub const max_classes = 256

// As a `block_size`, this asks for blocks that are as long as their pages allow.
const paged = 0

pub fn group<T: Any, classes, E>(
  edit items: [T],
  edit scratch: [T],
  class_of: fn(T) -> Int fails E,
) -> Bounds<classes> fails E {
  claim if succeeds { classify.calls.size == items.size }
  claim if succeeds {
    are_bounds(result, items.size) and result[classes] == items.size
  }

  claim if succeeds {
    is_grouping(items, old items, result, class_of)
  } else {
    keeps_classes(items, old items, class_of)
  }

  claim if succeeds and is_in_order(old items, class_of) { note_swap never called }

  proof stability.nothing_moved(items, class_of)
  var batch = [u8(0); batch_size + 1]
  (prefix, from, to) = labels.grouped_prefix<T, classes, E>(items, edit batch, class_of)
  start = prefix[classes]
  if start == items.size { return prefix }

  // The test has already seen a few items after the prefix, and mustn't see them again. The prefix
  // may be most of the slice, so it's kept out of the tree and joined only once.
  rest = group_tree<T, classes, paged, E>(
    edit items[start..],
    edit scratch,
    batch[from..to],
    unlimited_height,
    class_of,
  ) catch failure {
    proof stability.kept_in_parts(items, old items, start, class_of)
    fail failure
  }

  if start == 0 { return rest }

  spec apart = items
  bounds = joining.join<T, classes>(edit items, prefix, rest)
  proof joining.groupings_join(items, apart, old items, old items, prefix, rest, bounds, class_of)
  bounds
}

// Groups the first 2^height blocks, or as many as there are, given the classes of their first few
// items. Only runs of equally many blocks are joined, apart from the last, so an item takes part in
// one join for each doubling. Each join comes as early as it can, while its items are in the cache.
internal fn group_tree<T: Any, classes, block_size, E>(
  edit items: [T],
  edit scratch: [T],
  known: [u8],
  height: Size,
  class_of: fn(T) -> Int fails E,
) -> Bounds<classes> fails E {
  require known.size <= min(items.size, if block_size == paged { batch_size } else { block_size })
  proved require every class in known { class < classes }
  decreases height
  spec is_known = are_labels(known, old items, class_of)
  claim if succeeds { classify.calls.size == result[classes] - known.size }
  claim if succeeds {
    are_bounds(result, items.size) and result[classes] >= min(items.size, 1 << height)
  }

  claim if is_known {
    if succeeds {
      is_grouping(items, old items, result, class_of)
    } else {
      keeps_classes(items, old items, class_of)
    }
  }

  var left = if block_size == paged {
    group_first_block<T, classes, E>(edit items, edit scratch, known, class_of)
  } else {
    sort_first<T, classes, block_size, E>(edit items, edit scratch, known, class_of)
  }

  for level in 0..height {
    invariant classify.calls.size == left[classes] - known.size
    invariant are_bounds(left, items.size) and left[classes] >= min(items.size, 1 << level)
    invariant if is_known { is_grouping(items, old items, left, class_of) }

    middle = left[classes]
    if middle == items.size { break }

    spec half_done = items

    // allow(deep-input): It goes one level deeper for each doubling of the number of blocks.
    right = group_tree<T, classes, block_size, E>(
      edit items[middle..],
      edit scratch,
      [],
      level,
      class_of,
    ) catch failure {
      proof stability.grouping_keeps_classes(half_done, old items, left, class_of)
      proof stability.kept_in_parts(items, half_done, middle, class_of)
      proof stability.kept_twice(items, half_done, old items, class_of)
      fail failure
    }

    spec apart = items
    joined = joining.join<T, classes>(edit items, left, right)
    proof joining.groupings_join(items, apart, half_done, old items, left, right, joined, class_of)
    left = joined
  }

  left
}

// Groups a block at the start of `items`, given the classes of its first few.
fn group_first_block<T: Any, classes, E>(
  edit items: [T],
  edit scratch: [T],
  known: [u8],
  class_of: fn(T) -> Int fails E,
) -> Bounds<classes> fails E {
  require known.size <= min(items.size, batch_size)
  proved require every class in known { class < classes }
  spec is_known = are_labels(known, old items, class_of)
  claim if succeeds { classify.calls.size == result[classes] - known.size }
  claim if succeeds {
    are_bounds(result, items.size) and result[classes] >= min(items.size, batch_size)
  }

  claim if is_known {
    if succeeds {
      is_grouping(items, old items, result, class_of)
    } else {
      keeps_classes(items, old items, class_of)
    }
  }

  if items.size <= permuting.capacity {
    return sort_first<T, classes, permuting.capacity, E>(edit items, edit scratch, known, class_of)
  }

  page_size = pages.size_for<classes>(items.size, scratch.size)
  size = min(items.size, max_pages * page_size)
  bounds = group_by_pages<T, classes, E>(
    edit items[..size],
    edit scratch,
    known,
    page_size,
    class_of,
  ) catch failure {
    proof stability.kept_in_parts(items, old items, size, class_of)
    fail failure
  }

  proof stability.grouping_extends(items, old items, size, bounds, class_of)
  bounds
}

// Groups the head of the block from sorted blocks, and then deals the rest out to pages.
inline fn group_by_pages<T: Any, classes, E>(
  edit items: [T],
  edit scratch: [T],
  known: [u8],
  page_size: PageSize,
  class_of: fn(T) -> Int fails E,
) -> Bounds<classes> fails E {
  require known.size <= batch_size <= classes * page_size <= items.size
  proved require pages.can_deal(items.size, scratch.size, classes, page_size)
  proved require every class in known { class < classes }
  spec is_known = are_labels(known, old items, class_of)
  claim if succeeds { classify.calls.size == result[classes] - known.size }
  claim if succeeds {
    are_bounds(result, items.size) and result[classes] == items.size
  }

  claim if is_known {
    if succeeds {
      is_grouping(items, old items, result, class_of)
    } else {
      keeps_classes(items, old items, class_of)
    }
  }

  head_size = classes * page_size
  head = group_tree<T, classes, permuting.capacity, E>(
    edit items[..head_size],
    edit scratch,
    known,
    unlimited_height,
    class_of,
  ) catch failure {
    proof stability.kept_in_parts(items, old items, head_size, class_of)
    fail failure
  }

  spec with_head = items
  proof stability.grouping_extends(items, old items, head_size, head, class_of)
  proof stability.grouping_keeps_classes(items, old items, head, class_of)
  proof stability.grouping_is_settled(items, old items, head, class_of)
  bounds = pages.deal_block<T, classes, E>(
    edit items,
    edit scratch,
    page_size,
    head,
    class_of,
  ) catch failure {
    proof stability.kept_twice(items, with_head, old items, class_of)
    fail failure
  }

  proof stability.grouping_of_kept(items, with_head, old items, bounds, class_of)
  bounds
}

// Groups the first `block_size` items without pages.
inline fn sort_first<T: Any, classes, block_size, E>(
  edit items: [T],
  edit scratch: [T],
  known: [u8],
  class_of: fn(T) -> Int fails E,
) -> Bounds<classes> fails E {
  require known.size <= min(items.size, block_size)
  proved require every class in known { class < classes }
  claim if succeeds { classify.calls.size == result[classes] - known.size }
  claim if succeeds {
    are_bounds(result, items.size) and result[classes] == min(items.size, block_size)
  }

  claim if are_labels(known, old items, class_of) {
    if succeeds {
      is_grouping(items, old items, result, class_of)
    } else {
      keeps_classes(items, old items, class_of)
    }
  }

  size = min(items.size, block_size)
  bounds = sorting.sort_block<T, classes, E>(
    edit items[..size],
    edit scratch,
    known,
    class_of,
  ) catch failure {
    proof stability.kept_in_parts(items, old items, size, class_of)
    fail failure
  }

  proof stability.grouping_extends(items, old items, size, bounds, class_of)
  bounds
}
