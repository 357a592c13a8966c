// Groups a block by dealing its items out to pages, through a buffer of one page for each class.
//
// The buffer starts as the head of the block. Dealing an item swaps it with a filler from its
// class's open page, so the fillers collect behind the reader, where they make new pages:
//
//     | full and open pages | free fillers | unread
//
// Afterward the pages are sorted by class, and the head is joined to them by rotation. With enough
// scratch, the head waits there and the scratch's values are the fillers. Otherwise the head's own
// items are, and their ranks are tracked so that they can be put back in order.

import ./fetching { Place, step_size }
import ./joining { Bounds }
import ./labels { batch_size }
import ./moves
import ./permuting
import ./stability { are_bounds, is_grouping, keeps_classes }

// A block has at most this many pages, since there's a table of them on the stack.
pub const max_pages = 4096

// The ranks are on the stack too, which limits the pages when there's no scratch.
const longest_tracked_page = 64
const longest_tracked_head = 4096

const longest_page = 1 << 20

pub type PageSize = Int where 1 <= it <= longest_page

// A `ring_size` of 0 means that the fillers are from the scratch, and have no ranks.
type Pages<classes, ring_size> {
  page_size: PageSize,

  // A cursor counts through the open pages as if they were side by side, in the order of their
  // classes. Adding the class's shift gives the position in the block.
  cursors: [u32; classes],
  shifts: [Place; classes],

  // How many pages each class has filled, and the class of each full page.
  full: [u16; classes],
  owners: [u16; max_pages],

  // The ranks of the fillers in the open pages, by cursor, and then a ring for the free ones.
  ranks: [u16; 2 * ring_size],
}

// Longer pages make for longer blocks, but the head has to stay a small part of its block, since
// its items are moved more often than the others.
pub fn size_for<classes>(size: Size, scratch_size: Size) -> PageSize {
  require size > permuting.capacity
  claim batch_size <= classes * result <= size
  claim can_deal(min(size, max_pages * result), scratch_size, classes, result)

  tracked = min(longest_tracked_page, min(size / 4, longest_tracked_head) / classes)
  needed = min(2 * (size - 1) / max_pages, longest_page)
  parked = min(needed, min(size / 8, scratch_size) / classes)
  1 << (max(tracked, parked).bit_width() - 1)
}

// Whether a block fits the table of pages, and its head fits the scratch or the table of ranks.
pub spec fn can_deal(size: Int, scratch_size: Int, classes: Int, page_size: Int) -> Bool {
  head_size = classes * page_size
  (any shift in 0..=20 { page_size == 1 << shift })
    and head_size <= size <= max_pages * page_size
    and (head_size <= scratch_size
      or page_size <= longest_tracked_page and head_size <= longest_tracked_head)
}

// Groups all of `items`, given the bounds of its head, which is grouped already and is one page
// long for each class.
pub fn group_block<T: Any, classes, E>(
  edit items: [T],
  edit scratch: [T],
  page_size: PageSize,
  head: Bounds<classes>,
  class_of: fn(T) -> Int fails E,
) -> Bounds<classes> fails E {
  proved require can_deal(items.size, scratch.size, classes, page_size)
  proved require are_bounds(head, items.size), head[classes] == classes * page_size
  spec has_head = is_grouping(old items, old items, head, class_of)
  claim if succeeds {
    are_bounds(result, items.size) and result[classes] == items.size
  }

  claim if succeeds and has_head { is_grouping(items, old items, result, class_of) }
  claim if fails and has_head { keeps_classes(items, old items, class_of) }

  if head[classes] <= scratch.size {
    return deal_and_collect<T, classes, 0, E>(edit items, edit scratch, page_size, head, class_of)
  }

  deal_and_collect<T, classes, min(classes * longest_tracked_page, longest_tracked_head), E>(
    edit items,
    edit scratch,
    page_size,
    head,
    class_of,
  )
}

fn deal_and_collect<T: Any, classes, ring_size, E>(
  edit items: [T],
  edit scratch: [T],
  page_size: PageSize,
  head: Bounds<classes>,
  class_of: fn(T) -> Int fails E,
) -> Bounds<classes> fails E {
  head_size = head[classes]
  var pages = Pages<classes, ring_size> {
    page_size,
    cursors: [0; classes],
    shifts: [0; classes],
    full: [0; classes],
    owners: [0; max_pages],
    ranks: [0; 2 * ring_size],
  }

  for class in 0..classes { pages.cursors[class] = u32(class * pages.page_size) }
  if ring_size == 0 {
    moves.exchange(edit items[..head_size], edit scratch[..head_size])
  } else {
    for rank in 0..head_size { pages.ranks[rank] = u16(rank) }
  }

  pages.deal(edit items, class_of) catch failure {
    _ = pages.collect(edit items, edit scratch, head)
    fail failure
  }

  pages.collect(edit items, edit scratch, head)
}

// Deals out all the items after the head. A batch's slots are all chosen before any of its items
// move, since the processor would hold up each cursor until it knew where the last swap wrote.
simd fn Pages.deal<classes, ring_size, T: Any, E>(
  edit self,
  edit items: [T],
  class_of: fn(T) -> Int fails E,
) fails E {
  var batch = [u8(0); batch_size], slots = [0; batch_size]
  page_size = @page_size
  head_size = classes * page_size
  var free = head_size
  for start in head_size..items.size by batch_size {
    size = labels.read_batch<T, classes, E>(items, start, edit batch, class_of)
    ring_start = if ring_size > 0 { ring_size + (start - head_size) % ring_size } else { 0 }
    for k in 0..size {
      class = batch[k]
      cursor = @cursors[class]
      @cursors[class] = cursor + 1
      slots[k] = @shifts[class] + cursor
      if ring_size > 0 { @ranks[ring_start + k] = @ranks[cursor] }
      if (cursor + 1) & (page_size - 1) == 0 {
        @turn_page(class, slots[k], free)
        free += page_size
      }
    }

    if size == batch_size {
      for step in 0..batch_size by step_size {
        fetching.fetch_after(items, start + step)
        for k in step..step + step_size { moves.swap_at(edit items, start + k, slots[k]) }
      }
    } else {
      for k in 0..size { moves.swap_at(edit items, start + k, slots[k]) }
    }
  }
}

// Closes a class's page, whose last slot is taken, and opens the one that starts at `free`. The
// other classes' pages can't hold all the fillers, so there's always a page of them there.
inline fn Pages.turn_page<classes, ring_size>(edit self, class: u8, last_slot: Int, free: Int) {
  @owners[last_slot >> @page_size.trailing_zeros()] = class
  @full[class] += 1

  cursor = class * @page_size
  @cursors[class] = u32(cursor)
  @shifts[class] = free - cursor
  if ring_size > 0 {
    @ranks.copy_items(ring_size + (free - classes * @page_size) % ring_size, cursor, @page_size)
  }
}

inline fn Pages.next_slot(self, class: Int) -> Size { @shifts[class] + @cursors[class] }

// Groups the head with the items that have been dealt, and returns their bounds.
fn Pages.collect<classes, ring_size, T: Any>(
  edit self,
  edit items: [T],
  edit scratch: [T],
  head: Bounds<classes>,
) -> Bounds<classes> {
  // A class is to have its part of the head, then its full pages, and then the leftovers from its
  // open page. To be joined in that order, those last two count as the next class.
  var full: Bounds<classes + 1> = [0; classes + 2], leftovers = copy full
  var heads: Bounds<classes + 1> = [head[classes]; classes + 2]
  for class in 0..classes {
    full[class + 2] = full[class + 1] + @full[class] * @page_size
    leftovers[class + 2] = leftovers[class + 1] + @next_slot(class) % @page_size
    heads[class] = head[class]
  }

  @sort_pages(edit items)

  full_size = full[classes + 1]
  edit block = items[..full_size + leftovers[classes + 1] + head[classes]]
  @restore_head(edit block[full_size..], edit scratch, leftovers[1..], full_size)
  joining.interleave(edit block[full_size..], leftovers, heads)

  var rest = copy heads
  for class in 0..=classes + 1 { rest[class] += leftovers[class] }
  joining.interleave(edit block, full, rest)

  var bounds = copy head
  for class in 0..=classes { bounds[class] += full[class + 1] + leftovers[class + 1] }
  bounds
}

// `items` holds the open pages and then the free fillers. This packs the pages' items into the
// bounds that `leftovers` gives, and puts the head after them, as it was at first.
fn Pages.restore_head<classes, ring_size, T: Any>(
  edit self,
  edit items: [T],
  edit scratch: [T],
  leftovers: [Size],
  full_size: Size,
) {
  head_size = classes * @page_size
  leftover_size = leftovers[classes]
  if ring_size > 0 {
    // Unrolling the ring puts each rank at its filler's position.
    @ranks[ring_size..].rotate_left(full_size % ring_size)
    @ranks.copy_items(ring_size, head_size, leftover_size)
  }

  // The first class's items are where they belong already.
  for class in 1..classes {
    distance = class * @page_size - leftovers[class]
    if distance == 0 { continue }

    moves.slide_down(edit items[leftovers[class]..leftovers[class + 1] + distance], distance)
    if ring_size > 0 {
      for at in leftovers[class]..leftovers[class + 1] { @ranks[at + distance] = @ranks[at] }
    }
  }

  edit fillers = items[leftover_size..]
  if ring_size == 0 {
    moves.exchange(edit fillers, edit scratch[..head_size])
  } else {
    permuting.permute(edit fillers, edit @ranks[leftover_size..][..head_size], edit scratch)
  }
}

// Puts the full pages first, by class, and then each class's open page.
simd fn Pages.sort_pages<classes, ring_size, T: Any>(edit self, edit items: [T]) {
  page_size = @page_size

  // An open page is a class of its own, after all the real ones.
  var starts = [u16(0); 2 * classes], count: u16 = 0
  for class in 0..classes {
    starts[class] = count
    count += @full[class]
  }

  for class in 0..classes {
    @owners[@next_slot(class) / page_size] = u16(classes + class)
    starts[classes + class] = count
    count += 1
  }

  edit destinations = @owners[..count]
  for edit page in destinations {
    edit start = starts[page]
    page = start
    start += 1
  }

  // Each exchange sends the page at `at` home, and brings in the next one of its cycle.
  for at in 0..destinations.size {
    var to = destinations[at]
    while to != at {
      next = replace(edit destinations[to], to)
      moves.exchange_at(edit items, at * page_size, to * page_size, page_size, next * page_size)
      to = next
    }
  }
}
