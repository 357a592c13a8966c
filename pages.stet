// Groups a block by dealing its items out to pages, through a buffer of one page for each class.
//
// The buffer starts as the head of the block. Dealing an item swaps it with a filler from its
// class's open page, so the fillers collect behind the reader, where they make new pages:
//
//     | full and open pages | free fillers | unread
//
// Afterward the pages are sorted by class, and the head is joined to them by rotation. With enough
// scratch, the head waits there and the scratch's values are the fillers. Otherwise the head's own
// items are, and their ranks are tracked so that they can be put back in order.

part proofs/dealing, proofs/collecting

import ./batches { batch_size }
import ./fetching { Place, step_size }
import ./joining { Bounds, is_interleaved }
import ./labels { classify }
import ./permuting { is_shuffle, leads_to, misplaced, swapped }
import ./sorting { count_below, count_in, sorted_place }
import ./stability { are_bounds, is_grouping, keeps_classes, label, of_class }
import ./swaps

// A block has at most this many pages, since there's a table of them on the stack.
pub const max_pages = 4096

// The ranks are on the stack too, which limits the pages when there's no scratch.
const longest_tracked_page = 64
const longest_tracked_head = 4096

const longest_page = 1 << 20

pub type PageSize = Int where 1 <= it <= longest_page

// A `ring_size` of 0 means that the fillers are from the scratch, and have no ranks.
type Pages<classes, ring_size> {
  page_size: PageSize,

  // A cursor counts through the open pages as if they were side by side, in the order of their
  // classes. Adding the class's shift gives the position in the block.
  cursors: [u32; classes],
  shifts: [Place; classes],

  // How many pages each class has filled, and the class of each full page.
  full: [u16; classes],
  owners: [u16; max_pages],

  // The ranks of the fillers in the open pages, by cursor, and then a ring for the free ones.
  ranks: [u16; 2 * ring_size],

  // What those tables stand for.
  layout: ProofOnly<Layout>,
}

spec fn Pages.is_valid<classes, ring_size>(self) -> Bool {
  @layout.is_valid()
    and @layout.classes == classes
    and @layout.page_size == @page_size
    and @layout.is_stored(@cursors, @shifts, @full, @owners)
    and (ring_size == 0 or @layout.is_ranked(@ranks, ring_size))
}

// Longer pages make for longer blocks, but the head has to stay a small part of its block, since
// its items are moved more often than the others.
pub fn size_for<classes>(size: Size, scratch_size: Size) -> PageSize {
  require size > permuting.capacity
  claim batch_size <= classes * result <= size
  claim can_deal(min(size, max_pages * result), scratch_size, classes, result)

  tracked = min(longest_tracked_page, min(size / 4, longest_tracked_head) / classes)
  needed = min(2 * (size - 1) / max_pages, longest_page)
  parked = min(needed, min(size / 8, scratch_size) / classes)
  1 << (max(tracked, parked).bit_width() - 1)
}

// Whether a block fits the table of pages, and its head fits the scratch or the table of ranks.
pub spec fn can_deal(size: Int, scratch_size: Int, classes: Int, page_size: Int) -> Bool {
  head_size = classes * page_size
  is_page_size(page_size)
    and head_size <= size <= max_pages * page_size
    and (head_size <= scratch_size
      or page_size <= longest_tracked_page and head_size <= longest_tracked_head)
}

// Groups all of `items`, given the bounds of its head, which is grouped already and is one page
// long for each class.
internal fn deal_block<T: Any, classes, E>(
  edit items: [T],
  edit scratch: [T],
  page_size: PageSize,
  head: Bounds<classes>,
  class_of: fn(T) -> Int fails E,
) -> Bounds<classes> fails E {
  proved require can_deal(items.size, scratch.size, classes, page_size)
  proved require are_bounds(head, items.size), head[classes] == classes * page_size
  spec has_head = is_grouping(old items, old items, head, class_of)
  claim if succeeds { classify.calls.size == items.size - head[classes] }
  claim if succeeds {
    are_bounds(result, items.size) and result[classes] == items.size
  }

  claim if has_head {
    if succeeds {
      is_grouping(items, old items, result, class_of)
    } else {
      keeps_classes(items, old items, class_of)
    }
  }

  if head[classes] <= scratch.size {
    return deal_and_collect<T, classes, 0, E>(edit items, edit scratch, page_size, head, class_of)
  }

  deal_and_collect<T, classes, min(classes * longest_tracked_page, longest_tracked_head), E>(
    edit items,
    edit scratch,
    page_size,
    head,
    class_of,
  )
}

fn deal_and_collect<T: Any, classes, ring_size, E>(
  edit items: [T],
  edit scratch: [T],
  page_size: PageSize,
  head: Bounds<classes>,
  class_of: fn(T) -> Int fails E,
) -> Bounds<classes> fails E {
  require classes * page_size
    <= min(items.size, if ring_size == 0 { scratch.size } else { ring_size })
  proved require is_page_size(page_size), items.size <= max_pages * page_size
  proved require ring_size == 0 or page_size <= longest_tracked_page
  proved require are_bounds(head, items.size), head[classes] == classes * page_size
  spec has_head = is_grouping(old items, old items, head, class_of)
  claim if succeeds { classify.calls.size == items.size - head[classes] }
  claim if succeeds {
    are_bounds(result, items.size) and result[classes] == items.size
  }

  claim if has_head {
    if succeeds {
      is_grouping(items, old items, result, class_of)
    } else {
      keeps_classes(items, old items, class_of)
    }
  }

  head_size = classes * page_size
  var pages = Pages<classes, ring_size> {
    page_size,
    cursors: [0; classes],
    shifts: [0; classes],
    full: [0; classes],
    owners: [0; max_pages],
    ranks: [0; 2 * ring_size],
    layout: proof_only(Layout.first(classes, page_size)),
  }

  pages.open_first_pages()
  if ring_size == 0 {
    swaps.exchange(edit items[..head_size], edit scratch[..head_size])
  }

  spec undealt = items
  pages.deal(edit items, class_of) catch failure {
    spec (dealt, layout) = (items, pages.layout)
    proof head_is_kept(dealt, undealt, layout)
    _bounds = pages.collect(edit items, edit scratch, head)
    proof collected_is_grouped(items, dealt, undealt, old items, layout, head, _bounds, class_of)
    proof stability.grouping_keeps_classes(items, old items, _bounds, class_of)
    fail failure
  }

  spec (dealt, layout) = (items, pages.layout)
  proof head_is_kept(dealt, undealt, layout)
  bounds = pages.collect(edit items, edit scratch, head)
  proof collected_is_grouped(items, dealt, undealt, old items, layout, head, bounds, class_of)
  bounds
}

// Each class starts with its own page of the head.
inline fn Pages.open_first_pages<classes, ring_size>(edit self) {
  require ring_size == 0 or classes * @page_size <= ring_size
  proved require @layout == Layout.first(classes, @page_size), is_page_size(@page_size)
  proved require ring_size == 0 or @page_size <= longest_tracked_page
  proved require every class in 0..classes { @shifts[class] == 0 and @full[class] == 0 }
  claim @is_valid() and @layout == old @layout and @page_size == old @page_size

  for class in 0..classes {
    invariant every c in 0..class { @cursors[c] == c * @page_size }

    @cursors[class] = u32(class * @page_size)
  }

  if ring_size > 0 {
    for rank in 0..classes * @page_size {
      invariant every r in 0..rank { @ranks[r] == r }

      @ranks[rank] = u16(rank)
    }

    proof first_layout_is_ranked(classes, @page_size, @ranks, ring_size)
  }

  proof first_layout_is_stored(classes, @page_size, @cursors, @shifts, @full, @owners)
}

// Deals out all the items after the head. A batch's slots are all chosen before any of its items
// move, since the processor would hold up each cursor until it knew where the last swap wrote.
simd fn Pages.deal<classes, ring_size, T: Any, E>(
  edit self,
  edit items: [T],
  class_of: fn(T) -> Int fails E,
) fails E {
  proved require @is_valid(), @layout == Layout.first(classes, @page_size)
  proved require classes * @page_size <= items.size <= max_pages * @page_size
  claim if succeeds { classify.calls.size == items.size - classes * @page_size }
  claim @is_valid() and @page_size == old @page_size and @layout.has_moved(items, old items)
  claim @layout.read <= items.size and if succeeds { @layout.read == items.size }
  claim @layout.has_dealt(items, old items, class_of)

  var batch = [u8(0); batch_size], slots = [0; batch_size]
  head_size = classes * @page_size
  var free = head_size, start = head_size
  proof nothing_is_dealt(classes, @page_size, items, class_of)
  while start < items.size {
    invariant @is_valid() and @page_size == old @page_size and free == @layout.free()
    invariant classify.calls.size == start - head_size
    invariant head_size <= start <= items.size and @layout.read == start
    invariant start == items.size or (start - head_size) % batch_size == 0
    invariant @layout.has_moved(items, old items)
    invariant @layout.has_dealt(items, old items, class_of)

    size = labels.read_labels<T, classes, E>(items, start, edit batch, class_of)
    proof unread_is_unmoved(@layout, items, old items)
    ring_start = if ring_size > 0 { ring_size + (start - head_size) % ring_size } else { 0 }
    for k in 0..size {
      spec moved = after_swaps(items, start, slots[..k])

      invariant @is_valid() and @page_size == old @page_size and free == @layout.free()
      invariant @layout.read == start + k and every i in 0..k { 0 <= slots[i] < items.size }
      invariant @layout.has_moved(moved, old items)
      invariant @layout.has_dealt(moved, old items, class_of)

      spec (earlier, layout) = (slots[..k], @layout)
      slots[k] = @choose_slot(batch[k], ring_start + k, edit free)
      proof dealing_one(layout, after_swaps(items, start, earlier), old items, batch[k], class_of)
      prove slots[..k + 1] == earlier + [slots[k]]
      proof one_more_swap(items, start, earlier, slots[k])
    }

    swap_batch(edit items, start, slots, size)
    start += size
  }
}

// Takes the next slot of a class's open page, whose filler will go to `ring_slot` in the ring.
inline fn Pages.choose_slot<classes, ring_size>(
  edit self,
  class: u8,
  ring_slot: Int,
  edit free: Int,
) -> Int {
  proved require @is_valid(), class < classes, free == @layout.free()
  proved require @layout.read < max_pages * @page_size
  proved require ring_size == 0 or ring_slot == @layout.ring_slot(@layout.read, ring_size)
  claim @layout == (old @layout).after(class) and result == (old @layout).slot(class)
  claim @is_valid() and @page_size == old @page_size and free == @layout.free()

  proof step_is_valid(@layout, class)
  proof cursor_is_stored(@layout, class, @cursors, @shifts, @full, @owners)
  cursor = @cursors[class]
  @cursors[class] = cursor + 1
  slot = @shifts[class] + cursor
  if ring_size > 0 {
    proof ring_has_room(@layout, class, @ranks, ring_size)
    @ranks[ring_slot] = @ranks[cursor]
  }

  spec noted = @ranks
  if (cursor + 1) & (@page_size - 1) == 0 {
    @turn_page(class, slot, free)
    free += @page_size
  }

  proof step_is_stored(
    @layout,
    class,
    old @cursors,
    old @shifts,
    old @full,
    old @owners,
    @cursors,
    @shifts,
    @full,
    @owners,
  )
  proof if ring_size > 0 {
    step_is_ranked(@layout, class, old @ranks, noted, @ranks, ring_size)
  }

  @layout = proof_only(@layout.after(class))
  slot
}

// Closes a class's page, whose last slot is taken, and opens the one that starts at `free`. The
// other classes' pages can't hold all the fillers, so there's always a page of them there.
inline fn Pages.turn_page<classes, ring_size>(edit self, class: u8, last_slot: Int, free: Int) {
  @owners[last_slot >> @page_size.trailing_zeros()] = class
  @full[class] += 1

  cursor = class * @page_size
  @cursors[class] = u32(cursor)
  @shifts[class] = free - cursor
  if ring_size > 0 {
    @ranks.copy_items(ring_size + (free - classes * @page_size) % ring_size, cursor, @page_size)
  }
}

// Swaps each of `size` items from `start` with the one in its slot.
inline fn swap_batch<T: Any>(edit items: [T], start: Size, slots: [Int; batch_size], size: Size) {
  require size <= batch_size, start + size <= items.size
  proved require every k in 0..size { 0 <= slots[k] < items.size }
  claim identical(items, after_swaps(old items, start, slots[..size]))

  if size == batch_size {
    for step in 0..batch_size / step_size {
      invariant identical(items, after_swaps(old items, start, slots[..step * step_size]))

      fetching.fetch_after(items, start + step * step_size)
      for k in step * step_size..(step + 1) * step_size {
        invariant identical(items, after_swaps(old items, start, slots[..k]))

        prove slots[..k + 1] == slots[..k] + [slots[k]]
        proof one_more_swap(old items, start, slots[..k], slots[k])
        swaps.swap_at(edit items, start + k, slots[k])
      }
    }
  } else {
    for k in 0..size {
      invariant identical(items, after_swaps(old items, start, slots[..k]))

      prove slots[..k + 1] == slots[..k] + [slots[k]]
      proof one_more_swap(old items, start, slots[..k], slots[k])
      swaps.swap_at(edit items, start + k, slots[k])
    }
  }
}

inline fn Pages.next_slot(self, class: Int) -> Size { @shifts[class] + @cursors[class] }

// Groups the head with the items that have been dealt, and returns their bounds.
fn Pages.collect<classes, ring_size, T: Any>(
  edit self,
  edit items: [T],
  edit scratch: [T],
  head: Bounds<classes>,
) -> Bounds<classes> {
  proved require @is_valid(), @layout.read <= items.size <= max_pages * @page_size
  proved require are_bounds(head, items.size), head[classes] == classes * @page_size
  proved require ring_size > 0 or head[classes] <= scratch.size
  spec head_items = if ring_size == 0 {
    (old scratch)[..head[classes]]
  } else {
    (old @layout).fillers(old items)
  }

  claim are_bounds(result, items.size) and result[classes] == (old @layout).read
  claim (old @layout).is_collected(items, old items, head_items, head, result)

  // A class is to have its part of the head, then its full pages, and then the leftovers from its
  // open page. To be joined in that order, those last two count as the next class.
  spec layout = @layout
  (full, leftovers) = @bounds_of_dealt()
  var heads: Bounds<classes + 1> = [head[classes]; classes + 2]
  for class in 0..classes {
    invariant every c in 0..classes + 2 {
      heads[c] == head[if c < class { c } else { classes }]
    }

    heads[class] = head[class]
  }

  proof parts_fit(layout, full, leftovers)
  full_size = full[classes + 1]
  end = full_size + leftovers[classes + 1] + head[classes]
  @sort_pages(edit items)
  spec sorted = items
  if ring_size > 0 {
    @unroll_ring(full_size, leftovers[classes + 1])
    proof buffer_is_ranked(
      layout,
      old items,
      sorted,
      old @ranks,
      @ranks,
      ring_size,
      full,
      leftovers,
    )
  }

  @restore_head(edit items[full_size..end], edit scratch, leftovers[1..])
  prove identical(items[full_size..end][leftovers[classes + 1]..], head_items)
  spec restored = items
  joining.interleave(edit items[full_size..end], leftovers, heads)
  spec half_joined = items

  rest = joining.sum_of<classes + 1>(leftovers, heads)
  joining.interleave(edit items[..end], full, rest)

  var bounds = copy head
  for class in 0..classes + 1 {
    invariant every c in 0..classes + 1 {
      bounds[c] == head[c] + if c < class { full[c + 1] + leftovers[c + 1] } else { 0 }
    }

    bounds[class] += full[class + 1] + leftovers[class + 1]
  }

  proof parts_are_collected(
    layout,
    old items,
    sorted,
    restored,
    half_joined,
    items,
    head_items,
    head,
    heads,
    full,
    leftovers,
    rest,
    bounds,
  )
  bounds
}

// The bounds of the items in full pages, and of those in open ones, after an empty class.
inline fn Pages.bounds_of_dealt<classes, ring_size>(
  self,
) -> (Bounds<classes + 1>, Bounds<classes + 1>) {
  proved require @is_valid(), @layout.read <= max_pages * @page_size
  claim @layout.has_parts(result.0, result.1, classes)

  var full: Bounds<classes + 1> = [0; classes + 2], leftovers = copy full
  proof sorting.none_is_below_zero(@layout.tags)
  for class in 0..classes {
    invariant @layout.has_parts(full, leftovers, class)

    proof cursor_is_stored(@layout, class, @cursors, @shifts, @full, @owners)
    proof parts_grow(@layout, class)
    full[class + 2] = full[class + 1] + @full[class] * @page_size
    leftovers[class + 2] = leftovers[class + 1] + @next_slot(class) % @page_size
  }

  (full, leftovers)
}

// Puts the rank of each free filler at its position in the buffer, just after the open pages'
// ranks.
inline fn Pages.unroll_ring<classes, ring_size>(edit self, full_size: Size, leftover_size: Size) {
  require ring_size > 0, leftover_size <= classes * @page_size <= ring_size
  claim @page_size == old @page_size
  claim is_unrolled(@ranks, old @ranks, ring_size, classes * @page_size, full_size, leftover_size)

  @ranks[ring_size..].rotate_left(full_size % ring_size)
  prove every at in 0..ring_size {
    @ranks[ring_size + at] == (old @ranks)[ring_size + (full_size + at) % ring_size]
  }

  @ranks.copy_items(ring_size, classes * @page_size, leftover_size)
}

// `items` holds the open pages and then the free fillers. This packs the pages' items into the
// bounds that `leftovers` gives, and puts the head after them, as it was at first.
fn Pages.restore_head<classes, ring_size, T: Any>(
  edit self,
  edit items: [T],
  edit scratch: [T],
  leftovers: [Size],
) {
  require leftovers.size == classes + 1, items.size == classes * @page_size + leftovers[classes]
  require classes * @page_size <= if ring_size == 0 { scratch.size } else { ring_size }
  proved require are_leftovers(leftovers, @page_size)
  proved require ring_size == 0 or are_distinct(@ranks, leftovers, @page_size, 1)
  claim are_packed(items, old items, leftovers, old @page_size, classes)
  claim if ring_size == 0 {
    identical(items[leftovers[classes]..], (old scratch)[..classes * old @page_size])
  }

  claim every head: List<T> {
    if ring_size > 0 and are_ranked(old items, old @ranks, head, leftovers, old @page_size, 1) {
      identical(items[leftovers[classes]..], head)
    }
  }

  page_size = @page_size
  head_size = classes * page_size
  leftover_size = leftovers[classes]

  // The first class's items are where they belong already.
  proof first_is_packed(items, leftovers, page_size)
  for class in 1..classes {
    invariant are_packed(items, old items, leftovers, page_size, class)
    invariant identical(items[class * page_size..], (old items)[class * page_size..])
    invariant ring_size == 0 or are_distinct(@ranks, leftovers, page_size, class)
    invariant every head: List<T> {
      if ring_size > 0 and are_ranked(old items, old @ranks, head, leftovers, page_size, 1) {
        are_ranked(items, @ranks, head, leftovers, page_size, class)
      }
    }

    spec (before, ranks_before) = (items, @ranks)
    proof page_is_in_buffer(leftovers, page_size, class)
    (start, end) = (leftovers[class], leftovers[class + 1])
    distance = class * page_size - start
    if distance > 0 {
      swaps.slide_down(edit items[start..end + distance], distance)
      if ring_size > 0 { repeat_ranks(edit @ranks[start..end + distance], distance) }
    }

    prove is_closed_up(items, before, start, end, distance)
    proof packing_one_more(items, before, old items, leftovers, page_size, class)
    proof if ring_size > 0 {
      prove every at in end..items.size {
        @ranks[at] == ranks_before[passed_from(at, start, end, distance)]
      }

      ranks_stay_distinct(@ranks, ranks_before, leftovers, page_size, class)
      prove every head: List<T> {
        if are_ranked(before, ranks_before, head, leftovers, page_size, class) {
          are_ranked(items, @ranks, head, leftovers, page_size, class + 1)
        }
      } by {
        ranks_follow(items, before, @ranks, ranks_before, head, leftovers, page_size, class)
      }
    }
  }

  spec packed = items
  if ring_size == 0 {
    swaps.exchange(edit items[leftover_size..], edit scratch[..head_size])
  } else {
    spec ranks = @ranks
    proof ranks_shuffle(ranks, leftovers, page_size)
    permuting.permute(
      edit items[leftover_size..],
      edit @ranks[leftover_size..][..head_size],
      edit scratch,
    )
    prove every head: List<T> {
      if are_ranked(packed, ranks, head, leftovers, page_size, classes) {
        identical(items[leftover_size..], head)
      }
    } by {
      ranks_lead_to_head(items[leftover_size..], packed, ranks, head, leftovers, page_size)
    }
  }

  proof packed_stays(items, packed, old items, leftovers, page_size)
}

// Repeats the first `distance` ranks, as sliding does with the items that are passed.
inline fn repeat_ranks(edit ranks: [u16], distance: Size) {
  require 0 < distance <= ranks.size
  claim every at in 0..ranks.size { ranks[at] == (old ranks)[at % distance] }

  for at in distance..ranks.size {
    invariant every i in 0..at { ranks[i] == (old ranks)[i % distance] }

    ranks[at] = ranks[at - distance]
  }
}

// Puts the full pages first, by class, and then each class's open page.
simd fn Pages.sort_pages<classes, ring_size, T: Any>(edit self, edit items: [T]) {
  proved require @is_valid(), @layout.read <= items.size <= max_pages * @page_size
  claim @page_size == old @page_size and @ranks == old @ranks
  claim (old @layout).is_sorted(items, old items)

  // An open page is a class of its own, after all the real ones.
  spec tags = @layout.tags
  proof pages_fit(@layout)
  proof sorting.none_is_below_zero(tags)
  var starts = [u16(0); 2 * classes], count: u16 = 0
  for class in 0..classes {
    invariant count == count_below(tags, class)
    invariant every c in 0..class { starts[c] == count_below(tags, c) }

    proof cursor_is_stored(@layout, class, @cursors, @shifts, @full, @owners)
    proof sorting.counting_one_more_class(tags, class)
    starts[class] = count
    count += @full[class]
  }

  for class in 0..classes {
    invariant count == count_below(tags, classes + class)
    invariant every c in 0..classes + class { starts[c] == count_below(tags, c) }
    invariant every page in 0..tags.size {
      tags[page] >= classes + class or @owners[page] == tags[page]
    }

    proof cursor_is_stored(@layout, class, @cursors, @shifts, @full, old @owners)
    proof one_open_page(@layout, class)
    @owners[@next_slot(class) / @page_size] = u16(classes + class)
    starts[classes + class] = count
    count += 1
  }

  prove @owners[..count] == tags
  sorting.assign_places(edit @owners[..count], edit starts)
  spec destinations = @owners[..count]
  permute_pages(edit items, edit @owners[..count], @page_size)
  proof pages_are_sorted(@layout, items, old items, destinations)
}

// Moves each page to its destination, which may be spoiled.
inline fn permute_pages<T: Any>(edit items: [T], edit destinations: [u16], page_size: PageSize) {
  require destinations.size * page_size <= items.size
  proved require is_shuffle(destinations)
  spec count = (old destinations).size
  claim leads_to(
    pages_of(old items, page_size, count),
    old destinations,
    pages_of(items, page_size, count),
  )
  claim identical(items[count * page_size..], (old items)[count * page_size..])

  proof permuting.goal_exists(pages_of(items, page_size, count), destinations)
  spec goal = permuting.permuted(pages_of(items, page_size, count), destinations)
  spec var current = destinations
  for at in 0..destinations.size {
    invariant leads_to(pages_of(items, page_size, count), current, goal)
    invariant identical(items[count * page_size..], (old items)[count * page_size..])
    invariant every i in 0..count {
      current[i] == if i < at { i } else { destinations[i] }
    }

    // Each exchange sends the page at `at` home, and brings in the next one of its cycle.
    var to = destinations[at]
    while to != at {
      invariant leads_to(pages_of(items, page_size, count), current, goal)
      invariant identical(items[count * page_size..], (old items)[count * page_size..])
      invariant every i in 0..count {
        current[i] == if i < at { i } else if i == at { to } else { destinations[i] }
      }

      decreases misplaced(current)

      spec before = items
      proof permuting.sending_home(pages_of(items, page_size, count), current, goal, at)
      spec current = swapped(current, at, to)
      next = replace(edit destinations[to], to)
      proof pages_are_apart(at, to, page_size)
      proof pages_are_apart(to, count, page_size)
      swaps.exchange_at(edit items, at * page_size, to * page_size, page_size, next * page_size)
      proof exchange_swaps_pages(items, before, page_size, count, at, to)
      to = next
    }
  }

  prove identical(pages_of(items, page_size, count), goal)
}
