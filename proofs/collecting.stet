// Why sorting the pages, packing the open ones and joining them to the head groups the block.

part of pages

// Sorting the pages.

spec fn pages_of<T: Exact>(items: [T], page_size: Int, count: Int) -> [[T]] {
  opaque

  require count >= 0
  claim result.size == count
  claim every page in 0..count { identical(result[page], page_at(items, page_size, page)) }

  range_list(0, count).map(page => page_at(items, page_size, page))
}

proof fn exchange_swaps_pages<T: Exact>(
  now: [T],
  was: [T],
  size: Int,
  count: Int,
  one: Int,
  other: Int,
) {
  require size > 0, 0 <= one < other < count, count * size <= was.size
  require swaps.is_exchanged(now, was, one * size, other * size, size)
  claim identical(pages_of(now, size, count), swapped(pages_of(was, size, count), one, other))
  claim identical(now[count * size..], was[count * size..])

  pages_are_apart(one, other, size)
  pages_are_apart(other, count, size)
  prove identical(page_at(now, size, one), page_at(was, size, other))
  prove identical(page_at(now, size, other), page_at(was, size, one))
  prove every page in 0..count {
    page == one or page == other or identical(page_at(now, size, page), page_at(was, size, page))
  } by {
    pages_are_apart(page, one, size)
    pages_are_apart(page, other, size)
    pages_are_apart(page, count, size)
  }
}

proof fn pages_fit(layout: Layout) {
  require layout.is_valid(), layout.read <= max_pages * layout.page_size
  claim layout.tags.size <= max_pages and every tag in layout.tags { tag < 2 * layout.classes }
  claim count_below(layout.tags, 2 * layout.classes) == layout.tags.size

  unfold layout.is_consistent()
  pages_are_apart(layout.tags.size, max_pages, layout.page_size)
  sorting.all_are_below(layout.tags, 2 * layout.classes)
}

proof fn one_open_page(layout: Layout, class: Int) {
  require layout.is_valid(), 0 <= class < layout.classes

  spec (tags, tag) = (layout.tags, layout.classes + class)
  claim every page in 0..tags.size { (tags[page] == tag) == (page == layout.open[class]) }
  claim count_below(tags, tag + 1) == count_below(tags, tag) + 1 <= tags.size

  unfold layout.is_consistent()
  open = layout.open[class]
  prove tags == tags[..open] + [tags[open]] + tags[open + 1..]
  count_range(tags[..open], each => each == tag)
  count_range(tags[open + 1..], each => each == tag)
  prove count_in(tags, tag) == 1
  sorting.counting_one_more_class(tags, tag)
}

proof fn open_pages_come_last(layout: Layout, class: Int) {
  require layout.is_valid(), 0 <= class <= layout.classes
  decreases layout.classes - class
  claim count_below(layout.tags, layout.classes + class)
    == layout.tags.size - layout.classes + class

  if class < layout.classes {
    one_open_page(layout, class)
    open_pages_come_last(layout, class + 1)
  } else {
    unfold layout.is_consistent()
    sorting.all_are_below(layout.tags, 2 * layout.classes)
  }
}

spec fn Layout.has_chain<T: Exact>(self, now: [T], was: [T], tag: Int) -> Bool {
  (start, end) = (count_below(@tags, tag) * @page_size, count_below(@tags, tag + 1) * @page_size)
  0 <= start <= end <= now.size
    and identical(now[start..end], chain(was, @page_size, @tags, tag, @tags.size))
}

spec fn Layout.is_sorted<T: Exact>(self, now: [T], was: [T]) -> Bool {
  opaque

  now.size == was.size
    and 0 <= @free() <= was.size
    and identical(now[@free()..], was[@free()..])
    and every tag in 0..2 * @classes { @has_chain(now, was, tag) }
}

proof fn chain_is_sorted<T: Exact>(
  now: [T],
  was: [T],
  size: Int,
  tags: [u16],
  tag: Int,
  count: Int,
) {
  require size > 0, 0 <= count <= tags.size, tags.size * size <= now.size
  require every page in 0..tags.size {
    identical(page_at(was, size, page), page_at(now, size, sorted_place(tags, page)))
  }

  decreases count

  spec first = count_below(tags, tag)
  spec last = first + count_in(tags[..count], tag)
  claim 0 <= first * size <= last * size <= now.size
  claim identical(now[first * size..last * size], chain(was, size, tags, tag, count))

  pages_are_apart(first, tags.size, size)
  if count > 0 {
    chain_is_sorted(now, was, size, tags, tag, count - 1)
    prove count_in(tags[..count], tag)
      == count_in(tags[..count - 1], tag) + Int(tags[count - 1] == tag)
    if tags[count - 1] == tag {
      sorting.place_is_in_class(tags, count - 1)
      prove sorted_place(tags, count - 1) == last - 1
      pages_are_apart(last - 1, tags.size, size)
      prove identical(page_at(was, size, count - 1), now[(last - 1) * size..last * size])
    }
  }
}

proof fn pages_are_sorted<T: Exact>(layout: Layout, now: [T], was: [T], destinations: [u16]) {
  spec (size, tags) = (layout.page_size, layout.tags)

  require layout.is_valid(), layout.read <= was.size, now.size == was.size
  require leads_to(pages_of(was, size, tags.size), destinations, pages_of(now, size, tags.size))
  require every page in 0..tags.size { destinations[page] == sorted_place(tags, page) }
  require identical(now[layout.free()..], was[layout.free()..])

  claim layout.is_sorted(now, was)

  unfold layout.is_sorted(now, was)
  prove every page in 0..tags.size {
    identical(page_at(was, size, page), page_at(now, size, sorted_place(tags, page)))
  } by {
    prove identical(
      pages_of(was, size, tags.size)[page],
      pages_of(now, size, tags.size)[destinations[page]],
    )
  }

  prove tags[..tags.size] == tags
  prove every tag in 0..2 * layout.classes { layout.has_chain(now, was, tag) } by {
    chain_is_sorted(now, was, size, tags, tag, tags.size)
    sorting.counting_one_more_class(tags, tag)
  }
}

// Once the pages are sorted, the open ones are side by side, and the free fillers follow them.
proof fn open_page_is_sorted<T: Exact>(layout: Layout, now: [T], was: [T], class: Int) {
  require layout.is_valid(), layout.is_sorted(now, was), 0 <= class < layout.classes

  spec (size, open) = (layout.page_size, layout.open[class])
  spec start = layout.free() - layout.head_size() + class * size
  claim 0 <= start
    and start + size <= now.size
    and 0 <= open * size
    and open * size + size <= was.size
  claim identical(now[start..start + size], was[open * size..open * size + size])

  tag = layout.classes + class
  unfold layout.is_sorted(now, was)
  prove layout.has_chain(now, was, tag)
  open_page_is_there(layout, class)
  one_open_page(layout, class)
  open_pages_come_last(layout, class)
  chain_skips(was, size, layout.tags, tag, 0, open)
  chain_skips(was, size, layout.tags, tag, open + 1, layout.tags.size)
  prove identical(chain(was, size, layout.tags, tag, open + 1), page_at(was, size, open))
  prove count_below(layout.tags, tag) * size == start
  prove count_below(layout.tags, tag + 1) * size == start + size
}

// The bounds of the parts.

// Whether the first `count` classes have their bounds, each of them one place late.
spec fn Layout.has_parts(self, full: [Size], leftovers: [Size], count: Int) -> Bool {
  require @is_valid()

  0 <= count <= @classes
    and full.size == @classes + 2
    and leftovers.size == @classes + 2
    and full[0] == 0
    and leftovers[0] == 0
    and every at in 1..count + 2 {
      full[at] == count_below(@tags, at - 1) * @page_size
        and leftovers[at] == @filled_before(at - 1)
    }
}

spec fn Layout.filled_before(self, class: Int) -> Int {
  opaque

  require 0 <= class <= @filled.size
  claim class > 0 or result == 0

  @filled[..class].sum()
}

proof fn parts_grow(layout: Layout, class: Int) {
  require layout.is_valid(), 0 <= class < layout.classes

  spec (tags, size) = (layout.tags, layout.page_size)
  claim count_below(tags, class + 1) * size
    == count_below(tags, class) * size + count_in(tags, class) * size
  claim 0 <= count_below(tags, class) * size <= count_below(tags, class + 1) * size <= layout.free()
  claim layout.filled_before(class + 1) == layout.filled_before(class) + layout.filled[class]
  claim 0 <= layout.filled[class] < size and 0 <= layout.filled_before(class) <= class * size
  claim class * size + size <= layout.head_size()

  sorting.counting_one_more_class(tags, class)
  pages_are_apart(count_below(tags, class), count_below(tags, class + 1), size)
  pages_are_apart(count_below(tags, class + 1), tags.size, size)
  open_page_is_there(layout, class)
  unfold layout.is_consistent()
  unfold layout.filled_before(class)
  unfold layout.filled_before(class + 1)
  sum_bounds(layout.filled[..class], count => count, 0, size)
}

// Whether each class has less than a page between these bounds.
spec fn are_leftovers(bounds: [Size], page_size: Int) -> Bool {
  bounds.size >= 2
    and page_size > 0
    and are_bounds(bounds, (bounds.size - 1) * page_size)
    and every class in 0..bounds.size - 1 {
      bounds[class] <= class * page_size and bounds[class + 1] - bounds[class] < page_size
    }
}

proof fn parts_fit(layout: Layout, full: [Size], leftovers: [Size]) {
  require layout.is_valid(), layout.has_parts(full, leftovers, layout.classes)

  spec last = layout.classes + 1
  claim are_bounds(full, layout.read) and are_bounds(leftovers, layout.head_size())
  claim full[1] == 0 and leftovers[1] == 0 and are_leftovers(leftovers[1..], layout.page_size)
  claim full[last] == layout.free() - layout.head_size()
    and leftovers[last] == layout.read - layout.free()
  claim every class in 0..layout.classes {
    leftovers[class + 2] == leftovers[class + 1] + layout.filled[class]
  }

  sorting.none_is_below_zero(layout.tags)
  open_pages_come_last(layout, 0)
  few_are_free(layout)
  prove leftovers[last] == layout.read - layout.free() by {
    unfold layout.is_consistent()
    unfold layout.filled_before(layout.classes)
  }

  prove every class in 0..layout.classes {
    leftovers[class + 2] == leftovers[class + 1] + layout.filled[class]
      and 0 <= layout.filled[class] < layout.page_size
      and leftovers[class + 1] <= class * layout.page_size
  } by {
    parts_grow(layout, class)
  }

  prove every at in 0..last {
    full[at] <= full[at + 1] and leftovers[at] <= leftovers[at + 1]
  } by {
    if at > 0 { parts_grow(layout, at - 1) }
  }

  steps_ascend(full, last)
  steps_ascend(leftovers, last)
}

proof fn steps_ascend(bounds: [Size], count: Int) {
  require 0 <= count < bounds.size, every at in 0..count { bounds[at] <= bounds[at + 1] }
  decreases count
  claim every j in 0..count + 1 {
    every i in 0..j { bounds[i] <= bounds[j] }
  }

  if count > 0 { steps_ascend(bounds, count - 1) }
}

// Packing the open pages.

proof fn page_is_in_buffer(leftovers: [Size], size: Int, class: Int) {
  require are_leftovers(leftovers, size), 0 <= class < leftovers.size - 1
  claim leftovers[class] <= class * size and class * size + size <= (leftovers.size - 1) * size
  claim 0 <= leftovers[class + 1] - leftovers[class] < size

  pages_are_apart(class, leftovers.size - 1, size)
}

spec fn is_packed<T: Exact>(now: [T], was: [T], leftovers: [Size], size: Int, class: Int) -> Bool {
  require 0 <= class < leftovers.size - 1

  (start, end) = (leftovers[class], leftovers[class + 1])
  start <= end <= now.size
    and 0 <= class * size <= was.size - (end - start)
    and identical(now[start..end], was[class * size..class * size + end - start])
}

spec fn are_packed<T: Exact>(now: [T], was: [T], leftovers: [Size], size: Int, count: Int) -> Bool {
  opaque

  count < leftovers.size and every class in 0..count { is_packed(now, was, leftovers, size, class) }
}

// Whether the items in `start + distance..end + distance` have slid down to `start`.
spec fn is_closed_up<T: Exact>(now: [T], was: [T], start: Int, end: Int, distance: Int) -> Bool {
  now.size == was.size
    and 0 <= start <= end <= end + distance <= was.size
    and every at in 0..was.size {
      identical(
        now[at],
        was[if start <= at < end { at + distance } else { passed_from(at, start, end, distance) }],
      )
    }
}

spec fn passed_from(at: Int, start: Int, end: Int, distance: Int) -> Int {
  claim if 0 <= start <= end and at >= 0 { 0 <= result }
  claim if start <= end { result <= at }

  if end <= at < end + distance { start + (at - start) % distance } else { at }
}

proof fn first_is_packed<T: Exact>(items: [T], leftovers: [Size], size: Int) {
  require are_leftovers(leftovers, size), items.size >= (leftovers.size - 1) * size
  claim are_packed(items, items, leftovers, size, 1)

  page_is_in_buffer(leftovers, size, 0)
  unfold are_packed(items, items, leftovers, size, 1)
}

proof fn packing_one_more<T: Exact>(
  now: [T],
  before: [T],
  was: [T],
  leftovers: [Size],
  size: Int,
  class: Int,
) {
  require are_leftovers(leftovers, size), 0 <= class < leftovers.size - 1
  require before.size == was.size, 0 <= class * size, class * size + size <= was.size
  require are_packed(before, was, leftovers, size, class),
    identical(before[class * size..], was[class * size..])
  require is_closed_up(
    now,
    before,
    leftovers[class],
    leftovers[class + 1],
    class * size - leftovers[class],
  )
  claim are_packed(now, was, leftovers, size, class + 1)
  claim identical(now[(class + 1) * size..], was[(class + 1) * size..])

  page_is_in_buffer(leftovers, size, class)
  unfold are_packed(before, was, leftovers, size, class)
  unfold are_packed(now, was, leftovers, size, class + 1)
  prove every at in class * size..was.size { identical(before[at], was[at]) }
  prove is_packed(now, was, leftovers, size, class)
  prove every earlier in 0..class { is_packed(now, was, leftovers, size, earlier) } by {
    prove is_packed(before, was, leftovers, size, earlier)
    prove identical(
      now[leftovers[earlier]..leftovers[earlier + 1]],
      before[leftovers[earlier]..leftovers[earlier + 1]],
    )
  }
}

proof fn packed_stays<T: Exact>(now: [T], before: [T], was: [T], leftovers: [Size], size: Int) {
  spec classes = leftovers.size - 1

  require are_leftovers(leftovers, size), are_packed(before, was, leftovers, size, classes)
  require now.size == before.size, leftovers[classes] <= now.size
  require identical(now[..leftovers[classes]], before[..leftovers[classes]])

  claim are_packed(now, was, leftovers, size, classes)

  unfold are_packed(before, was, leftovers, size, classes)
  unfold are_packed(now, was, leftovers, size, classes)
  prove every class in 0..classes { is_packed(now, was, leftovers, size, class) } by {
    prove is_packed(before, was, leftovers, size, class)
    prove identical(
      now[leftovers[class]..leftovers[class + 1]],
      before[leftovers[class]..leftovers[class + 1]],
    )
  }
}

// Whether a position in the buffer has a filler, once `packed` pages have been packed.
spec fn is_filler(at: Int, leftovers: [Size], size: Int, packed: Int) -> Bool {
  opaque

  require size > 0, 0 <= packed < leftovers.size, at >= 0

  class = at / size
  if class < packed {
    at >= leftovers[packed]
  } else {
    class >= leftovers.size - 1 or at % size >= leftovers[class + 1] - leftovers[class]
  }
}

proof fn page_of(at: Int, size: Int, page: Int) {
  require at >= 0, size > 0
  claim (at / size < page) == (at < page * size)
  claim at == at / size * size + at % size and 0 <= at % size < size and at / size >= 0

  pages_are_apart(at / size, page, size)
}

proof fn fillers_after_packing(at: Int, leftovers: [Size], size: Int, class: Int) {
  require are_leftovers(leftovers, size), 0 <= class < leftovers.size - 1, at >= 0

  spec (start, end) = (leftovers[class], leftovers[class + 1])
  spec passed = class * size + end - start
  claim is_filler(at, leftovers, size, class + 1)
    == if at < passed { at >= end } else { is_filler(at, leftovers, size, class) }
  claim if at < passed {
    is_filler(at, leftovers, size, class) == (start <= at < class * size)
  }

  page_is_in_buffer(leftovers, size, class)
  page_of(at, size, class)
  page_of(at, size, class + 1)
  unfold is_filler(at, leftovers, size, class)
  unfold is_filler(at, leftovers, size, class + 1)
}

spec fn buffer_size(leftovers: [Size], size: Int) -> Int {
  require leftovers.size > 0

  (leftovers.size - 1) * size + leftovers[leftovers.size - 1]
}

// Whether each filler has a rank of its own.
spec fn are_distinct(ranks: [u16], leftovers: [Size], size: Int, packed: Int) -> Bool {
  opaque

  size > 0
    and 0 <= packed < leftovers.size
    and buffer_size(leftovers, size) <= ranks.size
    and (every at in 0..buffer_size(leftovers, size) {
      if is_filler(at, leftovers, size, packed) { ranks[at] < (leftovers.size - 1) * size }
    })
    and every j in 0..buffer_size(leftovers, size) {
      every i in 0..j {
        if is_filler(i, leftovers, size, packed) and is_filler(j, leftovers, size, packed) {
          ranks[i] != ranks[j]
        }
      }
    }
}

// Whether each filler is the item of the head that its rank says.
spec fn are_ranked<T: Exact>(
  items: [T],
  ranks: [u16],
  head: [T],
  leftovers: [Size],
  size: Int,
  packed: Int,
) -> Bool {
  opaque

  size > 0
    and 0 <= packed < leftovers.size
    and items.size <= ranks.size
    and head.size == (leftovers.size - 1) * size
    and every at in 0..items.size {
      if is_filler(at, leftovers, size, packed) {
        ranks[at] < head.size and identical(items[at], head[ranks[at]])
      }
    }
}

proof fn filler_comes_from(at: Int, leftovers: [Size], size: Int, class: Int) {
  require are_leftovers(leftovers, size), 0 <= class < leftovers.size - 1, at >= 0
  require is_filler(at, leftovers, size, class + 1)

  spec (start, end) = (leftovers[class], leftovers[class + 1])
  spec from = passed_from(at, start, end, class * size - start)
  claim at >= end and 0 <= from <= at and is_filler(from, leftovers, size, class)
  claim if at < class * size + end - start { from < class * size }

  page_is_in_buffer(leftovers, size, class)
  fillers_after_packing(at, leftovers, size, class)
  fillers_after_packing(from, leftovers, size, class)
}

proof fn ranks_follow<T: Exact>(
  now: [T],
  was: [T],
  ranks: [u16],
  old_ranks: [u16],
  head: [T],
  leftovers: [Size],
  size: Int,
  class: Int,
) {
  require are_leftovers(leftovers, size), 0 <= class < leftovers.size - 1

  spec (start, end) = (leftovers[class], leftovers[class + 1])
  spec distance = class * size - start

  require are_ranked(was, old_ranks, head, leftovers, size, class),
    is_closed_up(now, was, start, end, distance)
  require ranks.size == old_ranks.size, was.size <= ranks.size
  require every at in end..was.size {
    ranks[at] == old_ranks[passed_from(at, start, end, distance)]
  }

  claim are_ranked(now, ranks, head, leftovers, size, class + 1)

  unfold are_ranked(was, old_ranks, head, leftovers, size, class)
  unfold are_ranked(now, ranks, head, leftovers, size, class + 1)
  prove every at in 0..now.size {
    if is_filler(at, leftovers, size, class + 1) {
      ranks[at] < head.size and identical(now[at], head[ranks[at]])
    }
  } by {
    filler_comes_from(at, leftovers, size, class)
  }
}

proof fn ranks_stay_distinct(
  ranks: [u16],
  old_ranks: [u16],
  leftovers: [Size],
  size: Int,
  class: Int,
) {
  require are_leftovers(leftovers, size), 0 <= class < leftovers.size - 1

  spec (start, end, count) = (leftovers[class], leftovers[class + 1], buffer_size(leftovers, size))
  spec distance = class * size - start

  require are_distinct(old_ranks, leftovers, size, class),
    ranks.size == old_ranks.size,
    count <= ranks.size
  require every at in end..count {
    ranks[at] == old_ranks[passed_from(at, start, end, distance)]
  }

  claim are_distinct(ranks, leftovers, size, class + 1)

  unfold are_distinct(old_ranks, leftovers, size, class)
  unfold are_distinct(ranks, leftovers, size, class + 1)
  prove every at in 0..count {
    if is_filler(at, leftovers, size, class + 1) { ranks[at] < (leftovers.size - 1) * size }
  } by {
    filler_comes_from(at, leftovers, size, class)
  }

  prove every j in 0..count {
    every i in 0..j {
      if is_filler(i, leftovers, size, class + 1) and is_filler(j, leftovers, size, class + 1) {
        ranks[i] != ranks[j]
      }
    }
  } by {
    filler_comes_from(i, leftovers, size, class)
    filler_comes_from(j, leftovers, size, class)
    if j < end + distance { remainders_differ(i - start, j - start, distance) }
    prove passed_from(i, start, end, distance) != passed_from(j, start, end, distance)
  }
}

proof fn all_are_fillers(leftovers: [Size], size: Int) {
  spec classes = leftovers.size - 1

  require are_leftovers(leftovers, size)

  claim every at in leftovers[classes]..buffer_size(leftovers, size) {
    is_filler(at, leftovers, size, classes)
  }

  prove every at in leftovers[classes]..buffer_size(leftovers, size) {
    is_filler(at, leftovers, size, classes)
  } by {
    unfold is_filler(at, leftovers, size, classes)
  }
}

proof fn ranks_shuffle(ranks: [u16], leftovers: [Size], size: Int) {
  spec classes = leftovers.size - 1

  require are_leftovers(leftovers, size), are_distinct(ranks, leftovers, size, classes)

  claim buffer_size(leftovers, size) <= ranks.size
    and is_shuffle(ranks[leftovers[classes]..][..classes * size])

  unfold are_distinct(ranks, leftovers, size, classes)
  all_are_fillers(leftovers, size)
}

proof fn ranks_lead_to_head<T: Exact>(
  now: [T],
  items: [T],
  ranks: [u16],
  head: [T],
  leftovers: [Size],
  size: Int,
) {
  spec classes = leftovers.size - 1

  require are_leftovers(leftovers, size), are_ranked(items, ranks, head, leftovers, size, classes)
  require items.size == buffer_size(leftovers, size), items.size <= ranks.size

  spec (fillers, destinations) =
    (items[leftovers[classes]..], ranks[leftovers[classes]..][..classes * size])

  require leads_to(fillers, destinations, now)

  claim identical(now, head)

  unfold are_ranked(items, ranks, head, leftovers, size, classes)
  all_are_fillers(leftovers, size)
  permuting.goal_is_unique(fillers, destinations, now, head)
}

spec fn is_unrolled(
  now: [u16],
  was: [u16],
  ring_size: Int,
  head_size: Int,
  full_size: Int,
  count: Int,
) -> Bool {
  now.size == 2 * ring_size
    and was.size == now.size
    and full_size >= 0
    and 0 <= count <= head_size <= ring_size
    and every at in 0..head_size + count {
      now[at]
        == was[
          if at < head_size { at } else { ring_size + (full_size + at - head_size) % ring_size }
        ]
    }
}

// Where a position in the buffer was before the pages were sorted.
spec fn Layout.unsorted(self, at: Int) -> Int {
  opaque

  require @is_valid(), at >= 0

  class = at / @page_size
  if class < @classes {
    @open[class] * @page_size + at % @page_size
  } else {
    @free() + at - @head_size()
  }
}

proof fn unsorted_differ(layout: Layout, i: Int, j: Int) {
  require layout.is_valid(), 0 <= i < j
  claim layout.unsorted(i) != layout.unsorted(j)

  size = layout.page_size
  unfold layout.unsorted(i)
  unfold layout.unsorted(j)
  page_of(i, size, layout.classes)
  page_of(j, size, layout.classes)
  if i / size < layout.classes { open_page_is_there(layout, i / size) }
  if j / size < layout.classes {
    open_page_is_there(layout, j / size)
    pages_are_apart(layout.open[i / size], layout.open[j / size], size)
  }
}

proof fn filler_is_ranked<T: Exact>(
  layout: Layout,
  was: [T],
  now: [T],
  ring: [u16],
  ranks: [u16],
  ring_size: Int,
  bounds: [Size],
  at: Int,
) {
  require layout.is_valid(),
    layout.is_ranked(ring, ring_size),
    layout.is_sorted(now, was),
    layout.read <= was.size

  spec (size, full_size) = (layout.page_size, layout.free() - layout.head_size())

  require is_unrolled(
    ranks,
    ring,
    ring_size,
    layout.head_size(),
    full_size,
    layout.read - layout.free(),
  )
  require bounds.size == layout.classes + 1, are_leftovers(bounds, size)
  require every class in 0..layout.classes {
    bounds[class + 1] == bounds[class] + layout.filled[class]
  }

  require 0 <= at < layout.read - full_size, is_filler(at, bounds, size, 1)

  claim layout.has_rank(layout.unsorted(at), ranks, at)
  claim now.size == was.size
    and 0 <= layout.unsorted(at) < was.size
    and identical(now[full_size + at], was[layout.unsorted(at)])

  class = at / size
  page_of(at, size, layout.classes)
  unfold layout.unsorted(at)
  unfold layout.is_ranked(ring, ring_size)
  unfold layout.is_sorted(now, was)
  unfold is_filler(at, bounds, size, 1)
  if class < layout.classes {
    open_page_is_sorted(layout, now, was, class)
    prove at % size >= layout.filled[class]
    prove layout.is_page_ranked(class, ring)
    prove layout.has_rank(layout.unsorted(at), ring, at)
  } else {
    prove layout.has_rank(
      layout.unsorted(at),
      ring,
      layout.ring_slot(layout.unsorted(at), ring_size),
    )
  }
}

proof fn buffer_is_ranked<T: Exact>(
  layout: Layout,
  was: [T],
  now: [T],
  ring: [u16],
  ranks: [u16],
  ring_size: Int,
  full: [Size],
  leftovers: [Size],
) {
  require layout.is_valid(),
    layout.is_ranked(ring, ring_size),
    layout.is_sorted(now, was),
    layout.read <= was.size

  spec (size, full_size) = (layout.page_size, layout.free() - layout.head_size())

  require is_unrolled(
    ranks,
    ring,
    ring_size,
    layout.head_size(),
    full_size,
    layout.read - layout.free(),
  )
  require layout.has_parts(full, leftovers, layout.classes), now.size == was.size

  spec (buffer, bounds, head) = (now[full_size..layout.read], leftovers[1..], layout.fillers(was))
  claim are_ranked(buffer, ranks, head, bounds, size, 1) and are_distinct(ranks, bounds, size, 1)

  parts_fit(layout, full, leftovers)
  prove every class in 0..layout.classes {
    bounds[class + 1] == bounds[class] + layout.filled[class]
  }

  unfold are_ranked(buffer, ranks, head, bounds, size, 1)
  unfold are_distinct(ranks, bounds, size, 1)
  prove buffer_size(bounds, size) == buffer.size
  prove every at in 0..buffer.size {
    if is_filler(at, bounds, size, 1) {
      ranks[at] < head.size and identical(buffer[at], head[ranks[at]])
    }
  } by {
    filler_is_ranked(layout, was, now, ring, ranks, ring_size, bounds, at)
  }

  prove every j in 0..buffer.size {
    every i in 0..j {
      if is_filler(i, bounds, size, 1) and is_filler(j, bounds, size, 1) { ranks[i] != ranks[j] }
    }
  } by {
    filler_is_ranked(layout, was, now, ring, ranks, ring_size, bounds, i)
    filler_is_ranked(layout, was, now, ring, ranks, ring_size, bounds, j)
    unsorted_differ(layout, i, j)
  }
}

// Joining the parts.

// Whether each class has its part of the head, and then the items that were dealt to it.
spec fn Layout.is_collected<T: Exact>(
  self,
  now: [T],
  dealt: [T],
  head_items: [T],
  head: [Size],
  bounds: [Size],
) -> Bool {
  opaque

  @is_valid()
    and now.size == dealt.size
    and head.size == @classes + 1
    and bounds.size == head.size
    and are_bounds(head, head_items.size)
    and are_bounds(bounds, now.size)
    and bounds[@classes] == @read
    and identical(now[@read..], dealt[@read..])
    and every class in 0..@classes {
      identical(
        now[bounds[class]..bounds[class + 1]],
        head_items[head[class]..head[class + 1]] + @dealt(dealt, class),
      )
    }
}

// Two joins put three parts of a class together, if the first two count as the class before.
proof fn three_parts_join<T: Exact>(
  now: [T],
  between: [T],
  was: [T],
  full: [Size],
  leftovers: [Size],
  heads: [Size],
  rest: [Size],
  class: Int,
) {
  spec last = full.size - 1

  require is_interleaved(now, between, full, rest),
    0 <= class < last - 1,
    was.size == now.size,
    leftovers.size == full.size
  require full[0] == 0, leftovers[0] == 0, heads.size == full.size, heads[0] == 0
  require every at in 0..full.size { rest[at] == leftovers[at] + heads[at] }
  require is_interleaved(between[full[last]..], was[full[last]..], leftovers, heads)
  require identical(between[..full[last]], was[..full[last]])

  spec (buffer, head_start) = (was[full[last]..], leftovers[last])
  spec start = full[class + 1] + leftovers[class + 1] + heads[class]
  spec end = full[class + 2] + leftovers[class + 2] + heads[class + 1]
  claim identical(
    now[start..end],
    buffer[head_start + heads[class]..head_start + heads[class + 1]]
      + was[full[class + 1]..full[class + 2]]
      + buffer[leftovers[class + 1]..leftovers[class + 2]],
  )

  joined = between[full[last]..]
  prove joining.is_together(now, between, full, rest, class)
  prove joining.is_together(now, between, full, rest, class + 1)
  prove joining.is_together(joined, buffer, leftovers, heads, class)
  prove joining.is_together(joined, buffer, leftovers, heads, class + 1)
  (first, second) = (full[class + 1] + rest[class + 1], full[class + 2] + rest[class + 1])
  prove identical(now[start..first], joined[leftovers[class + 1] + heads[class]..rest[class + 1]])
  prove identical(now[first..second], was[full[class + 1]..full[class + 2]])
  prove identical(
    now[second..end],
    joined[rest[class + 1]..leftovers[class + 2] + heads[class + 1]],
  )
  prove identical(now[start..end], now[start..first] + now[first..second] + now[second..end])
}

proof fn dealt_is_in_parts<T: Exact>(
  layout: Layout,
  dealt: [T],
  sorted: [T],
  packed: [T],
  full: [Size],
  leftovers: [Size],
  class: Int,
) {
  require layout.is_valid(),
    layout.is_sorted(sorted, dealt),
    layout.read <= dealt.size,
    sorted.size == dealt.size
  require layout.has_parts(full, leftovers, layout.classes), 0 <= class < layout.classes

  spec buffer = sorted[layout.free() - layout.head_size()..layout.read]

  require are_packed(packed, buffer, leftovers[1..], layout.page_size, layout.classes)

  claim full[class + 1] <= full[class + 2] <= sorted.size
    and leftovers[class + 1] <= leftovers[class + 2] <= packed.size
  claim identical(
    layout.dealt(dealt, class),
    sorted[full[class + 1]..full[class + 2]] + packed[leftovers[class + 1]..leftovers[class + 2]],
  )

  parts_grow(layout, class)
  open_page_is_there(layout, class)
  open_page_is_sorted(layout, sorted, dealt, class)
  prove layout.has_chain(sorted, dealt, class) by { unfold layout.is_sorted(sorted, dealt) }
  prove is_packed(packed, buffer, leftovers[1..], layout.page_size, class) by {
    unfold are_packed(packed, buffer, leftovers[1..], layout.page_size, layout.classes)
  }

  prove leftovers[class + 2] == leftovers[class + 1] + layout.filled[class]
  prove identical(
    packed[leftovers[class + 1]..leftovers[class + 2]],
    dealt[layout.open[class] * layout.page_size..layout.slot(class)],
  )
  unfold layout.dealt(dealt, class)
}

proof fn parts_are_collected<T: Exact>(
  layout: Layout,
  dealt: [T],
  sorted: [T],
  restored: [T],
  half_joined: [T],
  now: [T],
  head_items: [T],
  head: [Size],
  heads: [Size],
  full: [Size],
  leftovers: [Size],
  rest: [Size],
  bounds: [Size],
) {
  spec (classes, end) = (layout.classes, layout.read)
  spec middle = layout.free() - layout.head_size()

  require layout.is_valid(),
    layout.is_sorted(sorted, dealt),
    layout.has_parts(full, leftovers, classes)
  require end <= dealt.size,
    sorted.size == dealt.size,
    restored.size == dealt.size,
    half_joined.size == dealt.size,
    now.size == dealt.size
  require head.size == classes + 1,
    heads.size == classes + 2,
    rest.size == classes + 2,
    bounds.size == classes + 1
  require are_bounds(head, head_items.size), head[classes] == layout.head_size()
  require every at in 0..classes + 2 {
    heads[at] == head[min(at, classes)] and rest[at] == leftovers[at] + heads[at]
  }

  require every at in 0..classes + 1 { bounds[at] == head[at] + full[at + 1] + leftovers[at + 1] }
  require are_packed(
    restored[middle..end],
    sorted[middle..end],
    leftovers[1..],
    layout.page_size,
    classes,
  )
  require identical(restored[middle..end][end - layout.free()..], head_items)
  require is_interleaved(half_joined[middle..end], restored[middle..end], leftovers, heads)
  require is_interleaved(now[..end], half_joined[..end], full, rest)
  require identical(half_joined[..middle], sorted[..middle]),
    identical(restored[..middle], sorted[..middle]),
    identical(now[end..], sorted[end..])

  claim layout.is_collected(now, dealt, head_items, head, bounds)
  claim are_bounds(bounds, now.size) and bounds[classes] == end

  parts_fit(layout, full, leftovers)
  prove are_bounds(bounds, now.size)
  prove identical(now[end..], dealt[end..]) by { unfold layout.is_sorted(sorted, dealt) }
  prove identical(half_joined[..end][middle..], half_joined[middle..end])
  prove identical(restored[..end][middle..], restored[middle..end])
  prove identical(half_joined[..end][..middle], restored[..end][..middle])
  prove every class in 0..classes {
    identical(
      now[bounds[class]..bounds[class + 1]],
      head_items[head[class]..head[class + 1]] + layout.dealt(dealt, class),
    )
  } by {
    three_parts_join(
      now[..end],
      half_joined[..end],
      restored[..end],
      full,
      leftovers,
      heads,
      rest,
      class,
    )
    dealt_is_in_parts(layout, dealt, sorted, restored[middle..end], full, leftovers, class)
    head_start = leftovers[classes + 1]
    prove identical(
      restored[middle..end][head_start + heads[class]..head_start + heads[class + 1]],
      head_items[head[class]..head[class + 1]],
    )
    prove identical(
      restored[..end][full[class + 1]..full[class + 2]],
      sorted[full[class + 1]..full[class + 2]],
    )
  }

  unfold layout.is_collected(now, dealt, head_items, head, bounds)
}

// The block was `was`, and then `undealt` once its head was in place as the fillers.
proof fn collected_is_grouped<T: Exact, E>(
  now: [T],
  dealt: [T],
  undealt: [T],
  was: [T],
  layout: Layout,
  head: [Size],
  bounds: [Size],
  class_of: fn(T) -> Int fails E,
) {
  spec (head_size, end) = (layout.head_size(), layout.read)

  require layout.is_valid(),
    layout.has_moved(dealt, undealt),
    undealt.size == was.size,
    end <= was.size
  require identical(undealt[head_size..], was[head_size..])
  require layout.is_collected(now, dealt, was[..head_size], head, bounds)
  require head.size == layout.classes + 1, head[layout.classes] == head_size

  spec holds = layout.has_dealt(dealt, undealt, class_of) and is_grouping(was, was, head, class_of)
  claim if holds { is_grouping(now, was, bounds, class_of) }

  unfold layout.has_moved(dealt, undealt)
  unfold layout.is_collected(now, dealt, was[..head_size], head, bounds)
  unfold layout.has_dealt(dealt, undealt, class_of)
  unfold is_grouping(was, was, head, class_of)
  unfold is_grouping(now, was, bounds, class_of)
  if holds {
    prove every at in head_size..was.size { identical(undealt[at], was[at]) }
    prove identical(was[..end][head_size..], undealt[head_size..end])
    prove identical(was[..end][..head_size], was[..head_size])
    prove identical(now[end..], was[end..])
    prove every class in 0..layout.classes {
      identical(now[bounds[class]..bounds[class + 1]], of_class(was[..end], class, class_of))
    } by {
      stability.class_of_parts(was[..end], head_size, class, class_of)
      prove identical(
        was[..head_size][head[class]..head[class + 1]],
        of_class(was[..head_size], class, class_of),
      )
    }
  }
}
