// What the tables of a block of pages stand for, and why dealing an item keeps them true.

part of pages

spec data Layout {
  classes: Int,
  page_size: Int,

  // The position of the first item that hasn't been dealt.
  read: Int,

  // The class of each page, plus `classes` if the page is still open.
  tags: List<u16>,

  // Each class's open page, and how many items it has so far.
  open: List<Int>,
  filled: List<Int>,

  // Where each filler is now, by its rank.
  places: List<Int>,
}

pub spec fn is_page_size(size: Int) -> Bool {
  any shift in 0..21 { size == 1 << shift }
}

spec fn Layout.head_size(self) -> Int { @classes * @page_size }
spec fn Layout.free(self) -> Int { @tags.size * @page_size }

spec fn Layout.is_valid(self) -> Bool {
  1 <= @classes <= 256
    and 1 <= @page_size <= longest_page
    and @open.size == @classes
    and @filled.size == @classes
    and @places.size == @head_size()
    and @classes <= @tags.size
    and @head_size() <= @free() <= @read
    and @is_consistent()
}

spec fn Layout.is_consistent(self) -> Bool {
  opaque

  require @open.size == @classes, @filled.size == @classes

  is_page_size(@page_size)
    and @read == @free() + @filled.sum()
    and (every class in 0..@classes {
      0 <= @open[class] < @tags.size
        and @tags[@open[class]] == @classes + class
        and 0 <= @filled[class] < @page_size
    })
    and (every page in 0..@tags.size {
      tag = Int(@tags[page])
      if tag < @classes {
        page < @open[tag]
      } else {
        tag < 2 * @classes and page == @open[tag - @classes]
      }
    })
    and every rank in 0..@places.size { 0 <= @places[rank] < @read }
}

spec fn Layout.slot(self, class: Int) -> Int {
  require @is_valid(), 0 <= class < @classes

  @open[class] * @page_size + @filled[class]
}

spec fn Layout.first(classes: Int, page_size: Int) -> Layout {
  opaque

  require 1 <= classes <= 256, page_size >= 1
  claim result.classes == classes and result.page_size == page_size
  claim result.read == classes * page_size and result.tags.size == classes

  Layout {
    classes,
    page_size,
    read: classes * page_size,
    tags: range_list(0, classes).map(class => u16(classes + class)),
    open: range_list(0, classes),
    filled: range_list(0, classes).map(_ => 0),
    places: range_list(0, classes * page_size),
  }
}

// The layout once one more item has been dealt to this class.
spec fn Layout.after(self, class: Int) -> Layout {
  opaque

  require @is_valid(), 0 <= class < @classes

  proof open_page_is_there(self, class)

  is_full = @filled[class] + 1 == @page_size
  Layout {
    classes: @classes,
    page_size: @page_size,
    read: @read + 1,
    tags: if is_full {
      @tags.with_item_at(@open[class], u16(class)) + [u16(@classes + class)]
    } else {
      @tags
    },
    open: if is_full { @open.with_item_at(class, @tags.size) } else { @open },
    filled: @filled.with_item_at(class, if is_full { 0 } else { @filled[class] + 1 }),
    places: @places.map(place => if place == @slot(class) { @read } else { place }),
  }
}

proof fn pages_are_apart(page: Int, other: Int, page_size: Int) {
  require page_size >= 0
  claim if page < other { page * page_size + page_size <= other * page_size }
  claim if other < page { other * page_size + page_size <= page * page_size }
  claim if page >= 0 { page * page_size >= 0 }
}

proof fn open_page_is_there(layout: Layout, class: Int) {
  require layout.is_valid(), 0 <= class < layout.classes

  spec (page, size) = (layout.open[class], layout.page_size)
  claim 0 <= page < layout.tags.size and layout.tags[page] == layout.classes + class
  claim 0 <= layout.filled[class] < size and layout.free() + layout.filled[class] <= layout.read
  claim 0 <= page * size and page * size + size <= layout.free()
  claim 0 <= class * size and class * size + size <= layout.head_size()

  unfold layout.is_consistent()
  pages_are_apart(page, layout.tags.size, size)
  pages_are_apart(class, layout.classes, size)
  prove layout.filled[class] <= layout.filled.sum()
}

proof fn few_are_free(layout: Layout) {
  require layout.is_valid()
  claim layout.read - layout.free() < layout.head_size() and is_page_size(layout.page_size)

  unfold layout.is_consistent()
  sum_bounds(layout.filled, count => count, 0, layout.page_size - 1)
}

proof fn first_layout_is_valid(classes: Int, page_size: Int) {
  require 1 <= classes <= 256, 1 <= page_size <= longest_page, is_page_size(page_size)

  spec layout = Layout.first(classes, page_size)
  claim layout.is_valid()

  unfold Layout.first(classes, page_size)
  unfold layout.is_consistent()
  sum_bounds(layout.filled, count => count, 0, 0)
}

proof fn step_is_valid(layout: Layout, class: Int) {
  require layout.is_valid(), 0 <= class < layout.classes

  spec next = layout.after(class)
  spec is_full = layout.filled[class] + 1 == layout.page_size
  claim next.is_valid() and next.classes == layout.classes and next.page_size == layout.page_size
  claim next.read == layout.read + 1 and 0 <= layout.slot(class) < layout.free()
  claim next.free() == layout.free() + if is_full { layout.page_size } else { 0 }

  open_page_is_there(layout, class)
  unfold layout.after(class)
  unfold layout.is_consistent()
  unfold next.is_consistent()
  prove next.filled.sum() == layout.filled.sum() + 1 - if is_full { layout.page_size } else { 0 }
  prove next.free() == layout.free() + if is_full { layout.page_size } else { 0 }
}

// The tables of pages.

spec fn Layout.is_stored(
  self,
  cursors: [u32],
  shifts: [Place],
  full: [u16],
  owners: [u16],
) -> Bool {
  opaque

  require @is_valid()

  cursors.size == @classes
    and shifts.size == @classes
    and full.size == @classes
    and @tags.size <= owners.size
    and (every class in 0..@classes {
      cursors[class] == class * @page_size + @filled[class]
        and shifts[class] == @open[class] * @page_size - class * @page_size
        and full[class] == count_in(@tags, class)
    })
    and every page in 0..@tags.size { @tags[page] >= @classes or owners[page] == @tags[page] }
}

proof fn first_layout_is_stored(
  classes: Int,
  page_size: Int,
  cursors: [u32],
  shifts: [Place],
  full: [u16],
  owners: [u16],
) {
  require 1 <= classes <= 256, 1 <= page_size <= longest_page, is_page_size(page_size)
  require cursors.size == classes,
    shifts.size == classes,
    full.size == classes,
    owners.size >= classes
  require every class in 0..classes {
    cursors[class] == class * page_size and shifts[class] == 0 and full[class] == 0
  }

  spec layout = Layout.first(classes, page_size)
  claim layout.is_valid() and layout.is_stored(cursors, shifts, full, owners)

  first_layout_is_valid(classes, page_size)
  unfold Layout.first(classes, page_size)
  unfold layout.is_stored(cursors, shifts, full, owners)
  prove every class in 0..classes { count_in(layout.tags, class) == 0 } by {
    count_range(layout.tags, tag => tag == class)
  }
}

proof fn position_in_page(page: Int, offset: Int, size: Int) {
  require page >= 0, 0 <= offset < size
  claim (page * size + offset) / size == page and (page * size + offset) % size == offset
}

proof fn shifts_divide(number: Int, size: Int) {
  require 0 <= number < 1 << 62, 1 <= size <= longest_page, is_page_size(size)
  claim number & (size - 1) == number % size
  claim size.trailing_zeros() <= 20 and number >> size.trailing_zeros() == number / size

  shift = range_list(0, 21).find_where(each => size == 1 << each) else 0
  prove size == 1 << shift
  prove number & (size - 1) == number % size by { cases shift }
  prove size.trailing_zeros() == shift by { cases shift }
  prove number >> shift == number / size by { cases shift }
}

proof fn cursor_is_stored(
  layout: Layout,
  class: Int,
  cursors: [u32],
  shifts: [Place],
  full: [u16],
  owners: [u16],
) {
  require layout.is_valid(),
    layout.is_stored(cursors, shifts, full, owners),
    0 <= class < layout.classes
  require owners.size == max_pages,
    cursors.size == layout.classes,
    shifts.size == cursors.size,
    full.size == cursors.size

  spec (size, slot, filled) = (layout.page_size, layout.slot(class), layout.filled[class])
  claim cursors[class] == class * size + filled and 0 <= filled < size
  claim 0 <= class * size and class * size + size <= layout.head_size() <= 1 << 28
  claim shifts[class] + cursors[class] == slot and 0 <= slot < layout.free() <= 1 << 32
  claim full[class] == count_in(layout.tags, class) and full[class] <= max_pages
  claim slot / size == layout.open[class]
    and slot % size == filled
    and 0 <= layout.open[class] < layout.tags.size <= max_pages
  claim size.trailing_zeros() <= 20 and slot >> size.trailing_zeros() == layout.open[class]
  claim ((Int(cursors[class]) + 1) & (size - 1) == 0) == (filled + 1 == size)

  unfold layout.is_stored(cursors, shifts, full, owners)
  open_page_is_there(layout, class)
  few_are_free(layout)
  position_in_page(layout.open[class], filled, size)
  if filled + 1 == size {
    position_in_page(class + 1, 0, size)
  } else {
    position_in_page(class, filled + 1, size)
  }

  prove layout.free() <= 1 << 32 and layout.head_size() <= 1 << 28
  shifts_divide(slot, size)
  shifts_divide(Int(cursors[class]) + 1, size)
}

proof fn step_is_stored(
  layout: Layout,
  class: Int,
  cursors: [u32],
  shifts: [Place],
  full: [u16],
  owners: [u16],
  new_cursors: [u32],
  new_shifts: [Place],
  new_full: [u16],
  new_owners: [u16],
) {
  require layout.is_valid(),
    layout.is_stored(cursors, shifts, full, owners),
    0 <= class < layout.classes
  require layout.read < owners.size * layout.page_size, new_owners.size == owners.size
  require cursors.size == layout.classes, shifts.size == cursors.size, full.size == cursors.size
  require new_cursors.size == cursors.size,
    new_shifts.size == cursors.size,
    new_full.size == cursors.size

  spec is_full = layout.filled[class] + 1 == layout.page_size

  require every c in 0..layout.classes {
    if c == class and is_full {
      new_cursors[c] == class * layout.page_size
        and new_shifts[c] == layout.free() - class * layout.page_size
        and new_full[c] == full[c] + 1
    } else {
      new_cursors[c] == cursors[c] + Int(c == class)
        and new_shifts[c] == shifts[c]
        and new_full[c] == full[c]
    }
  }

  require every page in 0..owners.size {
    new_owners[page]
      == if is_full and page == layout.open[class] { class } else { Int(owners[page]) }
  }

  spec next = layout.after(class)
  claim next.is_valid() and next.is_stored(new_cursors, new_shifts, new_full, new_owners)

  open_page_is_there(layout, class)
  step_is_valid(layout, class)
  pages_are_apart(next.tags.size, owners.size, layout.page_size)
  unfold layout.after(class)
  unfold layout.is_stored(cursors, shifts, full, owners)
  unfold next.is_stored(new_cursors, new_shifts, new_full, new_owners)
  prove every c in 0..layout.classes {
    count_in(next.tags, c) == count_in(layout.tags, c) + Int(c == class and is_full)
  }
}

// The table of ranks.

spec fn Layout.ring_slot(self, at: Int, ring_size: Int) -> Int {
  require ring_size > 0

  ring_size + (at - @head_size()) % ring_size
}

spec fn Layout.has_rank(self, at: Int, ranks: [u16], slot: Int) -> Bool {
  0 <= slot < ranks.size and ranks[slot] < @places.size and @places[ranks[slot]] == at
}

spec fn Layout.is_page_ranked(self, class: Int, ranks: [u16]) -> Bool {
  require @is_valid(), 0 <= class < @classes

  first = class * @page_size
  every cursor in first + @filled[class]..first + @page_size {
    @has_rank(@open[class] * @page_size + cursor - first, ranks, cursor)
  }
}

spec fn Layout.is_ranked(self, ranks: [u16], ring_size: Int) -> Bool {
  opaque

  require @is_valid()

  ranks.size == 2 * ring_size
    and 0 < @head_size() <= ring_size
    and ring_size % @page_size == 0
    and (every class in 0..@classes { @is_page_ranked(class, ranks) })
    and every at in @free()..@read { @has_rank(at, ranks, @ring_slot(at, ring_size)) }
}

proof fn first_layout_is_ranked(classes: Int, page_size: Int, ranks: [u16], ring_size: Int) {
  require 1 <= classes <= 256, 1 <= page_size <= longest_tracked_page, is_page_size(page_size)
  require classes * page_size <= ring_size,
    ranks.size == 2 * ring_size,
    ring_size % longest_tracked_page == 0
  require every rank in 0..classes * page_size { ranks[rank] == rank }

  spec layout = Layout.first(classes, page_size)
  claim layout.is_valid() and layout.is_ranked(ranks, ring_size)

  first_layout_is_valid(classes, page_size)
  unfold Layout.first(classes, page_size)
  unfold layout.is_ranked(ranks, ring_size)
  shift = range_list(0, 21).find_where(each => page_size == 1 << each) else 0
  prove page_size == 1 << shift
  prove ring_size % page_size == 0 by { cases shift }
  prove every class in 0..classes { layout.is_page_ranked(class, ranks) } by {
    open_page_is_there(layout, class)
  }
}

pub proof fn remainders_differ(low: Int, high: Int, size: Int) {
  require 0 <= low < high < low + size
  claim low % size != high % size
}

proof fn page_is_whole_in_ring(page: Int, size: Int, ring_size: Int, offset: Int) {
  require page >= 0, 0 <= offset < size, ring_size > 0, ring_size % size == 0
  claim (page * size + offset) % ring_size == page * size % ring_size + offset
  claim page * size % ring_size + size <= ring_size

  count = ring_size / size
  prove ring_size == count * size and count > 0
  (turns, rest) = (page / count, page % count)
  prove page * size == turns * ring_size + rest * size
  pages_are_apart(rest, count, size)
  position_in_page(turns, rest * size, ring_size)
  position_in_page(turns, rest * size + offset, ring_size)
}

proof fn ring_has_room(layout: Layout, class: Int, ranks: [u16], ring_size: Int) {
  require layout.is_valid(), layout.is_ranked(ranks, ring_size)
  claim 0 < layout.head_size() <= ring_size
  claim layout.ring_slot(layout.free(), ring_size) + layout.page_size <= 2 * ring_size

  unfold layout.is_ranked(ranks, ring_size)
  page_is_whole_in_ring(layout.tags.size - layout.classes, layout.page_size, ring_size, 0)
}

// `noted` is the table once the filler's rank is in the ring, and before any page is turned.
proof fn step_is_ranked(
  layout: Layout,
  class: Int,
  was: [u16],
  noted: [u16],
  now: [u16],
  ring_size: Int,
) {
  require layout.is_valid(), layout.is_ranked(was, ring_size), 0 <= class < layout.classes
  require ring_size > 0, was.size == 2 * ring_size, noted.size == was.size, now.size == was.size

  spec (size, first) = (layout.page_size, class * layout.page_size)
  spec cursor = first + layout.filled[class]
  spec is_full = layout.filled[class] + 1 == size
  spec from = layout.ring_slot(layout.free(), ring_size)

  require 0 <= cursor < was.size, 0 <= from, from + size <= was.size
  require every slot in 0..was.size {
    noted[slot] == was[if slot == layout.ring_slot(layout.read, ring_size) { cursor } else { slot }]
  }

  require every slot in 0..was.size {
    now[slot]
      == noted[if is_full and first <= slot < first + size { from + slot - first } else { slot }]
  }

  spec next = layout.after(class)
  claim next.is_valid() and next.is_ranked(now, ring_size)

  open_page_is_there(layout, class)
  few_are_free(layout)
  step_is_valid(layout, class)
  unfold layout.is_ranked(was, ring_size)
  unfold next.is_ranked(now, ring_size)
  unfold layout.after(class)
  prove layout.is_page_ranked(class, was)
  prove layout.has_rank(layout.slot(class), was, cursor)
  prove every at in layout.free()..layout.read + 1 {
    next.has_rank(at, noted, layout.ring_slot(at, ring_size))
  } by {
    if at < layout.read {
      remainders_differ(at - layout.head_size(), layout.read - layout.head_size(), ring_size)
      prove layout.has_rank(at, was, layout.ring_slot(at, ring_size))
    }
  }

  prove every at in next.free()..next.read {
    next.has_rank(at, now, next.ring_slot(at, ring_size))
  } by {
    prove next.has_rank(at, noted, layout.ring_slot(at, ring_size))
  }

  if is_full {
    prove every slot in first..first + size {
      next.has_rank(layout.free() + slot - first, now, slot)
    } by {
      at = layout.free() + slot - first
      page_is_whole_in_ring(layout.tags.size - layout.classes, size, ring_size, slot - first)
      prove layout.ring_slot(at, ring_size) == from + slot - first
      prove next.has_rank(at, noted, layout.ring_slot(at, ring_size))
    }
  }

  prove next.is_page_ranked(class, now)
  prove every other in 0..layout.classes { next.is_page_ranked(other, now) } by {
    open_page_is_there(layout, other)
    pages_are_apart(class, other, size)
    pages_are_apart(layout.open[class], layout.open[other], size)
    prove layout.is_page_ranked(other, was)
  }
}

// The items.

spec fn page_at<T: Exact>(items: [T], page_size: Int, page: Int) -> [T] {
  start = page * page_size
  if 0 <= start <= start + page_size <= items.size { items[start..start + page_size] } else { [] }
}

// The items in those of the first `count` pages that have this tag.
spec fn chain<T: Exact>(items: [T], page_size: Int, tags: [u16], tag: Int, count: Int) -> [T] {
  require 0 <= count <= tags.size
  decreases count

  if count == 0 { return [] }
  earlier = chain(items, page_size, tags, tag, count - 1)
  if tags[count - 1] == tag { earlier + page_at(items, page_size, count - 1) } else { earlier }
}

// The items that have been dealt to a class.
spec fn Layout.dealt<T: Exact>(self, items: [T], class: Int) -> [T] {
  opaque

  require @is_valid(), 0 <= class < @classes, @read <= items.size

  proof open_page_is_there(self, class)

  chain(items, @page_size, @tags, class, @tags.size)
    + items[@open[class] * @page_size..@slot(class)]
}

spec fn Layout.fillers<T: Exact>(self, items: [T]) -> [T] {
  opaque

  require @is_valid(), @read <= items.size
  claim result.size == @head_size()
  claim every rank in 0..result.size {
    0 <= @places[rank] < items.size and identical(result[rank], items[@places[rank]])
  }

  proof unfold @is_consistent()

  @places.map(place => items[place])
}

// Whether the fillers are in their places, and the unread items haven't moved.
spec fn Layout.has_moved<T: Exact>(self, now: [T], was: [T]) -> Bool {
  opaque

  @is_valid()
    and now.size == was.size
    and @read <= was.size
    and identical(now[@read..], was[@read..])
    and identical(@fillers(now), was[..@head_size()])
}

spec fn Layout.has_dealt<T: Exact, E>(
  self,
  now: [T],
  was: [T],
  class_of: fn(T) -> Int fails E,
) -> Bool {
  opaque

  @is_valid()
    and now.size == was.size
    and @read <= was.size
    and (every at in @head_size()..@read { 0 <= label(was[at], class_of) < @classes })
    and every class in 0..@classes {
      identical(@dealt(now, class), of_class(was[@head_size()..@read], class, class_of))
    }
}

proof fn unread_is_unmoved<T: Exact>(layout: Layout, now: [T], was: [T]) {
  require layout.has_moved(now, was)
  claim now.size == was.size and 0 <= layout.read <= was.size
  claim every at in layout.read..was.size { identical(now[at], was[at]) }

  unfold layout.has_moved(now, was)
}

proof fn head_is_kept<T: Exact>(now: [T], was: [T], layout: Layout) {
  require layout.has_moved(now, was)
  claim layout.is_valid() and now.size == was.size and layout.read <= was.size
  claim identical(layout.fillers(now), was[..layout.head_size()])

  unfold layout.has_moved(now, was)
}

proof fn chain_skips<T: Exact>(
  items: [T],
  size: Int,
  tags: [u16],
  tag: Int,
  from: Int,
  count: Int,
) {
  require 0 <= from <= count <= tags.size, every page in from..count { tags[page] != tag }
  decreases count
  claim identical(chain(items, size, tags, tag, count), chain(items, size, tags, tag, from))

  if count > from { chain_skips(items, size, tags, tag, from, count - 1) }
}

// A chain doesn't change if its pages keep their tags, and none of them is written to.
proof fn chain_stays<T: Exact>(
  now: [T],
  was: [T],
  size: Int,
  new_tags: [u16],
  tags: [u16],
  tag: Int,
  count: Int,
  open: Int,
) {
  require 0 <= count <= tags.size,
    count <= new_tags.size,
    size > 0,
    count * size <= was.size,
    now.size == was.size
  require every page in 0..count {
    (new_tags[page] == tag) == (tags[page] == tag) and (page != open or tags[page] != tag)
  }

  require every at in 0..count * size {
    open * size <= at < open * size + size or identical(now[at], was[at])
  }

  decreases count
  claim identical(chain(now, size, new_tags, tag, count), chain(was, size, tags, tag, count))

  if count > 0 {
    pages_are_apart(count - 1, open, size)
    chain_stays(now, was, size, new_tags, tags, tag, count - 1, open)
    prove count - 1 == open
      or identical(page_at(now, size, count - 1), page_at(was, size, count - 1))
  }
}

proof fn nothing_is_dealt<T: Exact, E>(
  classes: Int,
  page_size: Int,
  items: [T],
  class_of: fn(T) -> Int fails E,
) {
  require 1 <= classes <= 256, page_size >= 1, classes * page_size <= items.size

  spec layout = Layout.first(classes, page_size)

  require layout.is_valid()

  claim layout.has_moved(items, items)
  claim layout.has_dealt(items, items, class_of)

  unfold Layout.first(classes, page_size)
  unfold layout.has_moved(items, items)
  unfold layout.has_dealt(items, items, class_of)
  prove every class in 0..classes { layout.dealt(items, class).size == 0 } by {
    unfold layout.dealt(items, class)
    open_page_is_there(layout, class)
    chain_skips(items, page_size, layout.tags, class, 0, classes)
  }
}

proof fn class_after_step<T: Exact>(layout: Layout, now: [T], was: [T], class: Int, other: Int) {
  require layout.is_valid(),
    0 <= class < layout.classes,
    0 <= other < layout.classes,
    layout.read < was.size
  require 0 <= layout.slot(class) < was.size,
    identical(now, swapped(was, layout.read, layout.slot(class)))

  spec next = layout.after(class)

  require next.is_valid(), next.classes == layout.classes, next.read == layout.read + 1

  claim identical(
    next.dealt(now, other),
    if other == class {
      layout.dealt(was, other) + [was[layout.read]]
    } else {
      layout.dealt(was, other)
    },
  )

  (size, count, open) = (layout.page_size, layout.tags.size, layout.open[class])
  open_page_is_there(layout, class)
  open_page_is_there(layout, other)
  pages_are_apart(open, layout.open[other], size)
  unfold layout.after(class)
  unfold layout.dealt(was, other)
  unfold next.dealt(now, other)
  if other == class and layout.filled[class] + 1 == size {
    prove every page in open..count { layout.tags[page] != class } by {
      unfold layout.is_consistent()
    }

    chain_skips(was, size, layout.tags, class, open, count)
    chain_skips(now, size, next.tags, class, open + 1, count + 1)
    chain_stays(now, was, size, next.tags, layout.tags, class, open, open)
    prove identical(
      page_at(now, size, open),
      was[open * size..layout.slot(class)] + [was[layout.read]],
    )
    prove identical(
      chain(now, size, next.tags, class, open + 1),
      chain(now, size, next.tags, class, open) + page_at(now, size, open),
    )
  } else {
    chain_skips(now, size, next.tags, other, count, next.tags.size)
    chain_stays(now, was, size, next.tags, layout.tags, other, count, open)
    start = layout.open[other] * size
    prove identical(
      now[start..next.slot(other)],
      if other == class {
        was[start..layout.slot(other)] + [was[layout.read]]
      } else {
        was[start..layout.slot(other)]
      },
    )
  }
}

proof fn dealing_one<T: Exact, E>(
  layout: Layout,
  before: [T],
  was: [T],
  class: Int,
  class_of: fn(T) -> Int fails E,
) {
  require layout.is_valid(),
    layout.has_moved(before, was),
    0 <= class < layout.classes,
    layout.read < before.size

  spec next = layout.after(class)
  spec now = swapped(before, layout.read, layout.slot(class))
  claim 0 <= layout.slot(class) < layout.read
    and next.read == layout.read + 1
    and before.size == was.size
  claim next.has_moved(now, was)
  claim if layout.has_dealt(before, was, class_of) and label(was[layout.read], class_of) == class {
    next.has_dealt(now, was, class_of)
  }

  step_is_valid(layout, class)
  unread_is_unmoved(layout, before, was)
  prove next.has_moved(now, was) by {
    unfold layout.has_moved(before, was)
    unfold next.has_moved(now, was)
    unfold layout.after(class)
    unfold layout.is_consistent()
    prove identical(next.fillers(now), layout.fillers(before))
  }

  unfold layout.has_dealt(before, was, class_of)
  unfold next.has_dealt(now, was, class_of)
  if layout.has_dealt(before, was, class_of) and label(was[layout.read], class_of) == class {
    rest = was[layout.head_size()..]
    count = layout.read - layout.head_size()
    prove identical(rest[..count], was[layout.head_size()..layout.read])
    prove identical(rest[..count + 1], was[next.head_size()..next.read])
    prove every other in 0..layout.classes {
      identical(next.dealt(now, other), of_class(was[next.head_size()..next.read], other, class_of))
    } by {
      class_after_step(layout, now, before, class, other)
      stability.class_of_one_more(rest, count, other, class_of)
    }
  }
}

// The items once each from `start` on has been swapped with the one in its slot.
spec fn after_swaps<T: Exact>(items: [T], start: Int, slots: [Int]) -> [T] {
  decreases slots.size
  claim result.size == items.size

  slot = slots.last() else return items
  earlier = after_swaps(items, start, slots[..slots.size - 1])
  at = start + slots.size - 1
  if 0 <= at < items.size and 0 <= slot < items.size { swapped(earlier, at, slot) } else { earlier }
}

proof fn one_more_swap<T: Exact>(items: [T], start: Int, slots: [Int], slot: Int) {
  require 0 <= start, start + slots.size < items.size, 0 <= slot < items.size
  claim identical(
    after_swaps(items, start, slots + [slot]),
    swapped(after_swaps(items, start, slots), start + slots.size, slot),
  )

  prove (slots + [slot])[..slots.size] == slots
}
