// Groups a long block in one pass, by dealing its items out to pages of a large scratch.
//
// Nobody knows how large each class is until the test has seen the whole block, so a class takes
// one page at a time as it needs them. That's what saves having to remember each item's class.

import ./moves

// Each class may leave a page nearly empty, so this keeps the waste to about 3% of the scratch.
const pages_per_class = 32

// Starting a page costs a mispredicted branch, so smaller ones don't pay.
const smallest_page = 32

// The least scratch, and the fewest items, that are worth dealing out to pages.
pub fn smallest_block(classes: Size) -> Int { classes * pages_per_class * smallest_page }

type Pages<classes> {
  page_size: Size,
  used: Size = 0,
  owners: [u8; classes * pages_per_class],

  // The free part of each class's latest page, as positions in the scratch.
  next: [Int; classes],
  end: [Int; classes],
}

// Groups as many items as fit in the scratch from the start of `items`, and returns the size of
// each class among them. The first item's class is given.
pub fn group_block<T: Any, classes, E>(
  edit items: [T],
  edit scratch: [T],
  first_class: u8,
  class_of: fn(T) -> u8 fails E,
) -> [Size; classes] fails E {
  require items.size > 0, scratch.size >= smallest_block(classes)

  page_count = classes * pages_per_class
  var pages = Pages<classes> {
    page_size: scratch.size / page_count,
    owners: [0; classes * pages_per_class],
    next: [0; classes],
    end: [0; classes],
  }

  moves.swap_pair(edit items[0], edit scratch[pages.take_slot(first_class)])
  for edit item in items[1..] {
    if pages.used == page_count { break }
    class = class_of(item) catch failure {
      _ = pages.empty_into(edit items, edit scratch)
      fail failure
    }

    moves.swap_pair(edit item, edit scratch[pages.take_slot(class)])
  }

  pages.empty_into(edit items, edit scratch)
}

// Returns the position in the scratch for the next item of a class.
inline fn Pages.take_slot(edit self, class: u8) -> Int {
  var slot = @next[class]
  if slot == @end[class] {
    slot = @used * @page_size
    @end[class] = slot + @page_size
    @owners[@used] = class
    @used += 1
  }

  @next[class] = slot + 1
  slot
}

// The part of the scratch that holds items, in one of the pages that are in use.
fn Pages.filled_size(self, page: Size) -> Size {
  min(@page_size, @next[@owners[page]] - page * @page_size)
}

// Swaps the items back to the start of `items`, class by class, and returns each class's size.
fn Pages.empty_into<classes, T: Any>(self, edit items: [T], edit scratch: [T]) -> [Size; classes] {
  var counts: [Size; classes] = [0; classes], starts: [Size; classes] = [0; classes]
  for page in 0..@used { counts[@owners[page]] += @filled_size(page) }
  for class in 1..classes { starts[class] = starts[class - 1] + counts[class - 1] }

  for page in 0..@used {
    size = @filled_size(page)
    edit start = starts[@owners[page]]
    moves.exchange(edit items[start..][..size], edit scratch[page * @page_size..][..size])
    start += size
  }

  counts
}
