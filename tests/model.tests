// The plain versions that the package is compared with, and inputs to compare them on.

import grouping { Span }
import random

// The id is the item's first position, so no two items are equal.
pub data Item { id: Int, class: Int }

pub fn items_of(classes: [Int]) -> List<Item> {
  List.filled_by(classes.size, id => Item { id, class: classes[id] })
}

pub fn ids(size: Size) -> List<Int> { List.filled_by(size, id => id) }

pub fn letters() -> List<u8> { copy "ABCDEFG".bytes }

pub fn grouped(items: [Item], classes: Size) -> List<Item> {
  ids(classes).flat_map(class => items.filter(item => item.class == class))
}

pub fn boundaries(items: [Item], classes: Size) -> List<Int> {
  ids(classes + 1).map(class => items.count(item => item.class < class))
}

// The list of `size` items whose classes are the digits of `number`, for trying every small list.
pub fn nth_list(number: Int, size: Size, classes: Size) -> List<Item> {
  items_of(List.filled_by(size, digit => number / classes.pow(digit) % classes))
}

// A list of runs of the given sizes, whose classes count up from 0 and start again at `classes`.
pub fn runs(sizes: [Size], classes: Size) -> List<Item> {
  var all = List<Int>()
  for number, size in sizes { all.grow_by(size, number % classes) }
  items_of(all)
}

pub type Shape =
  | mixed
  | mostly_first
  | mostly_last
  | runs
  | descending
  | nearly_grouped
  | appended
  | grouped

// A size or a position for a generated test that makes many calls on each list.
pub type SmallSize = Int where 0 <= it <= 3000

pub fn sample(shape: Shape, size: Size, classes: Size, seed: u32 = 1) -> List<Item> {
  var rng = random.new(seed), run_class = 0
  items_of(List.filled_by(size, at => {
    drawn: Int = rng.below(classes)
    is_rare = rng.below(150) == 0
    if is_rare { run_class = drawn }
    ascending = at * classes / size
    match shape {
      :mixed => drawn
      :mostly_first => if is_rare { drawn } else { 0 }
      :mostly_last => if is_rare { drawn } else { classes - 1 }
      :runs => run_class
      :descending => classes - 1 - ascending
      :nearly_grouped => if is_rare and at > size / 2 { drawn } else { ascending }
      :appended => if at >= size - size / 50 { drawn } else { ascending }
      :grouped => ascending
    }
  }))
}

// Scratch items differ from each other and from every real item.
pub fn scratch_of(size: Size) -> List<Item> {
  List.filled_by(size, at => Item { id: -1 - at, class: -1 })
}

// Whether the scratch has the values that `scratch_of` gave it, in any order.
pub fn is_intact(scratch: [Item]) -> Bool {
  var sorted = copy scratch
  sorted.sort_by_int(item => -item.id)
  sorted == scratch_of(scratch.size)
}

// A failure for a test to give up with.
pub data GaveUp { id: Int }

// Whether `after` has the items of `before`, with each class in the same order.
pub fn keeps_each_class(before: [Item], after: [Item], classes: Size) -> Bool {
  after.size == before.size and grouped(after, classes) == grouped(before, classes)
}

// Class 1 stands for the selected items.
pub fn is_selected(item: Item) -> Bool { item.class == 1 }

pub fn selected_rows(items: [Item]) -> List<Int> {
  ids(items.size).filter(row => is_selected(items[row]))
}

// The list after gathering its selected items at the position, and the span that they fill.
pub fn gathered(items: [Item], position: Size) -> (List<Item>, Span) {
  left = items[..position].filter(item => not is_selected(item))
  selected = items.filter(is_selected)
  right = items[position..].filter(item => not is_selected(item))
  (left + selected + right, Span { start: left.size, end: left.size + selected.size })
}
