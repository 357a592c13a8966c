// Counts the swaps that each call makes. Only a claim can ask about the calls of a function, so
// each limit is a tested claim on a helper. A run can only record a million or so calls, so
// test/writes.py has the longer lists.

import ./classes as by_class
import ./grouping
import ./tests/model { GaveUp, Item, Shape, is_selected, runs }

spec fn swaps() -> Int { note_swap.calls.size }

// The lower limit shows that the swaps really are being counted, since each moves only two items.
spec fn took_at_most(limit: Int, items: [Item]) -> Bool {
  range_list(0, items.size).count(at => items[at].id != at) <= 2 * swaps() <= 2 * limit
}

fn group_within(limit: Size, edit items: [Item], edit scratch: [Item]) {
  tested claim took_at_most(limit, items)

  grouping.group_with<Item, 4>(edit items, edit scratch, item => item.class)
}

fn partition_within(limit: Size, edit items: [Item], edit scratch: [Item]) {
  tested claim took_at_most(limit, items)

  grouping.partition_with(edit items, edit scratch, item => item.class == 0)
}

fn gather_within(limit: Size, edit items: [Item], position: Size, edit scratch: [Item]) {
  tested claim took_at_most(limit, items)

  grouping.gather_with(edit items, position, edit scratch, is_selected)
}

fn rotate_within(limit: Size, edit items: [Item], middle: Size) {
  tested claim took_at_most(limit, items)

  grouping.rotate(edit items, middle)
}

type RunSize = Int where 0 <= it <= 5000

test "what's grouped already takes no swaps" (a: RunSize, b: RunSize, c: RunSize, d: RunSize) {
  for scratch_size in [0, 300, 20_000] {
    var scratch = model.scratch_of(scratch_size)
    var four = runs([a, b, c, d], 4), two = runs([a, b], 2), gathered = runs([a, b + c, d], 2)
    group_within(0, edit four, edit scratch)
    partition_within(0, edit two, edit scratch)
    gather_within(0, edit gathered, a + b, edit scratch)
    expect scratch == model.scratch_of(scratch_size)
  }
}

fn class_until(last_id: Int, item: Item) -> Int {
  if item.id == last_id { fail GaveUp { id: item.id } }
  item.class
}

// A run of class 0 and then one of class 1 is already as it should be for all three calls.
fn give_up_on_runs(first: Size, second: Size, last_id: Size, scratch_size: Size) {
  require last_id < first + second <= 40_000, scratch_size <= 40_000
  tested claim swaps() == 0

  var items = runs([first, second], 2), scratch = model.scratch_of(scratch_size)
  expect grouping.group_with<Item, 4>(edit items, edit scratch, item => {
    class_until(last_id, item)
  }) fails GaveUp { .. }

  expect grouping.partition_with(edit items, edit scratch, item => {
    class_until(last_id, item) == 0
  }) fails GaveUp { .. }

  expect grouping.gather_with(edit items, first + second / 2, edit scratch, item => {
    class_until(last_id, item) == 1
  }) fails GaveUp { .. }
}

// The proofs of no swaps are only about calls that succeed.
test "what's grouped already takes no swaps even if the test fails" {
  (first, second) = (each(10, 20_000), each(100, 20_000))
  size = first + second
  give_up_on_runs(first, second, each(0, 70, size / 2, size - 1), each(0, 20_000))
}

// Two long sides are cut down by Euclid's algorithm, and what's left of them is rotated first.
fn short_side(left: Size, right: Size) -> Size {
  shorter = min(left, right)
  if shorter < 128 { shorter } else { short_side(shorter, max(left, right) % shorter) }
}

fn check_rotation_swaps(left: Size, right: Size) {
  var items = runs([left, right], 2)
  few = short_side(left, right)

  // A very short side is moved again for each chunk that it passes.
  extra = if 2 <= few < 16 { few * (items.size / 512) } else { 0 }
  rotate_within(if min(left, right) == 0 { 0 } else { items.size + extra }, edit items, left)
}

test "a rotation takes one swap for each item, and none if a side is empty" (
  left: RunSize,
  right: RunSize,
) {
  check_rotation_swaps(left, right)
}

test "a rotation past a few items takes about one swap for each item" {
  few = each(1, 2, 15, 16, 127)
  check_rotation_swaps(few, 3000)
  check_rotation_swaps(3000, few)
}

test "a rotation whose sides differ by a few items takes about one swap for each item" {
  (side, few) = (each(512, 3000), each(1, 2, 15, 16))
  check_rotation_swaps(side, side + few)
  check_rotation_swaps(2 * side + few, side)
}

test "grouping a block takes one swap for each item, and two more to join a grouped prefix" {
  var items = model.sample(each(Shape.all), 16_384, 4), scratch = model.scratch_of(each(0, 4096))
  group_within((1 + 2) * items.size, edit items, edit scratch)
}

test "grouping a shuffled list takes one swap for each item, or three if it's dealt to pages" {
  var short = model.sample(:mixed, 16_384, 4), long = model.sample(:mixed, 20_000, 4)
  var scratch = model.scratch_of(each(0, 256))
  group_within(short.size, edit short, edit scratch)

  // The head's items take a few more.
  group_within(3 * long.size + 2000, edit long, edit scratch)
}

// Groups blocks of 4 items, so that a short list has many levels of joins.
fn join_within(limit: Size, edit items: [Item]) {
  tested claim took_at_most(limit, items)

  _ = by_class.group_tree<Item, 4, 4>(edit items[0..], edit items[..0], [], 64, item => item.class)
}

test "a level of joins takes one swap for each item, with blocks of 4 even classes" {
  levels = each(1..=12)
  blocks = each(1 << levels, (1 << levels) * 3 / 4)
  var items = model.items_of(List.filled_by(4 * blocks, at => at % 4))
  expected = model.grouped(items, 4)
  join_within(levels * (4 << levels), edit items)
  expect items == expected
}

test "a grouped list with a few items added takes under one swap for each item" {
  var items = model.sample(:appended, 20_000, 4), scratch = model.scratch_of(0)
  group_within(items.size * 9 / 10, edit items, edit scratch)
}

// The stretch from the position to the farthest selected item on each side.
fn reach(items: [Item], position: Size) -> (Int, Int) {
  first = items.find_where(is_selected) else position
  last = items.find_last_where(is_selected) else -1
  (min(first, position), max(last + 1, position))
}

fn check_few_moves(before: [Item], position: Size, scratch_size: Size) {
  (start, end) = reach(before, position)
  var items = copy before, scratch = model.scratch_of(scratch_size)
  gather_within(4 * (end - start), edit items, position, edit scratch)
}

type FewRuns = List<RunSize> where it.size <= 8

test "with room for the selection, gather takes at most 4 swaps for each item in its reach" (
  sizes: FewRuns,
  place: u8,
) {
  before = runs(sizes.map(size => Size(size)), 2)
  check_few_moves(before, before.size * place / 255, before.count(is_selected))
}

test "gather keeps to 4 swaps for each item when its queue wraps around the ring of ranks" {
  check_few_moves(runs([64, 2528, 1405, 100], 2), 0, 2628)
}

test "gather keeps to 4 swaps for each item with 4,000 selected, whatever the scratch" {
  spacing = each(2, 3, 25)
  before = model.items_of(List.filled_by(4000 * spacing, at => Int(at % spacing == 1)))
  check_few_moves(before, each(0, before.size / 3, before.size), each(0, 300))
}

test "gather keeps to 4 swaps for each item with 16,000 selected, or more that fit the scratch" {
  selected = each(16_000, 18_000)
  before = model.items_of(List.filled_by(2 * selected, at => at % 2))
  check_few_moves(before, each(0, before.size), if selected > 16_000 { selected } else { 0 })
}

test "gathering a few runs takes about one swap for each item in reach, however long they are" {
  var items = runs([10, 9000, 9000, 9000, 18_000, 10], 2), scratch = model.scratch_of(0)
  gather_within(items.size * 5 / 4, edit items, items.size, edit scratch)
}

test "each doubling of gather's selection beyond 16,000 adds at most one swap for each item" {
  doublings = each(1, 2)
  var items = model.items_of(List.filled_by(32_000 << doublings, at => at % 2))
  var scratch = model.scratch_of(0)
  gather_within((4 + doublings) * items.size, edit items, each(0, items.size), edit scratch)
}

// An item's id is its first position, and the scratch's ids are negative.
spec fn is_within(item: Item, start: Int, end: Int) -> Bool {
  item.id < 0 or start <= item.id < end
}

fn gather_between(start: Int, end: Int, edit items: [Item], position: Size, edit scratch: [Item]) {
  tested claim before note_swap<Item>(left, right) {
    is_within(left, start, end) and is_within(right, start, end)
  }

  grouping.gather_with(edit items, position, edit scratch, is_selected)
}

fn check_reach(before: [Item], position: Size) {
  (start, end) = reach(before, position)
  for scratch_size in [0, 10, before.size] {
    var items = copy before, scratch = model.scratch_of(scratch_size)
    gather_between(start, end, edit items, position, edit scratch)
  }
}

type ShortRun = Int where 0 <= it <= 100
type ShortRuns = List<ShortRun> where it.size <= 12

test "gather never swaps an item that's beyond its reach" (sizes: ShortRuns, place: u8) {
  before = runs(sizes.map(size => Size(size)), 2)
  check_reach(before, before.size * place / 255)
}

test "gather leaves the ends alone even when nearly everything is selected" {
  check_reach(runs([3, 40, 1, 60, 1, 40, 3], 2), each(0..=148))
}

test "partitioning a few short runs takes one swap for each item between the settled ends" {
  head = each(0, 1, 13)
  before = model.items_of(List.filled(head, 0) + [1, 1, 0].repeat(15) + List.filled(5, 1))
  var items = copy before, scratch = model.scratch_of(0)
  partition_within(45, edit items, edit scratch)
  expect items == model.grouped(before, 2)
  check_reach(before, each(0, before.size))
}

type Call = gather_rows | put_back | gather_recording

// Makes one call for the move of the selected items to the position.
fn move_within(
  per_item: Size,
  start: Int,
  end: Int,
  call: Call,
  edit items: [Item],
  position: Size,
  scratch_size: Size,
) {
  tested claim took_at_most(per_item * (end - start), items)
  tested claim before note_swap<Item>(left, right) {
    is_within(left, start, end) and is_within(right, start, end)
  }

  var scratch = model.scratch_of(scratch_size)
  rows = model.selected_rows(items)
  match call {
    :gather_rows => grouping.gather_rows_with(edit items, rows, position, edit scratch)
    :put_back => grouping.put_back_with(edit items, rows, position, edit scratch)
    :gather_recording => {
      var record = List.filled(items.size, -1)
      grouping.gather_recording_with(edit items, position, edit record, edit scratch, is_selected)
    }
  }
}

// Each of the calls has to stay in reach, and take at most this many swaps for each item there.
// They get a run each, since together they can make more swaps than one run can record.
fn check_moves(per_item: Size, before: [Item], position: Size, scratch_size: Size) {
  (start, end) = reach(before, position)
  var items = copy before
  move_within(per_item, start, end, each(Call.all), edit items, position, scratch_size)
}

test "rows that needn't move take no swaps to gather, record or put back" {
  selected = each(0, 3, 20_000)
  before = runs([2, selected, 2], 2)
  check_moves(0, before, 2 + each(0, selected / 3, selected), each(0, 2, selected))
}

test "a move takes at most 4 swaps for each item in reach, and none beyond it" (
  sizes: ShortRuns,
  place: u8,
  scratch_size: u8,
) {
  before = runs(sizes.map(size => Size(size)), 2)
  check_moves(4, before, before.size * place / 255, scratch_size)
}

test "a move keeps to 4 swaps for each item with 16,000 rows, or more that fit the scratch" {
  (selected, spacing) = (each(16_000, 18_000), each(2, 5))
  before = model.items_of(List.filled_by(spacing * selected, at => Int(at % spacing == 1)))
  check_moves(4, before, each(0, before.size), if selected > 16_000 { selected } else { 0 })
}

test "a move keeps to 4 swaps for each item when its gaps are barely or not quite rotated past" {
  set_time_limit(120s)
  (first_run, offset) = (each(1, 15, 1000), each(-1, 0))
  sizes = model.ids(60).flat_map(passed => [first_run + passed + offset, 1])
  before = runs(([0, first_run] + sizes).map(size => Size(size)), 2)
  var mirrored = model.items_of(before.reversed().map(item => item.class))
  check_moves(4, before, before.size, each(0, 2000))
  check_moves(4, mirrored, 0, 0)
}

// Each level of putting back moves all of the long gap.
test "each doubling of a move's rows beyond 16,000 adds at most one swap for each item" {
  doublings = each(1, 2)
  classes = List.filled_by(16_000 << doublings, at => Int(at % 1000 > 0)) + List.filled(60_000, 0)
  position = each(0, classes.size)
  before = model.items_of(if position == 0 { classes.reversed() } else { classes })
  check_moves(4 + doublings, before, position, 0)
}
