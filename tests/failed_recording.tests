// A recording gather that fails: which failure it reports, what it leaves in the record, and what
// that does to an undo that was kept there.
import grouping {
  MoveError, RecordTooSmall, Span, follow, gather_recording, gather_recording_with, put_back,
}
import ./model { GaveUp, Item, Shape, SmallSize, is_selected, letters }

test "a record that's too small is refused, with the room that it needs" {
  var items = letters(), record = model.ids(each(2, 0))
  expect gather_recording(edit items, 3, edit record, letter => {
    letter is 'C'..='E'
  }) fails RecordTooSmall { selected: 3 }

  expect items == letters()
}

test "a recording gather refuses a position outside the list before it runs the test" {
  position = each(8, -1, Int.min_value(), Int.max_value())
  var items = letters(), record = model.ids(0), runs = 0
  expect gather_recording(edit items, position, edit record, letter => {
    runs += 1
    letter is 'C'..='E'
  }) fails MoveError.position_outside

  expect items == letters() and runs == 0
}

test "a RecordTooSmall says how much room is needed" {
  expect "{RecordTooSmall { selected: 1 }}" == "the record needs room for 1 row"
  expect "{RecordTooSmall { selected: 3 }}" == "the record needs room for 3 rows"
}

test "a test's own failure comes through a recording gather, even if it's a MoveError" {
  var items = letters(), record = model.ids(7)
  expect gather_recording(edit items, 0, edit record, letter => {
    if letter == 'D' { fail MoveError.mark_outside(9) }
    true
  }) fails MoveError.mark_outside(9)
}

// Gathering the odd numbers of the first list at position 0 gives the second, and records the rows.
const first_list = [7, 2, 9, 4, 3, 8, 6]
const gathered = [7, 9, 3, 2, 4, 8, 6]
const kept_rows = [0, 2, 4]

// Gathers the numbers above `limit` in the second list, with a test that gives up on `fatal`. The
// call has to leave the list and the scratch alone if it fails.
fn gather_above(limit: Int, position: Int, edit record: [Int], fatal: Int? = none) -> List<Int> {
  scratch_size = each(0, 1, 7)
  var numbers = copy gathered[..], scratch = model.ids(scratch_size)
  gather_recording_with(edit numbers, position, edit record, edit scratch, number => {
    if number == fatal { fail GaveUp { id: number } }
    number > limit
  }) catch failure {
    expect numbers == gathered and scratch == model.ids(scratch_size)
    fail failure
  }

  numbers
}

fn check_undo_is_refused(rows: [Int]) {
  var numbers = gathered, marks = [1]
  expect put_back(edit numbers, rows, 0) fails :row_outside(0)
  expect follow(edit marks, numbers.size, rows, 0) fails :row_outside(0)
  expect numbers == gathered and marks == [1]
}

fn check_undo_works(rows: [Int]) {
  var numbers = gathered
  put_back(edit numbers, rows, 0)
  expect rows == kept_rows and numbers == first_list
}

test "a record that's refused as too small no longer passes for the undo that it held" {
  var record = kept_rows
  expect gather_above(2, 0, edit record) fails RecordTooSmall { selected: 6 }
  expect record == [-1, -1, -1]
  check_undo_is_refused(record)
}

test "a kept undo is refused if the test fails after it has selected an item" {
  var record = kept_rows
  expect gather_above(8, 0, edit record, fatal: 2) fails GaveUp { id: 2 }
  expect record == [-1, 2, 4]
  check_undo_is_refused(record)
}

test "a kept undo still works if the test fails before it selects any item" {
  var record = kept_rows
  expect gather_above(9, 0, edit record, fatal: 2) fails GaveUp { id: 2 }
  check_undo_works(record)
}

test "a kept undo still works after a position outside the list is refused" {
  var record = kept_rows
  expect gather_above(2, each(8, -1), edit record) fails MoveError.position_outside
  check_undo_works(record)
}

test "a failure leaves the rest of a long record alone" {
  var record = [99; 7]
  expect gather_above(2, 0, edit record, fatal: 8) fails GaveUp { id: 8 }
  expect record == [-1, -1, -1, -1, 99, 99, 99]
}

test "in one log of undos, a refusal leaves the rows that an earlier stretch holds" {
  var numbers = first_list, log = [99; 7]
  gather_recording(edit numbers, 0, edit log[..3], number => number % 2 == 1)
  expect gather_recording(edit numbers, 0, edit log[3..6], n => n > 2) fails RecordTooSmall {
    selected: 6,
  }

  expect log == [0, 2, 4, -1, -1, -1, 99]
  put_back(edit numbers, log[..3], 0)
  expect numbers == first_list
}

test "a record that's one entry short for every tenth row of a million is refused, and all -1" {
  set_time_limit(120s)
  var numbers = model.ids(1_000_000), record = model.ids(99_999)
  expect gather_recording(
    edit numbers,
    500_000,
    edit record,
    number => number % 10 == 0,
  ) fails RecordTooSmall { selected: 100_000 }

  expect record == List.filled(99_999, -1)
  expect numbers == model.ids(1_000_000)
}

// Offers a record that holds the rows of an earlier gather, with a test that gives up on the item
// `fatal_id` if there is one. If there's any reason to fail, the call has to report the first, and
// leave the items and the scratch alone. The record then has to start with a -1 for each item that
// the test selected, and the earlier rows have to be intact or refused.
fn check_failure(before: [Item], position: Int, kept: [Int], fatal_id: Size, scratch_size: Size) {
  fits = 0 <= position <= before.size
  answered = if fits { min(fatal_id, before.size) } else { 0 }
  selected = before[..answered].count(is_selected)

  var items = copy before, record = copy kept, scratch = model.scratch_of(scratch_size)
  var seen = List<Int>()
  _ = gather_recording_with(edit items, position, edit record, edit scratch, item => {
    seen.push(item.id)
    if item.id == fatal_id { fail GaveUp { id: item.id } }
    is_selected(item)
  }) catch failure {
    if not fits {
      expect failure is MoveError.position_outside
      expect seen.is_empty()
    } else if fatal_id < before.size {
      expect failure is GaveUp { id } and id == fatal_id
      expect seen == model.ids(fatal_id + 1)
    } else {
      expect failure is RecordTooSmall { selected: needed } and needed == selected
      expect selected > kept.size and seen == model.ids(before.size)
    }

    expect record == List.filled_by(kept.size, at => if at < selected { -1 } else { kept[at] })
    expect items == before and scratch == model.scratch_of(scratch_size)
    if record != kept { expect put_back(edit items, record, 0) fails :row_outside(0) }
    return
  }

  expect fits and fatal_id >= before.size and selected <= kept.size
}

test "every failure on up to 5 items leaves any earlier move's rows intact or refused" {
  for size in 0..=5 {
    for earlier in 0..1 << size {
      kept = model.selected_rows(model.nth_list(earlier, size, 2))
      for number in 0..1 << size {
        before = model.nth_list(number, size, 2)
        for position in [-1, 0, size, size + 1] {
          for fatal_id in 0..=size { check_failure(before, position, kept, fatal_id, 2) }
        }
      }
    }
  }
}

test "every record that's too small is refused, for every selection of up to 8 items" {
  for size in 0..=8 {
    for number in 0..1 << size {
      before = model.nth_list(number, size, 2)
      for position in 0..=size {
        for scratch_size in [0, 2, 8] {
          for room in 0..before.count(is_selected) {
            check_failure(before, position, model.ids(room), size, scratch_size)
          }
        }
      }
    }
  }
}

test "a record that's one entry short for a long list is refused" {
  set_time_limit(120s)
  before = model.sample(each(Shape.all), 40_000, 2)
  kept = model.ids(before.count(is_selected) - 1)
  check_failure(before, each(0, 12_345, 40_000), kept, before.size, each(0, 17_000))
}

// With the smaller records, the test fails both before the room runs out and after.
test "a test that fails stops a recording gather and changes no item, however small the record" {
  kept = model.ids(each(0, 1000, 20_000))
  check_failure(model.sample(:mixed, 20_000, 2), 500, kept, each(0, 700, 19_999), each(0, 17_000))
}

test "a generated record is refused exactly if it's too small" (
  shape: Shape,
  left_size: SmallSize,
  right_size: SmallSize,
  room: SmallSize,
  scratch_size: SmallSize,
  seed: u32,
) {
  before = model.sample(shape, left_size + right_size, 2, seed)
  check_failure(before, left_size, model.ids(room), before.size, scratch_size)
}

test "generated failures leave earlier rows intact or refused" (
  shape: Shape,
  earlier_shape: Shape,
  size: SmallSize,
  position: SmallSize,
  fatal_id: SmallSize,
  scratch_size: SmallSize,
  seed: u32,
) {
  kept = model.selected_rows(model.sample(earlier_shape, size, 2, seed +% 1))
  before = model.sample(shape, size, 2, seed)
  check_failure(before, position % (size + 2), kept, fatal_id, scratch_size)
}
