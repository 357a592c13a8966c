// A recording gather that succeeds. Those that fail are in failed_recording.tests.
import grouping {
  Span, follow, gather, gather_recording, gather_recording_with, gather_rows, put_back,
}
import ./model { Item, Shape, SmallSize, is_selected, letters }

fn blank_record(size: Size) -> List<Int> { List.filled(size, -1) }

test "the recorded rows serve for following and putting back" {
  var items = letters(), record = blank_record(5), marks = [6]
  span = gather_recording(edit items, 4, edit record, letter => "ACG".bytes.has(letter))
  expect items.utf8() == "BDACGEF" and span == Span { start: 2, end: 5 }
  expect record == [0, 2, 6, -1, -1]

  follow(edit marks, items.size, record[..3], 4)
  expect marks == [4]
  put_back(edit items, record[..3], 4)
  expect items == letters()
}

test "the recorded rows keep a second column in step" {
  var numbers = [7, 2, 9, 4, 3, 8, 6], record = blank_record(3), column = letters()
  span = gather_recording(edit numbers, 0, edit record, number => number % 2 == 1)
  expect numbers == [7, 9, 3, 2, 4, 8, 6] and span == Span { start: 0, end: 3 }
  expect record == [0, 2, 4]

  gather_rows(edit column, record, 0)
  expect column.utf8() == "ACEBDFG"
}

test "scratch makes no difference to a recording gather" {
  var items = letters(), record = blank_record(2), scratch = List.filled(each(0, 1, 7), u8('z'))
  span = gather_recording_with(edit items, 7, edit record, edit scratch, letter => {
    "BD".bytes.has(letter)
  })

  expect items.utf8() == "ACEFGBD" and span == Span { start: 5, end: 7 }
  expect record == [1, 3]
}

test "the recorded rows replace what the record held, and the rest of it is left alone" {
  var numbers = [7, 9, 3, 2, 4, 8, 6], record = [99; 7], scratch = model.ids(each(0, 1, 7))
  span = gather_recording_with(edit numbers, 0, edit record, edit scratch, number => number > 2)
  expect numbers == [7, 9, 3, 4, 8, 6, 2] and span == Span { start: 0, end: 6 }
  expect record == [0, 1, 2, 4, 5, 6, 99]
}

test "selecting nothing needs no room, and records nothing" {
  var items = letters(), empty = List<u8>(), record = blank_record(1)
  expect gather_recording(edit items, 3, edit record[..0], _ => false) == Span { start: 3, end: 3 }
  expect items == letters()
  expect gather_recording(edit empty, 0, edit record, _ => true) == Span { start: 0, end: 0 }
  expect record == [-1]
}

test "on part of a list, the span and the recorded rows count from the part's start" {
  var numbers = [9, 8, 7, 2, 5, 4, 3, 1, 0], record = blank_record(3)
  span = gather_recording(edit numbers[2..7], 5, edit record, number => number % 2 == 0)
  expect numbers == [9, 8, 7, 5, 3, 2, 4, 1, 0] and span == Span { start: 3, end: 5 }
  expect record == [1, 3, -1]

  put_back(edit numbers[2..7], [1, 3], 5)
  expect numbers == [9, 8, 7, 2, 5, 4, 3, 1, 0]
}

test "rows that needn't move are recorded too" {
  var items = letters(), record = blank_record(3)
  span = gather_recording(edit items, 3, edit record, letter => letter is 'C'..='E')
  expect span == Span { start: 2, end: 5 }
  expect items == letters() and record == [2, 3, 4]
}

test "every tenth row of a million is gathered, recorded and put back, with no scratch" {
  set_time_limit(120s)
  (size, position) = (1_000_000, 500_000)
  var items = model.ids(size), record = blank_record(100_000)
  span = gather_recording(edit items, position, edit record, number => number % 10 == 0)
  expect span == Span { start: 450_000, end: 550_000 }
  expect record == List.filled_by(100_000, entry => entry * 10)
  put_back(edit items, record, position)
  expect items == model.ids(size)
}

test "a test that keeps state selects the same items in a recording gather as in gather" {
  var items = letters(), twins = letters(), record = blank_record(4)
  var is_chosen = false, is_twin_chosen = false
  position = each(0..=7)
  span = gather_recording(edit items, position, edit record, _ => {
    is_chosen = not is_chosen
    is_chosen
  })

  expect span == gather(edit twins, position, _ => {
    is_twin_chosen = not is_twin_chosen
    is_twin_chosen
  })

  expect items == twins and record == [0, 2, 4, 6]
}

// Compares a recording gather with `gather`, and undoes it. The record has `spare` more entries
// than it needs, and they all differ, so that any write to one shows.
fn check_recording(before: [Item], position: Size, spare: Size, scratch_size: Size) {
  var gathered = copy before
  expected_span = gather(edit gathered, position, is_selected)
  rows = model.selected_rows(before)
  unused = List.filled_by(rows.size + spare, entry => -1 - entry)

  var items = copy before, record = copy unused, scratch = model.scratch_of(scratch_size)
  var seen = List<Int>()
  span = gather_recording_with(edit items, position, edit record, edit scratch, item => {
    seen.push(item.id)
    is_selected(item)
  })

  expect items == gathered and span == expected_span
  expect record == rows + unused[rows.size..]
  expect seen == model.ids(before.size)
  expect model.is_intact(scratch)

  put_back(edit items, record[..span.end - span.start], position)
  expect items == before
}

test "every selection of up to 8 items is gathered and recorded, at every position" {
  for size in 0..=8 {
    for number in 0..1 << size {
      before = model.nth_list(number, size, 2)
      for position in 0..=size {
        for scratch_size in [0, 2, 8] {
          for spare in 0..=2 { check_recording(before, position, spare, scratch_size) }
        }
      }
    }
  }
}

// Many of these select more rows on one side than can be moved in one block.
test "long lists are gathered and recorded" {
  set_time_limit(120s)
  before = model.sample(each(Shape.all), 40_000, 2)
  (position, scratch_size) = (each(0, 12_345, 40_000), each(0, 17_000))
  check_recording(before, position, 1, scratch_size)
}

test "generated lists are gathered and recorded" (
  shape: Shape,
  left_size: SmallSize,
  right_size: SmallSize,
  spare: SmallSize,
  scratch_size: SmallSize,
  seed: u32,
) {
  before = model.sample(shape, left_size + right_size, 2, seed)
  check_recording(before, left_size, spare, scratch_size)
}
