// A gather that records its rows. A numbered case is one that the feature's ticket gave.
import grouping {
  MoveError, RecordTooSmall, Span, follow, gather, gather_recording, gather_recording_with,
  gather_rows, put_back,
}
import ./model { GaveUp, Item, Shape, SmallSize, is_selected, letters }

fn blank_record(size: Size) -> List<Int> { List.filled(size, -1) }

test "case 1: the recorded rows serve for following and putting back" {
  var items = letters(), record = blank_record(5), marks = [6]
  span = gather_recording(edit items, 4, edit record, letter => "ACG".bytes.has(letter))
  expect items.utf8() == "BDACGEF" and span == Span { start: 2, end: 5 }
  expect record == [0, 2, 6, -1, -1]

  follow(edit marks, items.size, record[..3], 4)
  expect marks == [4]
  put_back(edit items, record[..3], 4)
  expect items == letters()
}

test "case 2: they keep a second column in step" {
  var numbers = [7, 2, 9, 4, 3, 8, 6], record = blank_record(3), column = letters()
  span = gather_recording(edit numbers, 0, edit record, number => number % 2 == 1)
  expect numbers == [7, 9, 3, 2, 4, 8, 6] and span == Span { start: 0, end: 3 }
  expect record == [0, 2, 4]

  gather_rows(edit column, record, 0)
  expect column.utf8() == "ACEBDFG"
}

test "case 3: scratch makes no difference" {
  var items = letters(), record = blank_record(2), scratch = List.filled(each(0, 1, 7), u8('z'))
  span = gather_recording_with(edit items, 7, edit record, edit scratch, letter => {
    "BD".bytes.has(letter)
  })

  expect items.utf8() == "ACEFGBD" and span == Span { start: 5, end: 7 }
  expect record == [1, 3]
}

test "case 4: selecting nothing needs no room, and records nothing" {
  var items = letters(), empty = List<u8>(), record = blank_record(1)
  expect gather_recording(edit items, 3, edit record[..0], _ => false) == Span { start: 3, end: 3 }
  expect items == letters()
  expect gather_recording(edit empty, 0, edit record, _ => true) == Span { start: 0, end: 0 }
  expect record == [-1]
}

test "on part of a list, the span and the recorded rows count from the part's start" {
  var numbers = [9, 8, 7, 2, 5, 4, 3, 1, 0], record = blank_record(3)
  span = gather_recording(edit numbers[2..7], 5, edit record, number => number % 2 == 0)
  expect numbers == [9, 8, 7, 5, 3, 2, 4, 1, 0] and span == Span { start: 3, end: 5 }
  expect record == [1, 3, -1]

  put_back(edit numbers[2..7], [1, 3], 5)
  expect numbers == [9, 8, 7, 2, 5, 4, 3, 1, 0]
}

fn is_in_middle(letter: u8) -> Bool { letter is 'C'..='E' }

test "case 5: rows that needn't move are recorded too" {
  var items = letters(), record = blank_record(3)
  expect gather_recording(edit items, 3, edit record, is_in_middle) == Span { start: 2, end: 5 }
  expect items == letters() and record == [2, 3, 4]
}

test "case 5: a record that's too small is refused, with the room that it needs" {
  var items = letters(), record = blank_record(each(2, 0))
  expect gather_recording(edit items, 3, edit record, is_in_middle) fails RecordTooSmall {
    selected: 3,
  }

  expect items == letters()
}

test "case 6: a position outside the list is refused before the test is run" {
  position = each(8, -1, Int.min_value(), Int.max_value())
  var items = letters(), record = blank_record(0), runs = 0
  expect gather_recording(edit items, position, edit record, letter => {
    runs += 1
    is_in_middle(letter)
  }) fails MoveError.position_outside

  expect items == letters() and runs == 0
}

test "case 7: every tenth row of a million, with no scratch" {
  set_time_limit(120s)
  (size, position) = (1_000_000, 500_000)
  var items = model.ids(size), record = blank_record(100_000)
  span = gather_recording(edit items, position, edit record, number => number % 10 == 0)
  expect span == Span { start: 450_000, end: 550_000 }
  expect record == List.filled_by(100_000, entry => entry * 10)
  put_back(edit items, record, position)
  expect items == model.ids(size)
}

test "a refusal says how much room is needed" {
  expect "{RecordTooSmall { selected: 1 }}" == "the record needs room for 1 row"
  expect "{RecordTooSmall { selected: 3 }}" == "the record needs room for 3 rows"
}

test "the test's own failure comes through, even if it's of one of the call's types" {
  var items = letters(), record = blank_record(7)
  expect gather_recording(edit items, 0, edit record, letter => {
    if letter == 'D' { fail MoveError.mark_outside(9) }
    true
  }) fails MoveError.mark_outside(9)
}

test "a test that keeps state selects what it does in gather" {
  var items = letters(), twins = letters(), record = blank_record(4)
  var is_chosen = false, is_twin_chosen = false
  position = each(0..=7)
  span = gather_recording(edit items, position, edit record, _ => {
    is_chosen = not is_chosen
    is_chosen
  })

  expect span == gather(edit twins, position, _ => {
    is_twin_chosen = not is_twin_chosen
    is_twin_chosen
  })

  expect items == twins and record == [0, 2, 4, 6]
}

// Compares a recording gather with `gather`, and undoes it. The record has `spare` more entries
// than it needs, and they all differ, so that any write to one shows.
fn check_recording(before: [Item], position: Size, spare: Size, scratch_size: Size) {
  var gathered = copy before
  expected_span = gather(edit gathered, position, is_selected)
  rows = model.selected_rows(before)
  unused = List.filled_by(rows.size + spare, entry => -1 - entry)

  var items = copy before, record = copy unused, scratch = model.scratch_of(scratch_size)
  var seen = List<Int>()
  span = gather_recording_with(edit items, position, edit record, edit scratch, item => {
    seen.push(item.id)
    is_selected(item)
  })

  expect items == gathered and span == expected_span
  expect record == rows + unused[rows.size..]
  expect seen == model.ids(before.size)
  expect model.is_intact(scratch)

  put_back(edit items, record[..span.end - span.start], position)
  expect items == before
}

// A record with too little room has to be refused, with the items and the scratch as they were.
fn check_refusal(before: [Item], position: Size, room: Size, scratch_size: Size) {
  var items = copy before, record = blank_record(room), scratch = model.scratch_of(scratch_size)
  var seen = List<Int>()
  expect gather_recording_with(edit items, position, edit record, edit scratch, item => {
    seen.push(item.id)
    is_selected(item)
  }) fails RecordTooSmall { selected } and selected == before.count(is_selected)

  expect seen == model.ids(before.size)
  expect items == before and scratch == model.scratch_of(scratch_size)
}

test "every selection of up to 8 items, at every position, with every size of record" {
  for size in 0..=8 {
    for number in 0..1 << size {
      before = model.nth_list(number, size, 2)
      for position in 0..=size {
        for scratch_size in [0, 2, 8] {
          for spare in 0..=2 { check_recording(before, position, spare, scratch_size) }
          for room in 0..before.count(is_selected) {
            check_refusal(before, position, room, scratch_size)
          }
        }
      }
    }
  }
}

// Many of these select more rows on one side than can be moved in one block.
test "long lists are gathered and recorded, or refused if the record is one entry short" {
  set_time_limit(120s)
  before = model.sample(each(Shape.all), 40_000, 2)
  (position, scratch_size) = (each(0, 12_345, 40_000), each(0, 17_000))
  check_recording(before, position, 1, scratch_size)
  check_refusal(before, position, before.count(is_selected) - 1, scratch_size)
}

test "generated lists are gathered and recorded, or refused" (
  shape: Shape,
  left_size: SmallSize,
  right_size: SmallSize,
  room: SmallSize,
  scratch_size: SmallSize,
  seed: u32,
) {
  before = model.sample(shape, left_size + right_size, 2, seed)
  selected = before.count(is_selected)
  if room >= selected {
    check_recording(before, left_size, room - selected, scratch_size)
  } else {
    check_refusal(before, left_size, room, scratch_size)
  }
}

// With the smaller records, the test fails both before the room runs out and after.
test "a test that fails stops the call and changes no item, however small the record" {
  before = model.sample(:mixed, 20_000, 2)
  (last_id, scratch_size) = (each(0, 700, 19_999), each(0, 17_000))
  var items = copy before, scratch = model.scratch_of(scratch_size), seen = List<Int>()
  var record = blank_record(each(0, 1000, 20_000))
  expect gather_recording_with(edit items, 500, edit record, edit scratch, item => {
    seen.push(item.id)
    if item.id == last_id { fail GaveUp { id: item.id } }
    is_selected(item)
  }) fails GaveUp { id } and id == last_id

  expect seen == model.ids(last_id + 1)
  expect items == before and scratch == model.scratch_of(scratch_size)
}
