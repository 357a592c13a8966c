// Runs each operation on ten million numbers, and checks the whole result.
import grouping

const size = 10_000_000
const classes = 5

// This never overflows here, but the proofs only cover a test that can't panic on any item.
fn class_of(number: Int) -> Int { ((number *% 2_654_435_761) >> 13) % classes }

// Checks that a stretch has exactly the numbers in `low..high` that belong there, in order.
fn check(name: Str, stretch: [Int], low: Int, high: Int, belongs: fn(Int) -> Bool) {
  var at = 0
  for number in low..high {
    if not belongs(number) { continue }
    if stretch.get(at) != number { panic("{name} misplaced {number}") }
    at += 1
  }

  if at != stretch.size { panic("{name} returned a wrong boundary") }
}

fn numbers() -> List<Int> { List.filled_by(size, number => number) }

// Moving three rows a few places mustn't take longer because the list is long.
fn move_a_few_places() {
  var items = numbers()
  (rows, position) = ([5_000_000, 5_000_002, 5_000_006], 5_000_010)
  span = grouping.gather_rows(edit items, rows, position)
  if (span.start, span.end) != (5_000_007, 5_000_010) { panic("a short move has a wrong span") }
  if items[5_000_000..5_000_010].map(n => n - 5_000_000) != [1, 3, 4, 5, 7, 8, 9, 0, 2, 6] {
    panic("a short move has a wrong order")
  }

  // These would take minutes if each went over the whole list.
  start = Clock.monotonic()
  for _ in 0..10_000 {
    grouping.put_back(edit items, rows, position)
    grouping.gather_rows(edit items, rows, position)
  }

  if Clock.monotonic() - start > 5s { panic("short moves are slow") }
  grouping.put_back(edit items, rows, position)
  check("put_back", items, 0, size, _ => true)
}

fn follow_a_million_marks() {
  length = 1 << 60
  rows = List.filled_by(100_000, entry => entry << 40)
  before = List.filled_by(1_000_000, entry => (entry * 7919 % 1_000_000) << 37)
  var marks = copy before
  start = Clock.monotonic()
  grouping.follow(edit marks, length, rows, 1 << 55)
  halfway = Clock.monotonic()
  grouping.follow_back(edit marks, length, rows, 1 << 55)
  if max(halfway - start, Clock.monotonic() - halfway) > 1s { panic("following is slow") }
  if marks != before { panic("following back misplaced a mark") }
}

fn main() {
  move_a_few_places()
  follow_a_million_marks()
  rows = numbers().filter(n => class_of(n) == 0)
  for scratch_size in [0, 2000, size] {
    var scratch = List.filled(scratch_size, -1), items = numbers()
    bounds = grouping.group_with<Int, classes>(edit items, edit scratch, class_of)
    for class in 0..classes {
      check("group", items[bounds[class]..bounds[class + 1]], 0, size, n => class_of(n) == class)
    }

    items = numbers()
    split = grouping.partition_with(edit items, edit scratch, n => class_of(n) < 2)
    check("partition", items[..split], 0, size, n => class_of(n) < 2)
    check("partition", items[split..], 0, size, n => class_of(n) >= 2)

    items = numbers()
    span = grouping.gather_with(edit items, size / 3, edit scratch, n => class_of(n) == 0)
    check("gather", items[..span.start], 0, size / 3, n => class_of(n) != 0)
    check("gather", items[span.start..span.end], 0, size, n => class_of(n) == 0)
    check("gather", items[span.end..], size / 3, size, n => class_of(n) != 0)

    // Putting back starts from the result of `gather`, which gathering rows then has to match.
    gathered = copy items
    grouping.put_back_with(edit items, rows, size / 3, edit scratch)
    check("put_back", items, 0, size, _ => true)
    if grouping.gather_rows_with(edit items, rows, size / 3, edit scratch) != span
        or items != gathered {
      panic("gather_rows differs from gather")
    }

    items = numbers()
    var record = List.filled(rows.size + 1, -1)
    recorded = grouping.gather_recording_with(
      edit items,
      size / 3,
      edit record,
      edit scratch,
      n => class_of(n) == 0,
    )
    if recorded != span or items != gathered { panic("gather_recording differs from gather") }
    if record[..rows.size] != rows or record[rows.size] != -1 { panic("the record is wrong") }

    items = numbers()
    moved_to = grouping.rotate_with(edit items, 1_234_567, edit scratch)
    check("rotate", items[..moved_to], 1_234_567, size, _ => true)
    check("rotate", items[moved_to..], 0, 1_234_567, _ => true)
  }
}
