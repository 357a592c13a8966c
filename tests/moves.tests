// Moving rows by number, undoing that, and following marks. A short move in a very long list is in
// test/large.stet and hosts/c/protected.c.
import grouping {
  MoveError, Span, follow, follow_back, gather_rows, gather_rows_with, put_back, put_back_with,
}
import ./model { Item, Shape, SmallSize, letters }

fn check_letters(rows: [Int], position: Int, expected: Str, start: Size, end: Size) {
  var items = letters()
  expect gather_rows(edit items, rows, position) == Span { start, end }
  expect items.utf8() == expected
  put_back(edit items, rows, position)
  expect items == letters()
}

test "one move serves for parallel columns" {
  check_letters([0, 2, 6], 4, "BDACGEF", 2, 5)

  var column = [10, 20, 30, 40, 50, 60, 70]
  gather_rows(edit column, [0, 2, 6], 4)
  expect column == [20, 40, 10, 30, 70, 50, 60]
  put_back(edit column, [0, 2, 6], 4)
  expect column == [10, 20, 30, 40, 50, 60, 70]
}

test "marks follow their items, either way" {
  var marks = [6, 0, 3, 3, 4, 1], every_row = [0, 1, 2, 3, 4, 5, 6]
  follow(edit marks, 7, [0, 2, 6], 4)
  expect marks == [4, 2, 1, 1, 5, 0]
  follow_back(edit every_row, 7, [0, 2, 6], 4)
  expect every_row == [1, 3, 0, 2, 6, 4, 5]
}

test "two moves are undone in reverse order, and so are their marks" {
  var items = letters(), marks = [1, 6]
  gather_rows(edit items, [0, 2, 6], 4)
  follow(edit marks, items.size, [0, 2, 6], 4)
  expect gather_rows(edit items, [0, 5], 7) == Span { start: 5, end: 7 }
  follow(edit marks, items.size, [0, 5], 7)
  expect items.utf8() == "DACGFBE" and marks == [5, 3]

  put_back(edit items, [0, 5], 7)
  follow_back(edit marks, items.size, [0, 5], 7)
  put_back(edit items, [0, 2, 6], 4)
  follow_back(edit marks, items.size, [0, 2, 6], 4)
  expect items == letters() and marks == [1, 6]
}

test "rows are gathered at either end of the list" {
  check_letters([1, 3], 7, "ACEFGBD", 5, 7)
  check_letters([4, 6], 0, "EGABCDF", 0, 2)
}

test "putting back goes by place alone" {
  var items = letters()
  put_back(edit items, [0, 3, 6], 2)
  expect items.utf8() == "BAECFGD"
}

test "an old move is applied by place if it still fits, and only refused if it doesn't" {
  var items = letters()
  gather_rows(edit items, [0, 2, 6], 4)
  var shortened = copy items[..5]
  expect put_back(edit shortened, [0, 2, 6], 4) fails :row_outside(2)
  expect shortened.utf8() == "BDACG"

  items.insert(0, 'X')
  expect items.utf8() == "XBDACGEF"
  put_back(edit items, [0, 2, 6], 4)
  expect items.utf8() == "DXABGECF"
}

test "rows that are at the position stay there, and no rows give an empty span" {
  check_letters([2, 3, 4], each(2, 3, 5), "ABCDEFG", 2, 5)
  check_letters([], 3, "ABCDEFG", 3, 3)
}

// Every call has to refuse this move on a list of 7, and change nothing.
fn check_refusal(rows: [Int], position: Int, expected: MoveError) {
  var items = letters(), scratch = copy "uvwxyz".bytes
  expect gather_rows(edit items, rows, position) fails fault and fault == expected
  expect gather_rows_with(edit items, rows, position, edit scratch) fails fault
    and fault == expected
  expect put_back(edit items, rows, position) fails fault and fault == expected
  expect put_back_with(edit items, rows, position, edit scratch) fails fault and fault == expected
  expect items == letters() and scratch.utf8() == "uvwxyz"

  // A fault in the move comes before one in the marks.
  var marks = [0, 3, 7]
  expect follow(edit marks, 7, rows, position) fails fault and fault == expected
  expect follow_back(edit marks, 7, rows, position) fails fault and fault == expected
  expect marks == [0, 3, 7]
}

test "a bad move is refused with its first fault" {
  check_refusal([1, 7], 0, :row_outside(1))
  check_refusal([3, -1], 0, :row_outside(1))
  check_refusal([1, 4, 4, 9], 0, :row_not_ascending(2))
  check_refusal([1, 7], 8, :position_outside)
}

test "a position or a row that's far outside the list is refused, and so are descending rows" {
  far = each(Int.min_value(), -1, 8, Int.max_value())
  check_refusal([], far, :position_outside)
  check_refusal([far], 7, :row_outside(0))
  check_refusal([0, 2, 6, far], 4, :row_outside(3))
  check_refusal([5, 2, far], 4, :row_not_ascending(1))
}

test "a mark outside the list is refused, and no mark changes" {
  bad = each(7, -1, Int.min_value(), Int.max_value())
  var marks = [0, 6, bad, 9]
  expect follow(edit marks, 7, [0, 2, 6], 4) fails :mark_outside(2)
  expect follow_back(edit marks, 7, [0, 2, 6], 4) fails :mark_outside(2)
  expect marks == [0, 6, bad, 9]
}

test "every tenth row of a million is gathered, followed and put back, with no scratch" {
  set_time_limit(120s)
  (size, position) = (1_000_000, 500_000)
  rows = List.filled_by(size / 10, entry => entry * 10)
  before: List<Int> = [0, 1, 499_999, 500_000, 500_001, 999_990]
  var items = model.ids(size), marks = copy before
  expect gather_rows(edit items, rows, position) == Span { start: 450_000, end: 550_000 }
  follow(edit marks, size, rows, position)
  expect marks == [450_000, 0, 449_999, 500_000, 550_000, 549_999]
  expect marks.map(mark => items[mark]) == before
  put_back(edit items, rows, position)
  expect items == model.ids(size)
}

test "no mark fits an empty list, and no position fits a negative size" {
  var marks = [0]
  follow(edit marks[..0], 0, [], 0)
  expect follow(edit marks, 0, [], 0) fails :mark_outside(0)
  expect follow(edit marks[..0], each(-1, Int.min_value()), [], 0) fails :position_outside
}

test "marks follow in the longest list that an Int can count" {
  size = Int.max_value()
  var marks = [0, 1, size - 2, size - 1]
  follow(edit marks, size, [0, size - 2], size)
  expect marks == [size - 2, 0, size - 1, size - 3]
  follow_back(edit marks, size, [0, size - 2], size)
  expect marks == [0, 1, size - 2, size - 1]
}

test "a MoveError says what's wrong, and which entry" {
  expect "{MoveError.position_outside}" == "the position is outside the list"
  expect "{MoveError.row_outside(1)}" == "row entry 1 is outside the list"
  expect "{MoveError.row_not_ascending(2)}" == "row entry 2 isn't above the row before"
  expect "{MoveError.mark_outside(0)}" == "mark entry 0 is outside the list"
}

// Moves the items of class 1 by their rows, with each size of scratch, and compares that with a
// plain version. Each direction starts from the other's exact result, so they undo each other
// whichever comes first, and whatever scratch each is offered.
fn check_move(before: [Item], position: Size, scratch_sizes: [Size]) {
  rows = model.selected_rows(before)
  (gathered, expected_span) = model.gathered(before, position)
  for scratch_size in scratch_sizes {
    var items = copy before, scratch = model.scratch_of(scratch_size)
    span = gather_rows_with(edit items, rows, position, edit scratch)
    expect items == gathered
    expect span == expected_span
    expect model.is_intact(scratch)

    put_back_with(edit items, rows, position, edit scratch)
    expect items == before
    expect model.is_intact(scratch)
  }

  // An item's id is the row that it had.
  var marks = gathered.map(item => item.id)
  follow(edit marks, before.size, rows, position)
  expect marks == model.ids(before.size)
  follow_back(edit marks, before.size, rows, position)
  expect marks == gathered.map(item => item.id)
}

test "every move on up to 9 items agrees with the model" {
  for size in 0..=9 {
    for number in 0..1 << size {
      for position in 0..=size {
        check_move(model.nth_list(number, size, 2), position, [0, 2, 9])
      }
    }
  }
}

// Many of these select more rows on one side than can be moved in one block.
test "moves on long lists agree with the model" {
  set_time_limit(120s)
  before = model.sample(each(Shape.all), 40_000, 2)
  check_move(before, each(0, 12_345, 40_000), [0, 17_000, 40_000])
}

test "generated moves agree with the model" (
  shape: Shape,
  left_size: SmallSize,
  right_size: SmallSize,
  scratch_size: SmallSize,
  seed: u32,
) {
  check_move(model.sample(shape, left_size + right_size, 2, seed), left_size, [0, scratch_size])
}
