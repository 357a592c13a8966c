// The package on Ints, for the C programs here. A number's class is the number itself.
import grouping

export fn group(edit numbers: [Int], edit scratch: [Int]) {
  grouping.group_with<Int, 3>(edit numbers, edit scratch, number => number)
}

export fn partition(edit numbers: [Int], edit scratch: [Int]) {
  grouping.partition_with(edit numbers, edit scratch, number => number == 0)
}

export fn gather(edit numbers: [Int], position: Int, edit scratch: [Int]) {
  grouping.gather_with(edit numbers, position, edit scratch, number => number == 1)
}

export fn rotate(edit numbers: [Int], middle: Int, edit scratch: [Int]) {
  grouping.rotate_with(edit numbers, middle, edit scratch)
}

export fn group_many(edit numbers: [Int], edit scratch: [Int]) {
  grouping.group_with<Int, 256>(edit numbers, edit scratch, number => number)
}

// Gathers rows or puts them back, and returns false if the move is refused.
export fn move(
  is_undo: Bool,
  edit numbers: [Int],
  rows: [Int],
  position: Int,
  edit scratch: [Int],
) -> Bool {
  if is_undo {
    grouping.put_back_with(edit numbers, rows, position, edit scratch) catch _ { return false }
  } else {
    _ = grouping.gather_rows_with(edit numbers, rows, position, edit scratch) catch _ {
      return false
    }
  }

  true
}

// Gathers and records the rows, and returns false if that's refused.
export fn record(
  edit numbers: [Int],
  position: Int,
  edit rows: [Int],
  edit scratch: [Int],
) -> Bool {
  _ = grouping.gather_recording_with(
    edit numbers,
    position,
    edit rows,
    edit scratch,
    number => number == 1,
  ) catch _ {
    return false
  }

  true
}
