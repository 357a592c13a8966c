// The same calls as in numbers.stet, on records that own memory.
import grouping

pub data Task { class: Int, id: Int, title: Text }

// The library would copy a Text that C had made itself, and that would be a write.
export fn new_task(class: Int) -> Task { Task { class, id: 0, title: "task of class {class}" } }

export fn group(edit tasks: [Task], edit scratch: [Task]) {
  grouping.group_with<Task, 3>(edit tasks, edit scratch, task => task.class)
}

export fn partition(edit tasks: [Task], edit scratch: [Task]) {
  grouping.partition_with(edit tasks, edit scratch, task => task.class == 0)
}

export fn gather(edit tasks: [Task], position: Int, edit scratch: [Task]) {
  grouping.gather_with(edit tasks, position, edit scratch, task => task.class == 1)
}

export fn rotate(edit tasks: [Task], middle: Int, edit _scratch: [Task]) {
  grouping.rotate(edit tasks, middle)
}

// Gathers rows or puts them back, and returns false if the move is refused.
export fn move(
  is_undo: Bool,
  edit tasks: [Task],
  rows: [Int],
  position: Int,
  edit scratch: [Task],
) -> Bool {
  if is_undo {
    grouping.put_back_with(edit tasks, rows, position, edit scratch) catch _ { return false }
  } else {
    _ = grouping.gather_rows_with(edit tasks, rows, position, edit scratch) catch _ { return false }
  }

  true
}

// Gathers and records the rows, and returns false if that's refused.
export fn record(
  edit tasks: [Task],
  position: Int,
  edit rows: [Int],
  edit scratch: [Task],
) -> Bool {
  _ = grouping.gather_recording_with(
    edit tasks,
    position,
    edit rows,
    edit scratch,
    task => task.class == 1,
  ) catch _ {
    return false
  }

  true
}
