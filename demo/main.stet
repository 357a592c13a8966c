// A program that uses the package, to tidy a task queue and to edit a playlist.
import grouping

type Priority = urgent | normal | someday
data Task { title: Text, priority: Priority }

fn titles(tasks: [Task]) -> Text { tasks.map(task => task.title).join(", ") }

fn tidy_queue() {
  var tasks: List<Task> = [
    Task { title: "water plants", priority: :normal },
    Task { title: "learn the oboe", priority: :someday },
    Task { title: "pay rent", priority: :urgent },
    Task { title: "buy stamps", priority: :normal },
    Task { title: "call the plumber", priority: :urgent },
  ]

  bounds = grouping.group<Task, 3>(edit tasks, task => Int(task.priority))
  for class, priority in Priority.all {
    Console.print("{priority.name}: {titles(tasks[bounds[class]..bounds[class + 1]])}")
  }
}

fn show_playlist(label: Str, songs: [Text], minutes: [Int], cursor: Int) {
  Console.print("{label}: {songs.join(" ")}")
  Console.print("  the cursor is on row {cursor}: {songs[cursor]}, {minutes[cursor]} minutes")
}

fn edit_playlist() {
  var songs: List<Text> = ["Air", "Bolero", "Canon", "Danse", "Elegy", "Fugue", "Gigue"]
  var minutes = [5, 15, 6, 7, 8, 4, 3], cursor = [6]

  // This is all that undo needs, and it serves for both columns.
  (rows, position) = ([0, 2, 6], 4)
  span = grouping.gather_rows(edit songs, rows, position)
  grouping.gather_rows(edit minutes, rows, position)
  grouping.follow(edit cursor, songs.size, rows, position)
  show_playlist("dragged to rows {span.start} to {span.end - 1}", songs, minutes, cursor[0])

  grouping.put_back(edit songs, rows, position)
  grouping.put_back(edit minutes, rows, position)
  grouping.follow_back(edit cursor, songs.size, rows, position)
  show_playlist("undone", songs, minutes, cursor[0])

  // With the last song gone, the same move no longer fits. If it still did, it would go by place.
  _ = songs.pop()
  _ = grouping.gather_rows(edit songs, rows, position) catch fault {
    Console.print("can't redo: {fault}")
  }

  grouping.rotate(edit songs, 4)
  Console.print("last two moved to the top: {songs.join(" ")}")
}

fn main() {
  tidy_queue()
  edit_playlist()
}
