// A program that uses the package, to tidy a task queue and to edit a playlist.
import grouping

type Priority = urgent | normal | someday
data Task { title: Text, priority: Priority }

fn titles(tasks: [Task]) -> Text { tasks.map(task => task.title).join(", ") }

fn tidy_queue() {
  var tasks: List<Task> = [
    Task { title: "water plants", priority: :normal },
    Task { title: "learn the oboe", priority: :someday },
    Task { title: "pay rent", priority: :urgent },
    Task { title: "buy stamps", priority: :normal },
    Task { title: "call the plumber", priority: :urgent },
  ]

  bounds = grouping.group<Task, 3>(edit tasks, task => Int(task.priority))
  for class, priority in Priority.all {
    Console.print("{priority.name}: {titles(tasks[bounds[class]..bounds[class + 1]])}")
  }
}

fn edit_playlist() {
  var songs: List<Text> = ["Air", "Bolero", "Canon", "Danse", "Elegy", "Fugue", "Gigue"]

  // The test sees the items in order, so it can count them to find the rows that are selected.
  selected_rows = Set.of([0, 2, 6])
  var row = -1
  span = grouping.gather(edit songs, 4, _ => {
    row += 1
    selected_rows.has(row)
  })

  Console.print("dragged to rows {span.start} to {span.end - 1}: {songs.join(" ")}")

  grouping.rotate(edit songs[..span.end], span.start)
  Console.print("moved to the top: {songs.join(" ")}")
}

fn main() {
  tidy_queue()
  edit_playlist()
}
