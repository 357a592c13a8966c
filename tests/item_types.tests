// The package only swaps items, so it takes ones that own memory, borrow it or can't be copied.
import grouping

fn labels(size: Size) -> List<Text> {
  List.filled_by(size, n => "task number {n * n % 1009} of {n}")
}

test "items that own memory are grouped and partitioned, with scratch that owns memory too" {
  before = labels(9000)
  var scratch = List.filled<Text>(each(0, 1000, 9000), "spare")
  var grouped = copy before, partitioned = copy before
  grouping.group_with<Text, 3>(edit grouped, edit scratch, label => label.size % 3)
  grouping.partition_with(edit partitioned, edit scratch, label => label.size % 2 == 0)
  expect grouped == before.sorted_by(label => label.size % 3)
  expect partitioned == before.sorted_by(label => label.size % 2)
  expect scratch.all(label => label == "spare")
}

test "items that borrow are partitioned and grouped" {
  line: Text = "one three two seven six"
  var words: List<Str> = line.words().list(), scratch: List<Str> = ["", ""]
  expect grouping.partition_with(edit words, edit scratch, word => word.size > 3) == 2
  expect words.join(" ") == "three seven one two six"
  expect grouping.group<Str, 2>(edit words, word => Int(word.has('o'))) == [0, 3, 5]
  expect words.join(" ") == "three seven six one two"
}

unique type Ticket { number: Int }

test "items that can't be copied are grouped, gathered and rotated" {
  var tickets = List.filled_by(6, number => Ticket { number })
  grouping.group<Ticket, 3>(edit tickets, ticket => ticket.number % 3)
  expect tickets.map(ticket => ticket.number) == [0, 3, 1, 4, 2, 5]
  grouping.gather(edit tickets, 6, ticket => ticket.number < 2)
  expect tickets.map(ticket => ticket.number) == [3, 4, 2, 5, 0, 1]
  grouping.rotate(edit tickets, 1)
  expect tickets.map(ticket => ticket.number) == [4, 2, 5, 0, 1, 3]
}

test "items that own memory, borrow or can't be copied are gathered by row and put back" {
  (rows, position) = ([0, 2, 5], 4)
  var owned = labels(6), scratch = List.filled<Text>(each(0, 3), "spare")
  var words: List<Str> = "a b c d e f".words().list()
  var tickets = List.filled_by(6, number => Ticket { number })
  grouping.gather_rows_with(edit owned, rows, position, edit scratch)
  grouping.gather_rows(edit words, rows, position)
  grouping.gather_rows(edit tickets, rows, position)
  expect owned == [1, 3, 0, 2, 5, 4].map(row => labels(6)[row])
  expect words.join(" ") == "b d a c f e"
  expect tickets.map(ticket => ticket.number) == [1, 3, 0, 2, 5, 4]

  grouping.put_back_with(edit owned, rows, position, edit scratch)
  grouping.put_back(edit words, rows, position)
  grouping.put_back(edit tickets, rows, position)
  expect owned == labels(6) and scratch.all(label => label == "spare")
  expect words.join(" ") == "a b c d e f"
  expect tickets.map(ticket => ticket.number) == [0, 1, 2, 3, 4, 5]
}

test "a gather records the rows of items that own memory, borrow or can't be copied" {
  var owned = labels(6), scratch = List.filled<Text>(each(0, 3), "spare")
  var words: List<Str> = "a b c d e f".words().list()
  var tickets = List.filled_by(6, number => Ticket { number })
  var record = [-1; 3]
  grouping.gather_recording_with(edit owned, 0, edit record, edit scratch, label => label.has('5'))
  expect owned == [5, 0, 1, 2, 3, 4].map(row => labels(6)[row]) and record == [5, -1, -1]
  expect scratch.all(label => label == "spare")
  grouping.gather_recording(edit words, 6, edit record, word => word < "c")
  expect words.join(" ") == "c d e f a b" and record == [0, 1, -1]
  grouping.gather_recording(edit tickets, 0, edit record, ticket => ticket.number % 2 == 1)
  expect tickets.map(ticket => ticket.number) == [1, 3, 5, 0, 2, 4] and record == [1, 3, 5]
}

test "one buffer can hold the items and, after them, the scratch" {
  var buffer = [1, 2, 3, 4, 0, 0, 0, 0]
  grouping.partition_with(edit buffer[..4], edit buffer[4..], number => number % 2 == 0)
  expect buffer == [2, 4, 1, 3, 0, 0, 0, 0]
}
