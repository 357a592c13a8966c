# grouping
This Stet package pulls chosen items of a list together, in place, without disturbing their order or that of the rest. It's for programs such as a task queue that puts urgent work first, or a list editor whose user drags some rows to a new place and may then undo it. It allocates nothing. It uses scratch space if you offer some, and works with none.

## Getting started
Create a program, and add the package to it.

```sh
stet new app tool empty
cd app
stet add PATH_TO_THIS_FOLDER local/grouping
```

Put this in src/main.stet, and run it with `stet run`. The comments show what it prints.

```stet
import local/grouping

fn main() {
  var numbers = [7, 2, 9, 4, 3, 8, 6]

  // Three classes, by remainder. Class c is numbers[bounds[c]..bounds[c + 1]].
  bounds = grouping.group<Int, 3>(edit numbers, n => n % 3)
  Console.print("{numbers} {bounds}")  // [9, 3, 6, 7, 4, 2, 8] [0, 3, 5, 7]

  // The odd numbers come together at the gap before numbers[5].
  span = grouping.gather(edit numbers, 5, n => n % 2 == 1)
  Console.print("{numbers} {span.start} {span.end}")  // [6, 4, 9, 3, 7, 2, 8] 2 5

  // Scratch is any other slice of the same type, of any size.
  var scratch = [0; 256]
  small = grouping.partition_with(edit numbers, edit scratch, n => n < 5)
  Console.print("{numbers} {small}")  // [4, 3, 2, 6, 9, 7, 8] 3
}
```

demo/main.stet is a longer example, with a task queue and a playlist. Run it from this folder with `stet run demo/main.stet`.

## Grouping, partitioning, gathering and rotating
You choose items with a *test*, which is your own function. For `group` it gives each item's *class*, a number that counts from 0, and for the other calls it answers yes or no.

| Call | What it does | Returns |
|-|-|-|
| `group<T, classes>(edit items, class_of)` | Puts class 0 first, then class 1, and so on, for 1 to 256 classes | The `classes + 1` boundaries |
| `partition(edit items, is_front)` | Moves the items that pass to the front | How many passed |
| `gather(edit items, position, is_selected)` | Brings the selected items together at the gap before `items[position]` | The `Span` that they now fill |
| `rotate(edit items, middle)` | Exchanges `items[..middle]` with `items[middle..]` | Where the first stretch starts now |

To work on part of a list, pass that part, as in `edit rows[10..20]`. Positions then count from its start. Items can be of any type, including ones that own memory or can't be copied.

Each call has a form that takes scratch: `group_with`, `partition_with`, `gather_with` and `rotate_with`. The scratch comes just before the test, or last if there's no test. The first three only swap with it, so it keeps its values, in some order. `rotate_with` overwrites it, and is only for plain items such as numbers, since a rotation by swaps gains nothing from scratch.

## What you can rely on
- **Order.** Items of one class keep their order, and the result is the same for every size of scratch.
- **Your test.** A call that succeeds runs it exactly once for each item, from the first to the last, so it may count or keep state. A call that fails has run it at most once for each.
- **Writes.** If the slice is already as it should be, so that no item has to move, nothing is written to it or to the scratch.
- **Failures.** If your test fails, the call stops with that failure. All the items are still there and each class is in order, but the work is only partly done, and how much is done depends on the scratch.
- **Panics.** A class outside `0..classes` panics, and so does a position outside the slice in `gather` or `rotate`. A panic, including one in your test, may leave a class out of order, some of the items in the scratch, or new row numbers in a recording gather's record. So if you need the slice or the record afterward, have your test fail instead.

## Moving rows by number
A *move* is the selected rows, counted from 0 and strictly ascending, and a position, which is a gap from 0 to the list's size. Both describe the list as it was before the rows were gathered. They're all that you keep for undo, and they serve for any number of parallel columns.

```stet
import local/grouping

fn main() {
  var songs = ["A", "B", "C", "D", "E", "F", "G"], cursor = [6]

  // Drag three rows to the gap before row 4.
  (rows, position) = ([0, 2, 6], 4)
  span = grouping.gather_rows(edit songs, rows, position)
  grouping.follow(edit cursor, songs.size, rows, position)
  Console.print("{songs.join(" ")} {span.start} {span.end} {cursor}")  // B D A C G E F 2 5 [4]

  // Undo it.
  grouping.put_back(edit songs, rows, position)
  grouping.follow_back(edit cursor, songs.size, rows, position)
  Console.print("{songs.join(" ")} {cursor}")  // A B C D E F G [6]

  // A move that doesn't fit the list is refused, and changes nothing.
  grouping.put_back(edit songs, [1, 7], 0) catch fault {
    Console.print("{fault}")  // row entry 1 is outside the list
  }
}
```

| Call | What it does | Returns |
|-|-|-|
| `gather_rows(edit items, rows, position)` | The same as `gather` with a test that selects those rows | The `Span` that they now fill |
| `put_back(edit items, rows, position)` | Undoes that. It goes by place alone, so the items may have been edited since, each in its row | |
| `follow(edit marks, size, rows, position)` | Replaces each mark with the row that its item has after gathering. Marks can be in any order, and may repeat | |
| `follow_back(edit marks, size, rows, position)` | The reverse | |

`gather_rows_with` and `put_back_with` take scratch last, which keeps its values, in some order.

`gather_rows` and `put_back` undo each other exactly, in either order and with any scratch, and a mark that you follow either way stays on its item.

**Only a move that doesn't fit the list is refused,** since a move can't show that the list has changed. Once rows have been inserted, removed or reordered, an old move that still fits is applied by place. So undo those changes first, or drop the move. Above, inserting X at the front before putting back would give D X A B G E C F, with no failure.

A move that doesn't fit fails with a `MoveError`, which is its first fault, and changes no item, no scratch and no mark. The checks come in this order, and an entry counts from 0.

| Checked | Failure |
|-|-|
| The position | `:position_outside` |
| Each row, from first to last | `:row_outside(entry)`, or else `:row_not_ascending(entry)` |
| Each mark, from first to last | `:mark_outside(entry)` |

## Recording a gather
`gather_recording(edit items, position, edit record, is_selected)` leaves the items, and returns the span, as `gather` does. It also writes the selected rows at the start of the *record*, which is room for row numbers. They're ascending, and as they were before the call, so with the position they're a move, and putting that back restores the list. There are as many as the span is long, and the rest of the record is left alone.

```stet
import local/grouping

fn main() {
  var numbers = [7, 2, 9, 4, 3, 8, 6], names = ["A", "B", "C", "D", "E", "F", "G"]
  var record = [-1; 5]

  // Pull the odd numbers to the front, and keep their names in step.
  span = grouping.gather_recording(edit numbers, 0, edit record, n => n % 2 == 1)
  rows = record[..span.end - span.start]
  grouping.gather_rows(edit names, rows, 0)
  Console.print("{numbers} {rows}")  // [7, 9, 3, 2, 4, 8, 6] [0, 2, 4]
  Console.print(names.join(" "))  // A C E B D F G

  // The next gather gets other room, to keep that undo. Six rows don't fit there, so no item moves.
  var next_record = [-1; 5]
  _ = grouping.gather_recording(edit numbers, 0, edit next_record, n => n > 2) catch fault {
    if fault is grouping.RecordTooSmall { selected } { Console.print("{selected}") }  // 6
  }

  // Undo the first gather.
  grouping.put_back(edit numbers, rows, 0)
  grouping.put_back(edit names, rows, 0)
  Console.print("{numbers}")  // [7, 2, 9, 4, 3, 8, 6]
}
```

`gather_recording_with` takes scratch just before the test, as `gather_with` does. The checks come in this order, so if your test fails on any item, that's the failure, however small the record.

| Checked | Failure |
|-|-|
| The position, before your test is run | The `MoveError` `:position_outside` |
| Each item, from first to last | Your test's own |
| The record's room | `RecordTooSmall { selected }`, with how many were selected in all |

After any of those, the items and the scratch are as they were. The record starts with a -1 for each item that your test had selected by then, as far as it has room, and the rest of it is left alone. So a position outside the list leaves the whole record as it was, and one that's too small is all -1. A record as long as the list is never too small.

Rows that you kept in the record are then either just as they were, or refused as a move, since -1 is outside any list. That tells you when an undo is gone, but doesn't save it. So if you need to keep an earlier undo, offer other room.

## Limits
**A gather's swaps.** A gather's *reach* is the stretch between the position and the farthest selected item on each side. `gather`, `gather_rows`, `gather_recording` and `put_back` write only within it. They take at most 4 swaps for each item there, as long as 16,000 items or fewer are selected, or the scratch has room for them all. Otherwise each doubling of the selection beyond 16,000, or part of one, may add one more. `gather_rows` and `put_back` don't read beyond their reach either, so their time doesn't grow with the rest of the list.

**The stack.** Nothing is allocated, so the tables that a call needs are on the stack. It takes at most this much.

| Call | 100 items | Up to ten million | Each further doubling adds |
|-|-:|-:|-:|
| Grouping in 3 classes, partitioning, any gather, or putting back | 8 KB | 40 KB | about 0.3 KB |
| Grouping in 256 classes | 20 KB | 100 KB | about 3 KB |

Those figures are for numbers and small records. Items are held on the stack while they're swapped, so for larger ones allow another 80 times an item's size, in `rotate` too, or put them in a `Box`.

## What's proved and what's tested
The results of grouping, partitioning, `gather`, rotating and putting back are proved, with the limits under "Where the proofs stop". **Where `gather_rows` and `gather_recording` leave the items is only tested:** their order, that none is lost, and that scratch makes no difference. So it's also only tested that `put_back` undoes those two calls, and that `follow` keeps a mark on its item.

### Proved
These hold for slices and scratch of any size, and for each call's `_with` form too. The claims are in grouping.stet, recording.stet and proved.stet, and the reasons for them are in proofs/.

**Grouping, partitioning and `gather`.** Each class's boundaries enclose exactly its items, in the order that they had. The same goes for the two sides of `partition`, and for the selection of `gather` and the items on each side of it. A call that succeeds gives the same result with any scratch as with none, has run your test as many times as there are items, and has made no swaps if the slice was already as it should be. If your test fails, no item is lost or duplicated, and each class is in order.

**Rotating.** `rotate` exchanges the two stretches, and returns where the first starts now. With no scratch, it makes no swaps if either is empty.

**Moves.** A move or a mark is refused exactly when it doesn't fit the list, and then nothing changes. `gather_rows` returns the span that the selected rows should fill. `put_back` sends that span's items to the selected rows and the others to the remaining rows, each in order, whatever the scratch. `follow` takes marks the opposite way, and it and `follow_back` undo each other. A mark that's followed back is on the same item after `put_back`.

**Recording.** `gather_recording` succeeds exactly when the position fits, your test fails on no item and the record has room. It then records exactly the selected rows, in ascending order, leaves the rest of the record alone, and returns that move's span. A bad position is reported as that, and a record that's too small with the number selected. Any failure changes no item and no scratch, and leaves just the -1s described above, so rows that were kept anywhere in the record are as they were, or no longer fit the list.

**Ending.** Every call ends, and the package doesn't panic if you give it valid classes and positions. The exception is the few lines of `gather_rows_with` itself, which `gather_rows` and `gather_recording` run too. That those can't panic is only tested.

**Allocation.** The compiler checks that the rotations and the calls that take a move don't allocate. It checks the same of `group`, `partition`, `gather` and `gather_recording` on Texts, with a test that doesn't, and of `gather_recording` on Ints, with a test that can fail.

### Where the proofs stop
- Where the items end up, and what's recorded, is only proved for a test that answers from the item alone, and can't panic. A test that keeps state is only tested.
- The proofs are for the types, tests and numbers of classes that this repository's programs use. Those include numbers, Texts and records, and 2, 3, 4, 5, 8, 16 and 256 classes. What happens when a test fails, and the comparison of two scratches, are proved on Ints, for `group` in 3 classes. That calls end without a panic is only proved on Ints, for `group` in 3 and 256 classes.
- Runs of your test and swaps are counted in the helpers that make them (`classify`, `ask` and `note_swap`). That nothing bypasses those is only tested.
- Running out of stack isn't ruled out.

### Only tested
The tests in tests/ compare the calls with plain versions, on every short list and on long and generated ones, with many sizes of scratch, and test/large.stet checks the results for ten million items. They check that `gather_rows` and `gather_recording` give the same list and span as `gather`, and that putting back restores the list. They check that your test sees each item once, from the first to the last, or at most once if the call fails, and that its failure is the one that you get. They also check which fault a refused move reports, that a bad position is refused before your test is run, and that the scratch keeps its values.

The limits on a gather's swaps and on the stack are only tested too, as are the numbers of swaps and blocks under Speed. swaps.tests and sweeping.tests count those, and test/writes.py counts every byte that the optimized code writes, on up to five million items. That script is skipped without valgrind. test/large.stet times short moves and following. test/hosts.sh measures the stack on up to ten million items, and on shorter lists for records of a kilobyte, but what further doublings add isn't checked.

Finally, it's only tested that a grouped slice takes no swaps when your test fails, and gets no write by any other route. test/hosts.sh runs the optimized code on read-only numbers and records, where any write would kill it, and for a move it makes the list unreadable beyond the reach.

### In your own program
Adding the package doesn't prove it again for your types and tests. So `stet add` reports about 120 guards and 6 loops as unproved, and the guards stay in your program. If a claim of your own rests on a call, Stet does prove that call again, which takes a few minutes the first time (slow/claims.sh tries each call). For `group`, that only goes through if your test can't panic, as by overflowing. To claim that `gather_rows` or `gather_recording` never panics, add `grouping.gather_rows_with` to the `except` list.

## Speed
These are nanoseconds for each item, on ten million shuffled Ints, on one core of a shared Xeon server, where times vary by a fifth or more. The plain version builds new lists. To time your own machine, run `stet build bench/main.stet -o tmp/bench` and then `tmp/bench 10000000`.

| | Plain | No scratch | Scratch of n/8 | Scratch of n |
|-|-:|-:|-:|-:|
| `group`, 4 classes | 9.2 | 6.8 | 4.5 | 3.8 |
| `group`, 16 classes | 8.6 | 9.6 | 4.0 | 3.1 |
| `partition`, half pass | 7.5 | 6.3 | 3.7 | 2.6 |
| `gather`, 0.1% selected | 8.9 | 1.2 | 1.6 | 1.2 |
| `rotate` by 1 | 3.6 | 0.6 | 0.7 | 0.6 |

bench/load/main.stet times a busy caller's task queues and editor lists, of 100 to a million numbers or records.

Moving three rows a few places takes about 0.1 microseconds in a list of any length, and so does putting them back. Following takes a binary search for each mark, so a million marks with 100,000 selected rows take under 0.1 s.

`gather_recording` runs your test on the whole list, and then calls `gather_rows`. On ten million Ints, **allow up to 12 times as long as `gather`,** whatever is selected, with scratch or without. The gap is widest when nearly everything is selected and little has to move, where we've measured 6 to 9.4 times: `gather` then only reads the list, but every row still has to be recorded and checked. These are typical milliseconds for random numbers and a test that's one comparison, at the middle of the list. slow/recording_speed.stet checks the figure on your own machine.

| Selected | Scratch | `gather` | `gather_recording` | Ratio |
|-|-|-:|-:|-:|
| Nothing | Any | 6.5 | 13 | 2 |
| 3% | None | 34 | 57 | 1.7 |
| 3% | n | 20 | 45 | 2.3 |
| Half | None | 55 | 187 | 3.4 |
| Half | n | 28 | 144 | 5 |
| 97% | None | 74 | 116 | 1.6 |
| 97% | n | 39 | 92 | 2.4 |
| All | Any | 6.7 | 51 | 8 |

### How the work grows
`group` skips a prefix that's grouped already, groups the rest a block at a time, and joins neighboring blocks by rotation. Up to 16,384 items take a counting sort, and a longer block is dealt out through a buffer of one page for each class. With no scratch, a block holds at most 262,144 items, so `group` takes O(n log n) swaps. These are the figures for a shuffled list.

| Classes | Items in a block | Swaps for each item | Each doubling beyond a block adds |
|-:|-:|-:|-:|
| 3 | 262,144 | about 3 | under 1 |
| 256 | 65,536 | about 6 | about 4 |

More scratch makes for longer blocks, and with n/1,024 items for each class, a slice of up to 2^32 items is one block. With 3 classes that stays at 3 swaps for each item. But the items that start in the buffer are still joined from small blocks, so with 256 classes each doubling adds about a quarter of a swap.

`partition` and `gather` only count the items of one side toward a block. So with no scratch, `gather` takes O(n) when few items are selected, and `partition` does when either side is small: it has at most two blocks, and one more for each 8,000 items on the smaller side.

`gather_rows` runs `gather` on the move's reach. `put_back` carries the rows back as a queue, 16,384 at a time or as many as the scratch holds, and splits a larger selection by rotation.
