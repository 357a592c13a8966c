// Times the package on the task queues and editor lists of a busy caller, and prints the
// nanoseconds for each item. Only the package's calls are timed, and not the making of fresh lists.
import grouping
import random

const sizes = [100, 10_000, 1_000_000]
const items_per_round = 2_000_000
const rounds = 3

// Short lists are timed in batches of this many items, since reading the clock takes time too.
const least_batch = 10_000

data Task { id: Int, key: Int, due: Int, title: Text }

// An item's class is in the low three bits of its key, and the rest is a number below 100.
fn class_of<classes>(key: Int) -> Int { (key & 7) / (8 / classes) }

fn percentile(key: Int) -> Int { key >> 3 }

type Order = shuffled | grouped | appended | runs

fn key_at(order: Order, at: Int, size: Size, shift: Int, edit rng: random.Rng) -> Int {
  drawn = rng.below(800)
  old_size = size - size / 100
  match order {
    :shuffled => drawn
    :grouped => at * 8 / size
    :appended => if at < old_size { at * 8 / old_size } else { drawn }

    // Four runs, each a twentieth of the list, have the lowest percentile.
    :runs => if (at + shift) * 20 / size % 5 == 0 { 0 } else { 8 }
  }
}

// Returns the time for each item. Every round has the same lists, and each batch counts with its
// best time, since a shared machine is noisy. `operation` is also given a drawn place.
fn time<T>(
  order: Order,
  size: Size,
  scratch_size: Size,
  edit checksum: Int,
  make: fn(Int) -> T,
  key: pure fn(T) -> Int,
  operation: fn(edit [T], edit [T], Size),
) -> F64 {
  var scratch = List.filled_by(scratch_size, _ => make(0))
  batch = max(size, least_batch)
  var best_times = List.filled(items_per_round / batch, F64.infinity())
  for _ in 0..rounds {
    var rng = random.new(1)
    for edit best in best_times {
      places = List.filled_by(batch / size, _ => rng.below(size + 1))
      var lists = List.filled_by(batch / size, _ => {
        shift = rng.below(size)
        List.filled_by(size, at => make(key_at(order, at, size, shift, edit rng)))
      })

      start = Clock.monotonic()
      for number, place in places { operation(edit lists[number], edit scratch, place) }
      best = min(best, (Clock.monotonic() - start).float_seconds())

      // Reading the lists here also keeps them from being freed while the clock runs.
      for list in lists { checksum = checksum *% 31 +% key(list[places[0] % size]) }
    }
  }

  best_times.sum(seconds => seconds) * 1e9 / F64(items_per_round)
}

type Report { only: Text, total: F64 = 0.0, checksum: Int = 0 }

fn Report.row<T>(
  edit self,
  name: Str,
  order: Order,
  make: fn(Int) -> T,
  key: pure fn(T) -> Int,
  operation: fn(edit [T], edit [T], Size),
) {
  if not name.contains(@only) { return }

  var line = name.pad_end(24)
  for size in sizes {
    line.add(" ")
    for scratch_size in [0, 256, size] {
      nanoseconds = time(order, size, scratch_size, edit @checksum, make, key, operation)
      @total += nanoseconds
      line.add(nanoseconds.to_fixed(2).pad_start(7))
    }
  }

  Console.print(line)
}

fn Report.group_rows<T, classes>(edit self, kind: Str, make: fn(Int) -> T, key: pure fn(T) -> Int) {
  for order in [Order.shuffled, Order.grouped, Order.appended] {
    @row("{kind} group {classes} {order.name}", order, make, key, (edit items, edit scratch, _) => {
      grouping.group_with<T, classes>(
        edit items,
        edit scratch,
        item => class_of<classes>(key(item)),
      )
    })
  }
}

fn Report.rows<T>(
  edit self,
  kind: Str,
  make: fn(Int) -> T,
  key: pure fn(T) -> Int,
  rotate: fn(edit [T], edit [T], Size),
) {
  @group_rows<T, 4>(kind, make, key)
  @group_rows<T, 8>(kind, make, key)
  for percent in [1, 30] {
    @row("{kind} partition {percent}%", :shuffled, make, key, (edit items, edit scratch, _) => {
      grouping.partition_with(edit items, edit scratch, item => percentile(key(item)) < percent)
    })
  }

  for order in [Order.shuffled, Order.runs] {
    @row("{kind} gather {order.name}", order, make, key, (edit items, edit scratch, place) => {
      grouping.gather_with(edit items, place, edit scratch, item => percentile(key(item)) < 1)
    })
  }

  @row("{kind} rotate by one", :shuffled, make, key, (edit items, edit scratch, place) => {
    rotate(edit items, edit scratch, if place % 2 == 0 { 1 } else { items.size - 1 })
  })

  @row("{kind} rotate anywhere", :shuffled, make, key, rotate)
}

// With an argument, it only times the rows that have it in their names.
fn main() {
  var report = Report { only: if Env.args() is [word] { "{word}" } else { "" } }
  Console.print("items".pad_end(24) + sizes.map(size => size.with_commas().pad_start(22)).join(""))
  Console.print("scratch".pad_end(24) + "    none    256    all".repeat(sizes.size))
  report.rows<Int>(
    "Int",
    key => key,
    key => key,
    (edit items, edit scratch, middle) => {
      grouping.rotate_with(edit items, middle, edit scratch)
    },
  )

  // A Task isn't plain, so it's rotated without scratch.
  report.rows<Task>(
    "Task",
    key => Task { id: key, key, due: 0, title: "task" },
    task => task.key,
    (edit items, edit _scratch, middle) => { grouping.rotate(edit items, middle) },
  )

  Console.print("total {report.total.to_fixed(0)}, checksum {report.checksum}")
}
