// Times each operation on shuffled numbers, with several sizes of scratch, beside a plain version
// that builds a new list. The argument is the number of items.
import grouping
import random

// Returns the nanoseconds for each item in the fastest of several runs. The input may hold many
// different slices of the given size, so that the processor can't memorize a short one's branches.
fn time(input: [Int], size: Size, operation: fn(edit [Int])) -> Text {
  var items = copy input, best = F64.infinity()
  for _ in 0..5 {
    items.copy_from(input)
    start = Clock.monotonic()
    for at in 0..items.size by size { operation(edit items[at..at + size]) }
    best = min(best, (Clock.monotonic() - start).float_seconds())
  }

  (best * 1e9 / F64(input.size)).to_fixed(2).pad_start(9)
}

fn print_row(
  name: Str,
  input: [Int],
  size: Size,
  plain: fn(edit [Int]),
  operation: fn(edit [Int], edit [Int]),
) {
  var row = name.pad_end(24) + time(input, size, plain)
  for scratch_size in [0, 128, 1024, size / 8, size] {
    var scratch = List.filled(scratch_size, 0)
    row.add(time(input, size, (edit items) => operation(edit items, edit scratch)))
  }

  Console.print(row)
}

fn plain_group(edit items: [Int], classes: Size, class_of: fn(Int) -> Int) {
  var lists = List.filled(classes, List<Int>())
  for item in items { lists[class_of(item)].push(item) }
  items.copy_from(lists.flatten())
}

fn print_group<classes>(input: [Int], size: Size) {
  print_row(
    "group, {classes} classes",
    input,
    size,
    (edit items) => plain_group(edit items, classes, n => n & (classes - 1)),
    (edit items, edit scratch) => {
      grouping.group_with<Int, classes>(edit items, edit scratch, n => n & (classes - 1))
    },
  )
}

// About `per_1024` of every 1024 items are selected.
fn print_partition(name: Str, input: [Int], size: Size, per_1024: Int) {
  print_row(
    name,
    input,
    size,
    (edit items) => plain_group(edit items, 2, n => Int(n & 1023 >= per_1024)),
    (edit items, edit scratch) => {
      grouping.partition_with(edit items, edit scratch, n => n & 1023 < per_1024)
    },
  )
}

fn print_gather(name: Str, input: [Int], size: Size, per_1024: Int) {
  print_row(
    name,
    input,
    size,
    (edit items) => {
      plain_group(edit items[..size / 2], 2, n => Int(n & 1023 < per_1024))
      plain_group(edit items[size / 2..], 2, n => Int(n & 1023 >= per_1024))
    },
    (edit items, edit scratch) => {
      grouping.gather_with(edit items, size / 2, edit scratch, n => n & 1023 < per_1024)
    },
  )
}

fn print_rotate(name: Str, input: [Int], size: Size, middle: Size) {
  print_row(
    name,
    input,
    size,
    (edit items) => items.copy_from(items[middle..] + items[..middle]),
    (edit items, edit scratch) => { grouping.rotate_with(edit items, middle, edit scratch) },
  )
}

fn main() -> u8 {
  [argument] = Env.args() else return usage()
  size = argument.to_int() else return usage()
  if size < 1 { return usage() }

  var rng = random.new(1)
  input = List.filled_by(max(size, 1_000_000) / size * size, _ => Int(rng.below(1 << 30)))
  Console.print("ns per item                 plain     none      128     1024      n/8        n")
  print_group<2>(input, size)
  print_group<4>(input, size)
  print_group<16>(input, size)
  print_partition("partition, half", input, size, 512)
  print_partition("partition, 3%", input, size, 32)
  print_partition("partition, 0.1%", input, size, 1)
  print_gather("gather, half", input, size, 512)
  print_gather("gather, 0.1%", input, size, 1)
  print_rotate("rotate by 1", input, size, 1)
  print_rotate("rotate by n/10", input, size, size / 10)
  print_rotate("rotate by 38%", input, size, size * 38 / 100)
  0
}

fn usage() -> u8 {
  Log.line("usage: bench ITEMS")
  2
}
