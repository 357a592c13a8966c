// Runs each operation on ten million numbers, and checks the whole result.
import grouping

const size = 10_000_000
const classes = 5

// This never overflows here, but the proofs only cover a test that can't panic on any item.
fn class_of(number: Int) -> Int { ((number *% 2_654_435_761) >> 13) % classes }

// Checks that a stretch has exactly the numbers in `low..high` that belong there, in order.
fn check(name: Str, stretch: [Int], low: Int, high: Int, belongs: fn(Int) -> Bool) {
  var at = 0
  for number in low..high {
    if not belongs(number) { continue }
    if stretch.get(at) != number { panic("{name} misplaced {number}") }
    at += 1
  }

  if at != stretch.size { panic("{name} returned a wrong boundary") }
}

fn numbers() -> List<Int> { List.filled_by(size, number => number) }

fn main() {
  for scratch_size in [0, 2000, size] {
    var scratch = List.filled(scratch_size, -1), items = numbers()
    bounds = grouping.group_with<Int, classes>(edit items, edit scratch, class_of)
    for class in 0..classes {
      check("group", items[bounds[class]..bounds[class + 1]], 0, size, n => class_of(n) == class)
    }

    items = numbers()
    split = grouping.partition_with(edit items, edit scratch, n => class_of(n) < 2)
    check("partition", items[..split], 0, size, n => class_of(n) < 2)
    check("partition", items[split..], 0, size, n => class_of(n) >= 2)

    items = numbers()
    span = grouping.gather_with(edit items, size / 3, edit scratch, n => class_of(n) == 0)
    check("gather", items[..span.start], 0, size / 3, n => class_of(n) != 0)
    check("gather", items[span.start..span.end], 0, size, n => class_of(n) == 0)
    check("gather", items[span.end..], size / 3, size, n => class_of(n) != 0)

    items = numbers()
    moved_to = grouping.rotate_with(edit items, 1_234_567, edit scratch)
    check("rotate", items[..moved_to], 1_234_567, size, _ => true)
    check("rotate", items[moved_to..], 0, 1_234_567, _ => true)
  }
}
