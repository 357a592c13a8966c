import grouping { partition, partition_with }
import ./model { GaveUp, Item, Shape }

// Partitions a copy with each size of scratch, and checks the items, the boundary and the calls of
// the test against the model.
fn check_partition(before: [Item], scratch_sizes: [Size]) {
  expected = model.grouped(before, 2)
  for scratch_size in scratch_sizes {
    var items = copy before, scratch = model.scratch_of(scratch_size), seen = List<Int>()
    split = partition_with(edit items, edit scratch, item => {
      seen.push(item.id)
      item.class == 0
    })

    expect items == expected
    expect split == before.count(item => item.class == 0)
    expect seen == model.ids(before.size)
    expect model.is_intact(scratch)
  }
}

test "the words that pass come first" {
  var words: List<Text> = ["pear", "Fig", "plum", "Date"]
  expect partition(edit words, word => word == word.lower_ascii()) == 2
  expect words.join(" ") == "pear plum Fig Date"
}

test "partition's test may itself partition another list" {
  var numbers = [12, 35, 48, 71, 60]
  passed = partition(edit numbers, number => {
    var digits = [number / 10, number % 10]
    partition(edit digits, digit => digit % 2 == 0) > 0
  })

  expect numbers == [12, 48, 60, 35, 71] and passed == 3
}

test "partition with no scratch runs the test once for each item, in order" {
  var items = model.sample(each(Shape.all), each(0, 1, 100, 17_000), 2), seen = List<Int>()
  partition(edit items, item => {
    seen.push(item.id)
    item.class == 0
  })

  expect seen == model.ids(items.size)
}

test "partition agrees with the model on every list of up to 11 items" {
  for size in 0..=11 {
    for number in 0..1 << size { check_partition(model.nth_list(number, size, 2), [0, 3, 11]) }
  }
}

test "partition agrees with the model around the ends of batches and blocks" {
  size = each(63, 64, 65, 128, 192, 193, 256, 257, 4032, 4097, 8200, 16_320, 16_321, 40_000)
  check_partition(model.sample(each(Shape.all), size, 2), [0, 1, 64, 255, 256, 5000, size])
}

test "partition agrees with the model when the ring or the scratch fills up" {
  check_partition(model.sample(each(:mixed, :runs), 100_000, 2), [0, 16_319, 16_320, 20_000])
}

// A queue that's still in order may outgrow the ring, until a gap is too short for it.
test "partition agrees with the model on runs that are longer than the ring" {
  first = each(0, 1)
  var classes = List<Int>()
  for number, run_size in [17_000, each(1, 16_999, 17_000), 70, 18_000, 3, 2, 5, 30] {
    classes.grow_by(run_size, (first + number) % 2)
  }

  check_partition(model.items_of(classes), [0, 17_010])
}

// Long runs fill the queue exactly, and make gaps that are shorter and longer than it.
type RunSize = Int where 0 <= it <= 4200
type Runs = List<RunSize> where it.size <= 12
type ScratchSize = Int where 0 <= it <= 5000

test "partition agrees with the model on generated runs" (runs: Runs, scratch_size: ScratchSize) {
  check_partition(model.runs(runs.map(size => Size(size)), 2), [0, scratch_size])
}

test "partition parks items in a scratch that has room for them" {
  size = each(1000, 40_000)
  var items = model.sample(:mixed, size, 2), scratch = model.scratch_of(size / 2)
  partition_with(edit items, edit scratch, item => item.class == 0)

  // Only going through the scratch could have shuffled it.
  expect scratch != model.scratch_of(size / 2)
}

test "if partition's test fails, every item is there, and each side is in order" {
  size = each(12_000, 36_000)
  before = model.sample(each(Shape.all), size, 2)
  last_id = each(0, 63, 64, 700, 9000, size - 1)
  var items = copy before, scratch = model.scratch_of(each(0, 300, size)), seen = List<Int>()
  expect partition_with(edit items, edit scratch, item => {
    seen.push(item.id)
    if item.id == last_id { fail GaveUp { id: item.id } }
    item.class == 0
  }) fails GaveUp { id } and id == last_id

  expect seen == model.ids(last_id + 1)
  expect model.keeps_each_class(before, items, 2)
  expect model.is_intact(scratch)
}
