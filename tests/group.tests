import grouping { group, group_with }
import ./model { GaveUp, Item, Shape }

// Groups a copy with each size of scratch, and checks the items, the boundaries and the calls of
// the test against the model.
fn check_group<classes>(before: [Item], scratch_sizes: [Size]) {
  expected_items = model.grouped(before, classes)
  expected_bounds = model.boundaries(before, classes)
  for scratch_size in scratch_sizes {
    var items = copy before, scratch = model.scratch_of(scratch_size), seen = List<Int>()
    bounds = group_with<Item, classes>(edit items, edit scratch, item => {
      seen.push(item.id)
      item.class
    })

    expect items == expected_items
    expect bounds.map(Int) == expected_bounds
    expect seen == model.ids(before.size)
    expect model.is_intact(scratch)
  }
}

test "words are grouped by length, and an empty class has equal bounds" {
  var words: List<Text> = ["ccc", "a", "ddd", "", "b"]
  expect group<Text, 4>(edit words, word => word.size) == [0, 1, 3, 3, 5]
  expect words.join(",") == ",a,b,ccc,ddd"
}

test "grouping by the last digit and then by the first sorts the numbers" {
  var numbers = [23, 11, 22, 13, 21, 12]
  expect group<Int, 4>(edit numbers, number => number % 10) == [0, 0, 2, 4, 6]
  expect numbers == [11, 21, 22, 12, 23, 13]
  expect group<Int, 3>(edit numbers, number => number / 10) == [0, 0, 3, 6]
  expect numbers == [11, 12, 13, 21, 22, 23]
}

test "group with no scratch runs the test once for each item, in order" {
  var items = model.sample(each(Shape.all), each(0, 1, 100, 17_000), 3), seen = List<Int>()
  group<Item, 3>(edit items, item => {
    seen.push(item.id)
    item.class
  })

  expect seen == model.ids(items.size)
}

test "group agrees with the model on every list of up to 7 items in 3 classes" {
  for size in 0..=7 {
    for number in 0..3.pow(size) { check_group<3>(model.nth_list(number, size, 3), [0, 3, 7]) }
  }
}

test "group agrees with the model around the ends of blocks" {
  size = each(63, 64, 65, 128, 129, 256, 257, 1024, 1025, 2048, 2049, 4097, 16_384, 16_385, 21_000)
  check_group<3>(model.sample(each(Shape.all), size, 3), [0, 1, 191, 192, 1024, size])
}

test "a grouped prefix may end anywhere in a batch, and skip classes" {
  prefix = each(0..=130)
  rests: List<List<Int>> = [[0], [2], [4, 0, 3], List.filled_by(70, at => at * 3 % 5)]
  for rest in rests {
    ascending = List.filled_by(prefix, at => 1 + at * 2 / prefix * 2)
    check_group<5>(model.items_of(ascending + rest), [0, 200])
  }
}

test "group agrees with the model for other numbers of classes" {
  shape = each(Shape.all)
  check_group<1>(model.sample(shape, 9000, 1), [0, 600, 9000])
  check_group<2>(model.sample(shape, 9000, 2), [0, 600, 9000])
  check_group<7>(model.sample(shape, 9000, 7), [0, 600, 9000])
  check_group<256>(model.sample(shape, 9000, 256), [0, 600, 9000])
}

// Beyond 16,384 items, blocks are dealt out to pages, and the head waits in the scratch if it fits.
test "group agrees with the model when it deals to pages" {
  shape = each(Shape.all)
  check_group<2>(model.sample(shape, 17_000, 2), [0, 127, 128, 20_000])
  check_group<5>(model.sample(shape, 17_000, 5), [0, 319, 320, 18_000])
  check_group<17>(model.sample(shape, 20_001, 17), [0, 1087, 1088])
}

test "group agrees with the model when it deals many classes to shorter pages" {
  shape = each(Shape.all)
  check_group<100>(model.sample(shape, 18_000, 100), [0, 3200])
  check_group<256>(model.sample(shape, 18_000, 256), [0, 4096])
}

test "blocks of pages are joined, and scratch makes them longer" {
  check_group<3>(model.sample(:mixed, each(262_144, 262_145, 290_000), 3), [0, 192, 384])
}

test "the last of 256 classes can own pages" {
  before = model.items_of(List.filled_by(270_000, at => at * 7 % 256))
  var items = copy before, scratch = model.scratch_of(262_144), expected = copy before
  group_with<Item, 256>(edit items, edit scratch, item => item.class)
  expected.sort_by_int(item => item.class)
  expect items == expected
}

type SampleSize = Int where 0 <= it <= 30_000

test "group agrees with the model on generated lists" (
  shape: Shape,
  size: SampleSize,
  scratch_size: SampleSize,
  seed: u32,
) {
  check_group<5>(model.sample(shape, size, 5, seed), [0, scratch_size])
}

// Groups a copy with a test that fails on the item at `last_id`, and has to be its last call.
fn check_failure<classes>(before: [Item], scratch_size: Size, last_id: Size) {
  var items = copy before, scratch = model.scratch_of(scratch_size), seen = List<Int>()
  expect group_with<Item, classes>(edit items, edit scratch, item => {
    seen.push(item.id)
    if item.id == last_id { fail GaveUp { id: item.id } }
    item.class
  }) fails GaveUp { id } and id == last_id

  expect seen == model.ids(last_id + 1)
  expect model.keeps_each_class(before, items, classes)
  expect model.is_intact(scratch)
}

test "if group's test fails, every item is there, and each class is in order" {
  size = each(9000, 18_000)
  before = model.sample(each(Shape.all), size, 3)
  check_failure<3>(before, each(0, 800, 9000), each(0, 1, 200, 700, 5000, size - 1))
}

// The second block starts at 262,144, and its head is 192 items long.
test "each class is kept if group's test fails in a later block, sorted or dealt to pages" {
  set_time_limit(120s)
  (size, last_id) = each(
    (270_000, 269_999),
    (290_000, 262_144),
    (290_000, 262_335),
    (290_000, 262_336),
    (290_000, 280_001),
  )
  check_failure<3>(model.sample(:mixed, size, 3), each(0, 192), last_id)
}

// With 256 classes and no scratch, a block has 65,536 items.
test "each class is kept if group's test fails when some blocks are joined and others are waiting" {
  set_time_limit(120s)
  check_failure<256>(model.sample(:mixed, 220_000, 256), 0, each(140_000, 210_000))
}

type PagedSize = Int where 16_385 <= it <= 24_000

test "each class is kept if group's test fails anywhere in a block of pages" (
  shape: Shape,
  size: PagedSize,
  place: u16,
  seed: u32,
) {
  before = model.sample(shape, size, 5, seed)
  for scratch_size in [0, 320] { check_failure<5>(before, scratch_size, place % size) }
}
