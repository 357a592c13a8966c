import grouping { group, group_with }
import ./model { GaveUp, Item, Shape }

// Groups a copy with each size of scratch, and checks the items, the boundaries and the calls of
// the test against the model.
fn check_group<classes>(before: [Item], scratch_sizes: [Size]) {
  expected_items = model.grouped(before, classes)
  expected_bounds = model.boundaries(before, classes)
  for scratch_size in scratch_sizes {
    var items = copy before, scratch = model.scratch_of(scratch_size), seen = List<Int>()
    bounds = group_with<Item, classes>(edit items, edit scratch, item => {
      seen.push(item.id)
      item.class
    })

    expect items == expected_items
    expect bounds.map(Int) == expected_bounds
    expect seen == model.ids(before.size)
    expect model.is_intact(scratch)
  }
}

test "words are grouped by length, and an empty class has equal bounds" {
  var words: List<Text> = ["ccc", "a", "ddd", "", "b"]
  expect group<Text, 4>(edit words, word => word.size) == [0, 1, 3, 3, 5]
  expect words.join(",") == ",a,b,ccc,ddd"
}

test "group agrees with the model on every list of up to 7 items in 3 classes" {
  for size in 0..=7 {
    for number in 0..3.pow(size) { check_group<3>(model.nth_list(number, size, 3), [0, 3, 7]) }
  }
}

test "group agrees with the model around the ends of blocks" {
  size = each(256, 257, 1024, 4095, 4096, 4097, 4102, 8193, 21_000)
  check_group<3>(model.sample(each(Shape.all), size, 3), [0, 1, 767, 768, 1024, size])
}

test "group agrees with the model for other numbers of classes" {
  shape = each(Shape.all)
  check_group<1>(model.sample(shape, 9000, 1), [0, 600, 9000])
  check_group<2>(model.sample(shape, 9000, 2), [0, 600, 9000])
  check_group<7>(model.sample(shape, 9000, 7), [0, 600, 9000])
  check_group<256>(model.sample(shape, 9000, 256), [0, 600, 9000])
}

// From 1024 items of scratch for each class, long blocks are dealt out to pages.
test "group agrees with the model when the scratch is large" {
  shape = each(Shape.all)
  check_group<2>(model.sample(shape, 9000, 2), [2047, 2048, 2111, 9000, 20_000])
  check_group<5>(model.sample(shape, 17_000, 5), [5119, 5120, 17_000, 18_000])
}

test "the last of 256 classes can own pages" {
  before = model.items_of(List.filled_by(270_000, at => at * 7 % 256))
  var items = copy before, scratch = model.scratch_of(262_144), expected = copy before
  group_with<Item, 256>(edit items, edit scratch, item => item.class)
  expected.sort_by_int(item => item.class)
  expect items == expected
}

type SampleSize = Int where 0 <= it <= 20_000

test "group agrees with the model on generated lists" (
  shape: Shape,
  size: SampleSize,
  scratch_size: SampleSize,
  seed: u32,
) {
  check_group<5>(model.sample(shape, size, 5, seed), [0, scratch_size])
}

test "a test that fails leaves every item there, and each class in order" {
  before = model.sample(each(Shape.all), 9000, 3)
  last_id = each(0, 1, 700, 5000, 8999)
  var items = copy before, scratch = model.scratch_of(each(0, 800, 9000))
  expect group_with<Item, 3>(edit items, edit scratch, item => {
    if item.id == last_id { fail GaveUp { id: item.id } }
    item.class
  }) fails GaveUp { id } and id == last_id

  expect model.keeps_each_class(before, items, 3)
  expect model.is_intact(scratch)
}
