import grouping { group }
import ./model { GaveUp, Item, Shape }

// Groups a copy, and checks the items, the boundaries and the calls of the test against the model.
fn check_group<classes>(before: [Item]) {
  var items = copy before, seen = List<Int>()
  bounds = group<Item, classes>(edit items, item => {
    seen.push(item.id)
    item.class
  })

  expect items == model.grouped(before, classes)
  expect bounds.map(Int) == model.boundaries(before, classes)
  expect seen == model.ids(before.size)
}

test "words are grouped by length, and an empty class has equal bounds" {
  var words: List<Text> = ["ccc", "a", "ddd", "", "b"]
  expect group<Text, 4>(edit words, word => word.size) == [0, 1, 3, 3, 5]
  expect words.join(",") == ",a,b,ccc,ddd"
}

test "group agrees with the model on every list of up to 7 items in 3 classes" {
  for size in 0..=7 {
    for number in 0..3.pow(size) { check_group<3>(model.nth_list(number, size, 3)) }
  }
}

test "group agrees with the model around the ends of blocks" {
  size = each(1023, 1024, 1025, 1030, 2049, 5000)
  check_group<3>(model.sample(each(Shape.all), size, 3))
}

test "group agrees with the model for other numbers of classes" {
  shape = each(Shape.all)
  check_group<1>(model.sample(shape, 3500, 1))
  check_group<2>(model.sample(shape, 3500, 2))
  check_group<7>(model.sample(shape, 3500, 7))
  check_group<256>(model.sample(shape, 3500, 256))
}

type SampleSize = Int where 0 <= it <= 9000

test "group agrees with the model on generated lists" (shape: Shape, size: SampleSize, seed: u32) {
  check_group<5>(model.sample(shape, size, 5, seed))
}

test "a test that fails leaves every item there, and each class in order" {
  before = model.sample(each(Shape.all), 3000, 3)
  last_id = each(0, 1, 700, 1500, 2999)
  var items = copy before
  expect group<Item, 3>(edit items, item => {
    if item.id == last_id { fail GaveUp { id: item.id } }
    item.class
  }) fails GaveUp { id } and id == last_id

  expect model.keeps_each_class(before, items, 3)
}
