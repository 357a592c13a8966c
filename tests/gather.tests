import grouping { Span, gather, gather_with }
import ./model { GaveUp, Item, Shape, is_selected }

// Gathers a copy with each size of scratch, and checks the items, the span and the calls of the
// test against a plain version.
fn check_gather(before: [Item], position: Size, scratch_sizes: [Size]) {
  (expected, expected_span) = model.gathered(before, position)
  for scratch_size in scratch_sizes {
    var items = copy before, scratch = model.scratch_of(scratch_size), seen = List<Int>()
    span = gather_with(edit items, position, edit scratch, item => {
      seen.push(item.id)
      is_selected(item)
    })

    expect items == expected
    expect span == expected_span
    expect seen == model.ids(before.size)
    expect model.is_intact(scratch)
  }
}

test "selected letters come together at the position" {
  var letters = copy "aBcdEfGh".bytes
  expect gather(edit letters, 4, letter => letter < 'a') == Span { start: 3, end: 6 }
  expect letters.utf8() == "acdBEGfh"
}

test "gather with no scratch runs the test once for each item, in order" {
  var items = model.sample(each(Shape.all), each(0, 1, 100, 17_000), 2), seen = List<Int>()
  gather(edit items, each(0, items.size / 2, items.size), item => {
    seen.push(item.id)
    is_selected(item)
  })

  expect seen == model.ids(items.size)
}

test "gather agrees with the model on every list of up to 9 items, at every position" {
  for size in 0..=9 {
    for number in 0..1 << size {
      for position in 0..=size {
        check_gather(model.nth_list(number, size, 2), position, [0, 2, 9])
      }
    }
  }
}

test "gather agrees with the model on long lists" {
  before = model.sample(each(Shape.all), 30_000, 2)
  check_gather(before, each(0, 1, 64, 12_345, 29_999, 30_000), [0, 300, 4032, 16_320, 30_000])
}

type SampleSize = Int where 0 <= it <= 10_000

test "gather agrees with the model on generated lists" (
  shape: Shape,
  left_size: SampleSize,
  right_size: SampleSize,
  scratch_size: SampleSize,
  seed: u32,
) {
  check_gather(model.sample(shape, left_size + right_size, 2, seed), left_size, [0, scratch_size])
}

// Gathers a copy with a test that fails on the item at `last_id`, and has to be its last call.
fn check_failure(before: [Item], position: Size, scratch_size: Size, last_id: Size) {
  var items = copy before, scratch = model.scratch_of(scratch_size), seen = List<Int>()
  expect gather_with(edit items, position, edit scratch, item => {
    seen.push(item.id)
    if item.id == last_id { fail GaveUp { id: item.id } }
    is_selected(item)
  }) fails GaveUp { id } and id == last_id

  expect seen == model.ids(last_id + 1)
  expect model.keeps_each_class(before, items, 2)
  expect model.is_intact(scratch)
}

test "if gather's test fails, every item is there, with selected and unselected ones in order" {
  before = model.sample(each(Shape.all), 12_000, 2)
  check_failure(before, 6000, each(0, 12_000), each(0, 700, 5999, 6000, 11_999))
}

// A side of over 16,320 items is swept as the test sees it, so the failure finds a queue that's in
// order, ranked or parked. If half of the items are selected, each side is two blocks.
test "if gather's test fails while a long side is being swept, every item is there and in order" {
  set_time_limit(120s)
  before = model.sample(each(:mixed, :mostly_first, :mostly_last, :runs), 72_000, 2)
  last_id = each(0, 36_000) + each(0, 64, 9000, 35_999)
  check_failure(before, 36_000, each(0, 16_320), last_id)
}
