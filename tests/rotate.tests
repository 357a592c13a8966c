import grouping { rotate, rotate_with }
import ./model

fn rotated_numbers(size: Size, middle: Size) -> List<Int> {
  List.filled_by(size, i => (i + middle) % size)
}

test "rotate exchanges two stretches of items that own memory" {
  var words: List<Text> = ["a", "b", "c", "d", "e", "f"]
  expect rotate(edit words[1..], 2) == 3
  expect words.join("") == "adefbc"
}

test "rotate is right for every split of every size up to 150" {
  for size in 0..=150 {
    for middle in 0..=size {
      var items = model.ids(size)
      expect rotate(edit items, middle) == size - middle
      expect items == rotated_numbers(size, middle)
    }
  }
}

test "rotate_with gives the same result for every scratch size" {
  size = each(0, 1, 2, 9, 40, 150)
  for middle in 0..=size {
    for scratch_size in 0..=min(middle, size - middle) + 1 {
      var items = model.ids(size), scratch = List.filled(scratch_size, -1)
      expect rotate_with(edit items, middle, edit scratch) == size - middle
      expect items == rotated_numbers(size, middle)
    }
  }
}

fn check_rotate(left_size: Size, right_size: Size) {
  size = left_size + right_size
  var items = model.ids(size)
  rotate(edit items, left_size)
  expect items == rotated_numbers(size, left_size)
}

test "rotate is right for generated long stretches" (left_size: u16, right_size: u16) {
  check_rotate(left_size, right_size)
}

// These are the limits between the ways of rotating, and sides that are nearly multiples.
test "stretches rotate around the sizes where the method changes" {
  one = each(1, 2, 15, 16, 17, 127, 128, 129, 512, 1023, 1536, 3071)
  for other in [897, 1023, 1024, 1025, 1536, 1537, 1551, 1552, 1664, 3072, 3073, 4971] {
    check_rotate(one, other)
    check_rotate(other, one)
  }
}

test "rotate_with uses the scratch for a short side" {
  var items = model.ids(100), scratch = [-1, -1]
  rotate_with(edit items, each(2, 98), edit scratch)
  expect not scratch.has(-1)
}
