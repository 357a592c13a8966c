import random

fn check_permute(destinations: [u16], scratch_size: Size) {
  var items = copy destinations, table = copy destinations
  var scratch = List.filled(scratch_size, u16(0))
  permute(edit items, edit table, edit scratch)
  expect items == in_order(destinations.size)
}

fn in_order(size: Size) -> List<u16> { List.filled_by(size, at => u16(at)) }

type BlockSize = Int where 0 <= it <= 1500

test "every item reaches its destination" (size: BlockSize, seed: u32) {
  var destinations = in_order(size), rng = random.new(seed)
  rng.shuffle(edit destinations)
  for scratch_size in [0, size] { check_permute(destinations, scratch_size) }
}

test "following two cycles at once is right for every order of up to 6 items" {
  for size in 0..=6 {
    for number in 0..720 {
      var items = in_order(size), digits = number
      for at in 0..size {
        items.swap(at, at + digits % (size - at))
        digits /= size - at
      }

      var destinations = copy items
      follow_cycles_in_pairs(edit items, edit destinations)
      expect items == in_order(size)
    }
  }
}
