// Runs a yes-or-no test on 64 items at a time, and keeps the answers as bits. Visiting the set bits
// and then the clear ones takes no branch that depends on a single answer.

pub const row_size = 64

// The answers for `items[start..end]`. Bit k of `front` is set if `items[start + k]` belongs in
// front, and bit k of `back` if it doesn't. The row after the last item is empty.
pub data Row { start: Size, end: Size, front: u64, back: u64 }

pub fn Row.is_empty(self) -> Bool { @start == @end }

pub inline fn read_row<T: Any, E>(items: [T], start: Size, is_front: fn(T) -> Bool fails E) -> Row
    fails E {
  var front: u64 = 0
  if start + row_size <= items.size {
    row = items[start..start + row_size]
    for k in 0..row_size {
      front |= if is_front(row[k]) { u64(1) << k } else { 0 }
    }

    return Row { start, end: start + row_size, front, back: ~front }
  }

  for k, item in items[start..] { front |= u64(Int(is_front(item))) << k }
  Row { start, end: items.size, front, back: bits_below(items.size - start) & ~front }
}

pub inline fn bits_below(bit: Int) -> u64 {
  require 0 <= bit < row_size

  (u64(1) << bit) - 1
}

// Calls `visit` with the position of each set bit, from the lowest.
pub inline fn each_bit(mask: u64, visit: fn(Int)) {
  var rest = mask
  while rest != 0 {
    decreases rest

    visit(rest.trailing_zeros())
    rest &= rest - 1
  }
}
