// Runs a yes-or-no test on 64 items at a time, and keeps the answers as bits. Visiting the set bits
// and then the clear ones takes no branch that depends on a single answer.

pub const row_size = 64

// Bit k is set if `items[start + k]` passes the test. The row may be cut short by the slice's end.
pub inline fn read_row<T: Any, E>(items: [T], start: Size, passes: fn(T) -> Bool fails E) -> u64
    fails E {
  require start <= items.size

  var mask: u64 = 0
  if start + row_size <= items.size {
    row = items[start..start + row_size]
    for k in 0..row_size {
      mask |= if passes(row[k]) { u64(1) << k } else { 0 }
    }
  } else {
    for k, item in items[start..] { mask |= u64(Int(passes(item))) << k }
  }

  mask
}

// The bits that stand for items, in the row that begins at `start` in a slice of this size.
pub inline fn bits_in_row(start: Size, size: Size) -> u64 {
  require start <= size

  if start + row_size <= size { u64.max_value() } else { bits_below(size - start) }
}

pub inline fn bits_below(bit: Int) -> u64 {
  require 0 <= bit < row_size

  (u64(1) << bit) - 1
}

// The first bit of each run of set bits.
pub inline fn run_starts(mask: u64) -> u64 { mask & ~(mask <<% 1) }

// Calls `visit` with the position of each set bit, from the lowest.
pub inline fn each_bit(mask: u64, visit: fn(Int)) {
  var rest = mask
  while rest != 0 {
    decreases rest

    visit(rest.trailing_zeros())
    rest &= rest - 1
  }
}
