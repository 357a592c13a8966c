// Runs a yes-or-no test on 64 items at a time, and keeps the answers as bits. Visiting the set bits
// and then the clear ones takes no branch that depends on a single answer.

pub const row_size = 64

// Bit k is set if `items[start + k]` passes the test. The row may be cut short by the slice's end.
pub inline fn read_row<T: Any, E>(items: [T], start: Size, passes: fn(T) -> Bool fails E) -> u64
    fails E {
  require start <= items.size

  var mask: u64 = 0
  if start + row_size <= items.size {
    row = items[start..start + row_size]
    for k in 0..row_size {
      mask |= if passes(row[k]) { u64(1) << k } else { 0 }
    }
  } else {
    for k, item in items[start..] { mask |= u64(Int(passes(item))) << k }
  }

  mask
}

// The bits that stand for items, in the row that begins at `start` in a slice of this size.
pub inline fn bits_in_row(start: Size, size: Size) -> u64 {
  require start <= size

  if start + row_size <= size { u64.max_value() } else { bits_below(size - start) }
}

pub inline fn bits_below(bit: Int) -> u64 {
  require 0 <= bit < row_size

  (u64(1) << bit) - 1
}

// The number of set bits below `end`.
pub spec fn ones_below(mask: u64, end: Int) -> Int {
  decreases end
  claim 0 <= result <= max(end, 0)

  if end <= 0 { 0 } else { ones_below(mask, end - 1) + Int(has_bit(mask, end - 1)) }
}

pub proof fn ones_are_counted(mask: u64) {
  claim mask.count_ones() == ones_below(mask, 64)

  prove mask.count_ones() == count_ones(mask, 64)
  prove every end in 0..65 { ones_below(mask, end) == count_ones(mask, end) }
}

// The first bit of each run of set bits.
pub inline fn run_starts(mask: u64) -> u64 { mask & ~(mask <<% 1) }

// Calls `visit` with the position of each set bit, from the lowest.
pub inline fn each_bit(mask: u64, visit: fn(Int)) {
  var rest = mask
  proof all_bits_are_left(mask)
  while rest != 0 {
    invariant is_rest_of(mask, rest)
    decreases rest

    proof dropping_lowest_bit(mask, rest)
    visit(rest.trailing_zeros())
    rest &= rest - 1
  }
}

// Whether `rest` is the mask without some of its lowest bits.
pub spec fn is_rest_of(mask: u64, rest: u64) -> Bool {
  opaque

  every k in 0..64 {
    has_bit(rest, k) == (k >= rest.trailing_zeros() and has_bit(mask, k))
  }
}

pub proof fn lowest_bit(mask: u64) {
  spec lowest = mask.trailing_zeros()
  claim (lowest == 64) == (mask == 0) and (lowest == 64 or has_bit(mask, lowest))
  claim every k in 0..lowest { not has_bit(mask, k) }

  prove every k in 0..64 { k >= lowest or not has_bit(mask, k) } by bits
}

pub proof fn all_bits_are_left(mask: u64) {
  claim is_rest_of(mask, mask)
  claim every k in 0..mask.trailing_zeros() { not has_bit(mask, k) }
  claim u64(0).trailing_zeros() == 64

  unfold is_rest_of(mask, mask)
  lowest_bit(mask)
}

pub proof fn dropping_lowest_bit(mask: u64, rest: u64) {
  require is_rest_of(mask, rest), rest != 0

  spec next = rest & (rest - 1)
  spec (bit, next_bit) = (rest.trailing_zeros(), next.trailing_zeros())
  claim is_rest_of(mask, next) and next < rest
  claim bit < next_bit
    and has_bit(mask, bit)
    and every k in bit + 1..next_bit { not has_bit(mask, k) }

  unfold is_rest_of(mask, rest)
  unfold is_rest_of(mask, next)
  lowest_bit(rest)
  lowest_bit(next)
  prove every k in 0..64 { has_bit(next, k) == (k != bit and has_bit(rest, k)) } by bits
}
