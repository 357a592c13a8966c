// Runs a yes-or-no test on a batch of items at a time, and keeps the answers as bits. Visiting the
// set bits and then the clear ones takes no branch that depends on a single answer.

import ./sides { are_answers }

// A mask has one bit for each item of a batch.
pub const batch_size = 64

// Whether a mask has no bits beyond the end of a slice of this size.
pub spec fn is_batch(mask: u64, start: Int, size: Int) -> Bool {
  every k in 0..batch_size { not has_bit(mask, k) or start + k < size }
}

// Every run of the test is a call of this, so that claims can count them.
pub inline fn ask<T: Any, E>(item: T, passes: fn(T) -> Bool fails E) -> Bool fails E {
  passes(item)
}

// Bit k is set if `items[start + k]` passes the test. The slice's end may cut the batch short.
pub inline fn read_answers<T: Any, E>(items: [T], start: Size, passes: fn(T) -> Bool fails E) -> u64
    fails E {
  require start <= items.size
  claim if succeeds { ask.calls.size == min(batch_size, items.size - start) }
  claim if succeeds { is_batch(result, start, items.size) }
  claim if succeeds { are_answers(result, items, start, passes) }

  var mask: u64 = 0
  proof zero_has_no_bits()
  if start + batch_size <= items.size {
    batch = items[start..start + batch_size]
    for k in 0..batch_size {
      invariant is_batch(mask, 0, k) and ask.calls.size == k
      invariant are_answers(mask, items[..start + k], start, passes)

      has_passed = ask(batch[k], passes)
      proof set_bit_if(mask, k, has_passed)
      mask |= if has_passed { u64(1) << k } else { 0 }
    }
  } else {
    for k, item in items[start..] {
      invariant is_batch(mask, 0, k) and ask.calls.size == k
      invariant are_answers(mask, items[..start + k], start, passes)

      has_passed = ask(item, passes)
      proof set_bit_if(mask, k, has_passed)
      prove u64(Int(has_passed)) << k == if has_passed { u64(1) <<% k } else { 0 }
      mask |= u64(Int(has_passed)) << k
    }
  }

  mask
}

// The items that didn't pass, in the batch that begins at `start` in a slice of this size.
pub inline fn others_in_batch(passed: u64, start: Size, size: Size) -> u64 {
  require start <= size
  claim every k in 0..batch_size {
    has_bit(result, k) == (start + k < size and not has_bit(passed, k))
  } by bits

  ~passed & if start + batch_size <= size { u64.max_value() } else { bits_below(size - start) }
}

pub inline fn bits_below(bit: Int) -> u64 {
  require 0 <= bit < batch_size

  (u64(1) << bit) - 1
}

// The number of set bits below `end`.
pub spec fn ones_below(mask: u64, end: Int) -> Int {
  decreases end
  claim 0 <= result <= max(end, 0)

  if end <= 0 { 0 } else { ones_below(mask, end - 1) + Int(has_bit(mask, end - 1)) }
}

pub proof fn ones_are_counted(mask: u64) {
  claim mask.count_ones() == ones_below(mask, 64)

  prove mask.count_ones() == count_ones(mask, 64)
  prove every end in 0..65 { ones_below(mask, end) == count_ones(mask, end) }
}

pub proof fn ones_between(mask: u64, start: Int, end: Int) {
  require start <= end
  decreases end - start

  spec count = ones_below(mask, end) - ones_below(mask, start)
  claim 0 <= count <= end - start
  claim if every k in start..end { not has_bit(mask, k) } { count == 0 }
  claim if every k in start..end { has_bit(mask, k) } { count == end - start }

  if start < end {
    ones_between(mask, start, end - 1)
    prove ones_below(mask, end) == ones_below(mask, end - 1) + Int(has_bit(mask, end - 1))
  }
}

pub proof fn none_below(mask: u64, end: Int) {
  require every bit in 0..batch_size { not has_bit(mask, bit) or bit >= end }
  claim ones_below(mask, end) == 0

  if end > 0 { ones_between(mask, 0, end) }
}

pub proof fn all_below(mask: u64, end: Int) {
  require every bit in 0..batch_size { not has_bit(mask, bit) or bit < end }
  claim ones_below(mask, end) == mask.count_ones()

  ones_are_counted(mask)
  ones_between(mask, min(end, batch_size), max(end, batch_size))
}

// A set bit counts toward every later total.
pub proof fn bit_is_counted(mask: u64, bit: Int) {
  require has_bit(mask, bit)
  claim ones_below(mask, bit + 1) == ones_below(mask, bit) + 1
  claim ones_below(mask, bit) < mask.count_ones()

  ones_are_counted(mask)
  ones_between(mask, bit + 1, 64)
}

pub proof fn highest_bit(mask: u64) {
  spec width = mask.bit_width()
  claim (width == 0) == (mask == 0) and (width == 0 or has_bit(mask, width - 1))
  claim every k in width..64 { not has_bit(mask, k) }

  prove every k in 0..64 { k < width or not has_bit(mask, k) } by bits
}

// The first bit of each run of set bits.
pub inline fn run_starts(mask: u64) -> u64 {
  claim every k in 0..64 { has_bit(result, k) == starts_run(mask, k) } by bits

  mask & ~(mask <<% 1)
}

pub spec fn starts_run(mask: u64, k: Int) -> Bool { has_bit(mask, k) and not has_bit(mask, k - 1) }

pub spec fn is_one_run(mask: u64) -> Bool {
  every k in 0..batch_size { not starts_run(mask, k) or k == mask.trailing_zeros() }
}

pub proof fn one_run_is_counted(mask: u64) {
  claim if is_one_run(mask) { run_starts(mask).count_ones() == Int(mask != 0) }

  starts = run_starts(mask)
  lowest = mask.trailing_zeros()
  lowest_bit(mask)
  if is_one_run(mask) {
    none_below(starts, lowest)
    all_below(starts, lowest + Int(mask != 0))
    if mask != 0 { bit_is_counted(starts, lowest) }
  }
}

// How many set bits there are in a batch, from `bit` up.
pub inline fn run_size(mask: u64, bit: Int) -> Size {
  require 0 <= bit < batch_size
  claim bit + result <= batch_size and not has_bit(mask, bit + result)
  claim every k in bit..bit + result { has_bit(mask, k) }

  spec clear = ~(mask >> bit)
  proof lowest_bit(clear)
  prove every k in 0..64 { has_bit(clear, k) == not has_bit(mask, bit + k) } by bits
  prove every k in bit..bit + clear.trailing_zeros() { has_bit(mask, k) } by {
    prove not has_bit(clear, k - bit)
  }

  (~(mask >> bit)).trailing_zeros()
}

// The clear bits that have set ones both below and above them.
pub inline fn holes(mask: u64) -> u64 {
  require mask != 0
  claim every k in 0..64 {
    has_bit(result, k) == (mask.trailing_zeros() <= k < mask.bit_width() and not has_bit(mask, k))
  } by bits

  ~mask & ~bits_below(mask.trailing_zeros()) & bits_below(mask.bit_width() - 1)
}

// From outside a run, there's no set bit until the next run starts.
pub proof fn clear_until_run(mask: u64, start: Int, end: Int) {
  require start <= end, not (has_bit(mask, start - 1) and has_bit(mask, start))
  require every k in start..end { not starts_run(mask, k) }
  decreases end - start
  claim every k in start..end { not has_bit(mask, k) }

  if start < end {
    clear_until_run(mask, start, end - 1)
    prove not starts_run(mask, end - 1)
  }
}

// Goes through the positions of a mask's set bits, from the lowest.
pub type Bits { pub readonly mask: ProofOnly<u64>, pub readonly rest: u64 }
  claim is_rest_of(@mask, @rest)

// The next position, or 64 if there's none.
pub spec fn Bits.lowest(self) -> Int { @rest.trailing_zeros() }

pub inline fn bits_of(mask: u64) -> Bits {
  claim result.mask == mask and result.rest == mask and ones_below(mask, result.lowest()) == 0
  claim every k in 0..result.lowest() { not has_bit(mask, k) }

  proof all_bits_are_left(mask)
  Bits { mask: proof_only(mask), rest: mask }
}

pub Bits is Iterator {
  inline fn next(edit self) -> Int? {
    claim @mask == old @mask
    claim if result is some(bit) {
      bit == (old self).lowest()
        and bit < @lowest()
        and @rest < old @rest
        and has_bit(@mask, bit)
        and ones_below(@mask, @lowest()) == ones_below(@mask, bit) + 1
        and every k in bit + 1..@lowest() { not has_bit(@mask, k) }
    } else {
      @rest == old @rest and @lowest() == batch_size
    }

    if @rest == 0 { return none }

    proof dropping_lowest_bit(@mask, @rest)
    lowest = @rest.trailing_zeros()
    @rest &= @rest - 1
    lowest
  }
}

// Whether `rest` is the mask without some of its lowest bits.
pub spec fn is_rest_of(mask: u64, rest: u64) -> Bool {
  opaque

  every k in 0..64 {
    has_bit(rest, k) == (k >= rest.trailing_zeros() and has_bit(mask, k))
  }
}

pub proof fn lowest_bit(mask: u64) {
  spec lowest = mask.trailing_zeros()
  claim (lowest == 64) == (mask == 0) and (lowest == 64 or has_bit(mask, lowest))
  claim every k in 0..lowest { not has_bit(mask, k) }

  prove every k in 0..64 { k >= lowest or not has_bit(mask, k) } by bits
}

proof fn all_bits_are_left(mask: u64) {
  claim is_rest_of(mask, mask)
  claim every k in 0..mask.trailing_zeros() { not has_bit(mask, k) }
  claim ones_below(mask, mask.trailing_zeros()) == 0

  unfold is_rest_of(mask, mask)
  lowest_bit(mask)
  ones_between(mask, 0, mask.trailing_zeros())
}

proof fn dropping_lowest_bit(mask: u64, rest: u64) {
  require is_rest_of(mask, rest), rest != 0

  spec next = rest & (rest - 1)
  spec (bit, next_bit) = (rest.trailing_zeros(), next.trailing_zeros())
  claim is_rest_of(mask, next) and next < rest
  claim bit < next_bit
    and has_bit(mask, bit)
    and every k in bit + 1..next_bit { not has_bit(mask, k) }
  claim ones_below(mask, next_bit) == ones_below(mask, bit) + 1

  unfold is_rest_of(mask, rest)
  unfold is_rest_of(mask, next)
  lowest_bit(rest)
  lowest_bit(next)
  prove every k in 0..64 { has_bit(next, k) == (k != bit and has_bit(rest, k)) } by bits
  prove bit < next_bit and has_bit(mask, bit)
  ones_between(mask, bit + 1, next_bit)
  bit_is_counted(mask, bit)
}
