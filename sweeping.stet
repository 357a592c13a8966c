// Separates a slice into a front and a back, by carrying the items of one side along in a queue
// while the others pass it. A block holds any number of passing items, so when few items are
// carried, the whole slice takes one sweep.
//
// During a block, the slice looks like this:
//
//     | passed | queue | gap | row | unread
//
// The gap holds passing items that haven't been moved yet. They wait until another carried item
// turns up behind them, since if none does, they may already be where they belong.

import ./joining { Bounds }
import ./moves
import ./permuting { block_capacity }
import ./rotation
import ./rows { Row, bits_below, each_bit, read_row, row_size }

// Which items to carry. It makes no difference to the result. `fewer` guesses for each block.
pub type Carry = front | back | fewer

// Setting up a whole block's ring would take longer than separating a short slice does.
const short_capacity = 256

// Moves the items that pass the test to the front, and returns how many there are.
pub fn separate<T: Any, E>(
  edit items: [T],
  edit scratch: [T],
  carry: Carry,
  is_front: fn(T) -> Bool fails E,
) -> Size fails E {
  if items.size + row_size <= short_capacity {
    var ranks = [u16(0); short_capacity]
    separate_blocks(edit items, edit scratch, edit ranks, carry, is_front)
  } else {
    var ranks = [u16(0); block_capacity]
    separate_blocks(edit items, edit scratch, edit ranks, carry, is_front)
  }
}

fn separate_blocks<T: Any, E>(
  edit items: [T],
  edit scratch: [T],
  edit ranks: [u16],
  carry: Carry,
  is_front: fn(T) -> Bool fails E,
) -> Size fails E {
  // This is always the first row that the test has seen and no block has taken.
  var row = read_row(items, 0, is_front)
  prefix = skip_separated_prefix(items, edit row, is_front)
  bounds = joining.group_rest<T, 2, E>(
    edit items,
    edit scratch,
    prefix,
    (edit all, edit spare, _) => {
      sweep_block(edit all, edit spare, edit ranks, edit row, carry, is_front)
    },
  )

  bounds[1]
}

// Skips the rows at the start that are separated already, and returns their bounds.
simd fn skip_separated_prefix<T: Any, E>(
  items: [T],
  edit row: Row,
  is_front: fn(T) -> Bool fails E,
) -> Bounds<2> fails E {
  var split: Size = 0
  while not row.is_empty() {
    decreases items.size - row.start

    leading = if split == row.start { row.back.trailing_zeros() } else { 0 }
    fronts = row.front.count_ones()
    if fronts > leading { break }
    split += fronts
    row = read_row(items, row.end, is_front)
  }

  [0, split, row.start]
}

// Separates rows until the queue is full.
simd fn sweep_block<T: Any, E>(
  edit items: [T],
  edit scratch: [T],
  edit ranks: [u16],
  edit row: Row,
  carry: Carry,
  is_front: fn(T) -> Bool fails E,
) -> Bounds<2> fails E {
  require ranks.size.is_power_of_two()

  carries_front = match carry {
    :front => true
    :back => false

    // Carrying the front takes one more rotation, so it has to be clearly fewer.
    :fewer => row.front.count_ones() * 3 < row.back.count_ones()
  }

  start = row.start
  is_parked = scratch.size >= min(items.size - start, least_parking(carry))
  capacity = if is_parked { scratch.size } else { ranks.size - row_size }
  var queue = Queue { start, size: 0, is_parked }
  while not row.is_empty() {
    decreases items.size - row.start

    carried = if carries_front { row.front } else { row.back }
    if queue.size + carried.count_ones() > capacity { break }
    if carried != 0 {
      queue.sweep_row(edit items, edit scratch, edit ranks, row.start, carried)
    }

    row = read_row(items, row.end, is_front) catch failure {
      queue.restore_order(edit items, edit scratch, edit ranks)
      fail failure
    }
  }

  if carries_front {
    queue.restore_order(edit items, edit scratch, edit ranks)
    rotation.rotate(edit items[start..queue.end()], queue.start - start)
    [start, start + queue.size, row.start]
  } else {
    queue.advance_to(edit items, edit ranks, row.start)
    queue.restore_order(edit items, edit scratch, edit ranks)
    [start, queue.start, row.start]
  }
}

// A scratch that's smaller than the ring makes for shorter blocks, and so more joins. Down to 256
// items that's still faster. But a caller who chooses what to carry wants the fewest moves.
table least_parking(carry: Carry) -> Size {
  :fewer          => 256
  :front or :back => block_capacity - row_size
}

// An item passes the queue by swapping with its first item, which shuffles the queue. There are two
// ways to get its order back.
// - With enough scratch, each carried item is parked there, and the scratch's own values stand in
//   for them in the queue.
// - Otherwise a ring of ranks records where each item in the queue belongs in it. The ring is a row
//   longer than the queue can be, since a row's carried items get their ranks before its other
//   items have passed.
type Queue {
  start: Int,
  size: Int,
  is_parked: Bool,

  // How far the queue has moved by rotation, which leaves its ranks where they are in the ring.
  rotated: Int = 0,
}

inline fn Queue.end(self) -> Int { @start + @size }

// Where the ring has the rank of the item at this position.
inline fn Queue.slot(self, ranks: [u16], position: Int) -> Int {
  (position - @rotated) & (ranks.size - 1)
}

// Takes in the carried items of a row, and lets the items before the last of them pass.
inline fn Queue.sweep_row<T: Any>(
  edit self,
  edit items: [T],
  edit scratch: [T],
  edit ranks: [u16],
  row_start: Size,
  carried: u64,
) {
  first = carried.trailing_zeros()
  @advance_to(edit items, edit ranks, row_start + first)

  passing = ~carried & ~bits_below(first) & bits_below(carried.bit_width() - 1)
  if @is_parked {
    each_bit(carried, bit => {
      moves.swap_pair(edit items[row_start + bit], edit scratch[@size])
      @size += 1
    })

    each_bit(passing, bit => {
      moves.swap_at(edit items, @start, row_start + bit)
      @start += 1
    })
  } else {
    each_bit(carried, bit => {
      ranks[@slot(ranks, row_start + bit)] = u16(@size)
      @size += 1
    })

    each_bit(passing, bit => {
      moves.swap_at(edit items, @start, row_start + bit)
      ranks[@slot(ranks, row_start + bit)] = ranks[@slot(ranks, @start)]
      @start += 1
    })
  }
}

// Lets the whole gap pass, so that the queue ends at `end`.
inline fn Queue.advance_to<T: Any>(edit self, edit items: [T], edit ranks: [u16], end: Int) {
  gap = end - @end()
  if gap >= @size {
    rotation.rotate(edit items[@start..end], @size)
    @rotated += gap
  } else {
    gap_start = @end()
    moves.exchange(edit items[..gap_start][@start..@start + gap], edit items[gap_start..end])
    if not @is_parked {
      for k in 0..gap {
        ranks[@slot(ranks, gap_start + k)] = ranks[@slot(ranks, @start + k)]
      }
    }
  }

  @start += gap
}

// Puts the queue's items back in the order that they joined it.
fn Queue.restore_order<T: Any>(self, edit items: [T], edit scratch: [T], edit ranks: [u16]) {
  if @is_parked {
    moves.exchange(edit items[@start..@end()], edit scratch[..@size])
    return
  }

  var first = @slot(ranks, @start)
  if first + @size > ranks.size {
    ranks.rotate_left(first)
    first = 0
  }

  permuting.permute(edit items[@start..@end()], edit ranks[first..first + @size], edit scratch)
}
