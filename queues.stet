// Carries some of a slice's items along in a queue, while the others pass it:
//
//     | passed | queue | gap | row | unread
//
// The gap holds passing items that haven't been moved yet. They wait until another carried item
// turns up behind them, since if none does, they may already be where they belong.
//
// A queue travels forward or backward, and its positions count in that direction.

import ./moves
import ./permuting
import ./rotation { shortest_slide }
import ./rows { bits_below, each_bit, row_size, run_starts }

pub const forward = 0
pub const backward = 1

// A row with more runs of carried items than this is faster to take an item at a time.
const most_runs = 4

// A queue stays in order for as long as its gaps are long, by rotating past them. Otherwise an item
// passes by swapping with the queue's first, which shuffles it. There are two ways to get the order
// back then.
// - The carried items are parked in the scratch, whose own values stand in for them in the queue.
// - A ring of ranks records where each item in the queue belongs in it. The ring is a row longer
//   than the queue can be, since a row's carried items get their ranks before its others pass.
pub type Queue<direction> {
  pub readonly start: Int,
  pub readonly size: Int,
  can_park: Bool,
  order: Order,

  // How far the queue has moved without moving its ranks in the ring.
  skipped: Int,
}

type Order = kept | parked | ranked

pub inline fn Queue.new<direction>(start: Size, can_park: Bool) -> Queue<direction> {
  Queue { start, size: 0, can_park, order: :kept, skipped: 0 }
}

pub inline fn Queue.end(self) -> Int { @start + @size }

// Whether the queue can take in a row, if there's only room to track `capacity` items.
pub inline fn Queue.has_room(self, row_start: Int, carried: u64, capacity: Size) -> Bool {
  if carried == 0 or @size + carried.count_ones() <= capacity { return true }

  gap = row_start + carried.trailing_zeros() - @end()
  @order is :kept and run_starts(carried).count_ones() == 1 and (gap == 0 or gap >= @size)
}

// Takes in the carried items of a row, and lets the items before the last of them pass.
pub inline fn Queue.take_row<direction, T: Any>(
  edit self,
  edit items: [T],
  edit scratch: [T],
  edit ranks: [u16],
  row_start: Int,
  carried: u64,
) {
  starts = run_starts(carried)
  if starts.count_ones() <= most_runs {
    each_bit(starts, bit => {
      @advance_to(edit items, edit scratch, edit ranks, row_start + bit)
      @take_run(edit items, edit scratch, edit ranks, (~(carried >> bit)).trailing_zeros())
    })

    return
  }

  first = carried.trailing_zeros()
  @advance_to(edit items, edit scratch, edit ranks, row_start + first)
  @give_up_order(edit items, edit scratch, edit ranks)

  // The fields are copied so that they stay in registers.
  var start = @start, size = @size
  skipped = @skipped
  passing = ~carried & ~bits_below(first) & bits_below(carried.bit_width() - 1)
  if @order is :parked {
    each_bit(carried, bit => {
      park<T, direction>(edit items, row_start + bit, edit scratch, size)
      size += 1
    })

    each_bit(passing, bit => {
      swap_along<T, direction>(edit items, start, row_start + bit)
      start += 1
    })
  } else {
    each_bit(carried, bit => {
      ranks[slot(ranks, row_start + bit - skipped)] = u16(size)
      size += 1
    })

    each_bit(passing, bit => {
      swap_along<T, direction>(edit items, start, row_start + bit)
      ranks[slot(ranks, row_start + bit - skipped)] = ranks[slot(ranks, start - skipped)]
      start += 1
    })
  }

  (@start, @size) = (start, size)
}

// Takes in the items that are right behind the queue.
inline fn Queue.take_run<direction, T: Any>(
  edit self,
  edit items: [T],
  edit scratch: [T],
  edit ranks: [u16],
  count: Size,
) {
  match @order {
    :kept => {}
    :parked => {
      for rank in @size..@size + count {
        park<T, direction>(edit items, @start + rank, edit scratch, rank)
      }
    }
    :ranked => {
      for rank in @size..@size + count { ranks[slot(ranks, @start + rank - @skipped)] = u16(rank) }
    }
  }

  @size += count
}

// Lets the whole gap pass, so that the queue ends at `end`.
inline fn Queue.advance_to<direction, T: Any>(
  edit self,
  edit items: [T],
  edit scratch: [T],
  edit ranks: [u16],
  end: Int,
) {
  gap = end - @end()
  if gap == 0 { return }

  if gap >= @size and (@order is :kept or @size < shortest_slide) {
    @rotate_to(edit items, end)
  } else {
    @slide_to(edit items, edit scratch, edit ranks, end)
  }
}

inline fn Queue.rotate_to<direction, T: Any>(edit self, edit items: [T], end: Int) {
  gap = end - @end()
  middle = if direction == forward { @size } else { gap }
  rotation.rotate(edit stretch<T, direction>(edit items, @start, end), middle)
  @skipped += gap
  @start += gap
}

simd fn Queue.slide_to<direction, T: Any>(
  edit self,
  edit items: [T],
  edit scratch: [T],
  edit ranks: [u16],
  end: Int,
) {
  @give_up_order(edit items, edit scratch, edit ranks)
  if direction == forward {
    moves.slide_down(edit stretch<T, direction>(edit items, @start, end), @size)
  } else {
    moves.slide_up(edit stretch<T, direction>(edit items, @start, end), @size)
  }

  gap = end - @end()
  if @order is :ranked {
    // A whole turn of the queue leaves its ranks as they were.
    turned = if gap < @size { gap } else { gap % @size }
    copy_in_ring(edit ranks, @start - @skipped, @size, turned)
    @skipped += gap - turned
  }

  @start += gap
}

// Copies `count` ranks from `start` to `distance` further on.
inline fn copy_in_ring(edit ranks: [u16], start: Int, distance: Int, count: Int) {
  var done = 0
  while done < count {
    (from, to) = (slot(ranks, start + done), slot(ranks, start + done + distance))
    size = min(count - done, ranks.size - max(from, to))
    ranks.copy_items(from, to, size)
    done += size
  }
}

// Starts to track the queue's order, if it has been kept so far.
inline fn Queue.give_up_order<direction, T: Any>(
  edit self,
  edit items: [T],
  edit scratch: [T],
  edit ranks: [u16],
) {
  if @order is not :kept { return }

  @order = if @can_park { :parked } else { :ranked }
  @take_run(edit items, edit scratch, edit ranks, replace(edit @size, 0))
}

// Moves the queue on to `end`, and leaves its items in the order that they joined it.
pub fn Queue.finish<direction, T: Any>(
  edit self,
  edit items: [T],
  edit scratch: [T],
  edit ranks: [u16],
  end: Int,
) {
  if @order is :kept { return @rotate_to(edit items, end) }

  @advance_to(edit items, edit scratch, edit ranks, end)
  edit queue = stretch<T, direction>(edit items, @start, end)
  if @order is :parked {
    return moves.exchange(edit queue, edit stretch<T, direction>(edit scratch, 0, @size))
  }

  var first = slot(ranks, @start - @skipped)
  if first + @size > ranks.size {
    ranks.rotate_left(first)
    first = 0
  }

  edit destinations = ranks[first..first + @size]
  if direction == backward {
    destinations.reverse()
    for edit destination in destinations { destination = u16(@size - 1 - destination) }
  }

  permuting.permute(edit queue, edit destinations, edit scratch)
}

inline fn slot(ranks: [u16], position: Int) -> Int { position & (ranks.size - 1) }

inline fn index_of<direction>(size: Size, position: Int) -> Int {
  if direction == forward { position } else { size - 1 - position }
}

inline fn stretch<T: Any, direction>(items: [T], start: Int, end: Int) -> edit [T] {
  if direction == forward { items[start..end] } else { items[items.size - end..items.size - start] }
}

inline fn swap_along<T: Any, direction>(edit items: [T], one: Int, other: Int) {
  (i, j) = (index_of<direction>(items.size, one), index_of<direction>(items.size, other))
  moves.swap_at(edit items, i, j)
}

inline fn park<T: Any, direction>(edit items: [T], position: Int, edit scratch: [T], rank: Int) {
  (i, j) = (index_of<direction>(items.size, position), index_of<direction>(scratch.size, rank))
  moves.swap_pair(edit items[i], edit scratch[j])
}
