// Carries some of a slice's items along in a queue, while the others pass it:
//
//     | passed | queue | gap | batch | unread
//
// The gap holds passing items that haven't been moved yet. They wait until another carried item
// turns up behind them, since if none does, they may already be where they belong.
//
// A queue travels forward or backward, and its positions count in that direction.

part proofs/carrying

import ./batches { bits_of, is_one_run, ones_below, batch_size, run_starts, starts_run }
import ./fetching { Place }
import ./permuting { is_shuffle, leads_to, swapped }
import ./rings { is_ring_size, rank_at }
import ./rotation { further, is_rotated_within, shortest_slide }
import ./swaps { note_swap }
import ./tallies {
  can_sweep, is_marked, is_swept, is_tally, marked_items, swept_place, tally_of_batch,
}

pub const forward = 0
pub const backward = 1

// A batch with more runs of carried items than this is faster to take an item at a time.
const most_runs = 4

// A queue stays in order for as long as its gaps are long, by rotating past them. Otherwise an item
// passes by swapping with the queue's first, which shuffles it. There are two ways to get the order
// back then.
// - The carried items are parked in the scratch, whose own values stand in for them in the queue.
// - A ring of ranks records where each item in the queue belongs in it. The ring is a batch longer
//   than the queue can be, since a batch's carried items get their ranks before its others pass.
pub type Queue<direction> {
  pub readonly start: Size,
  pub readonly size: Size,
  can_park: Bool,
  order: Order,

  // How far the queue has moved without moving its ranks in the ring.
  skipped: Size,
}

type Order = kept | parked | ranked

pub spec fn Queue.is_valid<direction>(self, size: Int, scratch_size: Int, ranks: [u16]) -> Bool {
  is_ring_size(ranks.size)
    and 0 <= @skipped <= @start <= @start + @size <= size
    and (@order is :kept or @order == @tracking() and @size <= @room(scratch_size, ranks.size))
    and (@order is not :ranked or are_ranks(by_position(ranks, @skipped, size), @start, @size))
}

spec fn Queue.tracking<direction>(self) -> Order {
  if @can_park { :parked } else { :ranked }
}

// How many items the queue can track.
pub spec fn Queue.room<direction>(self, scratch_size: Int, ring_size: Int) -> Int {
  if @can_park { scratch_size } else { ring_size - batch_size }
}

// The items as they would be if the queue were put back in order, in its direction.
pub spec fn Queue.line<direction, T: Exact>(self, items: [T], scratch: [T], ranks: [u16]) -> [T] {
  require @is_valid(items.size, scratch.size, ranks)

  @state(items, scratch, ranks).line()
}

pub inline fn Queue.new<direction>(start: Size, can_park: Bool) -> Queue<direction> {
  Queue { start, size: 0, can_park, order: :kept, skipped: 0 }
}

pub inline fn Queue.end(self) -> Int { @start + @size }

// Whether the queue can take in a batch, if there's only room to track `capacity` items.
pub inline fn Queue.has_room(self, batch_start: Place, carried: u64, capacity: Size) -> Bool {
  if carried == 0 or @size + carried.count_ones() <= capacity { return true }

  gap = batch_start + carried.trailing_zeros() - @end()
  @order is :kept and run_starts(carried).count_ones() == 1 and (gap == 0 or gap >= @size)
}

// Whether the batch's carried items are all between the queue and the end of the slice.
pub spec fn Queue.is_before<direction>(self, batch_start: Int, carried: u64, size: Int) -> Bool {
  every bit in 0..batch_size {
    not has_bit(carried, bit) or @start + @size <= batch_start + bit < size
  }
}

pub spec fn Queue.is_in_order<direction>(self) -> Bool { @order is :kept }

// Whether the queue is in order, and the batch's carried items can join it without any passing it.
pub spec fn Queue.adjoins<direction>(self, batch_start: Int, carried: u64) -> Bool {
  @is_in_order()
    and is_one_run(carried)
    and (carried == 0 or @size == 0 or batch_start + carried.trailing_zeros() == @start + @size)
}

// Takes in the carried items of a batch, and lets the items before the last of them pass.
internal inline fn Queue.take_batch<direction, T: Any>(
  edit self,
  edit items: [T],
  edit scratch: [T],
  edit ranks: [u16],
  batch_start: Place,
  carried: u64,
) {
  proved require @is_valid(items.size, scratch.size, ranks)
  proved require @is_before(batch_start, carried, items.size)
  proved require @has_room(batch_start, carried, @room(scratch.size, ranks.size))
  claim @is_valid(items.size, scratch.size, ranks) and @can_park == old @can_park
  claim @state(items, scratch, ranks)
    .has_taken((old self).state(old items, old scratch, old ranks), batch_start, carried)
  claim if succeeds and (old self).adjoins(batch_start, carried) {
    @is_in_order() and note_swap never called
  }

  proof batches.one_run_is_counted(carried)
  if run_starts(carried).count_ones() <= most_runs {
    return @take_runs(edit items, edit scratch, edit ranks, batch_start, carried)
  }

  spec tally = tally_of_batch(carried, batch_start, items.size)
  spec was = @state(items, scratch, ranks)
  proof batch_is_spanned(was, batch_start, carried)
  @advance_to(edit items, edit scratch, edit ranks, batch_start + carried.trailing_zeros())
  @give_up_order(edit items, edit scratch, edit ranks)
  spec ready = @state(items, scratch, ranks)
  if @order is :parked {
    @park_batch(edit items, edit scratch, batch_start, carried)
    proof parked_batch_is_swept(@state(items, scratch, ranks), ready, tally)
  } else {
    @rank_batch(edit items, edit ranks, batch_start, carried)
    proof ranked_batch_is_swept(@state(items, scratch, ranks), ready, tally)
  }

  proof tallies.rotating_sweeps(ready.line(), was.line(), tally, was.start, was.size, ready.end())
  proof tallies.sweeps_add_up(
    @line(items, scratch, ranks),
    ready.line(),
    was.line(),
    tally,
    was.start,
    was.size,
    ready.end(),
    @end(),
  )
}

// Takes in a batch one run at a time.
inline fn Queue.take_runs<direction, T: Any>(
  edit self,
  edit items: [T],
  edit scratch: [T],
  edit ranks: [u16],
  batch_start: Place,
  carried: u64,
) {
  proved require @is_valid(items.size, scratch.size, ranks)
  proved require @is_before(batch_start, carried, items.size)
  proved require @has_room(batch_start, carried, @room(scratch.size, ranks.size))
  spec was = (old self).state(old items, old scratch, old ranks)
  claim @is_valid(items.size, scratch.size, ranks) and @can_park == old @can_park
  claim @state(items, scratch, ranks).has_taken(was, batch_start, carried)
  claim if succeeds and (old self).adjoins(batch_start, carried) {
    @is_in_order() and note_swap never called
  }

  starts = run_starts(carried)
  spec fits = @size + carried.count_ones() <= @room(scratch.size, ranks.size)
  proof batches.one_run_is_counted(carried)
  proof no_run_is_taken(was, batch_start, carried)
  proof batches.lowest_bit(carried)
  for bit in bits_of(starts) {
    invariant _rest.mask == starts
    invariant if (old self).adjoins(batch_start, carried) {
      @is_in_order() and note_swap never called
    }

    invariant @is_valid(items.size, scratch.size, ranks) and @can_park == old @can_park
    invariant @state(items, scratch, ranks).has_swept(was, batch_start, carried)
    invariant are_runs_taken(carried, @end() - batch_start, _rest.lowest())
    invariant ones_below(starts, _rest.lowest()) > 0 or self == old self

    spec before = @state(items, scratch, ranks)
    count = batches.run_size(carried, bit)
    proof next_run(carried, @end() - batch_start, bit, count)
    proof batches.bit_is_counted(starts, bit)
    prove ones_below(carried, was.end() - batch_start) == 0
    prove fits or self == old self and bit == carried.trailing_zeros()
    @advance_to(edit items, edit scratch, edit ranks, batch_start + bit)
    spec advanced = @state(items, scratch, ranks)
    @take_run(edit items, edit scratch, edit ranks, count)
    proof run_is_swept(@state(items, scratch, ranks), advanced, before, was, batch_start, carried)
  }

  proof all_runs_are_taken(carried, @end() - batch_start)
}

// Takes in a batch that starts to be carried right behind the queue, an item at a time.
inline fn Queue.park_batch<direction, T: Any>(
  edit self,
  edit items: [T],
  edit scratch: [T],
  batch_start: Place,
  carried: u64,
) {
  spec tally = tally_of_batch(carried, batch_start, items.size)
  spec from = old @start + old @size
  spec end = batch_start + carried.bit_width()
  proved require is_spanned(tally, batch_start, carried, @start, @size)
  proved require @size + carried.count_ones() <= scratch.size
  spec line = along(old items, direction)
  spec room = along(old scratch, direction)
  claim self == Queue { ..old self, start: @start, size: @size }
  claim @start + @size == end and @size == old @size + tally[end]
  claim are_parked(along(scratch, direction), room, line, tally, old @size, from, end)
  claim have_passed(along(items, direction), line, tally, old @start, old @size, end)

  // The fields are copied so that they stay in registers.
  var start = @start, size = @size
  for bit in bits_of(carried) {
    spec upto = min(batch_start + _rest.lowest(), end)

    invariant _rest.mask == carried
    invariant from <= upto and size == @size + ones_below(carried, _rest.lowest())
    invariant are_parked(along(scratch, direction), room, line, tally, @size, from, upto)
    invariant every at in 0..items.size {
      from <= at < upto and is_marked(tally, at) or identical(along(items, direction)[at], line[at])
    }

    proof batches.bit_is_counted(carried, bit)
    park<T, direction>(edit items, batch_start + bit, edit scratch, size)
    size += 1
  }

  spec emptied = along(items, direction)
  spec var done = from
  passing = batches.holes(carried)
  for bit in bits_of(passing) {
    invariant _rest.mask == passing
    invariant is_passing(tally, @start, @size, start, done, min(batch_start + _rest.lowest(), end))
    invariant have_passed(along(items, direction), emptied, tally, @start, @size, done)

    spec before = along(items, direction)
    swap_along<T, direction>(edit items, start, batch_start + bit)
    proof one_passes(
      along(items, direction),
      before,
      emptied,
      tally,
      @start,
      @size,
      start,
      done,
      batch_start + bit,
    )
    spec done = batch_start + bit + 1
    start += 1
  }

  proof rest_is_marked(along(items, direction), emptied, tally, @start, @size, start, done, end)
  proof batches.ones_are_counted(carried)
  (@start, @size) = (start, size)
}

// Like `park_batch`, for a queue that has ranks.
inline fn Queue.rank_batch<direction, T: Any>(
  edit self,
  edit items: [T],
  edit ranks: [u16],
  batch_start: Place,
  carried: u64,
) {
  spec tally = tally_of_batch(carried, batch_start, items.size)
  spec from = old @start + old @size
  spec end = batch_start + carried.bit_width()
  proved require is_spanned(tally, batch_start, carried, @start, @size), @order is :ranked
  proved require @is_valid(items.size, 0, ranks)
  spec line = along(old items, direction)
  spec old_ranks = by_position(old ranks, old @skipped, items.size)
  spec goal =
    ranked_items(line, old_ranks, old @start, old @size) + marked_items(line, tally, from, end)
  claim self == Queue { ..old self, start: @start, size: @size }
  claim @start + @size == end and @size == old @size + tally[end]
  claim are_ranks(by_position(ranks, @skipped, items.size), @start, @size)
  claim are_ranked(along(items, direction), by_position(ranks, @skipped, items.size), @start, goal)
  claim have_passed(along(items, direction), line, tally, old @start, old @size, end)

  var start = @start, size = @size
  skipped = @skipped
  for bit in bits_of(carried) {
    spec upto = min(batch_start + _rest.lowest(), end)

    invariant _rest.mask == carried
    invariant is_ring_size(ranks.size) and skipped <= from <= upto
    invariant size == @size + ones_below(carried, _rest.lowest())
    invariant are_noted(
      by_position(ranks, skipped, line.size),
      old_ranks,
      tally,
      @start,
      @size,
      upto,
    )

    proof batches.bit_is_counted(carried, bit)
    rings.set(edit ranks, batch_start + bit - skipped, u16(size))
    size += 1
  }

  spec noted = by_position(ranks, skipped, line.size)
  proof noted_are_ranked(line, noted, old_ranks, tally, @start, @size, end)
  spec var done = from
  passing = batches.holes(carried)
  for bit in bits_of(passing) {
    spec before = along(items, direction)

    invariant _rest.mask == passing
    invariant is_ring_size(ranks.size) and skipped <= start
    invariant is_passing(tally, @start, @size, start, done, min(batch_start + _rest.lowest(), end))
    invariant have_passed(before, line, tally, @start, @size, done)
    invariant are_scattered(
      before,
      by_position(ranks, skipped, line.size),
      tally,
      start,
      done,
      end,
      goal,
    )

    at = batch_start + bit
    spec (earlier, earlier_ranks) =
      (along(items, direction), by_position(ranks, skipped, line.size))
    swap_along<T, direction>(edit items, start, at)
    rings.set(edit ranks, at - skipped, rings.get(ranks, start - skipped))
    spec (now, ranks_now) = (along(items, direction), by_position(ranks, skipped, line.size))
    proof one_passes(now, earlier, line, tally, @start, @size, start, done, at)
    proof one_is_moved(now, ranks_now, earlier, earlier_ranks, tally, start, done, at, end, goal)
    spec done = at + 1
    start += 1
  }

  spec (passed, last_ranks) = (along(items, direction), by_position(ranks, skipped, line.size))
  proof rest_is_marked(passed, line, tally, @start, @size, start, done, end)
  proof scattered_are_ranked(passed, last_ranks, tally, start, done, end, goal)
  (@start, @size) = (start, size)
}

// Takes in the items that are right behind the queue.
inline fn Queue.take_run<direction, T: Any>(
  edit self,
  edit items: [T],
  edit scratch: [T],
  edit ranks: [u16],
  count: Size,
) {
  proved require @is_valid(items.size, scratch.size, ranks), @end() + count <= items.size
  proved require @order is :kept or @size + count <= @room(scratch.size, ranks.size)
  spec was = (old self).state(old items, old scratch, old ranks)
  claim self == Queue { ..old self, size: old @size + count }
  claim @is_valid(items.size, scratch.size, ranks)
  claim identical(@line(items, scratch, ranks), was.line())
  claim if succeeds and (old self).is_in_order() { note_swap never called }

  match @order {
    :kept => {}
    :parked => {
      for rank in @size..@size + count {
        invariant every r in 0..rank {
          identical(
            along(scratch, direction)[r],
            if r < @size { was.scratch[r] } else { was.items[@start + r] },
          )
        }

        invariant every at in 0..items.size {
          was.end() <= at < @start + rank or identical(along(items, direction)[at], was.items[at])
        }

        park<T, direction>(edit items, @start + rank, edit scratch, rank)
      }
    }
    :ranked => {
      for rank in @size..@size + count {
        invariant every at in @start..@start + rank {
          by_position(ranks, @skipped, items.size)[at]
            == if at < was.end() { Int(was.ranks[at]) } else { at - @start }
        }

        rings.set(edit ranks, @start + rank - @skipped, u16(rank))
      }
    }
  }

  @size += count
  proof run_is_taken(@state(items, scratch, ranks), was)
}

// Lets the whole gap pass, so that the queue ends at `end`.
inline fn Queue.advance_to<direction, T: Any>(
  edit self,
  edit items: [T],
  edit scratch: [T],
  edit ranks: [u16],
  end: Size,
) {
  proved require @is_valid(items.size, scratch.size, ranks), @end() <= end <= items.size
  spec is_short = 0 < end - (old @start + old @size) < old @size
  proved require not is_short or @size <= @room(scratch.size, ranks.size)
  claim @is_valid(items.size, scratch.size, ranks) and @can_park == old @can_park
  claim @order == if is_short { @tracking() } else { old @order }
  claim @state(items, scratch, ranks)
    .has_advanced((old self).state(old items, old scratch, old ranks), end)
  claim if succeeds
      and (old self).is_in_order()
      and (old @size == 0 or end == old @start + old @size) {
    note_swap never called
  }

  gap = end - @end()
  if gap == 0 { return }

  if gap >= @size and (@order is :kept or @size < shortest_slide) {
    spec was = @state(items, scratch, ranks)
    @rotate_to(edit items, end)
    proof rotating_advances(@state(items, scratch, ranks), was)
  } else {
    @slide_to(edit items, edit scratch, edit ranks, end)
  }
}

inline fn Queue.rotate_to<direction, T: Any>(edit self, edit items: [T], end: Size) {
  require @start + @size <= end <= items.size
  spec moved = end - (old @start + old @size)
  claim self == Queue { ..old self, start: @start, skipped: @skipped }
  claim @start == old @start + moved and @skipped == old @skipped + moved
  claim is_rotated_within(
    along(items, direction),
    along(old items, direction),
    old @start,
    @size,
    moved,
  )
  claim if succeeds and (old @size == 0 or moved == 0) { note_swap never called }

  gap = end - @end()
  middle = if direction == forward { @size } else { gap }
  rotation.rotate(edit stretch<T, direction>(edit items, @start, end), middle)
  @skipped += gap
  @start += gap
}

simd fn Queue.slide_to<direction, T: Any>(
  edit self,
  edit items: [T],
  edit scratch: [T],
  edit ranks: [u16],
  end: Size,
) {
  require 0 < @size, @start + @size <= end <= items.size, ranks.size.is_power_of_two()
  proved require @is_valid(items.size, scratch.size, ranks)
  proved require @size <= @room(scratch.size, ranks.size)
  claim @is_valid(items.size, scratch.size, ranks) and @can_park == old @can_park
  claim @order == @tracking()
  claim @state(items, scratch, ranks)
    .has_advanced((old self).state(old items, old scratch, old ranks), end)

  @give_up_order(edit items, edit scratch, edit ranks)
  spec was = @state(items, scratch, ranks)
  slide_along<T, direction>(edit items, @start, @size, end)

  gap = end - @end()
  if @order is :ranked {
    // A whole turn of the queue leaves its ranks as they were.
    turned = if gap < @size { gap } else { gap % @size }
    prove turned == gap % @size
    rings.turn(edit ranks, @start - @skipped, @size, turned)
    @skipped += gap - turned
    prove every at in @start + gap..end {
      by_position(ranks, @skipped, items.size)[at]
        == was.ranks[@start + further(at - (@start + gap), turned, @size)]
    }
  }

  @start += gap
  proof sliding_advances(@state(items, scratch, ranks), was)
}

// Starts to track the queue's order, if it has been kept so far.
inline fn Queue.give_up_order<direction, T: Any>(
  edit self,
  edit items: [T],
  edit scratch: [T],
  edit ranks: [u16],
) {
  proved require @is_valid(items.size, scratch.size, ranks),
    @size <= @room(scratch.size, ranks.size)
  claim self == Queue { ..old self, order: @tracking() }
  claim @is_valid(items.size, scratch.size, ranks)
  claim identical(@line(items, scratch, ranks), (old self).line(old items, old scratch, old ranks))

  if @order is not :kept { return }

  proof line_is_plain(@state(items, scratch, ranks))
  @order = if @can_park { :parked } else { :ranked }
  count = replace(edit @size, 0)
  proof line_is_plain(@state(items, scratch, ranks))
  @take_run(edit items, edit scratch, edit ranks, count)
}

// Moves the queue on to `end`, and leaves its items in the order that they joined it.
internal fn Queue.finish<direction, T: Any>(
  edit self,
  edit items: [T],
  edit scratch: [T],
  edit ranks: [u16],
  end: Size,
) {
  require @start + @size <= end <= items.size, ranks.size.is_power_of_two()
  proved require @is_valid(items.size, scratch.size, ranks)
  claim @start == end - old @size and @size == old @size
  claim is_rotated_within(
    along(items, direction),
    (old self).line(old items, old scratch, old ranks),
    old @start,
    old @size,
    end - (old @start + old @size),
  )
  claim if succeeds
      and (old self).is_in_order()
      and (old @size == 0 or end == old @start + old @size) {
    note_swap never called
  }

  if @order is :kept {
    proof line_is_plain(@state(items, scratch, ranks))
    return @rotate_to(edit items, end)
  }

  @advance_to(edit items, edit scratch, edit ranks, end)
  spec was = @state(items, scratch, ranks)
  if @order is :parked {
    unpark<T, direction>(edit items, @start, end, edit scratch)
  } else {
    unrank<T, direction>(edit items, @start, end, edit scratch, edit ranks, @skipped)
  }

  proof line_is_restored(along(items, direction), was)
}

// Fills `start..end` with the items that were parked.
inline fn unpark<T: Any, direction>(edit items: [T], start: Size, end: Size, edit scratch: [T]) {
  proved require 0 <= start <= end <= items.size, end - start <= scratch.size
  claim every at in 0..items.size {
    identical(
      along(items, direction)[at],
      if start <= at < end {
        along(old scratch, direction)[at - start]
      } else {
        along(old items, direction)[at]
      },
    )
  }

  swaps.exchange(
    edit stretch<T, direction>(edit items, start, end),
    edit stretch<T, direction>(edit scratch, 0, end - start),
  )
}

// Sorts the items in `start..end` by their ranks.
inline fn unrank<T: Any, direction>(
  edit items: [T],
  start: Size,
  end: Size,
  edit scratch: [T],
  edit ranks: [u16],
  skipped: Size,
) {
  proved require is_ring_size(ranks.size), 0 <= skipped <= start <= end <= items.size
  proved require end - start <= ranks.size
  proved require are_ranks(by_position(ranks, skipped, items.size), start, end - start)
  spec line = along(old items, direction)
  spec old_ranks = by_position(old ranks, skipped, items.size)
  claim are_ranked(line, old_ranks, start, along(items, direction)[start..end])
  claim every at in 0..items.size {
    start <= at < end or identical(along(items, direction)[at], line[at])
  }

  size = end - start
  first = rings.unroll(edit ranks, start - skipped, size)
  edit destinations = ranks[first..first + size]
  prove every at in 0..size { destinations[at] == old_ranks[start + at] }
  if direction == backward { mirror(edit destinations) }
  prove every at in 0..size {
    destinations[at]
      == if direction == forward {
        Int(old_ranks[start + at])
      } else {
        size - 1 - old_ranks[end - 1 - at]
      }
  }

  spec table = destinations
  permuting.permute(
    edit stretch<T, direction>(edit items, start, end),
    edit destinations,
    edit scratch,
  )
  prove every at in start..end {
    identical(line[at], along(items, direction)[start + old_ranks[at]])
  } by {
    prove table[if direction == forward { at - start } else { end - 1 - at }] < size
  }
}

// Makes a table count from the other end.
inline fn mirror(edit destinations: [u16]) {
  spec last = (old destinations).size - 1
  claim every at in 0..destinations.size {
    destinations[at] == last - (old destinations)[last - at]
  }

  destinations.reverse()
  for at in 0..destinations.size {
    invariant every i in 0..destinations.size {
      destinations[i]
        == if i < at {
          last - (old destinations)[last - i]
        } else {
          Int((old destinations)[last - i])
        }
    }

    destinations[at] = u16(destinations.size - 1 - destinations[at])
  }
}

internal inline fn index_of<direction>(size: Size, position: Place) -> Int {
  if direction == forward { position } else { size - 1 - position }
}

internal inline fn stretch<T: Any, direction>(items: [T], start: Size, end: Size) -> edit [T] {
  if direction == forward { items[start..end] } else { items[items.size - end..items.size - start] }
}

// Has all the items up to `end` pass the `size` that begin at `start`.
inline fn slide_along<T: Any, direction>(edit items: [T], start: Size, size: Size, end: Size) {
  require start < start + size <= end <= items.size
  claim has_slid(along(items, direction), along(old items, direction), start, size, end)

  if direction == forward {
    swaps.slide_down(edit stretch<T, direction>(edit items, start, end), size)
  } else {
    swaps.slide_up(edit stretch<T, direction>(edit items, start, end), size)
  }
}

internal inline fn swap_along<T: Any, direction>(edit items: [T], one: Int, other: Int) {
  proved require 0 <= one < items.size, 0 <= other < items.size
  claim identical(along(items, direction), swapped(along(old items, direction), one, other))

  (i, j) = (index_of<direction>(items.size, one), index_of<direction>(items.size, other))
  swaps.swap_at(edit items, i, j)
}

internal inline fn park<T: Any, direction>(
  edit items: [T],
  position: Int,
  edit scratch: [T],
  rank: Int,
) {
  proved require 0 <= position < items.size, 0 <= rank < scratch.size
  spec line = along(old items, direction)
  spec room = along(old scratch, direction)
  claim identical(along(items, direction), line.with_item_at(position, room[rank]))
  claim identical(along(scratch, direction), room.with_item_at(rank, line[position]))

  (i, j) = (index_of<direction>(items.size, position), index_of<direction>(scratch.size, rank))
  swaps.swap_pair(edit items[i], edit scratch[j])
}
