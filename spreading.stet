// Undoes a gather, by spreading the items of its span out to the rows that they came from.
//
// Each side of the position is spread by itself. Its places count in the direction that gathering
// carried its items, and so do the ranks of its rows, so the farthest row has rank 0.

part proofs/spreads

import ./moves { are_ascending, are_inside, count_below, count_splits, fits, is_put_back }
import ./permuting { is_shuffle, leads_to, misplaced }
import ./queues { along, backward, forward, index_of, park, stretch, swap_along }
import ./rings { is_ring_size, rank_at }
import ./rotation { further, is_rotated_within }
import ./swaps

internal fn put_back<T: Any>(edit items: [T], edit scratch: [T], rows: [Int], position: Size) {
  proved require fits(items.size, rows, position)
  claim is_put_back(items, old items, rows, position)

  proof moves.neighbors_are_enough(rows)
  proof count_splits(rows, position)
  left = moves.selected_before(rows, position)
  spread<T, forward>(edit items, edit scratch, rows[..left], position)
  spec halfway = items
  spread<T, backward>(edit items, edit scratch, rows[left..], items.size - position)
  proof sides_are_put_back(items, halfway, old items, rows, position)
}

inline fn place_of<direction>(rows: [Int], rank: Size, size: Size) -> Size {
  proved require rank < rows.size, are_inside(size, rows)
  claim result == places_of(rows, size, direction)[rank]

  index_of<direction>(size, rows[index_of<direction>(rows.size, rank)])
}

// Sends the items that are just before `end` to these rows, one to each.
fn spread<T: Any, direction>(edit items: [T], edit scratch: [T], rows: [Int], end: Size) {
  spec places = places_of(rows, items.size, direction)
  proved require are_inside(items.size, rows), are_before(places, end, items.size)
  decreases rows.size
  claim is_spread(along(items, direction), along(old items, direction), places, end)

  count = rows.size
  spec was = along(items, direction)
  if count == 0 { return }

  // Neighboring rows take one rotation, which writes nothing if they're at the end already.
  if rows[count - 1] - rows[0] == count - 1 {
    first = place_of<direction>(rows, 0, items.size)
    rotate_along<T, direction>(edit items, first, end - count, end)
    proof run_is_spread(along(items, direction), was, places, end)
    return
  }

  if count <= max(scratch.size, permuting.capacity) {
    return spread_block<T, direction>(edit items, edit scratch, rows, end)
  }

  // The farther half goes back to just before the first row of the nearer one.
  half = count / 2
  middle = place_of<direction>(rows, half, items.size)
  rotate_along<T, direction>(edit items, middle - half, end - count, end - count + half)
  spec rotated = along(items, direction)
  farther = stretch<Int, direction>(rows, 0, half)
  nearer = stretch<Int, direction>(rows, half, count)
  prove places_of(farther, items.size, direction) == places[..half]
  prove places_of(nearer, items.size, direction) == places[half..]

  // allow(deep-input): Each level halves the number of rows.
  spread<T, direction>(edit items, edit scratch, farther, middle)
  spec halfway = along(items, direction)
  spread<T, direction>(edit items, edit scratch, nearer, end)
  proof halves_are_spread(along(items, direction), halfway, rotated, was, places, half, end)
}

// The items go back as a queue, which leaves its last one at each row that it comes to. That
// shuffles them. So they wait in the scratch, whose own values stand in for them, or if there's no
// room, they're first put in the order that the shuffling will undo.
fn spread_block<T: Any, direction>(edit items: [T], edit scratch: [T], rows: [Int], end: Size) {
  spec places = places_of(rows, items.size, direction)
  proved require are_inside(items.size, rows), are_before(places, end, items.size)
  proved require rows.size <= max(scratch.size, permuting.capacity)
  claim is_spread(along(items, direction), along(old items, direction), places, end)

  spec was = along(items, direction)
  spec selected = was[end - rows.size..end]
  can_park = rows.size <= scratch.size
  if can_park {
    swaps.exchange(
      edit stretch<T, direction>(edit items, end - rows.size, end),
      edit stretch<T, direction>(edit scratch, 0, rows.size),
    )
  } else {
    permuting.with_table(rows.size, (edit ranks) => {
      shuffle_ahead<T, direction>(edit items, edit ranks, rows, end)
    })
  }

  var queue_end = end
  for rank in reverse 0..rows.size {
    invariant queue_end == end_of_queue(places, end, rank)
    invariant has_retreated(along(items, direction), was, places, end, rank)
    invariant if can_park {
      every r in 0..rank { identical(along(scratch, direction)[r], selected[r]) }
    } else {
      is_ranked(along(items, direction), selected, places, end, rank)
    }

    place = place_of<direction>(rows, rank, items.size)
    spec before = along(items, direction)
    retreat<T, direction>(edit items, queue_end, rank + 1, queue_end - place - 1)
    spec moved = along(items, direction)
    proof if not can_park { last_is_dropped(moved, before, selected, places, end, rank) }
    if can_park { park<T, direction>(edit items, place, edit scratch, rank) }
    proof one_more_row(along(items, direction), moved, before, was, places, end, rank)
    queue_end = place
  }

  proof all_have_retreated(along(items, direction), was, places, end)
}

// Moves the queue of `size` items that ends at `end` back past the `gap` before it. A long gap
// leaves it in order. A short one changes places with its last items, which so become its first.
inline fn retreat<T: Any, direction>(edit items: [T], end: Size, size: Size, gap: Size) {
  proved require 0 < size, size + gap <= end <= items.size
  claim is_retreat(along(items, direction), along(old items, direction), end, size, gap)

  if gap >= size {
    return rotate_along<T, direction>(edit items, end - size - gap, end - size, end)
  }

  for at in end - gap..end {
    invariant swaps.is_exchanged(
      along(items, direction),
      along(old items, direction),
      end - gap - size,
      end - gap,
      at - (end - gap),
    )

    swap_along<T, direction>(edit items, at - size, at)
  }
}

// Finds the rank that each item of the queue will be left at, by running its retreat in reverse on
// a ring of ranks, and puts the item of that rank there.
fn shuffle_ahead<T: Any, direction>(edit items: [T], edit ranks: [u16], rows: [Int], end: Size) {
  require ranks.size.is_power_of_two()
  spec places = places_of(rows, items.size, direction)
  proved require is_ring_size(ranks.size), rows.size <= ranks.size
  proved require are_inside(items.size, rows), are_before(places, end, items.size)
  spec was = along(old items, direction)
  claim is_ranked(along(items, direction), was[end - rows.size..end], places, end, rows.size)
  claim every at in 0..items.size {
    end - rows.size <= at < end or identical(along(items, direction)[at], was[at])
  }

  var start: Size = 0
  for rank in 0..rows.size {
    invariant start + rank <= end_of_queue(places, end, rank)
    invariant every at in start..start + rank {
      rank_at(ranks, at) == ranks_of(places, end, rank)[at - start]
    }

    proof queue_turns(places, end, rank)
    rings.set(edit ranks, start + rank, u16(rank))
    next = if rank + 1 < rows.size { place_of<direction>(rows, rank + 1, items.size) } else { end }
    gap = next - place_of<direction>(rows, rank, items.size) - 1
    if gap <= rank {
      rings.turn(edit ranks, start, rank + 1, gap)
      start += gap
    }
  }

  first = rings.unroll(edit ranks, start, rows.size)
  edit sources = ranks[first..first + rows.size]
  proof ranks_are_shuffled(places, end, rows.size)
  prove every at in 0..rows.size { sources[at] == ranks_of(places, end, rows.size)[at] }
  pull<T, direction>(edit items, end - rows.size, edit sources)
}

// Gives the place `start + i` the item from `start + sources[i]`, and spoils the sources.
fn pull<T: Any, direction>(edit items: [T], start: Size, edit sources: [u16]) {
  proved require is_shuffle(sources), start + sources.size <= items.size
  spec was = along(old items, direction)
  spec end = start + (old sources).size
  claim every i in 0..sources.size {
    identical(along(items, direction)[start + i], was[start + (old sources)[i]])
  }

  claim every at in 0..items.size {
    start <= at < end or identical(along(items, direction)[at], was[at])
  }

  spec goal = sources.map(source => was[start + source])
  for first in 0..sources.size {
    invariant is_pulling(along(items, direction), was, start, sources, goal, first)

    // Each swap gives one place its item, and hands the one that `first` wants along its cycle.
    while sources[first] != first {
      invariant is_pulling(along(items, direction), was, start, sources, goal, first)
      decreases misplaced(sources)

      at = sources[first]
      spec before = along(items, direction)
      proof one_is_pulled(before, was, start, sources, goal, first)
      swap_along<T, direction>(edit items, start + at, start + sources[at])
      sources.swap(first, at)
    }
  }
}

// Exchanges `start..middle` with `middle..end`.
inline fn rotate_along<T: Any, direction>(edit items: [T], start: Size, middle: Size, end: Size) {
  proved require start <= middle <= end <= items.size
  claim is_rotated_within(
    along(items, direction),
    along(old items, direction),
    start,
    middle - start,
    end - middle,
  )

  first_size = if direction == forward { middle - start } else { end - middle }
  rotation.rotate(edit stretch<T, direction>(edit items, start, end), first_size)
}
