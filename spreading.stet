// Undoes a gather, by spreading the items of its span out to the rows that they came from.
//
// Each side of the position is spread by itself. Its places count in the direction that gathering
// carried its items, and so do the ranks of its rows, so the farthest row has rank 0.

import ./drags
import ./moves
import ./permuting
import ./queues { backward, forward, index_of, park, stretch, swap_along }
import ./rings
import ./rotation

// The move has to fit the list.
pub fn put_back<T: Any>(edit items: [T], edit scratch: [T], rows: [Int], position: Size) {
  left = drags.selected_before(rows, position)
  spread<T, forward>(edit items, edit scratch, rows[..left], position)
  spread<T, backward>(edit items, edit scratch, rows[left..], items.size - position)
}

inline fn place_of<direction>(rows: [Int], rank: Size, size: Size) -> Size {
  index_of<direction>(size, rows[index_of<direction>(rows.size, rank)])
}

// Sends the items that are just before `end` to these rows, one to each.
fn spread<T: Any, direction>(edit items: [T], edit scratch: [T], rows: [Int], end: Size) {
  count = rows.size
  if count == 0 { return }

  // Neighboring rows take one rotation, which writes nothing if they're at the end already.
  if rows[count - 1] - rows[0] == count - 1 {
    first = place_of<direction>(rows, 0, items.size)
    return rotate_along<T, direction>(edit items, first, end - count, end)
  }

  if count <= scratch.size {
    return spread_from_scratch<T, direction>(edit items, edit scratch, rows, end)
  }

  if count <= permuting.capacity { return spread_by_ranks<T, direction>(edit items, rows, end) }

  // The farther half goes back to just before the first row of the nearer one.
  half = count / 2
  middle = place_of<direction>(rows, half, items.size)
  rotate_along<T, direction>(edit items, middle - half, end - count, end - count + half)

  // allow(deep-input): Each level halves the number of rows.
  spread<T, direction>(edit items, edit scratch, stretch<Int, direction>(rows, 0, half), middle)
  spread<T, direction>(edit items, edit scratch, stretch<Int, direction>(rows, half, count), end)
}

// The items go back as a queue, which leaves its last one at each row that it comes to. That
// shuffles them, so here they wait in the scratch, whose own values stand in for them.
fn spread_from_scratch<T: Any, direction>(
  edit items: [T],
  edit scratch: [T],
  rows: [Int],
  end: Size,
) {
  moves.exchange(
    edit stretch<T, direction>(edit items, end - rows.size, end),
    edit stretch<T, direction>(edit scratch, 0, rows.size),
  )

  var queue_end = end
  for rank in reverse 0..rows.size {
    place = place_of<direction>(rows, rank, items.size)
    retreat<T, direction>(edit items, queue_end, rank + 1, queue_end - place - 1)
    park<T, direction>(edit items, place, edit scratch, rank)
    queue_end = place
  }
}

// With no room for them, the items are first put in the order that the shuffling will undo.
fn spread_by_ranks<T: Any, direction>(edit items: [T], rows: [Int], end: Size) {
  permuting.with_table(rows.size, (edit ranks) => {
    first = rank_queue<direction>(edit ranks, rows, end, items.size)
    arrange<T, direction>(edit items, end - rows.size, edit ranks[first..first + rows.size])
  })

  var queue_end = end
  for rank in reverse 0..rows.size {
    place = place_of<direction>(rows, rank, items.size)
    retreat<T, direction>(edit items, queue_end, rank + 1, queue_end - place - 1)
    queue_end = place
  }
}

// Moves the queue of `size` items that ends at `end` back past the `gap` before it. A long gap
// leaves it in order. A short one changes places with its last items, which so become its first.
inline fn retreat<T: Any, direction>(edit items: [T], end: Size, size: Size, gap: Size) {
  if gap >= size {
    return rotate_along<T, direction>(edit items, end - size - gap, end - size, end)
  }

  for at in end - gap..end { swap_along<T, direction>(edit items, at - size, at) }
}

// Finds the rank that each item of the queue will be left at, by running its retreat in reverse on
// a ring of ranks. Returns the index from which they're side by side.
fn rank_queue<direction>(edit ranks: [u16], rows: [Int], end: Size, size: Size) -> Size {
  require ranks.size.is_power_of_two()

  var start = 0
  for rank in 0..rows.size {
    rings.set(edit ranks, start + rank, u16(rank))
    next = if rank + 1 < rows.size { place_of<direction>(rows, rank + 1, size) } else { end }
    gap = next - place_of<direction>(rows, rank, size) - 1
    if gap <= rank {
      rings.turn(edit ranks, start, rank + 1, gap)
      start += gap
    }
  }

  rings.unroll(edit ranks, start, rows.size)
}

// Gives each place from `start` on the item of its rank, and spoils the ranks.
fn arrange<T: Any, direction>(edit items: [T], start: Size, edit ranks: [u16]) {
  for first in 0..ranks.size {
    // The item from `first` is handed along its cycle, to the place that wants it.
    var at = first
    while ranks[at] != first {
      from = replace(edit ranks[at], u16(at))
      swap_along<T, direction>(edit items, start + at, start + from)
      at = from
    }

    ranks[at] = u16(at)
  }
}

// Exchanges `start..middle` with `middle..end`.
inline fn rotate_along<T: Any, direction>(edit items: [T], start: Size, middle: Size, end: Size) {
  first_size = if direction == forward { middle - start } else { end - middle }
  rotation.rotate(edit stretch<T, direction>(edit items, start, end), first_size)
}
