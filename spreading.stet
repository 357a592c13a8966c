// Undoes a gather, by spreading the items of its span out to the rows that they came from.
//
// Each side of the position is spread by itself. Its places count in the direction that gathering
// carried its items, and so do the ranks of its rows, so the farthest row has rank 0.

import ./drags
import ./queues { backward, forward, index_of, stretch }
import ./rotation

// The move has to fit the list.
pub fn put_back<T: Any>(edit items: [T], edit scratch: [T], rows: [Int], position: Size) {
  left = drags.selected_before(rows, position)
  spread<T, forward>(edit items, edit scratch, rows[..left], position)
  spread<T, backward>(edit items, edit scratch, rows[left..], items.size - position)
}

inline fn place_of<direction>(rows: [Int], rank: Size, size: Size) -> Size {
  index_of<direction>(size, rows[index_of<direction>(rows.size, rank)])
}

// Sends the items that are just before `end` to these rows, one to each.
fn spread<T: Any, direction>(edit items: [T], edit scratch: [T], rows: [Int], end: Size) {
  count = rows.size
  if count == 0 { return }

  // Neighboring rows take one rotation, which writes nothing if they're at the end already.
  if rows[count - 1] - rows[0] == count - 1 {
    first = place_of<direction>(rows, 0, items.size)
    return rotate_along<T, direction>(edit items, first, end - count, end)
  }

  // The farther half goes back to just before the first row of the nearer one.
  half = count / 2
  middle = place_of<direction>(rows, half, items.size)
  rotate_along<T, direction>(edit items, middle - half, end - count, end - count + half)

  // allow(deep-input): Each level halves the number of rows.
  spread<T, direction>(edit items, edit scratch, stretch<Int, direction>(rows, 0, half), middle)
  spread<T, direction>(edit items, edit scratch, stretch<Int, direction>(rows, half, count), end)
}

// Exchanges `start..middle` with `middle..end`.
inline fn rotate_along<T: Any, direction>(edit items: [T], start: Size, middle: Size, end: Size) {
  first_size = if direction == forward { middle - start } else { end - middle }
  rotation.rotate(edit stretch<T, direction>(edit items, start, end), first_size)
}
