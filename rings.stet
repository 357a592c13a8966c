// Keeps a rank for each of the last few positions, in a table that wraps around.

import ./fetching { Place }
import ./permuting
import ./rotation { further }

// These are the sizes that `permuting.with_table` lends.
pub spec fn is_ring_size(size: Int) -> Bool {
  size == 256 or size == 2048 or size == permuting.capacity
}

spec fn slot_of(size: Int, position: Int) -> Int {
  opaque

  require is_ring_size(size)
  claim 0 <= result < size

  position.floor_mod(size)
}

pub spec fn rank_at(ranks: [u16], position: Int) -> u16 {
  require is_ring_size(ranks.size)

  ranks[slot_of(ranks.size, position)]
}

// The slots of one turn follow each other, so no two of them are the same.
proof fn slots_follow(size: Int, start: Int) {
  require is_ring_size(size)
  claim every position in start..start + size {
    slot_of(size, position) == further(slot_of(size, start), position - start, size)
  }

  prove every position in start..start + size {
    slot_of(size, position) == further(slot_of(size, start), position - start, size)
  } by {
    unfold slot_of(size, position)
    unfold slot_of(size, start)
    cases size == 256
    cases size == 2048
  }
}

inline fn slot(ranks: [u16], position: Int) -> Int {
  proved require is_ring_size(ranks.size), position >= 0
  claim result == slot_of(ranks.size, position)

  proof unfold slot_of(ranks.size, position)
  position & (ranks.size - 1)
}

internal inline fn get(ranks: [u16], position: Int) -> u16 {
  proved require is_ring_size(ranks.size), position >= 0
  claim result == rank_at(ranks, position)

  ranks[slot(ranks, position)]
}

internal inline fn set(edit ranks: [u16], position: Int, rank: u16) {
  proved require is_ring_size(ranks.size), position >= 0
  claim every other in position - ranks.size + 1..position + ranks.size {
    rank_at(ranks, other) == if other == position { rank } else { rank_at(old ranks, other) }
  }

  proof slots_follow(ranks.size, position)
  proof slots_follow(ranks.size, position - ranks.size + 1)
  ranks[slot(ranks, position)] = rank
}

// Whether the first `count` of the `size` ranks from `start` have gone behind the others.
pub spec fn is_turned(now: [u16], was: [u16], start: Int, size: Int, count: Int) -> Bool {
  now.size == was.size
    and is_ring_size(was.size)
    and every at in start + count..start + count + size {
      rank_at(now, at) == rank_at(was, if at < start + size { at } else { at - size })
    }
}

// Copies the first `count` of the `size` ranks from `start` to just behind the last.
internal inline fn turn(edit ranks: [u16], start: Place, size: Size, count: Int) {
  require ranks.size.is_power_of_two()
  proved require is_ring_size(ranks.size), start >= 0, 0 <= count <= size <= ranks.size
  claim is_turned(ranks, old ranks, start, size, count)

  var done = 0
  while done < count {
    invariant 0 <= done <= count and is_turned(ranks, old ranks, start, size, done)
    decreases count - done

    (from, to) = (slot(ranks, start + done), slot(ranks, start + done + size))
    copied = min(count - done, ranks.size - max(from, to))
    spec before = ranks
    ranks.copy_items(from, to, copied)
    proof copy_turns(ranks, before, start + done, size, copied)
    done += copied
  }
}

proof fn copy_turns(now: [u16], was: [u16], start: Int, size: Int, count: Int) {
  require is_ring_size(was.size), now.size == was.size, 0 <= count <= size <= was.size

  spec (from, to) = (slot_of(was.size, start), slot_of(was.size, start + size))

  require max(from, to) + count <= was.size
  require every at in 0..was.size {
    now[at] == was[if to <= at < to + count { at - to + from } else { at }]
  }

  claim is_turned(now, was, start, size, count)

  slots_follow(was.size, start)
  slots_follow(was.size, start + size)
  prove every at in start + count..start + size { rank_at(now, at) == rank_at(was, at) } by {
    slots_follow(was.size, at)
  }

  prove every at in start + size..start + size + count {
    rank_at(now, at) == rank_at(was, at - size)
  }
}

// Puts the `size` ranks from `start` side by side, and returns the index of the first.
internal inline fn unroll(edit ranks: [u16], start: Int, size: Int) -> Int {
  proved require is_ring_size(ranks.size), start >= 0, 0 <= size <= ranks.size
  claim 0 <= result <= ranks.size - size
  claim every at in 0..size { ranks[result + at] == rank_at(old ranks, start + at) }

  proof slots_follow(ranks.size, start)
  first = slot(ranks, start)
  if first + size <= ranks.size { return first }

  ranks.rotate_left(first)
  0
}
