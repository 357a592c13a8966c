// What a queue's tables stand for, and why each of its steps is part of a sweep.

part of queues

// The items in the order that a queue comes to them.
pub spec fn along<T: Exact>(items: [T], direction: Int) -> [T] {
  opaque

  claim result.size == items.size
  claim every at in 0..items.size {
    identical(result[at], items[if direction == forward { at } else { items.size - 1 - at }])
  }

  if direction == forward { items } else { items.reversed() }
}

pub proof fn forward_is_plain<T: Exact>(items: [T]) {
  claim identical(along(items, forward), items)
}

// The rank that the ring has for each position in a slice of this size.
spec fn by_position(ranks: [u16], skipped: Int, size: Int) -> [u16] {
  opaque

  require is_ring_size(ranks.size), size >= 0
  claim result.size == size
  claim every at in 0..size { result[at] == rank_at(ranks, at - skipped) }

  range_list(0, size).map(at => rank_at(ranks, at - skipped))
}

// Whether the `size` ranks from `start` are the numbers below that, each exactly once.
spec fn are_ranks(ranks: [u16], start: Int, size: Int) -> Bool {
  0 <= start <= start + size <= ranks.size and every j in start..start + size {
    ranks[j] < size and every i in start..j { ranks[i] != ranks[j] }
  }
}

// Whether the items from `start` are those of `load`, each with its position there as its rank.
spec fn are_ranked<T: Exact>(items: [T], ranks: [u16], start: Int, load: [T]) -> Bool {
  0 <= start <= start + load.size <= items.size
    and ranks.size == items.size
    and every at in start..start + load.size {
      ranks[at] < load.size and identical(items[at], load[ranks[at]])
    }
}

spec fn ranked_items<T: Exact>(items: [T], ranks: [u16], start: Int, size: Int) -> [T] {
  opaque

  require are_ranks(ranks, start, size), ranks.size == items.size
  claim result.size == size and are_ranked(items, ranks, start, result)

  proof permuting.goal_exists(items[start..start + size], ranks[start..start + size])

  permuting.permuted(items[start..start + size], ranks[start..start + size])
}

proof fn ranks_decide<T: Exact>(items: [T], ranks: [u16], start: Int, load: [T]) {
  require are_ranks(ranks, start, load.size), are_ranked(items, ranks, start, load)
  claim identical(load, ranked_items(items, ranks, start, load.size))

  end = start + load.size
  permuting.goal_is_unique(
    items[start..end],
    ranks[start..end],
    load,
    ranked_items(items, ranks, start, load.size),
  )
}

// A queue and all that it works on, with no direction and no ring.
pub spec data State<T: Exact> {
  items: List<T>,
  scratch: List<T>,
  ranks: List<u16>,
  start: Int,
  size: Int,
  is_parked: Bool,
  is_ranked: Bool,
}

pub spec fn Queue.state<direction, T: Exact>(
  self,
  items: [T],
  scratch: [T],
  ranks: [u16],
) -> State<T> {
  require is_ring_size(ranks.size)

  State {
    items: along(items, direction),
    scratch: along(scratch, direction),
    ranks: by_position(ranks, @skipped, items.size),
    start: @start,
    size: @size,
    is_parked: @order is :parked,
    is_ranked: @order is :ranked,
  }
}

pub spec fn State.end(self) -> Int { @start + @size }

pub spec fn State.is_valid(self) -> Bool {
  0 <= @start <= @end() <= @items.size
    and @ranks.size == @items.size
    and not (@is_parked and @is_ranked)
    and (not @is_parked or @size <= @scratch.size)
    and (not @is_ranked or are_ranks(@ranks, @start, @size))
}

spec fn State.is_like(self, other: State<T>) -> Bool {
  @items.size == other.items.size
    and @is_parked == other.is_parked
    and @is_ranked == other.is_ranked
}

// The carried items, in the order that they joined the queue.
pub spec fn State.load(self) -> [T] {
  require @is_valid()

  if @is_parked {
    @scratch[..@size]
  } else if @is_ranked {
    ranked_items(@items, @ranks, @start, @size)
  } else {
    @items[@start..@end()]
  }
}

pub spec fn State.line(self) -> [T] {
  opaque

  require @is_valid()
  claim result.size == @items.size

  @items[..@start] + @load() + @items[@end()..]
}

pub proof fn line_has_load<T: Exact>(state: State<T>) {
  require state.is_valid()
  claim state.load().size == state.size
  claim every at in 0..state.items.size {
    identical(
      state.line()[at],
      if state.start <= at < state.end() {
        state.load()[at - state.start]
      } else {
        state.items[at]
      },
    )
  }

  unfold state.line()
}

pub proof fn line_is_plain<T: Exact>(state: State<T>) {
  require state.is_valid(), state.size == 0 or not (state.is_parked or state.is_ranked)
  claim identical(state.line(), state.items)

  line_has_load(state)
}

proof fn line_is_restored<T: Exact>(items: [T], was: State<T>) {
  require was.is_valid(), was.is_parked or was.is_ranked, items.size == was.items.size
  require every at in 0..items.size {
    was.start <= at < was.end() or identical(items[at], was.items[at])
  }

  require not was.is_parked
    or every at in was.start..was.end() { identical(items[at], was.scratch[at - was.start]) }
  require not was.is_ranked
    or are_ranked(was.items, was.ranks, was.start, items[was.start..was.end()])
  claim identical(items, was.line())

  line_has_load(was)
  if was.is_ranked {
    ranks_decide(was.items, was.ranks, was.start, items[was.start..was.end()])
  }

  prove every at in 0..items.size { identical(items[at], was.line()[at]) }
}

proof fn run_is_taken<T: Exact>(now: State<T>, was: State<T>) {
  require was.is_valid(), now.is_like(was), now.ranks.size == was.ranks.size
  require now.start == was.start, was.end() <= now.end() <= was.items.size
  require not was.is_parked
    or now.size <= now.scratch.size and every rank in 0..now.size {
      identical(
        now.scratch[rank],
        if rank < was.size { was.scratch[rank] } else { was.items[was.start + rank] },
      )
    }

  require not was.is_ranked or every at in was.start..now.end() {
    now.ranks[at] == if at < was.end() { Int(was.ranks[at]) } else { at - was.start }
  }

  require every at in 0..was.items.size {
    was.is_parked and was.end() <= at < now.end() or identical(now.items[at], was.items[at])
  }

  claim now.is_valid() and identical(now.line(), was.line())

  prove now.is_valid()

  load = was.load() + was.items[was.end()..now.end()]
  line_has_load(was)
  line_has_load(now)
  if was.is_ranked { ranks_decide(now.items, now.ranks, now.start, load) }
  prove identical(now.load(), load)
  prove every at in 0..was.items.size { identical(now.line()[at], was.line()[at]) }
}

// Whether the same items are carried as before, and all the others up to `end` have passed them.
spec fn State.has_advanced(self, was: State<T>, end: Int) -> Bool {
  @is_valid()
    and was.is_valid()
    and @size == was.size
    and @end() == end
    and is_rotated_within(@line(), was.line(), was.start, was.size, end - was.end())
}

proof fn load_advances<T: Exact>(now: State<T>, was: State<T>) {
  require now.is_valid(), was.is_valid(), now.items.size == was.items.size
  require now.size == was.size, was.start <= now.start, identical(now.load(), was.load())
  require every at in 0..was.items.size {
    now.start <= at < now.end()
      or identical(
        now.items[at],
        was.items[if was.start <= at < now.start { at + was.size } else { at }],
      )
  }

  claim now.has_advanced(was, now.end())

  line_has_load(was)
  line_has_load(now)
}

proof fn rotating_advances<T: Exact>(now: State<T>, was: State<T>) {
  spec gap = now.start - was.start

  require was.is_valid(), now.is_like(was), now.size == was.size, now.ranks.size == was.ranks.size
  require is_rotated_within(now.items, was.items, was.start, was.size, gap)
  require identical(now.scratch, was.scratch)
  require every at in now.start..now.end() { now.ranks[at] == was.ranks[at - gap] }

  claim now.has_advanced(was, now.end())

  prove now.is_valid()
  if was.is_ranked { ranks_decide(now.items, now.ranks, now.start, was.load()) }
  load_advances(now, was)
}

// Whether the items up to `end` have each passed by swapping with the first of the `size` others.
spec fn has_slid<T: Exact>(now: [T], was: [T], start: Int, size: Int, end: Int) -> Bool {
  now.size == was.size
    and 0 <= start < start + size <= end <= was.size
    and every at in 0..was.size {
      from = if at < start or at >= end {
        at
      } else if at < end - size {
        at + size
      } else {
        start + (at - start) % size
      }

      identical(now[at], was[from])
    }
}

proof fn turning_wraps(gap: Int, size: Int, steps: Int) {
  require gap >= 0, 0 <= steps < size
  claim (gap + steps) % size == further(steps, gap % size, size)
}

proof fn sliding_advances<T: Exact>(now: State<T>, was: State<T>) {
  require was.is_valid(), was.is_parked or was.is_ranked
  require now.is_like(was), now.size == was.size, now.ranks.size == was.ranks.size
  require has_slid(now.items, was.items, was.start, was.size, now.end())
  require identical(now.scratch, was.scratch)

  spec gap = now.start - was.start
  spec turned = gap % was.size

  require not was.is_ranked or every at in now.start..now.end() {
    now.ranks[at] == was.ranks[was.start + further(at - now.start, turned, was.size)]
  }

  claim now.has_advanced(was, now.end())

  prove 0 <= turned < was.size
  prove now.is_valid()
  if was.is_ranked {
    prove every at in now.start..now.end() {
      identical(now.items[at], was.items[was.start + further(at - now.start, turned, was.size)])
    } by {
      turning_wraps(gap, was.size, at - now.start)
    }

    ranks_decide(now.items, now.ranks, now.start, was.load())
  }

  load_advances(now, was)
}

// Whether the queue has swept part of a batch, and ends with a carried item if it has moved at all.
pub spec fn State.has_swept(self, was: State<T>, batch_start: Int, carried: u64) -> Bool {
  @is_valid()
    and was.is_valid()
    and @items.size == was.items.size
    and was.end() <= @end()
    and (@end() == was.end() or has_bit(carried, @end() - batch_start - 1))
    and ones_below(carried, was.end() - batch_start) == 0
    and @size == was.size + ones_below(carried, @end() - batch_start)
    and is_swept(
      @line(),
      was.line(),
      tally_of_batch(carried, batch_start, @items.size),
      was.start,
      was.size,
      @end(),
    )
}

pub spec fn State.has_taken(self, was: State<T>, batch_start: Int, carried: u64) -> Bool {
  @has_swept(was, batch_start, carried)
    and @size == was.size + carried.count_ones()
    and every bit in 0..batch_size { not has_bit(carried, bit) or batch_start + bit < @end() }
}

// Whether `end` is outside a run, and after just those runs that start before `next`.
spec fn are_runs_taken(carried: u64, end: Int, next: Int) -> Bool {
  not (has_bit(carried, end - 1) and has_bit(carried, end))
    and every bit in 0..batch_size { not starts_run(carried, bit) or (bit < next) == (bit < end) }
}

proof fn no_run_is_taken<T: Exact>(was: State<T>, batch_start: Int, carried: u64) {
  require was.is_valid()
  require every bit in 0..batch_size { not has_bit(carried, bit) or was.end() <= batch_start + bit }
  claim was.has_swept(was, batch_start, carried)

  batches.none_below(carried, was.end() - batch_start)
  tallies.batch_is_tallied(carried, batch_start, was.items.size)
  tallies.taking_sweeps(
    was.line(),
    tally_of_batch(carried, batch_start, was.items.size),
    was.start,
    was.size,
    was.end(),
  )
}

proof fn next_run(carried: u64, end: Int, bit: Int, count: Int) {
  require are_runs_taken(carried, end, bit), starts_run(carried, bit), count >= 0
  require not has_bit(carried, bit + count), every k in bit..bit + count { has_bit(carried, k) }
  claim end <= bit and count > 0 and has_bit(carried, bit + count - 1)
  claim every k in end..bit { not has_bit(carried, k) }
  claim ones_below(carried, bit) == ones_below(carried, end)
  claim ones_below(carried, bit + count) == ones_below(carried, bit) + count <= carried.count_ones()

  batches.clear_until_run(carried, end, bit)
  batches.ones_between(carried, end, bit)
  batches.ones_between(carried, bit, bit + count)
  prove count > 0 and has_bit(carried, bit + count - 1)
  batches.bit_is_counted(carried, bit + count - 1)
}

proof fn all_runs_are_taken(carried: u64, end: Int) {
  require are_runs_taken(carried, end, batch_size)
  claim ones_below(carried, end) == carried.count_ones()
  claim every bit in 0..batch_size { not has_bit(carried, bit) or bit < end }

  batches.ones_are_counted(carried)
  if end <= batch_size {
    batches.clear_until_run(carried, end, batch_size)
    batches.ones_between(carried, end, batch_size)
  } else {
    batches.ones_between(carried, batch_size, end)
  }
}

// The queue was `before`, then `advanced` to a run, and has now taken it in.
proof fn run_is_swept<T: Exact>(
  now: State<T>,
  advanced: State<T>,
  before: State<T>,
  was: State<T>,
  batch_start: Int,
  carried: u64,
) {
  require before.has_swept(was, batch_start, carried), advanced.has_advanced(before, advanced.end())
  require now.is_valid(), identical(now.line(), advanced.line()), now.start == advanced.start
  require advanced.end() < now.end(), has_bit(carried, now.end() - batch_start - 1)
  require ones_below(carried, advanced.end() - batch_start)
    == ones_below(carried, before.end() - batch_start)
  require ones_below(carried, now.end() - batch_start)
    == ones_below(carried, advanced.end() - batch_start) + now.size - advanced.size
  claim now.has_swept(was, batch_start, carried)

  tally = tally_of_batch(carried, batch_start, was.items.size)
  tallies.batch_is_tallied(carried, batch_start, was.items.size)
  tallies.rotating_sweeps(
    now.line(),
    before.line(),
    tally,
    before.start,
    before.size,
    advanced.end(),
  )
  tallies.sweeps_add_up(
    now.line(),
    before.line(),
    was.line(),
    tally,
    was.start,
    was.size,
    before.end(),
    advanced.end(),
  )
  tallies.taking_sweeps(now.line(), tally, advanced.start, advanced.size, now.end())
  tallies.sweeps_add_up(
    now.line(),
    now.line(),
    was.line(),
    tally,
    was.start,
    was.size,
    advanced.end(),
    now.end(),
  )
}

// Whether a queue ends where a batch's first carried item is, and this is the batch's tally.
spec fn is_spanned(tally: [Int], batch_start: Int, carried: u64, start: Int, size: Int) -> Bool {
  (from, end) = (start + size, batch_start + carried.bit_width())
  carried != 0
    and from == batch_start + carried.trailing_zeros()
    and can_sweep(tally, start, size, end)
    and from < end
    and tally[from] == 0
    and tally[end] == carried.count_ones()
    and is_marked(tally, from)
    and has_bit(carried, carried.bit_width() - 1)
    and (every bit in 0..batch_size {
      not has_bit(carried, bit) or from <= batch_start + bit < end
    })
    and every at in 0..tally.size - 1 { is_marked(tally, at) == has_bit(carried, at - batch_start) }
}

proof fn batch_is_spanned<T: Exact>(was: State<T>, batch_start: Int, carried: u64) {
  require was.is_valid(), carried != 0
  require every bit in 0..batch_size {
    not has_bit(carried, bit) or was.end() <= batch_start + bit < was.items.size
  }

  spec tally = tally_of_batch(carried, batch_start, was.items.size)
  spec from = batch_start + carried.trailing_zeros()
  claim was.end() <= from and tally[was.end()] == 0
  claim is_spanned(tally, batch_start, carried, from - was.size, was.size)

  batches.lowest_bit(carried)
  batches.highest_bit(carried)
  tallies.batch_is_tallied(carried, batch_start, was.items.size)
  batches.none_below(carried, was.end() - batch_start)
  batches.none_below(carried, carried.trailing_zeros())
  batches.ones_are_counted(carried)
  batches.ones_between(carried, carried.bit_width(), batch_size)
}

// Whether the marked items in `from..end` follow the first `size` in the scratch.
spec fn are_parked<T: Exact>(
  now: [T],
  was: [T],
  items: [T],
  tally: [Int],
  size: Int,
  from: Int,
  end: Int,
) -> Bool {
  now.size == was.size
    and is_tally(tally, items.size)
    and 0 <= from <= end <= items.size
    and tally[from] == 0
    and 0 <= size <= size + tally[end] <= was.size
    and (every rank in 0..size { identical(now[rank], was[rank]) })
    and every at in from..end {
      not is_marked(tally, at) or identical(now[size + tally[at]], items[at])
    }
}

// Whether the items up to `end` that aren't marked have passed a queue of this size.
spec fn have_passed<T: Exact>(
  now: [T],
  was: [T],
  tally: [Int],
  start: Int,
  size: Int,
  end: Int,
) -> Bool {
  now.size == was.size
    and tally.size == was.size + 1
    and can_sweep(tally, start, size, end)
    and tally[start + size] == 0
    and (every at in 0..was.size { start <= at < end or identical(now[at], was[at]) })
    and every at in start + size..end {
      is_marked(tally, at) or identical(now[at - size - tally[at]], was[at])
    }
}

// Whether the items before `done` have passed, so the queue begins at `first`, and no other has to
// before `next`.
spec fn is_passing(tally: [Int], start: Int, size: Int, first: Int, done: Int, next: Int) -> Bool {
  can_sweep(tally, start, size, done)
    and done <= next < tally.size
    and first == done - size - tally[done]
    and every at in done..next { is_marked(tally, at) }
}

proof fn rest_is_marked<T: Exact>(
  now: [T],
  was: [T],
  tally: [Int],
  start: Int,
  size: Int,
  first: Int,
  done: Int,
  next: Int,
) {
  require is_passing(tally, start, size, first, done, next),
    have_passed(now, was, tally, start, size, done)
  claim have_passed(now, was, tally, start, size, next) and first == next - size - tally[next]

  tallies.tally_of_run(tally, done, next, true)
}

proof fn one_passes<T: Exact>(
  now: [T],
  before: [T],
  was: [T],
  tally: [Int],
  start: Int,
  size: Int,
  first: Int,
  done: Int,
  next: Int,
) {
  require is_passing(tally, start, size, first, done, next),
    have_passed(before, was, tally, start, size, done)
  require next < was.size, not is_marked(tally, next), identical(now, swapped(before, first, next))
  claim have_passed(now, was, tally, start, size, next + 1)
  claim first + 1 == next + 1 - size - tally[next + 1]

  rest_is_marked(before, was, tally, start, size, first, done, next)
  prove every at in start + size..next { is_marked(tally, at) or at - size - tally[at] < first }
}

proof fn loaded_batch_is_swept<T: Exact>(now: State<T>, was: State<T>, tally: [Int]) {
  require now.is_valid(), was.is_valid()
  require have_passed(now.items, was.items, tally, was.start, was.size, now.end())
  require now.size == was.size + tally[now.end()]
  require every rank in 0..was.size { identical(now.load()[rank], was.load()[rank]) }
  require every at in was.end()..now.end() {
    not is_marked(tally, at) or identical(now.load()[was.size + tally[at]], was.items[at])
  }

  claim is_swept(now.line(), was.line(), tally, was.start, was.size, now.end())

  line_has_load(now)
  line_has_load(was)
  unfold is_swept(now.line(), was.line(), tally, was.start, was.size, now.end())
  prove every at in was.end()..now.end() {
    identical(now.line()[swept_place(tally, was.start, was.size, now.end(), at)], was.line()[at])
  } by {
    cases is_marked(tally, at)
  }
}

proof fn parked_batch_is_swept<T: Exact>(now: State<T>, was: State<T>, tally: [Int]) {
  require now.is_valid(), was.is_valid(), now.is_parked, was.is_parked
  require have_passed(now.items, was.items, tally, was.start, was.size, now.end())
  require now.size == was.size + tally[now.end()]
  require are_parked(now.scratch, was.scratch, was.items, tally, was.size, was.end(), now.end())
  claim is_swept(now.line(), was.line(), tally, was.start, was.size, now.end())

  loaded_batch_is_swept(now, was, tally)
}

proof fn ranked_batch_is_swept<T: Exact>(now: State<T>, was: State<T>, tally: [Int]) {
  require now.is_valid(), was.is_valid(), now.is_ranked, was.is_ranked
  require have_passed(now.items, was.items, tally, was.start, was.size, now.end())
  require now.size == was.size + tally[now.end()]

  spec load = ranked_items(was.items, was.ranks, was.start, was.size)
    + marked_items(was.items, tally, was.end(), now.end())

  require are_ranked(now.items, now.ranks, now.start, load)

  claim is_swept(now.line(), was.line(), tally, was.start, was.size, now.end())

  ranks_decide(now.items, now.ranks, now.start, load)
  loaded_batch_is_swept(now, was, tally)
}

// Whether the marked items up to `end` have been given the ranks that follow the queue's.
spec fn are_noted(now: [u16], was: [u16], tally: [Int], start: Int, size: Int, end: Int) -> Bool {
  now.size == was.size
    and tally.size == was.size + 1
    and 0 <= start <= start + size <= end <= was.size
    and (every at in start..start + size { now[at] == was[at] })
    and every at in start + size..end { not is_marked(tally, at) or now[at] == size + tally[at] }
}

// Whether the items of `load` have their ranks, and are in `start..done` or are marked after that.
spec fn are_scattered<T: Exact>(
  items: [T],
  ranks: [u16],
  tally: [Int],
  start: Int,
  done: Int,
  end: Int,
  load: [T],
) -> Bool {
  opaque

  ranks.size == items.size
    and tally.size == items.size + 1
    and 0 <= start <= done <= end <= items.size
    and every j in start..end {
      j >= done and not is_marked(tally, j)
        or ranks[j] < load.size and identical(items[j], load[ranks[j]]) and every i in start..j {
          i >= done and not is_marked(tally, i) or ranks[i] != ranks[j]
        }
    }
}

proof fn noted_are_ranked<T: Exact>(
  items: [T],
  now: [u16],
  was: [u16],
  tally: [Int],
  start: Int,
  size: Int,
  end: Int,
) {
  require are_noted(now, was, tally, start, size, end), are_ranks(was, start, size)
  require is_tally(tally, items.size), tally[start + size] == 0

  spec load = ranked_items(items, was, start, size) + marked_items(items, tally, start + size, end)
  claim are_scattered(items, now, tally, start, start + size, end, load)

  unfold are_scattered(items, now, tally, start, start + size, end, load)
}

proof fn one_is_moved<T: Exact>(
  items: [T],
  ranks: [u16],
  before: [T],
  ranks_before: [u16],
  tally: [Int],
  first: Int,
  done: Int,
  next: Int,
  end: Int,
  load: [T],
) {
  require are_scattered(before, ranks_before, tally, first, done, end, load)
  require tally.size == before.size + 1, ranks.size == before.size, ranks_before.size == before.size
  require 0 <= first <= done <= next < end <= before.size, first < next
  require not is_marked(tally, next), every at in done..next { is_marked(tally, at) }
  require identical(items, swapped(before, first, next))
  require every at in first..end {
    ranks[at] == ranks_before[if at == next { first } else { at }]
  }

  claim are_scattered(items, ranks, tally, first + 1, next + 1, end, load)

  unfold are_scattered(before, ranks_before, tally, first, done, end, load)
  unfold are_scattered(items, ranks, tally, first + 1, next + 1, end, load)
}

proof fn scattered_are_ranked<T: Exact>(
  items: [T],
  ranks: [u16],
  tally: [Int],
  first: Int,
  done: Int,
  end: Int,
  load: [T],
) {
  require are_scattered(items, ranks, tally, first, done, end, load), load.size == end - first
  require 0 <= done <= end < tally.size, every at in done..end { is_marked(tally, at) }
  claim are_ranks(ranks, first, load.size) and are_ranked(items, ranks, first, load)

  unfold are_scattered(items, ranks, tally, first, done, end, load)
}
