// Facts about a table that sends each item to a different place.

part of permuting

pub spec fn swapped<T: Exact>(items: [T], i: Int, j: Int) -> [T] {
  require 0 <= i < items.size, 0 <= j < items.size

  items.with_item_at(i, items[j]).with_item_at(j, items[i])
}

// How many items aren't where they belong.
pub spec fn misplaced(destinations: [u16]) -> Int {
  opaque

  claim result >= 0

  range_list(0, destinations.size).count(at => destinations[at] != at)
}

// The position whose destination is `place`.
pub spec fn source_of(destinations: [u16], place: Int) -> Int {
  opaque

  require is_shuffle(destinations), 0 <= place < destinations.size
  claim 0 <= result < destinations.size and destinations[result] == place

  proof pigeonhole_in_range(destinations, to => Int(to), 0, destinations.size)

  destinations.find_where(to => to == place) else 0
}

pub spec fn permuted<T: Exact>(items: [T], destinations: [u16]) -> [T] {
  opaque

  require is_shuffle(destinations), destinations.size == items.size

  range_list(0, items.size).map(place => items[source_of(destinations, place)])
}

pub proof fn goal_exists<T: Exact>(items: [T], destinations: [u16]) {
  require is_shuffle(destinations), destinations.size == items.size
  claim leads_to(items, destinations, permuted(items, destinations))

  unfold permuted(items, destinations)
  prove every at in 0..items.size { source_of(destinations, destinations[at]) == at }
}

pub proof fn goal_is_unique<T: Exact>(items: [T], destinations: [u16], one: [T], other: [T]) {
  require leads_to(items, destinations, one), leads_to(items, destinations, other)
  claim identical(one, other)

  prove every place in 0..items.size { identical(one[place], other[place]) } by {
    prove identical(items[source_of(destinations, place)], one[place])
  }
}

pub proof fn swapping_keeps_goal<T: Exact>(
  items: [T],
  destinations: [u16],
  goal: [T],
  i: Int,
  j: Int,
) {
  require leads_to(items, destinations, goal), 0 <= i < items.size, 0 <= j < items.size
  claim leads_to(swapped(items, i, j), swapped(destinations, i, j), goal)
}

// Swapping a misplaced item with the one at its destination is progress.
pub proof fn sending_home<T: Exact>(items: [T], destinations: [u16], goal: [T], at: Int) {
  require leads_to(items, destinations, goal), 0 <= at < items.size, destinations[at] != at

  spec to = Int(destinations[at])
  claim leads_to(swapped(items, at, to), swapped(destinations, at, to), goal)
  claim misplaced(swapped(destinations, at, to)) < misplaced(destinations)
  claim destinations[to] != to

  swapping_keeps_goal(items, destinations, goal, at, to)
  between = destinations.with_item_at(at, destinations[to])
  after = swapped(destinations, at, to)
  places = range_list(0, items.size)
  unfold misplaced(destinations)
  unfold misplaced(after)
  count_differs_at(places, at, i => destinations[i] != i, i => between[i] != i)
  count_differs_at(places, to, i => between[i] != i, i => after[i] != i)
}
