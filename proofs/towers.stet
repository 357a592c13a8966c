// Why following a rotation's links from the base visits each position exactly once.
//
// The links from a position in the base, until they come back to it, make a tower over it. A
// tower's floors are given by their distances from its root. All of the towers before `right_size`
// have the same floors, and so do all the others, which is why a strip of them can be moved
// together.

part of rotation

spec data Towers {
  // The links lead from the top of each tower to `left_size` places after its root, wrapping around
  // at the end of the base.
  left_size: Int,
  right_size: Int,
  early_floors: List<Int>,
  late_floors: List<Int>,

  // For each position, which tower it's in, and on which floor.
  roots: List<Int>,
  depths: List<Int>,
}

spec fn Towers.base_size(self) -> Int { @left_size + @right_size }

spec fn Towers.floors_over(self, root: Int) -> [Int] {
  if root < @right_size { @early_floors } else { @late_floors }
}

spec fn Towers.is_valid(self, middle: Int, size: Int) -> Bool {
  0 < middle < size
    and 0 <= @left_size
    and 0 <= @right_size
    and @base_size() <= size
    and @roots.size == size
    and @depths.size == size
    and @early_floors.size > 0
    and @late_floors.size > 0
    and @early_floors[0] == 0
    and @late_floors[0] == 0
    and (every at in 0..size { @is_in_its_tower(at) })
    and (every root in 0..@right_size {
      every depth in 0..@early_floors.size { @has_floor(@early_floors, root, depth, middle) }
    })
    and (every root in @right_size..@base_size() {
      every depth in 0..@late_floors.size { @has_floor(@late_floors, root, depth, middle) }
    })
}

spec fn Towers.is_in_its_tower(self, at: Int) -> Bool {
  require 0 <= at < @roots.size, @depths.size == @roots.size

  (root, depth) = (@roots[at], @depths[at])
  floors = @floors_over(root)
  0 <= root < @base_size()
    and 0 <= depth < floors.size
    and at == root + floors[depth]
    and (depth == 0) == (at < @base_size())
}

spec fn Towers.has_floor(self, floors: [Int], root: Int, depth: Int, middle: Int) -> Bool {
  require 0 <= depth < floors.size, @depths.size == @roots.size

  at = root + floors[depth]
  above = if depth + 1 < floors.size {
    root + floors[depth + 1]
  } else {
    further(root, @left_size, @base_size())
  }

  0 <= at < @roots.size
    and @roots[at] == root
    and @depths[at] == depth
    and further(at, middle, @roots.size) == above
}

// At first the base is the whole slice.
spec fn Towers.flat(middle: Int, size: Int) -> Towers {
  claim if 0 < middle < size { result.is_valid(middle, size) }
  claim result.left_size == middle and result.right_size == size - middle

  Towers {
    left_size: middle,
    right_size: size - middle,
    early_floors: [0],
    late_floors: [0],
    roots: range_list(0, size),
    depths: range_list(0, size).map(_ => 0),
  }
}

// A step of Euclid's algorithm cuts off the end of the base. Each tower there goes on top of the
// one that leads to it, which is `left_size` places before it.
spec fn Towers.stacked(self) -> Towers {
  opaque

  require @depths.size == @roots.size

  cut = max(@left_size, @right_size)
  both = @early_floors + @late_floors.map(floor => floor + @left_size)
  is_left_longer = @left_size > @right_size
  Towers {
    left_size: if is_left_longer { @left_size - @right_size } else { @left_size },
    right_size: if is_left_longer { @right_size } else { @right_size - @left_size },
    early_floors: if is_left_longer { both } else { @early_floors },
    late_floors: if is_left_longer { @late_floors } else { both },
    roots: @roots.map(root => if root >= cut { root - @left_size } else { root }),
    depths: range_list(0, @roots.size).map(at => {
      @depths[at] + if @roots[at] >= cut { @early_floors.size } else { 0 }
    }),
  }
}

proof fn stacking_is_valid(towers: Towers, middle: Int, size: Int) {
  require towers.is_valid(middle, size), towers.left_size > 0, towers.right_size > 0

  spec next = towers.stacked()
  claim next.is_valid(middle, size)
  claim if towers.left_size > towers.right_size {
    next.left_size == towers.left_size - towers.right_size and next.right_size == towers.right_size
  } else {
    next.left_size == towers.left_size and next.right_size == towers.right_size - towers.left_size
  }

  unfold towers.stacked()
  prove every at in 0..size { next.is_in_its_tower(at) } by { prove towers.is_in_its_tower(at) }
  prove every root in 0..next.right_size {
    every depth in 0..next.early_floors.size {
      next.has_floor(next.early_floors, root, depth, middle)
    }
  } by {
    stacking_keeps_floor(towers, middle, size, root, depth)
  }

  prove every root in next.right_size..next.base_size() {
    every depth in 0..next.late_floors.size {
      next.has_floor(next.late_floors, root, depth, middle)
    }
  } by {
    stacking_keeps_floor(towers, middle, size, root, depth)
  }
}

proof fn floor_is_there(towers: Towers, middle: Int, size: Int, root: Int, depth: Int) {
  require towers.is_valid(middle, size), 0 <= root < towers.base_size()
  require 0 <= depth < towers.floors_over(root).size
  claim towers.has_floor(towers.floors_over(root), root, depth, middle)
}

proof fn stacking_keeps_floor(towers: Towers, middle: Int, size: Int, root: Int, depth: Int) {
  require towers.is_valid(middle, size), towers.left_size > 0, towers.right_size > 0

  spec next = towers.stacked()

  require 0 <= root < next.base_size(), 0 <= depth < next.floors_over(root).size

  claim next.has_floor(next.floors_over(root), root, depth, middle)

  unfold towers.stacked()
  height = towers.floors_over(root).size
  if depth < height {
    floor_is_there(towers, middle, size, root, depth)
  } else {
    floor_is_there(towers, middle, size, root + towers.left_size, depth - height)
  }
}

// One floor of a strip of towers is a stretch of the slice.
proof fn strip_has_floor(
  towers: Towers,
  middle: Int,
  size: Int,
  start: Int,
  width: Int,
  depth: Int,
) {
  require towers.is_valid(middle, size), 0 <= start, 0 < width, start + width <= towers.base_size()
  require start + width <= towers.right_size or start >= towers.right_size

  spec floors = towers.floors_over(start)

  require 0 <= depth < floors.size

  spec first = start + floors[depth]
  claim 0 <= first and first + width <= size
  claim (further(first, middle, size) >= towers.base_size()) == (depth + 1 < floors.size)
  claim every at in 0..size {
    (first <= at < first + width)
      == (start <= towers.roots[at] < start + width and towers.depths[at] == depth)
  }

  claim every at in first..first + width {
    towers.roots[at] == at - floors[depth]
      and if depth + 1 < floors.size {
        further(at, middle, size) == at - floors[depth] + floors[depth + 1]
      } else {
        further(at, middle, size) < towers.base_size()
      }
  }

  floor_is_there(towers, middle, size, start, depth)
  floor_is_there(towers, middle, size, start + width - 1, depth)
  if depth + 1 < floors.size { floor_is_there(towers, middle, size, start, depth + 1) }
  prove every at in first..first + width {
    towers.has_floor(floors, at - floors[depth], depth, middle)
  } by {
    floor_is_there(towers, middle, size, at - floors[depth], depth)
  }
}

// Whether each item in the towers over `start..end` has come down a floor, and their roots' items
// have gone to the top.
spec fn Towers.are_lowered<T: Exact>(
  self,
  now: [T],
  was: [T],
  middle: Int,
  start: Int,
  end: Int,
) -> Bool {
  require @is_valid(middle, was.size)

  now.size == was.size and every at in 0..was.size {
    identical(now[at], was[if start <= @roots[at] < end { @source_of(at, middle) } else { at }])
  }
}

spec fn Towers.source_of(self, at: Int, middle: Int) -> Int {
  require 0 <= at < @roots.size

  above = further(at, middle, @roots.size)
  if above < @base_size() { @roots[at] } else { above }
}

proof fn link_stays_in_tower(towers: Towers, middle: Int, size: Int, at: Int) {
  require towers.is_valid(middle, size), 0 <= at < size

  spec root = towers.roots[at]
  spec above = further(at, middle, size)
  claim 0 <= root < towers.base_size() and towers.roots[root] == root
  claim if above < towers.base_size() {
    above == further(root, towers.left_size, towers.base_size())
  } else {
    towers.roots[above] == root
  }

  prove towers.is_in_its_tower(at)
  depth = towers.depths[at]
  floor_is_there(towers, middle, size, root, 0)
  floor_is_there(towers, middle, size, root, depth)
  if depth + 1 < towers.floors_over(root).size {
    floor_is_there(towers, middle, size, root, depth + 1)
  }
}

proof fn lowerings_add_up<T: Exact>(
  towers: Towers,
  first: [T],
  second: [T],
  third: [T],
  middle: Int,
  start: Int,
  between: Int,
  end: Int,
) {
  require towers.is_valid(middle, first.size), start <= between <= end
  require towers.are_lowered(second, first, middle, start, between)
  require towers.are_lowered(third, second, middle, between, end)
  claim towers.are_lowered(third, first, middle, start, end)

  prove every at in 0..first.size {
    identical(
      third[at],
      first[if start <= towers.roots[at] < end { towers.source_of(at, middle) } else { at }],
    )
  } by {
    link_stays_in_tower(towers, middle, first.size, at)
  }
}

// The same, partway, when the roots' items have reached `depth`.
spec fn Towers.are_lowered_to<T: Exact>(
  self,
  now: [T],
  was: [T],
  middle: Int,
  start: Int,
  end: Int,
  depth: Int,
) -> Bool {
  require @is_valid(middle, was.size)

  now.size == was.size and every at in 0..was.size {
    from = if not (start <= @roots[at] < end) or @depths[at] > depth {
      at
    } else if @depths[at] == depth {
      @roots[at]
    } else {
      further(at, middle, was.size)
    }

    identical(now[at], was[from])
  }
}

// A slide by a whole number of turns leaves each item of the short side at its own offset.
proof fn whole_turns(count: Int, turn: Int) {
  require count >= 0, turn > 0

  spec passed = count - count % turn
  claim every at in passed..passed + turn { at % turn == at - passed }
}
