// Why the vector search finds just what the plain distance would.

part of sound_index

type Row = [Sound; lanes]
type Cell = [u8; lanes]

// The nth pronunciation on a shelf.
spec fn Shelf.entry(self, length: Int, n: Int) -> [Sound] {
  require 0 <= length <= max_sounds, 0 <= n < @ids.size, @has_whole_blocks(length)

  claim result.size == length
  claim every j in 0..length { result[j] == @rows[n / lanes * length + j][n % lanes] }

  lane_of(@rows[n / lanes * length..][..length], n % lanes)
}

spec fn lane_of(block: [Row], k: Int) -> [Sound] {
  require 0 <= k < lanes

  claim result.size == block.size and every j in 0..block.size { result[j] == block[j][k] }

  block.map(row => row[k])
}

proof fn entry_is_added(before: Shelf, after: Shelf, said: [Sound]) {
  spec length = said.size
  spec count = before.ids.size
  spec first_row = count / lanes * length

  require 1 <= length <= max_sounds, after.ids.size == count + 1
  require before.has_whole_blocks(length), after.has_whole_blocks(length)
  require every j in 0..length { after.rows[first_row + j][count % lanes] == said[j] }
  require every row in 0..before.rows.size {
    every k in 0..lanes {
      (row >= first_row and k == count % lanes) or after.rows[row][k] == before.rows[row][k]
    }
  }

  claim after.entry(length, count) == said
  claim every n in 0..count { after.entry(length, n) == before.entry(length, n) }
}

proof fn lanes_are_entries(shelf: Shelf, length: Int, first: Int, block: [Row]) {
  require 0 <= length <= max_sounds, shelf.has_whole_blocks(length)
  require 0 <= first < shelf.ids.size, first % lanes == 0
  require block == shelf.rows[first / lanes * length..][..length]

  claim every n in first..min(first + lanes, shelf.ids.size) {
    shelf.entry(length, n) == lane_of(block, n - first)
  }

  claim every k in 0..min(shelf.ids.size - first, lanes) {
    shelf.entry(length, first + k) == lane_of(block, k)
  }
}

// Each lane has its distance at row i and column j, or at least that where it's over the limit.
spec fn is_cell(cell: Cell, query: [Sound], block: [Row], i: Int, j: Int, limit: Int) -> Bool {
  0 <= i <= query.size and 0 <= j <= block.size and every k in 0..lanes {
    exact = prefix_distance(query, lane_of(block, k), i, j)
    exact <= cell[k] <= edit_cost * max(i, j) and (cell[k] == exact or exact > limit)
  }
}

spec fn least_cost(diagonal: u8, above: u8, left: u8, cost: u8) -> u8 {
  min(diagonal +% cost, min(above, left) +% edit_cost)
}

proof fn next_cell_is_right(
  query: [Sound],
  block: [Row],
  i: Int,
  j: Int,
  limit: Distance,
  diagonal: Cell,
  above: Cell,
  left: Cell,
  next: Cell,
) {
  require 1 <= i <= query.size, 1 <= j <= block.size, max(i, j) <= 2 * max_sounds
  require is_cell(diagonal, query, block, i - 1, j - 1, limit)
  require is_cell(above, query, block, i - 1, j, limit)
  require is_cell(left, query, block, i, j - 1, limit)
  require every k in 0..lanes {
    next[k] == least_cost(diagonal[k], above[k], left[k], swap_costs[query[i - 1]][block[j - 1][k]])
  }

  claim is_cell(next, query, block, i, j, limit)
}

// After i rows, `near` has each used lane that's within the limit, and none that's been ruled out.
spec fn marks_near(near: u32, used: Int, query: [Sound], block: [Row], i: Int, limit: Int) -> Bool {
  j = i + block.size - query.size
  0 <= i <= query.size and every k in 0..lanes {
    has_bit32(near, k)
      == (k < used and (j < 0 or prefix_distance(query, lane_of(block, k), i, j) <= limit))
  }
}

proof fn far_lanes_are_dropped(
  near: u32,
  used: Int,
  query: [Sound],
  block: [Row],
  i: Int,
  limit: Distance,
  cell: Cell,
) {
  spec j = i + block.size - query.size

  require marks_near(near, used, query, block, i - 1, limit),
    is_cell(cell, query, block, i, j, limit)

  spec left = near & at_most(cell, u8(limit))

  claim marks_near(left, used, query, block, i, limit)
  claim if left == 0 {
    every k in 0..min(used, lanes) { sounds.distance(query, lane_of(block, k)) > limit }
  }

  prove every k in 0..lanes {
    word = lane_of(block, k)
    prefix_distance(query, word, i, j) <= sounds.distance(query, word)
      and (j == 0
        or prefix_distance(query, word, i - 1, j - 1) <= prefix_distance(query, word, i, j))
  } by {
    diagonal_ends_highest(query, lane_of(block, k), i, j)
    if j > 0 { diagonal_rises(query, lane_of(block, k), i - 1, j - 1) }
  }
}

proof fn diagonal_ends_highest(a: [Sound], b: [Sound], i: Int, j: Int) {
  require 0 <= i <= a.size, 0 <= j, a.size - i == b.size - j
  decreases a.size - i

  claim prefix_distance(a, b, i, j) <= sounds.distance(a, b)

  if i < a.size {
    diagonal_rises(a, b, i, j)
    diagonal_ends_highest(a, b, i + 1, j + 1)
  }
}

proof fn diagonal_rises(a: [Sound], b: [Sound], i: Int, j: Int) {
  require 0 <= i < a.size, 0 <= j < b.size
  decreases i + j

  claim prefix_distance(a, b, i, j) <= prefix_distance(a, b, i + 1, j + 1)
  claim prefix_distance(a, b, i, j) <= prefix_distance(a, b, i, j + 1) + edit_cost
  claim prefix_distance(a, b, i, j) <= prefix_distance(a, b, i + 1, j) + edit_cost

  if i > 0 { diagonal_rises(a, b, i - 1, j) }
  if j > 0 { diagonal_rises(a, b, i, j - 1) }
}
