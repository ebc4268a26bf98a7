// Finds a pronunciation that's near a given one, by the edit distance that sounds.stet defines.
//
// Pronunciations of the same length are stored in blocks of 32, one in each lane of a vector, so a
// search fills in 32 tables of edit distances at once.

part proofs/sound_index

import ./sounds { Sound, edit_cost, prefix_distance, swap_costs }

pub const max_sounds = 16

// No two pronunciations in an index can be further apart than this.
pub const max_distance = edit_cost * max_sounds

pub type Distance = Int where 0 <= it <= max_distance

const lanes = 32

// The pronunciations of one length. Each block is that many rows, and a row holds one sound from
// each of the block's pronunciations.
type Shelf { rows: List<[Sound; lanes]> = [], ids: List<Int> = [] }

spec fn Shelf.has_whole_blocks(self, length: Int) -> Bool {
  @rows.size == (@ids.size + lanes - 1) / lanes * length
}

// The shelves are indexed by length.
pub type SoundIndex { shelves: List<Shelf> }
  claim @shelves.size == max_sounds + 1
  claim every length, shelf in @shelves { shelf.has_whole_blocks(length) }

pub spec fn SoundIndex.has_ids_below(self, count: Int) -> Bool {
  every shelf in @shelves {
    every id in shelf.ids { 0 <= id < count }
  }
}

pub spec fn SoundIndex.has(self, said: [Sound], id: Int) -> Bool {
  if not (1 <= said.size <= max_sounds) { return false }
  shelf = @shelves[said.size]
  any n in 0..shelf.ids.size { shelf.ids[n] == id and shelf.entry(said.size, n) == said }
}

pub fn SoundIndex.new() -> SoundIndex {
  claim every said: List<Sound> {
    every id: Int { not result.has(said, id) }
  }

  claim result.has_ids_below(0)

  SoundIndex { shelves: List.filled(max_sounds + 1, Shelf {}) }
}

pub fn SoundIndex.add(edit self, pronunciation: [Sound], id: Int) {
  require 1 <= pronunciation.size <= max_sounds

  claim every count: Int {
    if (old self).has_ids_below(count) and 0 <= id < count { @has_ids_below(count) }
  }

  claim every said: List<Sound> {
    every other: Int {
      @has(said, other) == ((old self).has(said, other) or (said == pronunciation and other == id))
    }
  }

  spec before = @shelves[pronunciation.size]
  edit shelf = @shelves[pronunciation.size]
  lane = shelf.ids.size % lanes
  if lane == 0 { shelf.rows.grow_by(pronunciation.size, [Sound(0); lanes]) }
  first_row = shelf.rows.size - pronunciation.size
  for at, sound in pronunciation { shelf.rows[first_row + at][lane] = sound }
  shelf.ids.push(id)
  proof entry_is_added(before, shelf, pronunciation)
}

// Returns the id of some pronunciation that's at most `limit` from the query, if there is one.
pub fn SoundIndex.find_within(self, query: [Sound], limit: Distance) -> Int? {
  claim never panics
  claim if result is some(id) {
    any shelf in @shelves { shelf.ids.has(id) }
  }

  claim if result is some(id) {
    any said: List<Sound> { @has(said, id) and sounds.distance(query, said) <= limit }
  } else {
    every said: List<Sound> {
      every id: Int {
        if @has(said, id) { sounds.distance(query, said) > limit }
      }
    }
  }

  // A match is likeliest at the same length, and each sound of difference costs an edit.
  for step in 0..2 * (limit / edit_cost) + 1 {
    invariant every size in 1..=max_sounds {
      if 2 * (size - query.size) < step and 2 * (query.size - size) <= step {
        every n in 0..@shelves[size].ids.size {
          sounds.distance(query, @shelves[size].entry(size, n)) > limit
        }
      }
    }

    length = if step % 2 == 0 { query.size + step / 2 } else { query.size - (step + 1) / 2 }
    if not (1 <= length <= max_sounds) { continue }
    if search(@shelves[length], length, query, limit) is some(id) { return id }
  }

  none
}

simd fn search(shelf: Shelf, length: Int, query: [Sound], limit: Distance) -> Int? {
  require 1 <= length <= max_sounds, (length - query.size).abs() <= limit / edit_cost
  proved require shelf.has_whole_blocks(length)

  claim never panics
  claim if result is some(id) {
    any n in 0..shelf.ids.size {
      shelf.ids[n] == id and sounds.distance(query, shelf.entry(length, n)) <= limit
    }
  } else {
    every n in 0..shelf.ids.size { sounds.distance(query, shelf.entry(length, n)) > limit }
  }

  // A path that strays further than this from the table's main diagonal costs too much.
  band = limit / edit_cost

  // After `done` sounds of the query, table[j] is their distance from each lane's first j sounds,
  // or at least that where it's over the limit. It stays far below 256, so the sums never wrap.
  var table = [[u8(0); lanes]; max_sounds + 1]
  for first in 0..shelf.ids.size by lanes {
    block = shelf.rows[first / lanes * length..][..length]
    proof lanes_are_entries(shelf, length, first, block)
    for j in 0..=length { table[j] = [u8(edit_cost * j); lanes] }

    var near = u32.max_value() >> max(first + lanes - shelf.ids.size, 0)
    spec used = min(shelf.ids.size - first, lanes)
    for done in 1..query.size + 1 {
      invariant every j in max(done - 1 - band, 0)..=length {
        is_cell(table[j], query, block, done - 1, j, limit)
      }

      invariant every j in done + band..=length { table[j] == [u8(edit_cost * j); lanes] }

      // `near` has a bit for each lane that may still end within the limit.
      invariant marks_near(near, used, query, block, done - 1, limit)

      spec before = table
      costs = swap_costs[query[done - 1]]
      start = max(done - band, 1)
      var diagonal = table[start - 1], left = [u8(edit_cost * done); lanes]
      table[start - 1] = left
      for j in start..min(done + band, length) + 1 {
        invariant diagonal == before[j - 1] and left == table[j - 1]
        invariant every m in j..=length { table[m] == before[m] }
        invariant every m in start - 1..j { is_cell(table[m], query, block, done, m, limit) }

        above = table[j]
        row = block[j - 1]
        spec to_the_left = left
        for k in 0..lanes {
          left[k] = min(diagonal[k] +% costs[row[k]], min(above[k], left[k]) +% edit_cost)
        }

        proof next_cell_is_right(query, block, done, j, limit, diagonal, above, to_the_left, left)
        diagonal = above
        table[j] = left
      }

      // Distances never fall along the diagonal that ends in the answer, so most blocks stop early.
      on_last_diagonal = done + length - query.size
      if on_last_diagonal < 0 { continue }
      proof far_lanes_are_dropped(near, used, query, block, done, limit, table[on_last_diagonal])
      near &= at_most(table[on_last_diagonal], u8(limit))
      if near == 0 { break }
    }

    // The lanes that are left are just those within the limit.
    prove every k in 0..lanes {
      has_bit32(near, k) == (k < used and sounds.distance(query, lane_of(block, k)) <= limit)
    }

    if near != 0 { return shelf.ids[first + near.trailing_zeros()] }
  }

  none
}

// Returns a bit for each lane that's within the limit.
inline fn at_most(distances: [u8; lanes], limit: u8) -> u32 {
  claim every k in 0..lanes { has_bit32(result, k) == (distances[k] <= limit) }

  var bits: u32 = 0
  for k in 0..lanes {
    bits |= if distances[k] <= limit { u32(1) << k } else { 0 }
  }

  bits
}
