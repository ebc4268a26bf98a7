import ./sounds { Sound, swap_costs }

// The textbook edit distance, with a whole table, which the vector search is tested against.
pub fn distance(a: [Sound], b: [Sound]) -> Int {
  var table = List.filled(a.size + 1, List.filled(b.size + 1, 0))
  for i in 0..=a.size {
    for j in 0..=b.size {
      table[i][j] = if i == 0 or j == 0 {
        2 * (i + j)
      } else {
        swapped = table[i - 1][j - 1] + swap_costs[a[i - 1]][b[j - 1]]
        min(swapped, min(table[i - 1][j], table[i][j - 1]) + 2)
      }
    }
  }

  table[a.size][b.size]
}
