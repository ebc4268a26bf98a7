fn cost(a: Str, b: Str) -> u8? { swap_costs[try named(a)][try named(b)] }

expect names.size == sound_count
expect parse("T AY1 G ER0") == parse("t ay g er2")
expect parse("T AY G ER") != parse("T AY K ER")
expect parse("T AY3") is none
expect parse("T Q") is none

expect cost("M", "M") == 0
expect cost("M", "N") == 1
expect cost("M", "K") == 2

// Without these, a word could be close to two words that are far from each other.
test "the costs are a metric" {
  for a in 0..sound_count {
    for b in 0..sound_count {
      expect (swap_costs[a][b] == 0) == (a == b)
      expect swap_costs[a][b] == swap_costs[b][a]
      for c in 0..sound_count {
        expect swap_costs[a][c] <= swap_costs[a][b] + swap_costs[b][c]
      }
    }
  }
}
