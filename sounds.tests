import codec
import sha256

fn cost(a: Str, b: Str) -> u8? { swap_costs[try named(a)][try named(b)] }

expect names.size == sound_count
expect parse("T AY1 G ER0") == parse("t ay g er2")
expect parse("T AY G ER") != parse("T AY K ER")
expect parse("T AY3") is none
expect parse("T Q") is none

expect cost("M", "M") == 0
expect cost("M", "N") == 1
expect cost("M", "K") == 2

// Without these, a word could be close to two words that are far from each other.
test "the costs are a metric" {
  for a in 0..sound_count {
    for b in 0..sound_count {
      expect (swap_costs[a][b] == 0) == (a == b)
      expect swap_costs[a][b] == swap_costs[b][a]
      for c in 0..sound_count {
        expect swap_costs[a][c] <= swap_costs[a][b] + swap_costs[b][c]
      }
    }
  }
}

// The costs decide which words are chosen from any list, so radios that have different versions of
// the package must agree on them.
test "the costs stay as they are" {
  expect codec.hex(sha256.sha256(swap_costs.flat_map(row => copy row[..sound_count])))
    == "8c3c02a26a1fae6c661da0b2e76f38ce2a8ce581c07c00c0fb8faaa2287a0f24"
}
