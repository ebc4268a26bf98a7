// Radios are upgraded one at a time, so answers shouldn't change by accident. Some have changed on
// purpose, when a rule did, and the hash changed with them.

import codec
import random
import saywhere { Codebook, Grid, Options }
import sha256

import ./helpers { square_at }

// The starter list, as it was before words were added for extra check words.
fn old_lines() -> List<Text> {
  saywhere.starter_words.lines()[..738].map(line => Text(line))
}

// Loses some of the words, and adds others. Half of those are the book's own. The hash depends on
// every draw, so this test shares none with the others.
fn recorded_damage(edit rng: random.Rng, words: [Text], chosen: [Text], listed: [Text]) -> Text {
  var heard = List<Text>()
  for word in words {
    if rng.below(5) != 0 { heard.push(word) }
    while rng.below(6) == 0 {
      pool = if rng.below(2) == 0 { chosen } else { listed }
      heard.insert(rng.below(heard.size + 1), pool[rng.below(pool.size)])
    }
  }

  heard.join(" ")
}

test "with two check words, damaged calls get the answers that were recorded" {
  lines = old_lines()
  listed = lines.map(line => Text(line.cut(' ').0))
  var rng = random.new(1), answers = ""
  for location_words in 1..=6 {
    grid = Grid { columns: 3, rows: 10.pow(location_words) / 3 }
    book = Codebook.new(lines.join("\n"), grid, Options { location_words })
    for _ in 0..2000 {
      words = book.encode(square_at(book, u64(rng.below(1_000_000))))
      heard = recorded_damage(edit rng, words, book.words(), listed)
      repeats =
        recorded_damage(edit rng, words.filter(_ => rng.below(4) == 0), book.words(), listed)
      answers.add("{book.decode(heard, repeats)}\n")
    }
  }

  expect codec.hex(sha256.sha256(answers))
    == "e185f577b6701d6cdcdd41ec106c61ee243c81405dcd262b52ecff2209c984e4"
}
