// What the tests share to draw squares, damage calls and read answers.

import random
import saywhere { Codebook, Mishap, Outcome, Repair, Square }

// Any number gives a square, so a test may pass one that was generated.
pub fn square_at(book: Codebook, seed: u64) -> Square {
  number = Int(seed % u64(book.grid.columns * book.grid.rows))
  Square { column: number % book.grid.columns, row: number / book.grid.columns }
}

pub fn draw_square(edit rng: random.Rng, book: Codebook) -> Square {
  square_at(book, u64(rng.below(book.grid.columns * book.grid.rows)))
}

// Returns the call for each square of a small book, in the order of `square_at`.
pub fn all_calls(book: Codebook) -> List<List<Text>> {
  squares = book.grid.columns * book.grid.rows
  List.filled_by(squares, number => book.encode(square_at(book, u64(number))))
}

// Returns the words as a text, with some of them replaced. An empty replacement drops a word.
pub fn garble(words: [Text], replacements: [(Int, Text)]) -> Text {
  var heard = copy words
  for (place, word) in replacements { heard[place] = word }
  heard.join(" ")
}

// Puts up to three of the others anywhere among these words.
pub fn with_strays(edit rng: random.Rng, words: [Text], others: [Text]) -> List<Text> {
  var heard = copy words
  for _ in 0..rng.below(4) {
    heard.insert(rng.below(heard.size + 1), others[rng.below(others.size)])
  }

  heard
}

// Loses some of these words, and adds some of the others.
pub fn damaged(edit rng: random.Rng, words: [Text], others: [Text]) -> List<Text> {
  kept = words.filter(_ => rng.below(5) != 0)
  with_strays(edit rng, kept, others)
}

pub fn repair_of(take outcome: Outcome) -> Repair {
  :repaired(repair) = outcome else panic("expected a repair, and got {outcome}")
  repair
}

pub fn mishaps(repair: Repair) -> List<(Int, Mishap)> {
  repair.changes.map(change => (change.number, change.mishap))
}

pub fn changes_as_read(repair: Repair) -> List<Text> { repair.changes.map(change => "{change}") }

pub fn all_missed(numbers: [Int]) -> List<(Int, Mishap)> {
  numbers.map(number => (number, Mishap.missed))
}
