// What the tests share to draw squares, damage calls and read answers.

import saywhere { Codebook, Mishap, Outcome, Repair, Square }

pub fn square_at(book: Codebook, seed: u64) -> Square {
  number = Int(seed % u64(book.grid.columns * book.grid.rows))
  Square { column: number % book.grid.columns, row: number / book.grid.columns }
}

// Returns the words as a text, with some of them replaced. An empty replacement drops a word.
pub fn garble(words: [Text], replacements: [(Int, Text)]) -> Text {
  var heard = copy words
  for (place, word) in replacements { heard[place] = word }
  heard.join(" ")
}

pub fn repair_of(take outcome: Outcome) -> Repair {
  :repaired(repair) = outcome else panic("expected a repair, and got {outcome}")
  repair
}

pub fn mishaps(repair: Repair) -> List<(Int, Mishap)> {
  repair.changes.map(change => (change.number, change.mishap))
}

pub fn missed(numbers: [Int]) -> List<(Int, Mishap)> {
  numbers.map(number => (number, Mishap.missed))
}
