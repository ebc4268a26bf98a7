import saywhere { CheckWords, Codebook, Grid, LocationWords, Options, Outcome, Repair, Square }

pub fn book_for(
  columns: Int,
  rows: Int,
  location_words: LocationWords = 3,
  check_words: CheckWords = 2,
) -> Codebook {
  Codebook.new(
    saywhere.starter_words,
    Grid { columns, rows },
    Options { location_words, check_words },
  )
}

// Both sides are multiples of the prime, 101, so "tiger lemon pencil rabbit guitar" is the origin.
pub fn big_book() -> Codebook { book_for(1010, 1010) }

// Each word gets a homophone, which is spelled with "ish" on the end.
pub fn book_with_homophones(
  columns: Int,
  rows: Int,
  location_words: LocationWords,
  check_words: CheckWords = 2,
  procedure_words: Str = "",
) -> Codebook {
  var list = copy saywhere.starter_words
  for line in saywhere.starter_words.lines()[..160] {
    if line.cut(' ') is (word, some(sounds)) { list.add("{word}ish {sounds}\n") }
  }

  options = Options { location_words, check_words, procedure_words }
  Codebook.new(list, Grid { columns, rows }, options)
}

pub fn square_at(book: Codebook, seed: u64) -> Square {
  number = Int(seed % u64(book.grid.columns * book.grid.rows))
  Square { column: number % book.grid.columns, row: number / book.grid.columns }
}

// Returns the words as a text, with some of them replaced. An empty replacement drops a word.
pub fn garble(words: [Text], replacements: [(Int, Text)]) -> Text {
  var heard = copy words
  for (place, word) in replacements { heard[place] = word }
  heard.join(" ")
}

pub fn repair_of(take outcome: Outcome) -> Repair {
  :repaired(repair) = outcome else panic("expected a repair, and got {outcome}")
  repair
}
