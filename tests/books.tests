// The books that the tests share. All are made from the starter list.

import saywhere { CheckWords, Codebook, Grid, LocationWords, Options, Square }

pub const usual_grid = Grid { columns: 1000, rows: 1000 }

// The everyday book, which README.md uses too. `more_lines` go on the end of its word list.
pub fn usual_book(
  check_words: CheckWords = 2,
  procedure_words: Str = "",
  more_lines: Str = "",
) -> Codebook {
  options = Options { check_words, procedure_words }
  Codebook.new(saywhere.starter_words + more_lines, usual_grid, options)
}

// In the usual book, extra check words add "pomegranate" and "suspenders" to this call.
pub const origin = Square { column: 0, row: 0 }
pub const origin_call = "tiger lemon pencil bookcase badger"

// In the usual book, this is "walnut breakfast octopus sparrow library".
pub const walnut_square = Square { column: 417, row: 11 }

pub fn book_for(
  columns: Int,
  rows: Int,
  location_words: LocationWords = 3,
  check_words: CheckWords = 2,
) -> Codebook {
  Codebook.new(
    saywhere.starter_words,
    Grid { columns, rows },
    Options { location_words, check_words },
  )
}

// Its grid needs this many location words, and doesn't fill them.
pub fn partly_filled_book(location_words: LocationWords, check_words: CheckWords = 2) -> Codebook {
  book_for(3, 20.pow(location_words) / 3, location_words, check_words)
}

// Returns the lines of a word list, without its comments and blank lines.
pub fn entries(list: Str) -> List<Text> {
  list.lines().filter(line => line != "" and not line.starts_with(";;;")).map(line => Text(line))
}

// Each word gets a homophone, which is spelled with "ish" on the end.
const with_homophones: Text = saywhere.starter_words
  + entries(saywhere.starter_words).map(line => homophone_of(line)).join("\n")

fn homophone_of(entry: Str) -> Text {
  (word, some(sounds)) = entry.cut(' ') else panic("{entry} has no pronunciation")
  "{word}ish {sounds}"
}

pub fn book_with_homophones(
  columns: Int,
  rows: Int,
  location_words: LocationWords,
  check_words: CheckWords = 2,
  procedure_words: Str = "",
) -> Codebook {
  options = Options { location_words, check_words, procedure_words }
  Codebook.new(with_homophones, Grid { columns, rows }, options)
}

// No word of the starter list sounds like "bookcase". With this line, one does.
pub const bootcase_line = "bootcase B UW T K EY S"
