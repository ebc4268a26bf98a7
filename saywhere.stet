// Turns a map square into a few words that survive being misheard over a radio, and back.
//
// A square's number is written as digits, and two check digits are added (checks.stet). Each place
// in the message has its own words for those digits, so a word shows where it belongs even if the
// words before it were lost.

pub module

import ./checks { Code, check_digits, max_size }
import ./hearing
import ./vocabulary { Vocabulary }
import ./word_list

const starter_bytes: [u8] = embed "starter_words.txt"

// A word list that's enough for a million squares, with the default options.
pub const starter_words: Text = Text(starter_bytes.utf8() else panic("the list isn't UTF-8"))

// Columns and rows are counted from 0.
pub data Grid { columns: Int, rows: Int }
pub data Square { column: Int, row: Int }

pub fn Grid.has(self, square: Square) -> Bool {
  0 <= square.column < @columns and 0 <= square.row < @rows
}

pub type LocationWords = Int where 1 <= it <= max_size - check_digits
pub type Separation = vocabulary.Separation

pub data Options {
  // How many words come before the two check words. Fewer of them need a longer word list.
  location_words: LocationWords = 3,

  // How unlike each other the chosen words must sound. A sound that's added, dropped or swapped
  // counts 2, but a swap for one that's easily confused with it, such as M for N, counts 1.
  separation: Separation = 5,
}

pub type BadLine = word_list.BadLine
pub type BadSetup = empty_grid | grid_too_large | too_few_words(Shortage)
pub data Shortage { needed: Int, found: Int }
pub data OffTheMap { square: Square }

BadSetup is Shown {
  fn text(self) -> Text {
    match self {
      :empty_grid => "the grid needs at least one column and one row"
      :grid_too_large => "the grid has too many squares for this many location_words"
      :too_few_words(Shortage { needed, found }) => {
        advice = "add words, raise location_words or lower separation"
        "the grid needs {needed} words that sound unlike each other, and the list has {found}: {advice}"
      }
    }
  }
}

OffTheMap is Shown {
  fn text(self) -> Text { "column {@square.column}, row {@square.row} is off the map" }
}

// The words for one grid. Both ends of a call need the same word list, grid and options.
pub type Codebook { pub readonly grid: Grid, code: Code, vocabulary: Vocabulary }

// Takes a list in the format of the CMU Pronouncing Dictionary. Words are chosen from the top, so
// put the ones that you prefer first. The rest help to match what a crew mishears.
pub fn Codebook.new(words: Str, grid: Grid, options: Options = Options {}) -> Codebook
    fails BadSetup | word_list.BadLine {
  if grid.columns < 1 or grid.rows < 1 { fail BadSetup.empty_grid }
  squares = grid.columns.checked_mul(grid.rows) else fail BadSetup.grid_too_large
  size = options.location_words + check_digits
  code = Code.smallest(squares, size) else fail BadSetup.grid_too_large

  needed = code.prime * size
  chosen = Vocabulary.choose(word_list.parse(words), needed, options.separation)
  found = chosen.words.size
  if found < needed { fail BadSetup.too_few_words(Shortage { needed, found }) }
  Codebook { grid, code, vocabulary: chosen }
}

// Returns every word that may be read out, in the order of the word list.
pub fn Codebook.words(self) -> [Text] { @vocabulary.words }

// Returns the words to read out for a square.
pub fn Codebook.encode(self, square: Square) -> List<Text> fails OffTheMap {
  if not @grid.has(square) { fail OffTheMap { square } }
  hearing.spell(@code.encode(square.row * @grid.columns + square.column), @vocabulary, @code)
}
