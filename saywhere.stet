// Turns a map square into a few words that survive being misheard over a radio, and back.
//
// A square's number is written as digits, and two to four check digits are added, which also cover
// the size of the grid (checks.stet). Each place in the message has its own words for those digits,
// so a word shows where it belongs even if the words before it were lost (layout.stet).

pub module

part proofs/promises/damage, proofs/promises/naming, proofs/promises/repeats
part proofs/promises/procedure, proofs/promises/fingerprint, proofs/promises/grids
part proofs/promises/mixed_radios, proofs/saywhere

import xxh

import ./changes
import ./checks { Code, Digits, Place, max_size, min_checks }
import ./hearing { Heard }
import ./layout
import ./line_up { LineUp }
import ./solver
import ./tally { Tally }
import ./vocabulary { Vocabulary }
import ./word_list
import ./writing { gap_mark }

const starter_bytes: [u8] = embed "starter_words.txt"

// A word list that's enough for a million squares, in three words and up to four check words.
pub const starter_words: Text = Text(starter_bytes.utf8() else panic("the list isn't UTF-8"))

// Columns and rows are counted from 0.
pub data Grid { columns: Int, rows: Int }
pub data Square { column: Int, row: Int }

pub fn Grid.has(self, square: Square) -> Bool {
  0 <= square.column < @columns and 0 <= square.row < @rows
}

pub type LocationWords = Int where 1 <= it <= max_size - min_checks
pub type CheckWords = checks.CheckDigits
pub type Separation = vocabulary.Separation

pub data Options {
  // How many words come before the check words. Fewer of them need a longer word list.
  location_words: LocationWords = 3,

  // How unlike each other the chosen words must sound. A sound that's added, dropped or swapped
  // counts 2, but a swap for one that's easily confused with it, such as M for N, counts 1.
  separation: Separation = 5,

  // Each one makes up for a missed word, and each two for a wrong one. Extra ones go on the end, so
  // the two ends of a call may differ in this.
  check_words: CheckWords = 2,

  // Radio talk to pass over, such as "over, say again, Engine four". Each station may have its own.
  // A word that's one of the book's `words()` isn't passed over, since it may be part of a call.
  procedure_words: Text = "",

  // The other end's `fingerprint()`, in upper or lower case. A book with another is refused. With
  // none, nothing is compared, and a book that doesn't match can send a crew to the wrong square.
  expected_fingerprint: Text? = none,
}

pub type BadLine = word_list.BadLine

pub type BadSetup =
  | empty_grid
  | grid_too_large
  | too_few_words(Shortage)
  | call_too_long(Int)
  | wrong_fingerprint(Mismatch)

pub data Shortage { needed: Int, found: Int }
pub data Mismatch { expected: Text, found: Text }
pub data OffTheMap { square: Square }

BadSetup is Shown {
  fn text(self) -> Text {
    match self {
      :empty_grid => "the grid needs at least one column and one row"
      :grid_too_large => "the grid has too many squares for this many location_words"
      :too_few_words(Shortage { needed, found }) => {
        advice = "add words, raise location_words or lower separation"
        "the grid needs {needed} words that sound unlike each other, and the list has {found}: {advice}"
      }
      :call_too_long(size) => {
        advice = "lower location_words or check_words"
        "a call would have {size} words, and can't have over {max_size}: {advice}"
      }
      :wrong_fingerprint(Mismatch { expected, found }) => {
        advice = "compare the grid, the word list, location_words and separation"
        "the book's fingerprint is {found}, and \"{expected}\" was expected: {advice}"
      }
    }
  }
}

OffTheMap is Shown {
  fn text(self) -> Text { "column {@square.column}, row {@square.row} is off the map" }
}

// The words for one grid. Both ends of a call need books with the same `fingerprint()`.
pub type Codebook {
  pub readonly grid: Grid,
  code: Code,
  vocabulary: Vocabulary,
  procedure_words: Set<Text>,
}
  claim layout.fits(@vocabulary, @code)
  claim @grid.columns >= 1 and @grid.columns * @grid.rows <= min(@code.capacity(), Int.max_value())
  claim @code.covers(@grid.columns, @grid.rows)

  // Nothing that's read out is ever passed over.
  claim every word in @vocabulary.words { not @procedure_words.has(word) }

// Takes a list in the format of the CMU Pronouncing Dictionary. Words are chosen from the top, so
// put the ones that you prefer first. The rest help to match what a crew mishears.
pub fn Codebook.new(words: Str, grid: Grid, options: Options = Options {}) -> Codebook
    fails BadSetup | word_list.BadLine {
  claim if succeeds {
    result.grid == grid and result.vocabulary.separation == options.separation
  }

  claim if succeeds { identical(result.vocabulary.list, word_list.parse(words)) }
  claim if succeeds {
    result.code.size == options.location_words + options.check_words
  }

  claim if succeeds { result.code.check_digits == options.check_words }
  claim if succeeds { result.code.is_smallest_for(grid.columns * grid.rows) }
  claim if succeeds {
    list = result.vocabulary.list
    result.words().is_prefix_of(vocabulary.all_kept(list, list.keys(), [], options.separation))
  }

  claim if succeeds {
    every word: Text {
      result.procedure_words.has(word)
        == (writing.split(options.procedure_words).has(word)
          and word != gap_mark
          and not result.words().has(word))
    }
  }

  // A book that's told which fingerprint to expect is never made with another.
  claim if succeeds and options.expected_fingerprint is some(expected) {
    expected.equals_no_case_ascii(result.fingerprint())
  }

  if grid.columns < 1 or grid.rows < 1 { fail BadSetup.empty_grid }
  squares = grid.columns.checked_mul(grid.rows) else fail BadSetup.grid_too_large
  size = options.location_words + options.check_words
  if size > max_size { fail BadSetup.call_too_long(size) }
  code = Code.smallest(squares, size, (grid.columns, grid.rows), options.check_words)
    else fail BadSetup.grid_too_large

  needed = layout.words_needed(code)
  chosen = Vocabulary.choose(word_list.parse(words), needed, options.separation)
  found = chosen.words.size
  if found < needed { fail BadSetup.too_few_words(Shortage { needed, found }) }
  procedure_words = hearing.procedure_words(options.procedure_words, chosen)
  book = Codebook { grid, code, vocabulary: chosen, procedure_words }
  if options.expected_fingerprint is some(expected)
      and not expected.equals_no_case_ascii(book.fingerprint()) {
    fail BadSetup.wrong_fingerprint(Mismatch { expected, found: book.fingerprint() })
  }

  book
}

// Returns every word that may be read out, in the order of the word list.
pub fn Codebook.words(self) -> [Text] { @vocabulary.words }

// Returns ten letters and digits that stand for the grid, `location_words` and the chosen words.
// Radios with other versions of the package compare these, so the recipe in NOTES.md can't change.
pub fn Codebook.fingerprint(self) -> Text {
  // The words for extra check words are left out, so that radios can be upgraded one at a time.
  words = @words()[..layout.words_dealt(@code)]
  fingerprint_of(@grid, @code.location_digits(), words)
}

fn fingerprint_of(grid: Grid, location_words: Int, words: [Text]) -> Text {
  hash = xxh.xxh64("{grid.columns} {grid.rows} {location_words} {words.join(" ")}")
  (hash >> 24).hex(10)
}

// Returns the words to read out for a square.
pub fn Codebook.encode(self, square: Square) -> List<Text> fails OffTheMap {
  claim never panics
  claim fails == not @grid.has(square)

  if not @grid.has(square) { fail OffTheMap { square } }
  layout.words_for(@digits_of(square), @vocabulary, @code)
}

// A square comes bare only when every word was heard just as it's read out.
pub type Outcome = exact(Square) | repaired(Repair) | repeat(Request)

// The number of the word that's asked for, or is to be confirmed.
spec fn Outcome.word_wanted(self) -> Int? {
  match self {
    :repaired(repair) => repair.confirm
    :repeat(Request { ask: :word(number), .. }) => number
    else => none
  }
}

pub type Change = changes.Change
pub type Mishap = changes.Mishap

pub data Repair {
  square: Square,

  // The square's own words, to read back.
  words: List<Text>,
  changes: List<Change>,

  // Heard words that took no word's place, such as "thanks", and then any repeats that were
  // overruled.
  ignored: List<Text>,

  // This is false if the repair used up every check word, so that one more mistake wouldn't show.
  is_checked: Bool,

  // The number of the word that's most worth hearing again, if too few were clear.
  confirm: Int?,
}

pub data Request { ask: Ask, reason: Reason }

// Words are numbered from 1.
pub type Ask = word(Int) | all

pub table Reason | explanation: Str {
  too_few_words  | "too few words were recognized"
  words_disagree | "the words don't agree on one square"
  out_of_order   | "the words were out of order, with none to spare"
  off_the_map    | "the words give a square that's off the map"
}

Request is Shown {
  fn text(self) -> Text {
    match @ask {
      :word(number) => "say again word {number}: {@reason.explanation}"
      :all => "say again all: {@reason.explanation}"
    }
  }
}

// Finds the square for what a crew heard, which is words with spaces, commas, full stops, ellipses,
// semicolons, slashes or em dashes between them. A lost word may be marked with "?", or just left
// out. Procedure words are passed over, here and in `repeated`, as if they hadn't been said.
//
// After asking for or confirming single words, call this again with the same `heard`, and with all
// the answers so far in `repeated`, oldest first. After asking for all of them, start afresh.
pub fn Codebook.decode(self, heard: Str, repeated: Str = "") -> Outcome {
  claim never panics
  claim if result is :exact(square) { @grid.has(square) }
  claim if result is :repaired(repair) { @grid.has(repair.square) }
  claim if result is :repaired(repair) { repair.words == @encode(repair.square) }

  // Nothing that was repaired is passed off as exact.
  claim if result is :exact(square) { hearing.without_marks(@hear(heard)) == @encode(square) }
  claim if result is :exact(square) {
    every each in @hear(repeated) { not each.goes_against(@digits_of(square)) }
  }

  // A repeat that's overruled is listed.
  claim if result is :repaired(repair) {
    every each in @hear(repeated) {
      if each.goes_against(@digits_of(repair.square)) { repair.ignored.has(each.spelling) }
    }
  }

  // Every changed word is named, and a word that's named had the mishap that's given.
  claim if result is :repaired(repair) {
    every place, word in repair.words {
      changes.is_heard_or_named(@hear(heard), repair.changes, place + 1, word)
    }
  }

  claim if result is :repaired(repair) {
    changes.others_are_in_order(repair.changes, @hear(heard), repair.words)
  }

  claim if result is :repaired(repair) {
    every change in repair.changes {
      changes.is_true(change, @hear(heard), repair.words, @digits_of(repair.square))
    }
  }

  // With no check word spare, words that are out of order give no square.
  claim if result is :repaired(repair) and not repair.is_checked {
    every change in repair.changes { change.mishap is not :out_of_order(_) }
  }

  // The lemmas on which words are named start from this.
  claim if result is :repaired(repair) {
    repair.changes == changes.compare(@hear(heard), repair.words, @digits_of(repair.square)).changes
  }

  // No word is asked for once it's been repeated, nor after two answers in a row that weren't
  // recognized.
  claim if result.word_wanted() is some(number) {
    1 <= number <= @code.size and not hearing.has_place(@hear(repeated), number - 1)
  }

  claim if result is :repeat(Request { ask: :word(_), .. }) {
    repeats = @hear(repeated)
    repeats.size < 2
      or repeats[repeats.size - 1].guess is not none
      or repeats[repeats.size - 2].guess is not none
  }

  repeats = @hear(repeated)
  outcome = @weigh(@hear(heard), repeats)

  // A recognizer that has failed on a word twice may never get it, and the other words can do
  // instead.
  if outcome is :repeat(request) and ends_with_two_gaps(repeats) {
    return ask_for(none, request.reason)
  }

  outcome
}

// Gives the square that the words stand for, or else asks for the word that would help most.
fn Codebook.weigh(self, first: [Heard], repeats: [Heard]) -> Outcome {
  proved require hearing.are_in_range(first, @code), hearing.are_in_range(repeats, @code)

  tally = Tally.new(@code, first, repeats)
  short_by = @code.location_digits() - tally.places_heard()
  if short_by > 1 { return ask_for(none, :too_few_words) }
  if short_by == 1 { return ask_for(tally.weakest_unrepeated(), :too_few_words) }
  digits = solver.solve(@code, tally.slots)
    else return ask_for(tally.weakest_unrepeated(), :words_disagree)

  // Clear words for a square that's off the map suggest another codebook, and not one bad word.
  square = @square_of(digits) else return ask_for(tally.weakest_unclear(), :off_the_map)
  proof message_of_square(self, digits, square)

  // A repeat can be misheard too, and then replaces a good word. So until all of a square's words
  // have been heard, it has to fit best with the replaced ones counted as well.
  if tally.agreement(digits) < @code.size and needs_replacing(@code, first, repeats, digits) {
    return ask_for(tally.place_to_confirm(digits), :words_disagree)
  }

  @report(square, digits, tally, first, repeats)
}

// Gives the square that was found, with whatever had to be repaired.
fn Codebook.report(
  self,
  square: Square,
  digits: Digits,
  tally: Tally,
  first: [Heard],
  repeats: [Heard],
) -> Outcome {
  proved require @code.is_message(digits), hearing.are_in_range(first, @code)

  words = layout.words_for(digits, @vocabulary, @code)
  differences = changes.compare(first, words, digits)
  ignored = differences.ignored + changes.overruled(repeats, digits)
  if differences.changes.is_empty() and ignored.is_empty() { return :exact(square) }

  // Any words at all fit some square when none is spare, so their order is the only check left.
  is_checked = tally.agreement(digits) > @code.location_digits()
  if not is_checked and differences.changes.any(change => change.mishap is :out_of_order(_)) {
    return ask_for(tally.weakest_unrepeated(), :out_of_order)
  }

  // This many clear words are as good as a whole call with two check words.
  is_clear = tally.clear_digits(digits) >= @code.location_digits() + min_checks
  :repaired(Repair {
    square,
    words,
    changes: differences.changes,
    ignored,
    is_checked,
    confirm: if is_clear { none } else { tally.place_to_confirm(digits).map(place => place + 1) },
  })
}

// Whether these digits are only found because repeats replaced other words.
fn needs_replacing(code: Code, first: [Heard], repeats: [Heard], digits: Digits) -> Bool {
  proved require hearing.are_in_range(first, code), hearing.are_in_range(repeats, code)

  not repeats.is_empty()
    and solver.solve(code, Tally.new(code, first + repeats, []).slots) != digits
}

// Asks for the word of this place, or with no place, for all of the words.
fn ask_for(wanted: Place?, reason: Reason) -> Outcome {
  ask = if wanted is some(place) { Ask.word(place + 1) } else { Ask.all }
  :repeat(Request { ask, reason })
}

fn ends_with_two_gaps(repeats: [Heard]) -> Bool {
  repeats.size >= 2 and repeats.last_items(2).all(each => each.guess is none)
}

fn Codebook.hear(self, text: Str) -> List<Heard> {
  hearing.hear(text, @vocabulary, @code, @procedure_words)
}

fn Codebook.digits_of(self, square: Square) -> Digits {
  proved require @grid.has(square)

  claim never panics

  @code.encode(square.row * @grid.columns + square.column)
}

fn Codebook.square_of(self, digits: Digits) -> Square? {
  number = try @code.number(digits)
  square = Square { column: number % @grid.columns, row: number / @grid.columns }
  if @grid.has(square) { square } else { none }
}
