// Telling books apart before any call is made.

import saywhere { BadSetup, Codebook, Grid, Mismatch, Options }

import ./books { book_for, usual_grid }

// Most of these have the same words. Without a space, 1 by 12 and 11 by 2 would look alike too.
test "each grid, with each number of location words, has its own fingerprint" {
  var seen = Set<Text>()
  for location_words in 2..=4 {
    for columns in 1..=12 {
      for rows in 1..=12 {
        expect seen.add(book_for(columns, rows, location_words).fingerprint())
      }
    }
  }
}

// Each of these lines is chosen, so it's a list for 11 squares with up to four check words.
fn small_list() -> List<Text> {
  chosen = book_for(11, 1, 1, 4).words()
  saywhere.starter_words.lines().filter(line => chosen.has(line.cut(' ').0)).map(line => Text(line))
}

fn fingerprint_with(lines: [Text]) -> Text {
  options = Options { location_words: 1, check_words: 4 }
  Codebook.new(lines.join("\n"), Grid { columns: 11, rows: 1 }, options).fingerprint()
}

test "a word's spelling and position count just if two check words need it" {
  lines = small_list()
  usual = book_for(11, 1, 1).fingerprint()
  for at, line in lines {
    var respelled = copy lines, swapped = copy lines
    respelled[at] = "x{line}"
    expect (fingerprint_with(respelled) == usual) == (at >= 33)

    swapped.swap(at, min(at + 1, lines.size - 1))
    expect (fingerprint_with(swapped) == usual) == (at >= 33)
  }
}

test "a separation that chooses the same words gives the same fingerprint" {
  options = Options { location_words: 1, separation: each(1..=5) }
  book = Codebook.new(small_list().join("\n"), Grid { columns: 11, rows: 1 }, options)
  expect book.fingerprint() == book_for(11, 1, 1).fingerprint()
}

const expecting_usual = Options { expected_fingerprint: "db5e94161e" }

test "books that are one column apart refuse each other's fingerprints" {
  (ours, theirs) = each((500, 501), (501, 500))
  (expected, found) = (book_for(theirs, 986).fingerprint(), book_for(ours, 986).fingerprint())
  grid = Grid { columns: ours, rows: 986 }
  options = Options { expected_fingerprint: expected }
  mismatch = Mismatch { expected, found }
  expect Codebook.new(saywhere.starter_words, grid, options) fails BadSetup.wrong_fingerprint(
    mismatch
  )
}

test "a book that agrees with the usual one on what calls mean is made" {
  (last_line, options) = each(
    ("", expecting_usual),
    ("", Options { expected_fingerprint: "DB5E94161E" }),
    ("", Options { ..expecting_usual, check_words: 4 }),
    ("", Options { ..expecting_usual, procedure_words: "over, say again, Tiger four" }),
    ("copy K AA P IY", expecting_usual),
  )
  book = Codebook.new(saywhere.starter_words + last_line, usual_grid, options)
  expect book.fingerprint() == "db5e94161e"
}

test "a book that doesn't is refused" {
  starter = saywhere.starter_words
  (list, grid, options) = each(
    (starter + "caramel(2) K AA1 R M AH0 L", usual_grid, expecting_usual),
    (starter.replace("window W IH N D OW\n", ""), usual_grid, expecting_usual),
    (starter, Grid { columns: 1101, rows: 899 }, expecting_usual),
    (starter, usual_grid, Options { ..expecting_usual, separation: 4 }),
    (starter, usual_grid, Options { ..expecting_usual, location_words: 4 }),
  )
  expect Codebook.new(list, grid, options) fails BadSetup.wrong_fingerprint(_)
}

// A setting that was left blank or cut short mustn't turn the check off.
test "only the whole fingerprint will do" {
  options = Options { expected_fingerprint: each("", "db5e94161", "db5e94161e3", "db5e94161f") }
  expect Codebook.new(saywhere.starter_words, usual_grid, options) fails :wrong_fingerprint(_)
}

expect "{BadSetup.wrong_fingerprint(Mismatch { expected: "007a7e64a0", found: "c1c6ea9900" })}"
  == "the book's fingerprint is c1c6ea9900, and \"007a7e64a0\" was expected: "
    + "compare the grid, the word list, location_words and separation"
