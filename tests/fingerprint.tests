// Telling books apart before any call is made.

import saywhere { Codebook, Grid, Options }

import ./helpers { book_for }

// Radios that have different versions of the package must still agree on these. They were worked
// out from NOTES.md, by another program.
test "fingerprints are the same in every version" {
  expect book_for(1000, 1000).fingerprint() == "db5e94161e"
  expect book_for(1000, 1000, 4).fingerprint() == "51d24e69cc"
  expect book_for(500, 986).fingerprint() == "007a7e64a0"
  expect book_for(501, 986).fingerprint() == "c1c6ea9900"
}

// Most of these have the same words. Without a space, 1 by 12 and 11 by 2 would look alike too.
test "each grid, with each number of location words, has its own fingerprint" {
  var seen = Set<Text>()
  for location_words in 2..=4 {
    for columns in 1..=12 {
      for rows in 1..=12 {
        expect seen.add(book_for(columns, rows, location_words).fingerprint())
      }
    }
  }
}

// Each of these lines is chosen, so it's a list for 11 squares with up to four check words.
fn small_list() -> List<Text> {
  chosen = book_for(11, 1, 1, 4).words()
  saywhere.starter_words.lines().filter(line => chosen.has(line.cut(' ').0)).map(line => Text(line))
}

fn fingerprint_with(lines: [Text]) -> Text {
  options = Options { location_words: 1, check_words: 4 }
  Codebook.new(lines.join("\n"), Grid { columns: 11, rows: 1 }, options).fingerprint()
}

test "a word's spelling and position count just if two check words need it" {
  lines = small_list()
  usual = book_for(11, 1, 1).fingerprint()
  for at, line in lines {
    var respelled = copy lines, swapped = copy lines
    respelled[at] = "x{line}"
    expect (fingerprint_with(respelled) == usual) == (at >= 33)

    swapped.swap(at, min(at + 1, lines.size - 1))
    expect (fingerprint_with(swapped) == usual) == (at >= 33)
  }
}

test "a separation that chooses the same words gives the same fingerprint" {
  options = Options { location_words: 1, separation: each(1..=5) }
  book = Codebook.new(small_list().join("\n"), Grid { columns: 11, rows: 1 }, options)
  expect book.fingerprint() == book_for(11, 1, 1).fingerprint()
}
