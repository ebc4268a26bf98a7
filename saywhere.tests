import ./ladder { rung }
import ./tests/books { book_for, usual_book, usual_grid }

test "a square's words, worked by hand" {
  // This is square 146, whose digits are 1 2 3 9 4 in checks.tests.
  book = book_for(100, 13)
  expected = [5, 11, 17, 48, 24].map(id => book.words()[id])
  expect book.encode(Square { column: 46, row: 1 }) == expected
}

test "the words of any two squares differ in three places" {
  book = book_for(13, 13, 2)
  calls = List.filled_by(169, n => book.encode(Square { column: n % 13, row: n / 13 }))
  for i, a in calls {
    for b in calls[..i] { expect a.count(word => not b.has(word)) >= 3 }
  }
}

test "a square that's off the map has no words" {
  (column, row) = each((-1, 0), (0, -1), (30, 0), (0, 20), (Int.max_value(), Int.min_value()))
  expect book_for(30, 20).encode(Square { column, row }) fails OffTheMap { .. }
}

test "a square that's off the map is named" {
  said = usual_book().encode(Square { column: 1000, row: 0 }).join(" ") catch e { "{e}" }
  expect said == "column 1000, row 0 is off the map"
}

test "adding to the end of the list changes no square's words" {
  grid = Grid { columns: 1000, rows: 1000 }
  longer = Codebook.new("{starter_words}aardvark AA R D V AA R K", grid)
  expect longer.words() == book_for(1000, 1000).words()
}

test "a call of over eight words is refused" {
  options = Options { location_words: each(1..=6), check_words: each(2..=4) }
  size = options.location_words + options.check_words
  grid = Grid { columns: 3, rows: 3 }
  if size > 8 {
    expect Codebook.new(starter_words, grid, options) fails BadSetup.call_too_long(size)
  } else {
    expect Codebook.new(starter_words, grid, options).encode(Square { column: 0, row: 0 }).size
      == size
  }
}

expect "{BadSetup.call_too_long(9)}"
  == "a call would have 9 words, and can't have over 8: lower location_words or check_words"

test "a setup that can't work is refused" {
  expect book_for(0, 5) fails BadSetup.empty_grid
  expect book_for(5, 0) fails BadSetup.empty_grid
  expect book_for(-5, -5) fails BadSetup.empty_grid
  expect book_for(Int.max_value(), 2, 6) fails BadSetup.grid_too_large
  expect book_for(1000, 1000, 1) fails BadSetup.grid_too_large
  expect book_for(1000, 1000, 2) fails BadSetup.too_few_words(Shortage { needed: 4036, found: 707 })
  expect Codebook.new("a AH0\nbe", Grid { columns: 1, rows: 1 }) fails BadLine.no_sounds(2)
}

fn refusal_of(list: Str, grid: Grid, options: Options) -> Text? {
  _ = Codebook.new(list, grid, options) catch e { return "{e}" }
  none
}

test "a refusal says what's wrong with the setup, whatever fingerprint is expected" {
  options = Options { expected_fingerprint: each(none, some("0000000000")) }
  expect refusal_of(starter_words, Grid { columns: 0, rows: 5 }, options)
    == "the grid needs at least one column and one row"
  expect refusal_of(starter_words, usual_grid, Options { ..options, location_words: 1 })
    == "the grid has too many squares for this many location_words"
  expect refusal_of(starter_words, usual_grid, Options { ..options, location_words: 2 })
    == "the grid needs 4036 words that sound unlike each other, and the list has 707: "
      + "add words, raise location_words or lower separation"

  grid = Grid { columns: 1, rows: 1 }
  expect refusal_of("a AH0\nbe", grid, options) == "the word on line 2 has no pronunciation"
  expect refusal_of("a AH0\nbe B EE", grid, options) == "EE, on line 2, isn't an ARPAbet sound"
}

test "the separation option decides what's chosen, and what's matched by sound" {
  separation: Separation = each(1, 2, 4, 5, 6, 9)
  options = Options { location_words: 1, separation }
  book = Codebook.new(ladder.list() + starter_words, Grid { columns: 11, rows: 1 }, options)
  expect book.words()[..3] == [rung(0), rung(separation), rung(2 * separation)]

  // One word is enough to give a square, and no check word is left to correct it.
  for height in 0..=separation / 2 {
    expect (book.decode(rung(height)) is :repaired(_)) == (2 * height < separation)
  }
}

test "a list needs just enough words for the grid" {
  grid = Grid { columns: 11, rows: 1 }
  options = Options { location_words: 1, separation: 1 }
  book = Codebook.new(ladder.list(), grid, options)
  expect book.words().size == 33

  one_short = ladder.list().lines()[..32].join("\n")
  expect Codebook.new(one_short, grid, options) fails BadSetup.too_few_words(Shortage {
    needed: 33,
    found: 32,
  })
}

test "each extra place needs its own words" {
  grid = Grid { columns: 11, rows: 1 }
  options = Options { location_words: 1, check_words: each(3, 4) }
  needed = 11 * (1 + options.check_words)
  chosen = book_for(1000, 1000).words()[..needed]
  lines = starter_words.lines().filter(line => chosen.has(line.cut(' ').0))
  expect Codebook.new(lines.join("\n"), grid, options).words() == chosen

  shortage = Shortage { needed, found: needed - 1 }
  expect Codebook.new(lines[1..].join("\n"), grid, options) fails BadSetup.too_few_words(shortage)
}
