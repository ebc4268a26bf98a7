fn book_for(columns: Int, rows: Int, location_words: LocationWords = 3) -> Codebook {
  Codebook.new(starter_words, Grid { columns, rows }, Options { location_words })
}

test "a square's words, worked by hand" {
  // This is square 146, whose digits are 1 2 3 6 10 in checks.tests.
  book = book_for(100, 13)
  expected = [5, 11, 17, 33, 54].map(id => book.words()[id])
  expect book.encode(Square { column: 46, row: 1 }) == expected
}

test "the words of any two squares differ in three places" {
  book = book_for(13, 13, 2)
  calls = List.filled_by(169, n => book.encode(Square { column: n % 13, row: n / 13 }))
  for i, a in calls {
    for b in calls[..i] { expect a.count(word => not b.has(word)) >= 3 }
  }
}

test "a square that's off the map has no words" {
  (column, row) = each((-1, 0), (0, -1), (30, 0), (0, 20), (Int.max_value(), Int.min_value()))
  expect book_for(30, 20).encode(Square { column, row }) fails OffTheMap { .. }
}

test "adding to the end of the list changes no square's words" {
  grid = Grid { columns: 1000, rows: 1000 }
  longer = Codebook.new("{starter_words}aardvark AA R D V AA R K", grid)
  expect longer.words() == book_for(1000, 1000).words()
}

test "a setup that can't work is refused" {
  expect book_for(0, 5) fails BadSetup.empty_grid
  expect book_for(-5, -5) fails BadSetup.empty_grid
  expect book_for(Int.max_value(), 2, 6) fails BadSetup.grid_too_large
  expect book_for(1000, 1000, 1) fails BadSetup.grid_too_large
  expect book_for(1000, 1000, 2) fails BadSetup.too_few_words(Shortage { needed: 4036, found: 550 })
  expect Codebook.new("a AH0\nbe", Grid { columns: 1, rows: 1 }) fails BadLine.no_sounds(2)
}
