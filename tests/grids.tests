// What comes of a clean call when the two ends have different grids.

import saywhere { Square }

import ./helpers { book_for }

test "words for one grid send nobody to a square of a slightly different one" {
  book = book_for(1000, 1000)
  square = Square { column: 417, row: 11 }
  call = book.encode(square).join(" ")
  expect call.starts_with("walnut breakfast octopus ") and book.decode(call) == :exact(square)

  for (columns, rows) in [(1010, 1000), (999, 1000), (1000, 990)] {
    expect book_for(columns, rows).decode(call) is :repeat(_)
  }

  expect book_for(1001, 999).decode(call) is not :exact(_)
}
