// What separates words, and what makes no difference to them.

import saywhere { Change, Codebook, Grid, Options, Square }

import ./helpers { repair_of }

fn book_with(procedure_words: Str = "") -> Codebook {
  grid = Grid { columns: 1000, rows: 1000 }
  Codebook.new(saywhere.starter_words, grid, Options { procedure_words })
}

const walnut_square = Square { column: 417, row: 11 }

test "words that are joined by punctuation are told apart" {
  book = book_with()
  expect book.decode("walnut.breakfast.octopus.sparrow.library") == :exact(walnut_square)
  expect book.decode("walnut...breakfast;octopus/sparrow—library") == :exact(walnut_square)

  repair = repair_of(book.decode("walnut.breakfast.trumpet.sparrow.library"))
  expect repair.square == walnut_square and repair.is_checked
  expect repair.changes == [Change { number: 3, word: "octopus", mishap: :wrong("trumpet") }]
}

// "Snorkel" by itself is one of the book's own words.
test "a hyphen or an apostrophe doesn't separate words" {
  call_sign = each("Snorkel-1", "Snorkel's", "Snorkel’s")
  expect book_with(call_sign).decode("{call_sign}, walnut breakfast octopus sparrow library")
    == :exact(walnut_square)
}
