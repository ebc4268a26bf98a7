// What comes of a call when the two ends have different grids or lists, and no fingerprint is
// expected.

import random
import saywhere { CheckWords, Codebook, Outcome, Square }

import ./books { book_for, origin, usual_book, walnut_square }
import ./helpers { draw_square, repair_of }

fn outcome_between(theirs: Codebook, ours: Codebook, edit rng: random.Rng) -> Outcome {
  square = draw_square(edit rng, theirs)
  ours.decode(theirs.encode(square).join(" "))
}

test "words for one grid send nobody to a square of a slightly different one" {
  book = usual_book()
  call = book.encode(walnut_square).join(" ")
  expect call.starts_with("walnut breakfast octopus ")
    and book.decode(call) == :exact(walnut_square)

  for (columns, rows) in [(1010, 1000), (999, 1000), (1000, 990)] {
    expect book_for(columns, rows).decode(call) is :repeat(_)
  }

  expect book_for(1001, 999).decode(call) is not :exact(_)
}

// Each of these has the same words as all of its neighbors. Those with the prime 11 have the least
// room to tell grids apart.
test "no grid within 10 is exact, and one with just one side off gets a request" {
  theirs = each(usual_book(), book_for(20, 20), book_for(1200, 1200, 6))
  var rng = random.new(1)
  for across in -10..=10 {
    for down in -10..=10 {
      location_words = theirs.encode(origin).size - 2
      ours = book_for(theirs.grid.columns + across, theirs.grid.rows + down, location_words)
      expect ours.words() == theirs.words()
      outcome = outcome_between(theirs, ours, edit rng)
      expect (outcome is :exact(_)) == (across == 0 and down == 0)
      if (across == 0) != (down == 0) { expect outcome is :repeat(_) }
    }
  }
}

test "with extra check words, words for one grid get a request from one with both sides off" {
  call = usual_book(check_words: 3).encode(walnut_square).join(" ")
  expect book_for(1005, 996, 3, 3).decode(call) is :repeat(_)
}

test "with extra check words, every other grid within 10 gets a request" {
  set_time_limit(120s)
  check_words: CheckWords = each(3, 4)
  (side, location_words) = each((1000, 3), (20, 3), (100, 4))
  theirs = book_for(side, side, location_words, check_words)
  var rng = random.new(1)
  for across in -10..=10 {
    for down in -10..=10 {
      ours = book_for(side + across, side + down, location_words, check_words)
      expect ours.words() == theirs.words()
      expect (outcome_between(theirs, ours, edit rng) is :repeat(_)) == (across != 0 or down != 0)
    }
  }
}

test "between grids of 950 to 1,010 on a side, few calls give a square" {
  var rng = random.new(1), calls = 0, exact = 0, repaired = 0
  books = List.filled_by(200, _ => book_for(950 + rng.below(61), 950 + rng.below(61)))
  for theirs in books {
    for ours in books {
      if ours.grid == theirs.grid { continue }
      outcome = outcome_between(theirs, ours, edit rng)
      calls += 1
      exact += Int(outcome is :exact(_))
      repaired += Int(outcome is :repaired(_))
    }
  }

  expect exact * 1000 < calls and repaired * 100 < 7 * calls
}

test "answering the requests for a call from another grid ends with asking for all" {
  call = usual_book().encode(walnut_square).join(" ")
  expect book_for(1010, 1000).decode(call, call) is :repeat(request) and request.ask == :all
}

// README.md warns of each of these.
test "what a mismatch can still do" {
  words = usual_book().encode(walnut_square)
  repair = repair_of(book_for(1005, 996).decode(words.join(" ")))
  expect repair.square == Square { column: 362, row: 11 } and repair.is_checked
  expect repair.words != words

  expect book_for(1101, 899).decode(words.join(" ")) == :exact(Square { column: 407, row: 10 })
  expect not repair_of(book_for(1010, 1000).decode(words[..3].join(" "))).is_checked
}

// README.md warns of these too.
test "what a mismatch can still do with extra check words" {
  words = usual_book(check_words: 4).encode(walnut_square)
  expect book_for(1101, 899, 3, 4).decode(words.join(" "))
    == :exact(Square { column: 407, row: 10 })

  // Either end has just two check words.
  (sent, expected) = each((2, 4), (4, 2))
  repair = repair_of(book_for(1005, 996, 3, expected).decode(words[..3 + sent].join(" ")))
  expect repair.square == Square { column: 362, row: 11 } and repair.is_checked
}

// README.md warns of this.
test "with no fingerprint expected, a mismatched book can give the wrong square as exact" {
  call = book_for(500, 986).encode(Square { column: 28, row: 93 }).join(" ")
  expect call == "angel hyena alligator backpack mystery"
  expect book_for(501, 986).decode(call) == :exact(Square { column: 102, row: 102 })
}

// README.md warns of this.
test "with no fingerprint expected, one more line in a list can give a wrong square as checked" {
  call = usual_book().encode(Square { column: 617, row: 466 }).join(" ")
  book = usual_book(more_lines: "caramel(2) K AA1 R M AH0 L")
  repair = repair_of(book.decode(call))
  expect repair.square == Square { column: 892, row: 764 } and repair.is_checked
}

// This is why the rules on grids are for books with the same number of location words.
test "books with other location words can have the same words, and aren't told apart" {
  (theirs, ours) = (book_for(19, 19, 3, 3), book_for(11, 19, 4, 2))
  expect theirs.words() == ours.words()
  call = theirs.encode(origin).join(" ")
  expect ours.decode(call) == :exact(Square { column: 5, row: 0 })
}
