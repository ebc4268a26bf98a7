// Calls between books that differ only in their number of check words.

import random
import saywhere { CheckWords }

import ./books { book_for, origin, origin_call, partly_filled_book, usual_book }
import ./helpers { all_missed, draw_square, mishaps, repair_of, square_at }

test "adding a check word changes no earlier word" (seed: u64) {
  check_words: CheckWords = each(3, 4)
  location_words = each(1..=8 - check_words)
  shorter = partly_filled_book(location_words, check_words - 1)
  longer = partly_filled_book(location_words, check_words)
  expect longer.words().first_items(shorter.words().size) == shorter.words()

  square = square_at(longer, seed)
  call = longer.encode(square)
  expect call[..call.size - 1] == shorter.encode(square)
  expect not shorter.words().has(call[call.size - 1])
}

test "a clean call with fewer check words is a repair that names the rest as missed" {
  repair = repair_of(usual_book(check_words: 4).decode(origin_call))
  expect repair.square == origin and repair.is_checked and repair.confirm is none
  expect mishaps(repair) == all_missed([6, 7])
}

test "a clean call with more check words is a repair that ignores them" {
  repair = repair_of(usual_book().decode("{origin_call} pomegranate suspenders"))
  expect repair.square == origin and repair.is_checked and repair.confirm is none
  expect repair.changes.is_empty() and repair.ignored == ["pomegranate", "suspenders"]
}

test "any two numbers of check words understand each other's clean calls" {
  (sent, expected) = each((2, 3), (2, 4), (3, 2), (3, 4), (4, 2), (4, 3))
  (columns, rows, location_words) = each((101, 1, 1), (11, 11, 2), (1000, 1000, 3), (6000, 7000, 4))
  theirs = book_for(columns, rows, location_words, sent)
  ours = book_for(columns, rows, location_words, expected)
  var rng = random.new(1)
  for _ in 0..300 {
    square = draw_square(edit rng, ours)
    call = theirs.encode(square)
    repair = repair_of(ours.decode(call.join(" ")))
    expect repair.square == square and repair.is_checked and repair.confirm is none

    unsent = List.filled_by(max(expected - sent, 0), n => call.size + 1 + n)
    expect mishaps(repair) == all_missed(unsent)
    expect repair.ignored == call.last_items(max(sent - expected, 0))
  }
}

// README.md warns of this.
test "a radio with more check words may want one that the other end doesn't have" {
  book = usual_book(check_words: 4)
  expect repair_of(book.decode("tiger linen pencil bookcase badger")).confirm == 6
  expect book.decode("tiger dolphin biscuit bookcase badger") is :repeat(request)
    and request.ask == :word(6)
}
