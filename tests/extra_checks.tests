// Books with three or four check words.

import random
import saywhere { CheckWords, Mishap }

import ./books { book_for, origin, origin_call, partly_filled_book, usual_book }
import ./helpers { all_missed, draw_square, mishaps, repair_of, square_at }

test "adding a check word changes no earlier word" (seed: u64) {
  check_words: CheckWords = each(3, 4)
  location_words = each(1..=8 - check_words)
  shorter = partly_filled_book(location_words, check_words - 1)
  longer = partly_filled_book(location_words, check_words)
  expect longer.words().first_items(shorter.words().size) == shorter.words()

  square = square_at(longer, seed)
  call = longer.encode(square)
  expect call[..call.size - 1] == shorter.encode(square)
  expect not shorter.words().has(call[call.size - 1])
}

test "three check words make up for three missed words" {
  book = usual_book(check_words: 3)
  checked = repair_of(book.decode("tiger ? pencil ? badger pomegranate"))
  expect checked.square == origin and checked.is_checked and checked.confirm == 2
  expect mishaps(checked) == all_missed([2, 4])

  unchecked = repair_of(book.decode("tiger pencil pomegranate"))
  expect unchecked.square == origin and not unchecked.is_checked and unchecked.confirm == 2
  expect mishaps(unchecked) == all_missed([2, 4, 5])

  expect "{book.decode("pomegranate tiger pencil")}"
    == "repeat(say again word 2: the words were out of order, with none to spare)"
}

test "three check words make up for a wrong word and a missed one" {
  repair = repair_of(usual_book(check_words: 3).decode("tiger dolphin pencil badger pomegranate"))
  expect repair.square == origin and repair.is_checked and repair.confirm == 2
  expect mishaps(repair) == [(2, Mishap.wrong("dolphin")), (4, Mishap.missed)]
}

test "four check words make up for three words in one place" {
  heard = "tiger walnut banana bookcase badger pomegranate suspenders"
  repair = repair_of(usual_book(check_words: 4).decode(heard))
  expect repair.square == origin and repair.is_checked and repair.confirm == 2
  expect mishaps(repair) == [(2, Mishap.wrong("walnut")), (3, Mishap.wrong("banana"))]
}

test "with three check words, two wrong words are settled by asking" {
  book = usual_book(check_words: 3)
  heard = "tiger dolphin biscuit bookcase badger pomegranate"
  expect "{book.decode(heard)}" == "repeat(say again word 1: the words don't agree on one square)"
  expect book.decode(heard, "tiger") is :repeat(request) and request.ask == :word(2)

  repair = repair_of(book.decode(heard, "tiger lemon"))
  expect repair.square == origin and repair.is_checked and repair.confirm is none
  expect repair.changes.map(change => change.number) == [2, 3]
}

test "four check words make up for two wrong words, with none to confirm" {
  heard = "tiger dolphin biscuit bookcase badger pomegranate suspenders"
  repair = repair_of(usual_book(check_words: 4).decode(heard))
  expect repair.square == origin and repair.is_checked and repair.confirm is none
  expect mishaps(repair) == [(2, Mishap.wrong("dolphin")), (3, Mishap.wrong("biscuit"))]
}

test "a word that's matched by sound isn't clear until it's repeated" {
  book = usual_book(check_words: 4)
  repair = repair_of(book.decode("tiger linen pencil bookcase pomegranate suspenders"))
  expect repair.square == origin and repair.is_checked and repair.confirm is none
  expect mishaps(repair) == [(2, Mishap.sounded_alike("linen")), (5, Mishap.missed)]

  heard = "tiger linen pencil pomegranate suspenders"
  expect repair_of(book.decode(heard)).confirm == 4
  expect repair_of(book.decode(heard, "linen")).confirm is none
}

test "a request names its word however many are clear" {
  // Five words are clear, but with the replaced ones counted, the origin is too far off.
  heard = "walnut dolphin biscuit bookcase badger"
  expect "{usual_book(check_words: 4).decode(heard, "tiger lemon pencil")}"
    == "repeat(say again word 6: the words don't agree on one square)"
}

test "one word is asked for if one more would do, and otherwise all are" {
  book = usual_book(check_words: 4)
  expect "{book.decode("pomegranate suspenders")}"
    == "repeat(say again word 1: too few words were recognized)"
  expect "{book.decode("suspenders")}" == "repeat(say again all: too few words were recognized)"
}

// The books are small, so that a wrong square is never far off.
test "damage up to the check words is repaired, and one more gives no other square" (seed: u64) {
  check_words: CheckWords = each(2..=4)
  location_words = each(1..=8 - check_words)
  book = book_for(11, 11.pow(location_words - 1), location_words, check_words)
  var rng = random.new(seed)
  for _ in 0..100 {
    square = draw_square(edit rng, book)
    words = book.encode(square)
    total = 1 + rng.below(check_words + 1)
    wrong = rng.below(total / 2 + 1)

    var places = List.filled_by(words.size, place => place), heard = copy words
    rng.shuffle(edit places)
    for n, place in places[..total - wrong] {
      while n < wrong and heard[place] == words[place] {
        heard[place] = book.words()[rng.below(book.words().size)]
      }

      if n >= wrong {
        heard[place] = if rng.below(2) == 0 { "" } else { "?" }
      }
    }

    outcome = book.decode(heard.join(" "))
    if total > check_words and outcome is :repeat(_) { continue }
    expect repair_of(outcome).square == square
  }
}

test "a clean call with fewer check words is a repair that names the rest as missed" {
  repair = repair_of(usual_book(check_words: 4).decode(origin_call))
  expect repair.square == origin and repair.is_checked and repair.confirm is none
  expect mishaps(repair) == all_missed([6, 7])
}

test "a clean call with more check words is a repair that ignores them" {
  repair = repair_of(usual_book().decode("{origin_call} pomegranate suspenders"))
  expect repair.square == origin and repair.is_checked and repair.confirm is none
  expect repair.changes.is_empty() and repair.ignored == ["pomegranate", "suspenders"]
}

test "any two numbers of check words understand each other's clean calls" {
  (sent, expected) = each((2, 3), (2, 4), (3, 2), (3, 4), (4, 2), (4, 3))
  (columns, rows, location_words) = each((101, 1, 1), (11, 11, 2), (1000, 1000, 3), (6000, 7000, 4))
  theirs = book_for(columns, rows, location_words, sent)
  ours = book_for(columns, rows, location_words, expected)
  var rng = random.new(1)
  for _ in 0..300 {
    square = draw_square(edit rng, ours)
    call = theirs.encode(square)
    repair = repair_of(ours.decode(call.join(" ")))
    expect repair.square == square and repair.is_checked and repair.confirm is none

    unsent = List.filled_by(max(expected - sent, 0), n => call.size + 1 + n)
    expect mishaps(repair) == all_missed(unsent)
    expect repair.ignored == call.last_items(max(sent - expected, 0))
  }
}

// README.md warns of this.
test "a radio with more check words may want one that the other end doesn't have" {
  book = usual_book(check_words: 4)
  expect repair_of(book.decode("tiger linen pencil bookcase badger")).confirm == 6
  expect book.decode("tiger dolphin biscuit bookcase badger") is :repeat(request)
    and request.ask == :word(6)
}
