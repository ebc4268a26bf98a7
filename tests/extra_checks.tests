// Books with three or four check words.

import codec
import random
import saywhere { Change, CheckWords, Codebook, Mishap, Outcome, Repair, Square }
import sha256

import ./helpers { book_for, repair_of, square_at }

const origin = Square { column: 0, row: 0 }

fn book_with(check_words: CheckWords) -> Codebook { book_for(1000, 1000, 3, check_words) }

// W6 and W7 stand for the origin's extra words, after "tiger lemon pencil bookcase badger".
fn decode(check_words: CheckWords, heard: Str, repeated: Str = "") -> Outcome {
  words = book_with(4).encode(origin)
  book_with(check_words).decode(heard.replace("W6", words[5]).replace("W7", words[6]), repeated)
}

fn mishaps(repair: Repair) -> List<(Int, Mishap)> {
  repair.changes.map(change => (change.number, change.mishap))
}

fn missed(numbers: [Int]) -> List<(Int, Mishap)> { numbers.map(number => (number, Mishap.missed)) }

// Radios that have different versions of the package must still agree on what words mean.
test "the starter list's extra words keep their meaning" {
  square = Square { column: 417, row: 11 }
  call = book_with(4).encode(square)
  expect call.join(" ") == "walnut breakfast octopus sparrow library explorer godmother"
  expect book_with(4).decode(call.join(" ")) == :exact(square)
  expect book_with(3).encode(square) == call[..6]

  chosen = book_with(4).words()
  expect chosen.size == 707 and chosen[..505] == book_with(2).words()
  expect codec.hex(sha256.sha256(chosen.join(" ")))
    == "be788038dad18e278a1ae82700cf1916e15b596b14254706d83413e2f472a4d3"
}

test "adding a check word changes no earlier word" (seed: u64) {
  check_words: CheckWords = each(3, 4)
  location_words = each(1..=8 - check_words)
  rows = 20.pow(location_words) / 3
  shorter = book_for(3, rows, location_words, check_words - 1)
  longer = book_for(3, rows, location_words, check_words)
  expect longer.words().first_items(shorter.words().size) == shorter.words()

  square = square_at(longer, seed)
  call = longer.encode(square)
  expect call[..call.size - 1] == shorter.encode(square)
  expect not shorter.words().has(call[call.size - 1])
}

test "three check words make up for three missed words" {
  checked = repair_of(decode(3, "tiger ? pencil ? badger W6"))
  expect checked.square == origin and checked.is_checked and checked.confirm == 2
  expect mishaps(checked) == missed([2, 4])

  unchecked = repair_of(decode(3, "tiger pencil W6"))
  expect unchecked.square == origin and not unchecked.is_checked and unchecked.confirm == 2
  expect mishaps(unchecked) == missed([2, 4, 5])

  expect "{decode(3, "W6 tiger pencil")}"
    == "repeat(say again word 2: the words were out of order, with none to spare)"
}

test "three check words make up for a wrong word and a missed one" {
  repair = repair_of(decode(3, "tiger dolphin pencil badger W6"))
  expect repair.square == origin and repair.is_checked and repair.confirm == 2
  expect mishaps(repair) == [(2, Mishap.wrong("dolphin")), (4, Mishap.missed)]
}

test "four check words make up for three words in one place" {
  repair = repair_of(decode(4, "tiger walnut banana bookcase badger W6 W7"))
  expect repair.square == origin and repair.is_checked and repair.confirm == 2
  expect mishaps(repair) == [(2, Mishap.wrong("walnut")), (3, Mishap.wrong("banana"))]
}

test "with three check words, two wrong words are settled by asking" {
  heard = "tiger dolphin biscuit bookcase badger W6"
  expect "{decode(3, heard)}" == "repeat(say again word 1: the words don't agree on one square)"
  expect decode(3, heard, "tiger") is :repeat(request) and request.ask == :word(2)

  repair = repair_of(decode(3, heard, "tiger lemon"))
  expect repair.square == origin and repair.is_checked and repair.confirm is none
  expect repair.changes.map(change => change.number) == [2, 3]
}

test "four check words make up for two wrong words, with none to confirm" {
  repair = repair_of(decode(4, "tiger dolphin biscuit bookcase badger W6 W7"))
  expect repair.square == origin and repair.is_checked and repair.confirm is none
  expect mishaps(repair) == [(2, Mishap.wrong("dolphin")), (3, Mishap.wrong("biscuit"))]
}

test "a word that's matched by sound isn't clear until it's repeated" {
  repair = repair_of(decode(4, "tiger linen pencil bookcase W6 W7"))
  expect repair.square == origin and repair.is_checked and repair.confirm is none
  expect mishaps(repair) == [(2, Mishap.sounded_alike("linen")), (5, Mishap.missed)]

  expect repair_of(decode(4, "tiger linen pencil W6 W7")).confirm == 4
  expect repair_of(decode(4, "tiger linen pencil W6 W7", "linen")).confirm is none
}

test "a request names its word however many are clear" {
  // Five words are clear, but with the replaced ones counted, the origin is too far off.
  heard = "walnut dolphin biscuit bookcase badger"
  expect "{decode(4, heard, "tiger lemon pencil")}"
    == "repeat(say again word 6: the words don't agree on one square)"
}

test "one word is asked for if one more would do, and otherwise all are" {
  expect "{decode(4, "W6 W7")}" == "repeat(say again word 1: too few words were recognized)"
  expect "{decode(4, "W7")}" == "repeat(say again all: too few words were recognized)"
}

// The books are small, so that a wrong square is never far off.
test "damage up to the check words is repaired, and one more gives no other square" (seed: u64) {
  check_words: CheckWords = each(2..=4)
  location_words = each(1..=8 - check_words)
  book = book_for(11, 11.pow(location_words - 1), location_words, check_words)
  var rng = random.new(seed)
  for _ in 0..100 {
    square = square_at(book, u64(rng.below(book.grid.columns * book.grid.rows)))
    words = book.encode(square)
    total = 1 + rng.below(check_words + 1)
    wrong = rng.below(total / 2 + 1)

    var places = List.filled_by(words.size, place => place), heard = copy words
    rng.shuffle(edit places)
    for n, place in places[..total - wrong] {
      while n < wrong and heard[place] == words[place] {
        heard[place] = book.words()[rng.below(book.words().size)]
      }

      if n >= wrong {
        heard[place] = if rng.below(2) == 0 { "" } else { "?" }
      }
    }

    outcome = book.decode(heard.join(" "))
    if total > check_words and outcome is :repeat(_) { continue }
    expect repair_of(outcome).square == square
  }
}

test "a clean call with fewer check words is a repair that names the rest as missed" {
  repair = repair_of(decode(4, "tiger lemon pencil bookcase badger"))
  expect repair.square == origin and repair.is_checked and repair.confirm is none
  expect mishaps(repair) == missed([6, 7])
}

test "a clean call with more check words is a repair that ignores them" {
  repair = repair_of(decode(2, "tiger lemon pencil bookcase badger W6 W7"))
  expect repair.square == origin and repair.is_checked and repair.confirm is none
  expect repair.changes.is_empty() and repair.ignored == book_with(4).encode(origin)[5..]
}

test "any two numbers of check words understand each other's clean calls" {
  (sent, expected) = each((2, 3), (2, 4), (3, 2), (3, 4), (4, 2), (4, 3))
  (columns, rows, location_words) = each((101, 1, 1), (11, 11, 2), (1000, 1000, 3), (6000, 7000, 4))
  theirs = book_for(columns, rows, location_words, sent)
  ours = book_for(columns, rows, location_words, expected)
  var rng = random.new(1)
  for _ in 0..300 {
    square = square_at(ours, u64(rng.below(columns * rows)))
    call = theirs.encode(square)
    repair = repair_of(ours.decode(call.join(" ")))
    expect repair.square == square and repair.is_checked and repair.confirm is none

    unsent = List.filled_by(max(expected - sent, 0), n => call.size + 1 + n)
    expect mishaps(repair) == missed(unsent)
    expect repair.ignored == call.last_items(max(sent - expected, 0))
  }
}

// README.md warns of this.
test "a radio with more check words may want one that the other end doesn't have" {
  expect repair_of(decode(4, "tiger linen pencil bookcase badger")).confirm == 6
  expect decode(4, "tiger dolphin biscuit bookcase badger") is :repeat(request)
    and request.ask == :word(6)
}
