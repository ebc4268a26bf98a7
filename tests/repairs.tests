// Which square a hearing gives, if any, and what it takes to repair it.

import random
import saywhere { Change, CheckWords, LocationWords, Mishap, Square }

import ./books { book_for, bootcase_line, origin, partly_filled_book, usual_book }
import ./helpers { all_missed, draw_square, garble, mishaps, repair_of, square_at }

test "every square of a grid comes back exactly" {
  book = book_for(61, 43)
  for column in 0..61 {
    for row in 0..43 {
      square = Square { column, row }
      expect book.decode(book.encode(square).join(" ")) == :exact(square)
    }
  }
}

test "the corners of the largest starter grids come back exactly" {
  book = each(usual_book(), book_for(130_000, 130_000, 6))
  square = Square { column: each(0, book.grid.columns - 1), row: each(0, book.grid.rows - 1) }
  expect book.decode(book.encode(square).join(", ").upper_ascii()) == :exact(square)
}

// Every word of the starter list, chosen or not, and some that aren't in it.
fn any_words() -> List<Text> {
  var words: List<Text> = ["krrsh", "tiger-lemon", "né", "42"]
  for line in saywhere.starter_words.lines() {
    word = line.cut(' ').0
    if word != "" and word.bytes.all(byte => byte.is_letter()) { words.push(word) }
  }

  words
}

test "any one wrong word is repaired and named" (seed: u64, location_words: LocationWords, at: u8) {
  book = partly_filled_book(location_words)
  square = square_at(book, seed)
  words = book.encode(square)
  place = Int(at) % words.size
  for wrong in any_words() {
    if wrong == words[place] { continue }
    repair = repair_of(book.decode(garble(words, [(place, wrong)])))
    expect repair.square == square and repair.words == words
    expect repair.changes.map(change => (change.number, change.word)) == [(place + 1, words[place])]
    expect repair.is_checked and repair.ignored.is_empty()
  }
}

test "any two missed words are repaired and named" (seed: u64, location_words: LocationWords) {
  book = partly_filled_book(location_words)
  square = square_at(book, seed)
  words = book.encode(square)
  gaps: List<Text> = ["", "?", "krrsh"]
  for high in 0..words.size {
    for low in 0..high {
      for n in 0..9 {
        repair = repair_of(book.decode(garble(words, [(low, gaps[n % 3]), (high, gaps[n / 3])])))
        expect repair.square == square and not repair.is_checked
        expect repair.changes.map(change => (change.number, change.word))
          == [(low + 1, words[low]), (high + 1, words[high])]
      }
    }
  }
}

test "a word that's matched by sound uses up no check word" {
  book = usual_book(more_lines: bootcase_line)
  expect book.encode(origin) == ["tiger", "lemon", "pencil", "bookcase", "badger"]
  repair = repair_of(book.decode("tighter linen pencils bootcase walnut"))
  expect repair.square == origin and repair.is_checked
  expect repair.changes.size == 5
  expect repair.changes[0] == Change { number: 1, word: "tiger", mishap: :sounded_alike("tighter") }
}

test "extra words make a repair, and each is listed" {
  repair = repair_of(usual_book().decode("uh tiger lemon pencil bookcase badger badger over"))
  expect repair.changes.is_empty() and repair.ignored == ["uh", "badger", "over"]
}

test "three check words make up for three missed words" {
  book = usual_book(check_words: 3)
  checked = repair_of(book.decode("tiger ? pencil ? badger pomegranate"))
  expect checked.square == origin and checked.is_checked and checked.confirm == 2
  expect mishaps(checked) == all_missed([2, 4])

  unchecked = repair_of(book.decode("tiger pencil pomegranate"))
  expect unchecked.square == origin and not unchecked.is_checked and unchecked.confirm == 2
  expect mishaps(unchecked) == all_missed([2, 4, 5])

  expect "{book.decode("pomegranate tiger pencil")}"
    == "repeat(say again word 2: the words were out of order, with none to spare)"
}

test "three check words make up for a wrong word and a missed one" {
  repair = repair_of(usual_book(check_words: 3).decode("tiger dolphin pencil badger pomegranate"))
  expect repair.square == origin and repair.is_checked and repair.confirm == 2
  expect mishaps(repair) == [(2, Mishap.wrong("dolphin")), (4, Mishap.missed)]
}

test "four check words make up for three words in one place" {
  heard = "tiger walnut banana bookcase badger pomegranate suspenders"
  repair = repair_of(usual_book(check_words: 4).decode(heard))
  expect repair.square == origin and repair.is_checked and repair.confirm == 2
  expect mishaps(repair) == [(2, Mishap.wrong("walnut")), (3, Mishap.wrong("banana"))]
}

test "four check words make up for two wrong words, with none to confirm" {
  heard = "tiger dolphin biscuit bookcase badger pomegranate suspenders"
  repair = repair_of(usual_book(check_words: 4).decode(heard))
  expect repair.square == origin and repair.is_checked and repair.confirm is none
  expect mishaps(repair) == [(2, Mishap.wrong("dolphin")), (3, Mishap.wrong("biscuit"))]
}

// The books are small, so that a wrong square is never far off.
test "damage up to the check words is repaired, and one more gives no other square" (seed: u64) {
  check_words: CheckWords = each(2..=4)
  location_words = each(1..=8 - check_words)
  book = book_for(11, 11.pow(location_words - 1), location_words, check_words)
  var rng = random.new(seed)
  for _ in 0..100 {
    square = draw_square(edit rng, book)
    words = book.encode(square)
    total = 1 + rng.below(check_words + 1)
    wrong = rng.below(total / 2 + 1)

    var places = List.filled_by(words.size, place => place), heard = copy words
    rng.shuffle(edit places)
    for n, place in places[..total - wrong] {
      while n < wrong and heard[place] == words[place] {
        heard[place] = book.words()[rng.below(book.words().size)]
      }

      if n >= wrong {
        heard[place] = if rng.below(2) == 0 { "" } else { "?" }
      }
    }

    outcome = book.decode(heard.join(" "))
    if total > check_words and outcome is :repeat(_) { continue }
    expect repair_of(outcome).square == square
  }
}

test "a wrong word and a missed one pick no square" (seed: u64, wrong: u16, at: u8, step: u8) {
  book = partly_filled_book(3)
  words = book.encode(square_at(book, seed))
  intruder = book.words()[Int(wrong) % book.words().size]
  if words.has(intruder) { return }
  place = Int(at) % 5
  heard = garble(words, [(place, intruder), ((place + 1 + Int(step) % 4) % 5, "?")])
  expect book.decode(heard) is :repeat(_)
}

test "two locations in one breath pick neither" (a: u64, b: u64) {
  book = partly_filled_book(3)
  (first, second) = (square_at(book, a), square_at(book, b))
  if first == second { return }
  heard = (book.encode(first) + book.encode(second)).join(" ")
  expect book.decode(heard) is :repeat(request) and request.reason == :words_disagree
}

test "three missed words, or none heard, pick no square" {
  heard = each("", "? ? ? ? ?", "tiger ? ? ? guitar", "tiger tiger tiger tiger tiger")
  expect partly_filled_book(3).decode(heard) is :repeat(request)
    and request.reason == :too_few_words
}

// The grids differ by their prime, so they have the same check words.
test "words for a square past the grid's end pick none" {
  heard = book_for(10, 21).encode(Square { column: 0, row: 10 }).join(" ")
  expect book_for(10, 10).decode(heard) is :repeat(request) and request.reason == :off_the_map
}

// This searches the whole map, and knows nothing of check words.
test "a square that's picked fits better than any other" (seed: u64, slips: List<(u8, u8)>) {
  book = book_for(12, 10, 2)
  var heard = book.encode(square_at(book, seed))
  for (at, pick) in slips {
    place = Int(at) % (heard.size + 1)
    if at < 192 and place < heard.size { _ = heard.remove(place) }
    if pick % 4 != 0 {
      heard.insert(place, book.words()[Int(pick) / 4 % book.words().size])
    }
  }

  picked = match book.decode(heard.join(" ")) {
    :exact(square) => {
      expect book.encode(square) == heard
      square
    }
    :repaired(repair) => {
      expect repair.words == book.encode(repair.square) and repair.words != heard
      expect repair.changes.size + repair.ignored.size > 0
      for word in repair.words {
        expect heard.has(word) or repair.changes.any(change => change.word == word)
      }

      repair.square
    }
    :repeat(_) => return
  }

  fit = book.encode(picked).count(word => heard.has(word))
  for number in 0..120 {
    other = square_at(book, u64(number))
    if other != picked {
      expect book.encode(other).count(word => heard.has(word)) < fit
    }
  }
}

// This is past what two check words can promise, so the README gives the odds.
test "two wrong words are never exact, and seldom give the wrong square" {
  book = usual_book()
  var rng = random.new(1), wrong_squares = 0
  for _ in 0..20_000 {
    square = draw_square(edit rng, book)
    words = book.encode(square)
    place = rng.below(5)
    other = (place + 1 + rng.below(4)) % 5
    slips = [place, other].map(at => (at, book.words()[rng.below(book.words().size)]))
    heard = garble(words, slips)
    outcome = book.decode(heard)
    expect (outcome is :exact(_)) == (heard == words.join(" "))
    if outcome is :repaired(repair) and repair.square != square { wrong_squares += 1 }
  }

  expect wrong_squares < 200
}

// README.md warns of this.
test "talk with no location in it can give a square" {
  repair = repair_of(usual_book().decode("smoke from the window, balcony and library"))
  expect repair.square == Square { column: 615, row: 31 }
  expect not repair.is_checked and repair.confirm == 3
}

test "any text after some words gives an outcome" (
  kept: u8,
  noise: Text,
  repeated: Text,
  location_words: LocationWords,
) {
  book = partly_filled_book(location_words)
  words = book.encode(square_at(book, 7)).first_items(kept).join(" ")
  match book.decode("{words} {noise}", repeated) {
    :exact(square) => expect book.grid.has(square)
    :repaired(repair) => expect book.grid.has(repair.square)
    :repeat(request) => expect request.ask is not :word(number) or 1 <= number <= location_words + 2
  }
}
