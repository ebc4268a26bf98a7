// What comes of hearing words again, whether they were asked for or are being confirmed.

import random
import saywhere { CheckWords, Codebook, LocationWords, Mishap, Request, Square }

import ./books { book_for, bootcase_line, origin, origin_call, usual_book }
import ./helpers { all_calls, draw_square, garble, mishaps, repair_of, square_at }

test "the newest repeat of a place wins" {
  book = usual_book()
  (ours, theirs) = ("lemon bookcase badger", "dolphin athlete boomerang")
  expect repair_of(book.decode("tiger pencil", "{theirs} {ours}")).square == origin
  expect repair_of(book.decode("tiger pencil", "{ours} {theirs}")).square
    == Square { column: 101, row: 0 }
}

test "two repeats that differ are a tie while other words are missing" {
  expect usual_book().decode("tiger pencil", each("dolphin lemon", "lemon dolphin"))
    == :repeat(Request { ask: :word(4), reason: :words_disagree })
}

test "an answer that's misheard as another place's word picks neither square" {
  // Each call is repaired to the origin. With the answer, another square has as many of the words.
  (heard, answer) =
    each(("tiger lemon pencil", "dolphin"), ("tiger dolphin pencil bookcase badger", "hamster"))
  expect repair_of(usual_book().decode(heard)).square == origin
  expect usual_book().decode(heard, answer) is :repeat(request)
    and request.reason == :words_disagree
}

test "a whole call is exact despite a spare question mark, or a repeat that agrees" {
  book = usual_book()
  expect book.decode("tiger ? lemon pencil bookcase badger") == :exact(origin)
  expect book.decode("tiger lemon pencil bookcase badger", each("lemon", "linen", "krrsh"))
    == :exact(origin)
}

test "a repeat that's outvoted makes a whole call a repair, and is listed" {
  repair = repair_of(usual_book().decode("tiger lemon pencil bookcase badger", "dolphin"))
  expect repair.square == origin and repair.ignored == ["dolphin"]
}

test "a repair names the word to confirm" {
  book = usual_book(more_lines: bootcase_line)
  expect repair_of(book.decode("tiger lemon pencil")).confirm == 4
  expect repair_of(book.decode("tighter dolphin pencil bookcase badger")).confirm == 2
  expect repair_of(book.decode("tiger lemon pencil bootcase badger")).confirm == 4
  expect repair_of(book.decode("tiger lemon pencil bookcase badger over")).confirm is none
}

test "a word that's matched by sound isn't clear until it's repeated" {
  book = usual_book(check_words: 4)
  repair = repair_of(book.decode("tiger linen pencil bookcase pomegranate suspenders"))
  expect repair.square == origin and repair.is_checked and repair.confirm is none
  expect mishaps(repair) == [(2, Mishap.sounded_alike("linen")), (5, Mishap.missed)]

  heard = "tiger linen pencil pomegranate suspenders"
  expect repair_of(book.decode(heard)).confirm == 4
  expect repair_of(book.decode(heard, "linen")).confirm is none
}

test "a square that needed a repeat is still marked as repaired" {
  repair = repair_of(usual_book().decode("tiger ? ? bookcase ?", "lemon pencil badger"))
  expect repair.square == origin and repair.is_checked and repair.confirm is none
  expect repair.changes.map(change => change.number) == [2, 3, 5]
}

test "a call that's repeated three times over gives its square" {
  repeated = "{origin_call} ".repeat(3)
  repair = repair_of(usual_book().decode("tiger", repeated))
  expect repair.square == origin and repair.is_checked and repair.confirm is none
  expect repair.changes.map(change => change.number) == [2, 3, 4, 5]
  expect repair.changes.all(change => change.mishap == :missed)
}

fn babble(edit rng: random.Rng, book: Codebook) -> Text {
  List.filled_by(rng.below(100), _ => book.words()[rng.below(book.words().size)]).join(" ")
}

test "repeats of all of a square's words give it, whatever came before" (
  seed: u64,
  location_words: LocationWords,
) {
  book = book_for(3, 3, location_words, each(2..=min(4, 8 - location_words)))
  var rng = random.new(seed)
  for _ in 0..20 {
    square = draw_square(edit rng, book)
    var words = book.encode(square)
    rng.shuffle(edit words)
    heard = "uh {babble(edit rng, book)}"
    repair = repair_of(book.decode(heard, "{babble(edit rng, book)} {words.join(" ")} over"))
    expect repair.square == square and repair.is_checked and repair.confirm is none
  }
}

test "no repeat makes a damaged call exact" {
  heard = each("", "tiger ? pencil bookcase badger", "tighter lemon pencil bookcase badger")
  repeated = each("tiger lemon pencil bookcase badger", "tiger lemon pencil", "krrsh")
  expect usual_book().decode(heard, repeated) is not :exact(_)
}

test "confirming an unchecked repair exposes a wrong word" {
  book = usual_book()
  heard = "tiger dolphin pencil"
  guess = repair_of(book.decode(heard))
  expect guess.square != origin and not guess.is_checked and guess.confirm == 4
  expect book.decode(heard, "bookcase") is :repeat(request) and request.ask == :word(5)
  expect repair_of(book.decode(heard, "bookcase badger")).square == origin
}

test "a confirmation that contradicts a repair leads on to the other words" {
  // The first two words are wrong, and happen to fit another square that has no "bookcase".
  book = usual_book()
  heard = "walnut orchestra pencil bookcase badger"
  guess = repair_of(book.decode(heard))
  expect guess.square != origin and guess.confirm == 4
  expect repair_of(book.decode(heard, "bookcase")).confirm == 1
  expect repair_of(book.decode(heard, "bookcase tiger lemon")).square == origin
}

test "with three check words, two wrong words are settled by asking" {
  book = usual_book(check_words: 3)
  heard = "tiger dolphin biscuit bookcase badger pomegranate"
  expect "{book.decode(heard)}" == "repeat(say again word 1: the words don't agree on one square)"
  expect book.decode(heard, "tiger") is :repeat(request) and request.ask == :word(2)

  repair = repair_of(book.decode(heard, "tiger lemon"))
  expect repair.square == origin and repair.is_checked and repair.confirm is none
  expect repair.changes.map(change => change.number) == [2, 3]
}

test "answering each request settles a wrong and a missed word" (
  seed: u64,
  wrong: u16,
  at: u8,
  step: u8,
) {
  book = book_for(100, 80)
  square = square_at(book, seed)
  words = book.encode(square)
  intruder = book.words()[Int(wrong) % book.words().size]
  place = Int(at) % 5
  heard = garble(words, [(place, intruder), ((place + 1 + Int(step) % 4) % 5, "")])

  var repeated = ""
  if book.decode(heard) is :repeat(request) {
    :word(number) = request.ask else panic("one word should be enough")
    repeated = words[number - 1]
  }

  expect repair_of(book.decode(heard, repeated)).square == square
}

// Plays a crew that asks for whatever it's told to, and hears each answer well. Returns the square
// that it ends with, or none if it has to ask for all of the words.
fn talk_through(book: Codebook, words: [Text], heard: Str) -> Square? {
  var answers = List<Text>()
  loop {
    number = match book.decode(heard, answers.join(" ")) {
      :exact(square) => return square
      :repaired(repair) => repair.confirm else return repair.square
      :repeat(Request { ask: :word(asked), .. }) => asked
      :repeat(_) => return none
    }

    if answers.has(words[number - 1]) { panic("word {number} of {heard} was asked for twice") }
    answers.push(words[number - 1])
  }
}

// The book is small, so that two wrong words often fit the wrong square.
test "after two wrong words and a missed one, asking ends at the right square" (seed: u64) {
  book = book_for(121, 11)
  var rng = random.new(seed)
  for _ in 0..100 {
    square = draw_square(edit rng, book)
    words = book.encode(square)
    var slips = List<(Int, Text)>()
    for _ in 0..2 {
      place = rng.below(5)
      belongs_at = if rng.below(2) == 0 { place } else { rng.below(5) }
      slips.push((place, book.words()[5 * rng.below(11) + belongs_at]))
    }

    if rng.below(2) == 0 { slips.push((rng.below(5), "")) }
    heard = garble(words, slips)
    ending = talk_through(book, words, heard)
    expect ending == square
      or (ending is none
        and book.decode(heard) is :repeat(first)
        and first == Request { ask: :all, reason: :too_few_words })
  }
}

test "with extra check words, asking ends at the right square after two wrong words" (seed: u64) {
  check_words: CheckWords = each(3, 4)
  book = book_for(121, 11, 3, check_words)
  var rng = random.new(seed)
  for _ in 0..100 {
    square = draw_square(edit rng, book)
    words = book.encode(square)

    // Each wrong word is one for the right place, so that it's as misleading as can be.
    other = book.encode(draw_square(edit rng, book))
    wrong = List.filled_by(2, _ => rng.below(words.size)).map(place => (place, other[place]))
    missed = List.filled_by(rng.below(check_words + 2), _ => (rng.below(words.size), Text("")))
    heard = garble(words, missed + wrong)
    expect talk_through(book, words, heard) == square
  }
}

// The recognizer writes one word in a way that isn't listed, every time. Others are lost at first.
test "a word that's never recognized keeps no crew from its square" (seed: u64) {
  book = book_for(121, 11, 3, each(2..=4))
  var rng = random.new(seed)
  for _ in 0..100 {
    square = draw_square(edit rng, book)
    var written = book.encode(square)
    written[rng.below(written.size)] = ["krrsh", "lunch box", "?"][rng.below(3)]

    var heard = written.filter(_ => rng.below(2) == 0).join(" "), answers = List<Text>()
    while book.decode(heard, answers.join(" ")) is :repeat(request) {
      if request.ask is :word(number) {
        expect answers.count(answer => answer == written[number - 1]) < 2
        answers.push(written[number - 1])
      } else {
        expect heard != written.join(" ")
        heard = written.join(" ")
        answers.clear()
      }
    }

    expect repair_of(book.decode(heard, answers.join(" "))).square == square
  }
}

// README.md warns of this. The call is for 417 11.
test "two wrong words that are repeated the same way can end on a wrong square" {
  book = usual_book()
  heard = "tiger camel octopus sparrow library"
  wrong_square = Square { column: 417, row: 1 }
  first = repair_of(book.decode(heard))
  expect first.square == wrong_square and first.is_checked and first.confirm == 3

  last = repair_of(book.decode(heard, "octopus tiger camel sparrow library"))
  expect last.square == wrong_square and last.confirm is none and last.ignored == ["octopus"]
}

// README.md warns of this. The other square has five clear words, which is enough.
test "three wrong words that fit another square leave none to confirm, even with four check words" {
  book = book_for(121, 11, 3, 4)
  words = book.encode(origin)
  other = all_calls(book).first_where(call => call.count(word => words.has(word)) == 2)
    else panic("no call shares two words")

  swapped = other.filter(word => not words.has(word))[..3]
  heard =
    List.filled_by(7, place => if swapped.has(other[place]) { other[place] } else { words[place] })
  repair = repair_of(book.decode(heard.join(" ")))
  expect repair.words == other and repair.confirm is none
}

// This searches the whole map, and knows nothing of check words or of what a repeat replaces.
test "whatever the answers are heard as, a tie picks no square that lacks a word" (seed: u64) {
  book = book_for(11, 11, 2, each(2..=4))
  calls = all_calls(book)
  var rng = random.new(seed)
  for _ in 0..100 {
    sent = calls[rng.below(calls.size)]
    var heard = List<Text>(), answers = List<Text>()
    for word in sent {
      if rng.below(3) != 0 { heard.push(word) }
      if rng.below(6) == 0 { heard.push(book.words()[rng.below(book.words().size)]) }
      if rng.below(4) == 0 { answers.push(word) }
      if rng.below(4) == 0 { answers.push(book.words()[rng.below(book.words().size)]) }
    }

    :repaired(repair) = book.decode(heard.join(" "), answers.join(" ")) else continue
    said = heard + answers
    fit = repair.words.count(word => said.has(word))
    expect fit == sent.size or calls.count(call => call.count(word => said.has(word)) >= fit) == 1
  }
}
