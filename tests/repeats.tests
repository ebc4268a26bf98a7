// Which word is asked for, and what comes of hearing it again.

import random
import saywhere { Ask, CheckWords, Codebook, LocationWords, Request, Square }

import ./books { book_for, bootcase_line, origin, origin_call, usual_book }
import ./helpers { all_calls, draw_square, garble, repair_of, square_at }

fn babble(edit rng: random.Rng, book: Codebook) -> Text {
  List.filled_by(rng.below(100), _ => book.words()[rng.below(book.words().size)]).join(" ")
}

test "the word that's most in doubt is asked for" {
  book = usual_book(more_lines: bootcase_line)
  (heard, ask) = each(
    ("tiger ? ? bookcase ?", Ask.word(2)),
    ("tiger lemon pencil ? trumpet", Ask.word(4)),
    ("tiger lemon pencil broomstick bookcase beehive", Ask.word(4)),
    ("walnut dolphin pencil bootcase badger", Ask.word(4)),
    ("walnut dolphin pencil bookcase badger", Ask.word(1)),
    ("tiger ? ? ? ?", Ask.all),
  )
  expect book.decode(heard) is :repeat(request) and request.ask == ask
}

test "a request reads as it's said on the radio" {
  expect "{Request { ask: :word(2), reason: :too_few_words }}"
    == "say again word 2: too few words were recognized"
  expect "{Request { ask: :all, reason: :words_disagree }}"
    == "say again all: the words don't agree on one square"
}

test "a contested place is asked for before an earlier one that was matched by sound" {
  heard = "tighter dolphin pencil broomstick bookcase badger"
  expect usual_book().decode(heard) is :repeat(request) and request.ask == :word(4)
}

test "a word that was heard both clearly and by sound counts as clear" {
  book = usual_book(more_lines: bootcase_line)
  both = each("bookcase bootcase", "bootcase bookcase")
  expect repair_of(book.decode("tiger lemon pencil {both} badger")).confirm is none
  heard = "walnut dolphin pencil {both} badger"
  expect book.decode(heard) is :repeat(request) and request.ask == :word(1)
}

test "the newest repeat of a place wins" {
  book = usual_book()
  (ours, theirs) = ("lemon bookcase badger", "dolphin athlete boomerang")
  expect repair_of(book.decode("tiger pencil", "{theirs} {ours}")).square == origin
  expect repair_of(book.decode("tiger pencil", "{ours} {theirs}")).square
    == Square { column: 101, row: 0 }
}

test "two repeats that differ are a tie while other words are missing" {
  expect usual_book().decode("tiger pencil", each("dolphin lemon", "lemon dolphin"))
    == :repeat(Request { ask: :word(4), reason: :words_disagree })
}

test "an answer that's misheard as another place's word picks neither square" {
  // Each call is repaired to the origin. With the answer, another square has as many of the words.
  (heard, answer) =
    each(("tiger lemon pencil", "dolphin"), ("tiger dolphin pencil bookcase badger", "hamster"))
  expect repair_of(usual_book().decode(heard)).square == origin
  expect usual_book().decode(heard, answer) is :repeat(request)
    and request.reason == :words_disagree
}

test "a repair names the word to confirm" {
  book = usual_book(more_lines: bootcase_line)
  expect repair_of(book.decode("tiger lemon pencil")).confirm == 4
  expect repair_of(book.decode("tighter dolphin pencil bookcase badger")).confirm == 2
  expect repair_of(book.decode("tiger lemon pencil bootcase badger")).confirm == 4
  expect repair_of(book.decode("tiger lemon pencil bookcase badger over")).confirm is none
}

test "a square that needed a repeat is still marked as repaired" {
  repair = repair_of(usual_book().decode("tiger ? ? bookcase ?", "lemon pencil badger"))
  expect repair.square == origin and repair.is_checked and repair.confirm is none
  expect repair.changes.map(change => change.number) == [2, 3, 5]
}

test "a call that's repeated three times over gives its square" {
  repeated = "{origin_call} ".repeat(3)
  repair = repair_of(usual_book().decode("tiger", repeated))
  expect repair.square == origin and repair.is_checked and repair.confirm is none
  expect repair.changes.map(change => change.number) == [2, 3, 4, 5]
  expect repair.changes.all(change => change.mishap == :missed)
}

test "repeats of all of a square's words give it, whatever came before" (
  seed: u64,
  location_words: LocationWords,
) {
  book = book_for(3, 3, location_words, each(2..=min(4, 8 - location_words)))
  var rng = random.new(seed)
  for _ in 0..20 {
    square = draw_square(edit rng, book)
    var words = book.encode(square)
    rng.shuffle(edit words)
    heard = "uh {babble(edit rng, book)}"
    repair = repair_of(book.decode(heard, "{babble(edit rng, book)} {words.join(" ")} over"))
    expect repair.square == square and repair.is_checked and repair.confirm is none
  }
}

test "no repeat makes a damaged call exact" {
  heard = each("", "tiger ? pencil bookcase badger", "tighter lemon pencil bookcase badger")
  repeated = each("tiger lemon pencil bookcase badger", "tiger lemon pencil", "krrsh")
  expect usual_book().decode(heard, repeated) is not :exact(_)
}

test "confirming an unchecked repair exposes a wrong word" {
  book = usual_book()
  heard = "tiger dolphin pencil"
  guess = repair_of(book.decode(heard))
  expect guess.square != origin and not guess.is_checked and guess.confirm == 4
  expect book.decode(heard, "bookcase") is :repeat(request) and request.ask == :word(5)
  expect repair_of(book.decode(heard, "bookcase badger")).square == origin
}

test "a confirmation that contradicts a repair leads on to the other words" {
  // The first two words are wrong, and happen to fit another square that has no "bookcase".
  book = usual_book()
  heard = "walnut orchestra pencil bookcase badger"
  guess = repair_of(book.decode(heard))
  expect guess.square != origin and guess.confirm == 4
  expect repair_of(book.decode(heard, "bookcase")).confirm == 1
  expect repair_of(book.decode(heard, "bookcase tiger lemon")).square == origin
}

test "an answer that isn't recognized is asked for again" {
  book = usual_book()
  expect book.decode("tiger bookcase", "krrsh") == book.decode("tiger bookcase")
}

test "after two answers that aren't recognized, all are asked for" {
  book = usual_book(procedure_words: "over")
  square = Square { column: 100, row: 969 }
  expect book.encode(square).join(" ") == "lunchbox lemon sandwich dragon mozzarella"

  heard = "lunch box lemon sandwich"
  for repeated in ["", "?", "? over", "over over"] {
    expect "{book.decode(heard, repeated)}"
      == "repeat(say again word 1: too few words were recognized)"
  }

  for repeated in ["lunch box", "? ?", "? over krrsh over"] {
    expect "{book.decode(heard, repeated)}"
      == "repeat(say again all: too few words were recognized)"
  }

  repair = repair_of(book.decode(heard, each("lunch box dragon", "dragon lunch box")))
  expect repair.square == square and not repair.is_checked and repair.confirm == 1
}

test "a request for all keeps the reason that one word was asked for" {
  book = usual_book()
  expect book.decode("lemon tiger pencil", "? ?")
    == :repeat(Request { ask: :all, reason: :out_of_order })
  expect book.decode("tiger pencil", "dolphin lemon ? ?")
    == :repeat(Request { ask: :all, reason: :words_disagree })
}

test "once every word has been repeated in vain, all are asked for" {
  heard = "walnut dolphin pencil bookcase badger"
  expect usual_book().decode(heard, heard) is :repeat(request) and request.ask == :all
}

// The grids differ by their prime, so they have the same check words.
test "clear words for a square that's off the map are all asked for" {
  heard = book_for(10, 21).encode(Square { column: 0, row: 10 }).join(" ")
  expect book_for(10, 10).decode(heard) is :repeat(request) and request.ask == :all
}

test "a gap among the words for a square that's off the map is asked for alone" {
  words = book_for(10, 21).encode(Square { column: 0, row: 10 })
  place = each(0..5)
  expect book_for(10, 10).decode(garble(words, [(place, "?")]))
    == :repeat(Request { ask: :word(place + 1), reason: :off_the_map })
}

test "answering each request settles a wrong and a missed word" (
  seed: u64,
  wrong: u16,
  at: u8,
  step: u8,
) {
  book = book_for(100, 80)
  square = square_at(book, seed)
  words = book.encode(square)
  intruder = book.words()[Int(wrong) % book.words().size]
  place = Int(at) % 5
  heard = garble(words, [(place, intruder), ((place + 1 + Int(step) % 4) % 5, "")])

  var repeated = ""
  if book.decode(heard) is :repeat(request) {
    :word(number) = request.ask else panic("one word should be enough")
    repeated = words[number - 1]
  }

  expect repair_of(book.decode(heard, repeated)).square == square
}

// Plays a crew that asks for whatever it's told to, and hears each answer well. Returns the square
// that it ends with, or none if it has to ask for all of the words.
fn talk_through(book: Codebook, words: [Text], heard: Str) -> Square? {
  var answers = List<Text>()
  loop {
    number = match book.decode(heard, answers.join(" ")) {
      :exact(square) => return square
      :repaired(repair) => repair.confirm else return repair.square
      :repeat(Request { ask: :word(asked), .. }) => asked
      :repeat(_) => return none
    }

    if answers.has(words[number - 1]) { panic("word {number} of {heard} was asked for twice") }
    answers.push(words[number - 1])
  }
}

// The book is small, so that two wrong words often fit the wrong square.
test "after two wrong words and a missed one, asking ends at the right square" (seed: u64) {
  book = book_for(121, 11)
  var rng = random.new(seed)
  for _ in 0..100 {
    square = draw_square(edit rng, book)
    words = book.encode(square)
    var slips = List<(Int, Text)>()
    for _ in 0..2 {
      place = rng.below(5)
      belongs_at = if rng.below(2) == 0 { place } else { rng.below(5) }
      slips.push((place, book.words()[5 * rng.below(11) + belongs_at]))
    }

    if rng.below(2) == 0 { slips.push((rng.below(5), "")) }
    heard = garble(words, slips)
    ending = talk_through(book, words, heard)
    expect ending == square
      or (ending is none
        and book.decode(heard) is :repeat(first)
        and first == Request { ask: :all, reason: :too_few_words })
  }
}

test "with extra check words, asking ends at the right square after two wrong words" (seed: u64) {
  check_words: CheckWords = each(3, 4)
  book = book_for(121, 11, 3, check_words)
  var rng = random.new(seed)
  for _ in 0..100 {
    square = draw_square(edit rng, book)
    words = book.encode(square)

    // Each wrong word is one for the right place, so that it's as misleading as can be.
    other = book.encode(draw_square(edit rng, book))
    wrong = List.filled_by(2, _ => rng.below(words.size)).map(place => (place, other[place]))
    missed = List.filled_by(rng.below(check_words + 2), _ => (rng.below(words.size), Text("")))
    heard = garble(words, missed + wrong)
    expect talk_through(book, words, heard) == square
  }
}

// The recognizer writes one word in a way that isn't listed, every time. Others are lost at first.
test "a word that's never recognized keeps no crew from its square" (seed: u64) {
  book = book_for(121, 11, 3, each(2..=4))
  var rng = random.new(seed)
  for _ in 0..100 {
    square = draw_square(edit rng, book)
    var written = book.encode(square)
    written[rng.below(written.size)] = ["krrsh", "lunch box", "?"][rng.below(3)]

    var heard = written.filter(_ => rng.below(2) == 0).join(" "), answers = List<Text>()
    while book.decode(heard, answers.join(" ")) is :repeat(request) {
      if request.ask is :word(number) {
        expect answers.count(answer => answer == written[number - 1]) < 2
        answers.push(written[number - 1])
      } else {
        expect heard != written.join(" ")
        heard = written.join(" ")
        answers.clear()
      }
    }

    expect repair_of(book.decode(heard, answers.join(" "))).square == square
  }
}

// README.md warns of this. The other square has five clear words, which is enough.
test "three wrong words that fit another square leave none to confirm, even with four check words" {
  book = book_for(121, 11, 3, 4)
  words = book.encode(origin)
  other = all_calls(book).first_where(call => call.count(word => words.has(word)) == 2)
    else panic("no call shares two words")

  swapped = other.filter(word => not words.has(word))[..3]
  heard =
    List.filled_by(7, place => if swapped.has(other[place]) { other[place] } else { words[place] })
  repair = repair_of(book.decode(heard.join(" ")))
  expect repair.words == other and repair.confirm is none
}

// This searches the whole map, and knows nothing of check words or of what a repeat replaces.
test "whatever the answers are heard as, a tie picks no square that lacks a word" (seed: u64) {
  book = book_for(11, 11, 2, each(2..=4))
  calls = all_calls(book)
  var rng = random.new(seed)
  for _ in 0..100 {
    sent = calls[rng.below(calls.size)]
    var heard = List<Text>(), answers = List<Text>()
    for word in sent {
      if rng.below(3) != 0 { heard.push(word) }
      if rng.below(6) == 0 { heard.push(book.words()[rng.below(book.words().size)]) }
      if rng.below(4) == 0 { answers.push(word) }
      if rng.below(4) == 0 { answers.push(book.words()[rng.below(book.words().size)]) }
    }

    :repaired(repair) = book.decode(heard.join(" "), answers.join(" ")) else continue
    said = heard + answers
    fit = repair.words.count(word => said.has(word))
    expect fit == sent.size or calls.count(call => call.count(word => said.has(word)) >= fit) == 1
  }
}
