// Repairs calls with a dictionary-sized word list and a grid that covers the Earth.

import random
import saywhere { CheckWords, Codebook, Options, Square }

import ../bench/made_up { grid, list_size }

fn check_repair(book: Codebook, heard: [Text], square: Square) {
  if not (book.decode(heard.join(" ")) is :repaired(repair) and repair.square == square) {
    panic("a call wasn't repaired: {heard}")
  }
}

fn check_book(edit rng: random.Rng, list: Str, check_words: CheckWords) {
  book = Codebook.new(list, grid, Options { location_words: 4, check_words })
  for _ in 0..2000 {
    square = Square { column: rng.below(grid.columns), row: rng.below(grid.rows) }
    words = book.encode(square)
    if book.decode(words.join(" ")) != :exact(square) { panic("a call wasn't exact: {words}") }

    var with_gaps = copy words
    for _ in 0..check_words { _ = with_gaps.remove(rng.below(with_gaps.size)) }
    check_repair(book, with_gaps, square)

    var with_wrong = copy words
    for _ in 0..check_words / 2 {
      with_wrong[rng.below(words.size)] = made_up.word(rng.below(list_size))
    }

    if with_wrong != words { check_repair(book, with_wrong, square) }
  }

  // A microphone that's stuck open gives a great many words, and no location.
  babble = List.filled_by(100_000, _ => made_up.word(rng.below(list_size)))
  if book.decode(babble.join(" ")) is not :repeat(_) { panic("babble gave a square") }

  // A call that's read over and over, backward, still has all of its words in order.
  corner = Square { column: grid.columns - 1, row: grid.rows - 1 }
  again_and_again = "{book.encode(corner).reversed().join(" ")} ".repeat(100_000)
  if not (book.decode(again_and_again) is :repaired(repair) and repair.changes.is_empty()) {
    panic("a word was named in a call that has them all")
  }
}

// Every word of the dictionary is listed, and all that aren't the book's own are said.
fn check_talk(list: Str) {
  listed = List.filled_by(list_size, number => made_up.word(number))
  book = Codebook.new(list, grid, Options { location_words: 4, procedure_words: listed.join(" ") })
  chosen = Set.of(book.words())
  talk = listed.filter(word => not chosen.has(word)).join(" ")
  corner = Square { column: grid.columns - 1, row: grid.rows - 1 }
  if book.decode(book.encode(corner).join(" {talk} "), talk) != :exact(corner) {
    panic("a call with talk wasn't exact")
  }
}

// A great deal of punctuated talk comes where the first word belongs, and then a wrong one.
fn check_blame(list: Str) {
  fingerprint = Codebook.new(list, grid, Options { location_words: 4 }).fingerprint()
  options = Options { location_words: 4, check_words: 4, expected_fingerprint: fingerprint }
  book = Codebook.new(list, grid, options)
  words = book.encode(Square { column: grid.columns - 1, row: grid.rows - 1 })
  wrong = book.words()[0]
  talk = "krrsh\u{203c}\u{fe0f}…".repeat(500_000)
  outcome = book.decode("{talk}{wrong}/{words[3..].join(".")}")
  if not (outcome is :repaired(repair) and repair.changes[0].mishap == :wrong(wrong)) {
    panic("the wrong word wasn't blamed")
  }

  if not (book.decode(words[..3].join(";"), talk) is :repeat(request) and request.ask == :all) {
    panic("one word was asked for in vain")
  }
}

fn main() {
  var rng = random.new(1)
  list = made_up.list(edit rng)
  for check_words in 2..=4 { check_book(edit rng, list, check_words) }
  check_talk(list)
  check_blame(list)
}
