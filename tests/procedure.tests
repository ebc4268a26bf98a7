// Calls with radio talk around them.

import random
import saywhere { CheckWords, Codebook, Mishap, Options, Repair, Square }

import ./books { origin, origin_call, usual_book, usual_grid, walnut_square }
import ./helpers {
  changes_as_read, damaged, draw_square, garble, mishaps, repair_of, square_at, with_strays,
}

const talk = "Engine four, respond to, OVER, roger, say again, copy, over"

// With this in the word list, "copy" sounds like the chosen word "coffee".
const copy_line = "copy K AA P IY"

test "talk around a clean call leaves it exact, once it's listed" {
  heard = "Engine four, respond to {origin_call}. Over."
  expect usual_book(procedure_words: talk).decode(heard) == :exact(origin)

  repair = repair_of(usual_book().decode(heard))
  expect repair.square == origin and repair.is_checked and repair.changes.is_empty()
  expect repair.ignored == ["engine", "four", "respond", "to", "over"]
}

test "no talk is passed over by default" {
  book = Codebook.new(saywhere.starter_words, usual_grid)
  expect repair_of(book.decode("wilco roger {origin_call} over out")).ignored
    == ["wilco", "roger", "over", "out"]
  expect Options {}.procedure_words == ""
}

test "talk in the middle of a call is passed over" {
  book = usual_book(procedure_words: talk)
  expect book.decode("walnut breakfast, say again, octopus sparrow library")
    == :exact(walnut_square)
  expect book.encode(walnut_square).join(" ") == "walnut breakfast octopus sparrow library"
}

test "talk isn't given as what a lost word was heard as" {
  book = usual_book(procedure_words: talk)
  heard = "tiger lemon pencil bookcase over"
  repair = repair_of(book.decode(heard))
  expect repair.square == origin and repair.is_checked and repair.confirm == 5
  expect mishaps(repair) == [(5, Mishap.missed)] and repair.ignored.is_empty()
  expect book.decode(heard, "roger, badger, over") == :repaired(Repair { ..repair, confirm: none })
}

test "a stray word that isn't listed still makes a repair" {
  repair = repair_of(usual_book(procedure_words: talk).decode("roger {origin_call} thanks over"))
  expect repair.square == origin and repair.is_checked and repair.confirm is none
  expect repair.changes.is_empty() and repair.ignored == ["thanks"]
}

test "talk isn't matched by sound" {
  heard = "copy tiger pencil badger"
  repair = repair_of(usual_book(procedure_words: talk, more_lines: copy_line).decode(heard))
  expect repair.square == origin and not repair.is_checked and repair.confirm == 2
  expect mishaps(repair) == [(2, Mishap.missed), (4, Mishap.missed)]

  expect "{usual_book(more_lines: copy_line).decode(heard)}"
    == "repeat(say again word 4: the words don't agree on one square)"
}

test "talk in a repeat replaces no word" {
  expect usual_book(procedure_words: talk, more_lines: copy_line).decode(origin_call, "copy")
    == :exact(origin)
  expect repair_of(usual_book(more_lines: copy_line).decode(origin_call, "copy")).ignored
    == ["copy"]
}

test "talk by itself gets a request for the whole call" {
  expect "{usual_book(procedure_words: talk).decode("roger, over")}"
    == "repeat(say again all: too few words were recognized)"
}

test "talk is passed over with four check words" {
  heard = "respond to {origin_call} pomegranate suspenders over"
  expect usual_book(check_words: 4, procedure_words: talk).decode(heard) == :exact(origin)
}

test "the list is split into words as a hearing is" {
  book = usual_book(procedure_words: "“Cami\u{d3}n\u{a0}12”,E-4\tover?")
  expect book.decode("camio\u{301}n 12, e-4: {origin_call} OVER?") == :exact(origin)
}

test "a question mark lists nothing, so it still shows where a word was lost" {
  heard = "tiger ? thanks pencil bookcase badger"
  repair = repair_of(usual_book(procedure_words: "? — over").decode(heard))
  expect mishaps(repair) == [(2, Mishap.missed)] and repair.ignored == ["thanks"]
}

test "only the listed spelling is passed over" {
  book = usual_book(procedure_words: "linen, over")
  expect repair_of(book.decode("{origin_call} overs")).ignored == ["overs"]
  expect mishaps(repair_of(book.decode("tighter linen pencil bookcase badger")))
    == [(1, Mishap.sounded_alike("tighter")), (2, Mishap.missed)]
}

test "the book's own words aren't passed over, so their calls keep all of their protection" {
  book = usual_book(procedure_words: "Tiger four, Lemon, Pencil, over")
  expect book.words() == usual_book().words()
  expect book.decode("{origin_call}, over") == :exact(origin)

  words = book.encode(origin)
  expect repair_of(book.decode(garble(words, [(3, "dolphin")]))).square == origin
  expect repair_of(book.decode(garble(words, [(3, ""), (4, "")]))).square == origin
}

// README.md warns of this.
test "a call sign that's one of the book's own words still makes a repair" {
  heard = "Tiger four, walnut breakfast octopus sparrow library"
  repair = repair_of(usual_book(procedure_words: "Tiger four").decode(heard))
  expect repair.square == walnut_square and repair.ignored == ["tiger"]
}

// README.md warns of this.
test "talk that sounds like one of the book's words uses up a check word until it's listed" {
  heard = "in service, walnut breakfast trumpet sparrow library"
  expect "{usual_book().decode(heard)}"
    == "repeat(say again word 3: the words don't agree on one square)"

  repair = repair_of(usual_book(procedure_words: "in service").decode(heard))
  expect repair.square == walnut_square and repair.is_checked and repair.ignored.is_empty()
  expect changes_as_read(repair) == [`word 3, "octopus", was wrongly heard as "trumpet"`]
}

// README.md names these, and so does the list's heading.
test "the starter list has some words of fire radio" {
  book = usual_book()
  expect ["snorkel", "window", "balcony"].all(word => book.words().has(word))

  (said, word) = each(("service", "circus"), ("rapid", "rabbit"))
  call = List
      .filled_by(1000, n => book.encode(Square { column: n, row: n }))
      .first_where(words => words.has(word))
    else panic("no call on the diagonal has {word}")
  repair = repair_of(book.decode(call.join(" ").replace(word, said)))
  expect repair.changes.map(change => change.mishap) == [Mishap.sounded_alike(said)]
}

// README.md warns of this.
test "a procedure word has one kind of apostrophe" {
  book = usual_book(procedure_words: "that's")
  expect book.decode("that's {origin_call}") == :exact(origin)

  repair = repair_of(book.decode("that\u{2019}s {origin_call}"))
  expect repair.square == origin and repair.is_checked
  expect repair.changes.is_empty() and repair.ignored == ["that\u{2019}s"]
}

test "a word is only the book's own if the book has enough check words to read it out" {
  heard = "{origin_call} pomegranate"
  expect usual_book(procedure_words: "pomegranate").decode(heard) == :exact(origin)
  expect usual_book(check_words: 3, procedure_words: "pomegranate").decode(heard) == :exact(origin)
}

test "a damaged call with talk gets the answer that it would without" {
  check_words: CheckWords = each(2..=4)
  listed: List<Text> = ["Roger,", "OVER.", "copy?", "linen", "tighter", "E-4"]
  book = usual_book(check_words, procedure_words: listed.join(" "), more_lines: copy_line)
  plain = usual_book(check_words, more_lines: copy_line)
  strays = plain.words()[..20] + ["?", "thanks", "wallet", "rapid"]

  var rng = random.new(1)
  for _ in 0..3000 {
    words = plain.encode(draw_square(edit rng, plain))
    heard = damaged(edit rng, words, strays)
    repeats = with_strays(edit rng, words.filter(_ => rng.below(4) == 0), strays)
    heard_with_talk = with_strays(edit rng, heard, listed).join(" ")
    repeats_with_talk = with_strays(edit rng, repeats, listed).join(" ")
    expect book.decode(heard_with_talk, repeats_with_talk)
      == plain.decode(heard.join(" "), repeats.join(" "))
  }
}

test "any talk that's listed leaves a clean call exact" (before: Text, after: Text, seed: u64) {
  listed = "{before} {after}"
  book = usual_book(procedure_words: listed)

  // The book's own words are the exception, and have their own tests above.
  if book.words().any(word => listed.lower_ascii().contains(word)) { return }
  square = square_at(book, seed)
  heard = "{before} {book.encode(square).join(" ")} {after}"
  expect book.decode(heard, "{after} {before}") == :exact(square)
}
