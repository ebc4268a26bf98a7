// What separates words, and what makes no difference to them.

import random
import saywhere { Change, Mishap }
import unicode

import ./books { origin, origin_call, partly_filled_book, usual_book, walnut_square }
import ./helpers { damaged, draw_square, mishaps, repair_of, square_at }

test "any whitespace, or a comma, separates words" {
  book = partly_filled_book(3)
  square = square_at(book, 7)
  for between in ["\t", "\r", "\n", "\r\n", ",", " , ", "\u{b}", "\u{c}", "\u{a0}", "\u{2028}"] {
    expect book.decode(book.encode(square).join(between)) == :exact(square)
  }
}

// A phone's keyboard and a speech recognizer both write these.
test "curly quotes, dashes and dots make no difference" {
  heard = "“Tiger — lemon… pencil ‘bookcase’ badger”"
  expect usual_book().decode(heard) == :exact(origin)
}

test "words that are joined by punctuation are told apart" {
  book = usual_book()
  expect book.decode("walnut.breakfast.octopus.sparrow.library") == :exact(walnut_square)
  expect book.decode("walnut...breakfast;octopus/sparrow—library") == :exact(walnut_square)

  repair = repair_of(book.decode("walnut.breakfast.trumpet.sparrow.library"))
  expect repair.square == walnut_square and repair.is_checked
  expect repair.changes == [Change { number: 3, word: "octopus", mishap: :wrong("trumpet") }]
}

// "Snorkel" by itself is one of the book's own words.
test "a hyphen or an apostrophe doesn't separate words" {
  call_sign = each("Snorkel-1", "Snorkel's", "Snorkel’s")
  expect usual_book(procedure_words: call_sign)
      .decode("{call_sign}, walnut breakfast octopus sparrow library")
    == :exact(walnut_square)
}

test "a question mark that a separator parts from a word marks a lost one" {
  book = usual_book()
  expect book.decode("tiger lemon…? pencil bookcase badger") == :exact(origin)

  parted = repair_of(book.decode("tiger lemon…? krrsh bookcase badger"))
  expect mishaps(parted) == [(3, Mishap.missed)] and parted.ignored == ["krrsh"]
  expect mishaps(repair_of(book.decode("tiger lemon? krrsh bookcase badger")))
    == [(3, Mishap.unknown("krrsh"))]

  expect "{book.decode("tiger lemon", "krrsh?")}"
    == "repeat(say again word 3: too few words were recognized)"
  expect "{book.decode("tiger lemon", "krrsh…?")}"
    == "repeat(say again all: too few words were recognized)"
}

test "punctuation in its emoji form costs no word" {
  book = usual_book()
  expect book.decode("{origin_call}\u{203c}\u{fe0f}") == :exact(origin)
  expect book.decode("\u{26a0}\u{fe0f}{each("", " ")}{origin_call}") == :exact(origin)

  repair = repair_of(book.decode("tiger lemon trumpet bookcase badger\u{203c}\u{fe0f}"))
  expect repair.square == origin and repair.is_checked and repair.ignored.is_empty()
  expect repair.changes.map(change => change.number) == [3]
}

const separators: List<Text> = [",", ".", "…", ";", "/", "—"]

// Returns every character that has this Unicode property.
fn characters(property: Str) -> List<Text> {
  ranges = unicode.property_ranges(property) else panic("no such property")
  var found = List<Text>()
  for range in ranges.chunks(2) {
    for code in range[0]..=range[1] {
      found.push("{Char.of(u32(code)) else panic("no character")}")
    }
  }

  found
}

test "of all punctuation, just the separators part two words" {
  book = usual_book()
  parting = characters("P")
    .filter(mark => book.decode("walnut{mark}breakfast octopus sparrow library") is :exact(_))
  expect parting.sorted() == separators.sorted()
}

fn joined(edit rng: random.Rng, words: [Text]) -> Text {
  var text = ""
  for word in words {
    text.add(word)
    for _ in 0..1 + rng.below(2) { text.add(separators[rng.below(separators.size)]) }
  }

  text
}

test "any separator does as a space does, in a hearing, a repeat or a list of talk" (seed: u64) {
  var rng = random.new(seed)
  talk: List<Text> = ["over", "E-4", "that's"]
  (book, spaced) = (
    usual_book(procedure_words: joined(edit rng, talk)),
    usual_book(procedure_words: talk.join(" ")),
  )
  others = talk + ["?", "krrsh", "wallet", "trumpet"]
  for _ in 0..50 {
    words = book.encode(draw_square(edit rng, book))
    heard = damaged(edit rng, words, others)
    repeats = damaged(edit rng, words[..rng.below(3)], others)
    expect book.decode(joined(edit rng, heard), joined(edit rng, repeats))
      == spaced.decode(heard.join(" "), repeats.join(" "))
  }
}

// A mark may be followed by a selector, which asks for its text form or its emoji form. With U+20E3
// after that, it's a keycap.
const forms: List<Text> = ["", "\u{fe0e}", "\u{fe0f}", "\u{fe0f}\u{20e3}"]

test "no punctuation or emoji makes a difference before a word, after it or alone, in any form" {
  (book, form) = (usual_book(procedure_words: "over"), each(forms))

  // Unicode also counts the ten digits and the letter "ℹ" as emoji.
  emoji = characters("Emoji").filter(mark => not "0123456789ℹ".contains(mark))
  for plain in characters("P") + emoji {
    mark = "{plain}{form}"
    heard = "{mark}tiger{mark} lemon {mark} pencil {mark}bookcase badger{mark}{mark} over{mark}"
    expect book.decode(heard) == :exact(origin)
  }
}

test "a mark gets the same answer in any form, wherever it's put" {
  plain = each(separators + ["?", "‼", "⁉", "⚠", "#", "-", "'", "1", "ℹ"])
  emoji = "{plain}{each("\u{fe0e}", "\u{fe0f}")}"
  (book, emoji_book) =
    (usual_book(procedure_words: "{plain}over"), usual_book(procedure_words: "{emoji}over"))

  // Each "@" is where the mark goes.
  others: List<Text> = ["@", "@over", "krrsh@", "@wallet", "trumpet@", "tiger@lemon"]
  var rng = random.new(1)
  for _ in 0..700 {
    words = book.encode(draw_square(edit rng, book))
    heard = damaged(edit rng, words, others).join(" ")
    repeats = damaged(edit rng, words[..rng.below(3)], others).join(" ")
    expect emoji_book.decode(heard.replace("@", emoji), repeats.replace("@", emoji))
      == book.decode(heard.replace("@", plain), repeats.replace("@", plain))
  }
}
