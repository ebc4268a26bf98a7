// What has to be the same in every version, since radios are upgraded one at a time and must still
// agree on what words mean. This file is outside tests/ because it needs some private modules.

import codec
import random
import sha256

import ./saywhere { Codebook, Grid, Options }
import ./sound_index { max_distance }
import ./sounds { sound_count, swap_costs }
import ./vocabulary { Vocabulary }
import ./word_list
import ./tests/books { book_for, entries, origin, usual_book, walnut_square }
import ./tests/helpers { square_at }

test "the starter list's words keep their meaning" {
  book = usual_book()
  expect book.encode(walnut_square).join(" ") == "walnut breakfast octopus sparrow library"
  expect codec.hex(sha256.sha256(book.words().join(" ")))
    == "7b4110b9a6a5f5c320bda47cc4678e6c0c5e11d9da0abd94821cd32805ba4ac5"
}

test "the starter list's extra words keep their meaning" {
  call = usual_book(check_words: 4).encode(walnut_square)
  expect call.join(" ") == "walnut breakfast octopus sparrow library explorer godmother"
  expect usual_book(check_words: 4).decode(call.join(" ")) == :exact(walnut_square)
  expect usual_book(check_words: 3).encode(walnut_square) == call[..6]

  chosen = usual_book(check_words: 4).words()
  expect chosen.size == 707 and chosen[..505] == usual_book().words()
  expect codec.hex(sha256.sha256(chosen.join(" ")))
    == "be788038dad18e278a1ae82700cf1916e15b596b14254706d83413e2f472a4d3"
}

// Both sides are multiples of the prime, 101, so every digit of the origin is 0.
test "each place's first word is one of the first five of the starter list" {
  expect book_for(1010, 1010).encode(origin) == ["tiger", "lemon", "pencil", "rabbit", "guitar"]
}

// Every book's words are the first of those that the whole list gives at its separation.
test "the starter list gives the same words in every version, at every separation" {
  list = word_list.parse(saywhere.starter_words)
  var chosen = ""
  for separation in 1..=max_distance {
    chosen.add("{Vocabulary.choose(list, list.size, separation).words.join(" ")}\n")
  }

  expect codec.hex(sha256.sha256(chosen))
    == "c345dc55135ffa176b57ac5f44bb7bc34251cd4f340da467c8228348ea3a19ef"
}

// The costs decide which words are chosen from any list.
test "the costs stay as they are" {
  expect codec.hex(sha256.sha256(swap_costs.flat_map(row => copy row[..sound_count])))
    == "8c3c02a26a1fae6c661da0b2e76f38ce2a8ce581c07c00c0fb8faaa2287a0f24"
}

// These were worked out from NOTES.md, by another program.
test "fingerprints are the same in every version" {
  expect usual_book().fingerprint() == "db5e94161e"
  expect book_for(1000, 1000, 4).fingerprint() == "51d24e69cc"
  expect book_for(500, 986).fingerprint() == "007a7e64a0"
  expect book_for(501, 986).fingerprint() == "c1c6ea9900"
}

// Returns the part of the starter list that's above this heading.
fn starter_list_above(heading: Str) -> Text {
  (above, some(_)) = saywhere.starter_words.cut_text(";;; {heading}") else panic("no {heading}")
  above
}

// The words that were listed when the answers were recorded. The blanks stand for the comments that
// the list had then, which could be drawn too, and added nothing.
fn recorded_words(list: Str) -> List<Text> {
  words = entries(list).map(line => Text(line.cut(' ').0))
  end = entries(starter_list_above("Words that a crew might hear")).size
  List.filled(6, Text("")) + words[..end] + List.filled(3, Text("")) + words[end..]
}

// Loses some of the words, and adds others. Half of those are the book's own. The hash depends on
// every draw, so this test shares none with the others.
fn recorded_damage(edit rng: random.Rng, words: [Text], chosen: [Text], listed: [Text]) -> Text {
  var heard = List<Text>()
  for word in words {
    if rng.below(5) != 0 { heard.push(word) }
    while rng.below(6) == 0 {
      pool = if rng.below(2) == 0 { chosen } else { listed }
      heard.insert(rng.below(heard.size + 1), pool[rng.below(pool.size)])
    }
  }

  heard.join(" ")
}

// Unlike the rest of this file, these may change when a rule does, and a few have. The commit that
// changes the hash should say which answers changed, and why.
test "with two check words, damaged calls get the answers that were recorded" {
  list = starter_list_above("More words")
  listed = recorded_words(list)
  var rng = random.new(1), answers = ""
  for location_words in 1..=6 {
    grid = Grid { columns: 3, rows: 10.pow(location_words) / 3 }
    book = Codebook.new(list, grid, Options { location_words })
    for _ in 0..2000 {
      words = book.encode(square_at(book, u64(rng.below(1_000_000))))
      heard = recorded_damage(edit rng, words, book.words(), listed)
      repeats =
        recorded_damage(edit rng, words.filter(_ => rng.below(4) == 0), book.words(), listed)
      answers.add("{book.decode(heard, repeats)}\n")
    }
  }

  expect codec.hex(sha256.sha256(answers))
    == "e185f577b6701d6cdcdd41ec106c61ee243c81405dcd262b52ecff2209c984e4"
}
