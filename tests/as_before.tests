// Radios are upgraded one at a time, so answers shouldn't change by accident. Some have changed on
// purpose, when a rule did, and the hash changed with them.

import codec
import random
import saywhere { Codebook, Grid, Options }
import sha256

import ./books { entries }
import ./helpers { square_at }

// Returns the part of the starter list that's above this heading.
fn starter_list_above(heading: Str) -> Text {
  (above, some(_)) = saywhere.starter_words.cut_text(";;; {heading}") else panic("no {heading}")
  above
}

// The words that were listed when the answers were recorded. The blanks stand for the comments that
// the list had then, which could be drawn too, and added nothing.
fn recorded_words(list: Str) -> List<Text> {
  words = entries(list).map(line => Text(line.cut(' ').0))
  end = entries(starter_list_above("Words that a crew might hear")).size
  List.filled(6, Text("")) + words[..end] + List.filled(3, Text("")) + words[end..]
}

// Loses some of the words, and adds others. Half of those are the book's own. The hash depends on
// every draw, so this test shares none with the others.
fn recorded_damage(edit rng: random.Rng, words: [Text], chosen: [Text], listed: [Text]) -> Text {
  var heard = List<Text>()
  for word in words {
    if rng.below(5) != 0 { heard.push(word) }
    while rng.below(6) == 0 {
      pool = if rng.below(2) == 0 { chosen } else { listed }
      heard.insert(rng.below(heard.size + 1), pool[rng.below(pool.size)])
    }
  }

  heard.join(" ")
}

test "with two check words, damaged calls get the answers that were recorded" {
  list = starter_list_above("More words")
  listed = recorded_words(list)
  var rng = random.new(1), answers = ""
  for location_words in 1..=6 {
    grid = Grid { columns: 3, rows: 10.pow(location_words) / 3 }
    book = Codebook.new(list, grid, Options { location_words })
    for _ in 0..2000 {
      words = book.encode(square_at(book, u64(rng.below(1_000_000))))
      heard = recorded_damage(edit rng, words, book.words(), listed)
      repeats =
        recorded_damage(edit rng, words.filter(_ => rng.below(4) == 0), book.words(), listed)
      answers.add("{book.decode(heard, repeats)}\n")
    }
  }

  expect codec.hex(sha256.sha256(answers))
    == "e185f577b6701d6cdcdd41ec106c61ee243c81405dcd262b52ecff2209c984e4"
}
