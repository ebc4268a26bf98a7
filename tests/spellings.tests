// Words that a recognizer or a typist may spell in another way.

import saywhere { Codebook, Grid, Mishap, Square }

import ./books { origin, usual_book }
import ./helpers { mishaps, repair_of }

test "other spellings are heard as similar words" {
  repair = repair_of(usual_book().decode("cereal jalapeño gazelle pyjamas theatre"))
  expect repair.square == Square { column: 5, row: 856 } and repair.is_checked
  expect mishaps(repair) == [
    (2, Mishap.sounded_alike("jalapeño")),
    (4, Mishap.sounded_alike("pyjamas")),
    (5, Mishap.sounded_alike("theatre")),
  ]
}

test "a repeat in another spelling confirms its word" {
  book = usual_book()
  square = Square { column: 556, row: 325 }
  heard = "gladiator jalapeño harmonica pajamas centipede"
  repair = repair_of(book.decode(heard))
  expect repair.square == square and repair.is_checked and repair.confirm == 2
  expect repair_of(book.decode(heard, "jalapeño")).confirm is none
  expect repair_of(book.decode("gladiator jalapeño harmonica")).square == square
}

test "a word is the same however its accents and capitals are typed" {
  (listed, typed) =
    each(("caf\u{e9}", "cafe\u{301}"), ("cafe\u{301}", "CAF\u{c9}"), ("stra\u{df}e", "STRASSE"))
  grid = Grid { columns: 11, rows: 11 }
  book = Codebook.new("{listed} K AE F EY\n{saywhere.starter_words}", grid)
  expect book.decode("{typed} tiger lemon pencil rabbit") == :exact(origin)
}

test "two words that only differ in how an accent is typed aren't both chosen" {
  twins = "expos\u{e9} EH K S P OW Z EY\nexpose\u{301} IH G Z IH B IH T\n"
  book = Codebook.new(twins + saywhere.starter_words, Grid { columns: 9, rows: 9 })
  expect book.words()[..2] == ["expos\u{e9}", "tiger"]
}
