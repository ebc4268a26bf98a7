// Words of the starter list that a recognizer may spell in another way.

import saywhere { Mishap, Square }

import ./books { usual_book }
import ./helpers { mishaps, repair_of }

test "other spellings are heard as similar words" {
  repair = repair_of(usual_book().decode("cereal jalapeño gazelle pyjamas theatre"))
  expect repair.square == Square { column: 5, row: 856 } and repair.is_checked
  expect mishaps(repair) == [
    (2, Mishap.sounded_alike("jalapeño")),
    (4, Mishap.sounded_alike("pyjamas")),
    (5, Mishap.sounded_alike("theatre")),
  ]
}

test "a repeat in another spelling confirms its word" {
  book = usual_book()
  square = Square { column: 556, row: 325 }
  heard = "gladiator jalapeño harmonica pajamas centipede"
  repair = repair_of(book.decode(heard))
  expect repair.square == square and repair.is_checked and repair.confirm == 2
  expect repair_of(book.decode(heard, "jalapeño")).confirm is none
  expect repair_of(book.decode("gladiator jalapeño harmonica")).square == square
}
