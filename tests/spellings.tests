// Words of the starter list that a recognizer may spell in another way.

import saywhere { Mishap, Square }

import ./helpers { book_for, repair_of }

test "other spellings are heard as similar words" {
  repair = repair_of(book_for(1000, 1000).decode("cereal jalapeño gazelle pyjamas theatre"))
  expect repair.square == Square { column: 5, row: 856 } and repair.is_checked
  expect repair.changes.map(change => (change.number, change.mishap)) == [
    (2, Mishap.sounded_alike("jalapeño")),
    (4, Mishap.sounded_alike("pyjamas")),
    (5, Mishap.sounded_alike("theatre")),
  ]
}

test "a repeat in another spelling confirms its word" {
  book = book_for(1000, 1000)
  square = Square { column: 556, row: 325 }
  heard = "gladiator jalapeño harmonica pajamas centipede"
  repair = repair_of(book.decode(heard))
  expect repair.square == square and repair.is_checked and repair.confirm == 2
  expect repair_of(book.decode(heard, "jalapeño")).confirm is none
  expect repair_of(book.decode("gladiator jalapeño harmonica")).square == square
}
