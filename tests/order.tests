// Which words a repair blames when some are heard twice, or out of order.

import saywhere { Change, Codebook, Square }

import ./helpers { book_for, repair_of }

// In this book, "tiger lemon pencil bookcase badger" is the origin.
fn book() -> Codebook { book_for(1000, 1000) }

const origin = Square { column: 0, row: 0 }

test "a call that's read twice, with its start missed, names no word" {
  heard = "lemon pencil bookcase badger i say again tiger lemon pencil bookcase badger"
  repair = repair_of(book().decode(heard))
  expect repair.square == origin and repair.is_checked
  expect repair.changes.is_empty() and repair.confirm is none
  expect repair.ignored == ["lemon", "pencil", "bookcase", "badger", "i", "say", "again"]
}

test "a spare copy doesn't put the words out of order" {
  repair = repair_of(book().decode("lemon i say again tiger lemon pencil"))
  expect repair.square == origin and not repair.is_checked and repair.confirm == 4
  expect repair.changes == [
    Change { number: 4, word: "bookcase", mishap: :missed },
    Change { number: 5, word: "badger", mishap: :missed },
  ]

  expect "{book().decode("lemon tiger pencil")}"
    == "repeat(say again word 4: the words were out of order, with none to spare)"
}

test "a word that has moved, or is wrong, is the only one named" {
  (heard, change) = each(
    (
      "lemon pencil bookcase badger tiger",
      Change { number: 1, word: "tiger", mishap: :out_of_order("tiger") },
    ),
    (
      "lemon tiger pencil bookcase badger",
      Change { number: 2, word: "lemon", mishap: :out_of_order("lemon") },
    ),
    (
      "lemon lemon pencil bookcase badger",
      Change { number: 1, word: "tiger", mishap: :wrong("lemon") },
    ),
  )
  repair = repair_of(book().decode(heard))
  expect repair.square == origin and repair.is_checked
  expect repair.changes == [change] and repair.ignored.is_empty()
}

test "a copy that's spelled right is lined up before one that only sounds alike" {
  repair = repair_of(book().decode("tiger linen lemon pencil bookcase badger"))
  expect repair.square == origin and repair.is_checked
  expect repair.changes.is_empty() and repair.ignored == ["linen"]
}
