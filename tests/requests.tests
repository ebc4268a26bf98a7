// Which word is asked for when a hearing gives no square.

import saywhere { Ask, Request, Square }

import ./books { book_for, bootcase_line, usual_book }
import ./helpers { garble, repair_of }

test "a request reads as it's said on the radio" {
  expect "{Request { ask: :word(2), reason: :too_few_words }}"
    == "say again word 2: too few words were recognized"
  expect "{Request { ask: :all, reason: :words_disagree }}"
    == "say again all: the words don't agree on one square"
}

test "the word that's most in doubt is asked for" {
  book = usual_book(more_lines: bootcase_line)
  (heard, ask) = each(
    ("tiger ? ? bookcase ?", Ask.word(2)),
    ("tiger lemon pencil ? trumpet", Ask.word(4)),
    ("tiger lemon pencil broomstick bookcase beehive", Ask.word(4)),
    ("walnut dolphin pencil bootcase badger", Ask.word(4)),
    ("walnut dolphin pencil bookcase badger", Ask.word(1)),
    ("tiger ? ? ? ?", Ask.all),
  )
  expect book.decode(heard) is :repeat(request) and request.ask == ask
}

test "a contested place is asked for before an earlier one that was matched by sound" {
  heard = "tighter dolphin pencil broomstick bookcase badger"
  expect usual_book().decode(heard) is :repeat(request) and request.ask == :word(4)
}

test "a word that was heard both clearly and by sound counts as clear" {
  book = usual_book(more_lines: bootcase_line)
  both = each("bookcase bootcase", "bootcase bookcase")
  expect repair_of(book.decode("tiger lemon pencil {both} badger")).confirm is none
  heard = "walnut dolphin pencil {both} badger"
  expect book.decode(heard) is :repeat(request) and request.ask == :word(1)
}

test "one word is asked for if one more would do, and otherwise all are" {
  book = usual_book(check_words: 4)
  expect "{book.decode("pomegranate suspenders")}"
    == "repeat(say again word 1: too few words were recognized)"
  expect "{book.decode("suspenders")}" == "repeat(say again all: too few words were recognized)"
}

test "a request names its word however many are clear" {
  // Five words are clear, but with the replaced ones counted, the origin is too far off.
  heard = "walnut dolphin biscuit bookcase badger"
  expect "{usual_book(check_words: 4).decode(heard, "tiger lemon pencil")}"
    == "repeat(say again word 6: the words don't agree on one square)"
}

// The grids differ by their prime, so they have the same check words.
test "clear words for a square that's off the map are all asked for" {
  heard = book_for(10, 21).encode(Square { column: 0, row: 10 }).join(" ")
  expect book_for(10, 10).decode(heard) is :repeat(request) and request.ask == :all
}

test "a gap among the words for a square that's off the map is asked for alone" {
  words = book_for(10, 21).encode(Square { column: 0, row: 10 })
  place = each(0..5)
  expect book_for(10, 10).decode(garble(words, [(place, "?")]))
    == :repeat(Request { ask: :word(place + 1), reason: :off_the_map })
}

test "an answer that isn't recognized is asked for again" {
  book = usual_book()
  expect book.decode("tiger bookcase", "krrsh") == book.decode("tiger bookcase")
}

test "after two answers that aren't recognized, all are asked for" {
  book = usual_book(procedure_words: "over")
  square = Square { column: 100, row: 969 }
  expect book.encode(square).join(" ") == "lunchbox lemon sandwich dragon mozzarella"

  heard = "lunch box lemon sandwich"
  for repeated in ["", "?", "? over", "over over"] {
    expect "{book.decode(heard, repeated)}"
      == "repeat(say again word 1: too few words were recognized)"
  }

  for repeated in ["lunch box", "? ?", "? over krrsh over"] {
    expect "{book.decode(heard, repeated)}"
      == "repeat(say again all: too few words were recognized)"
  }

  repair = repair_of(book.decode(heard, each("lunch box dragon", "dragon lunch box")))
  expect repair.square == square and not repair.is_checked and repair.confirm == 1
}

test "a request for all keeps the reason that one word was asked for" {
  book = usual_book()
  expect book.decode("lemon tiger pencil", "? ?")
    == :repeat(Request { ask: :all, reason: :out_of_order })
  expect book.decode("tiger pencil", "dolphin lemon ? ?")
    == :repeat(Request { ask: :all, reason: :words_disagree })
}

test "after two gaps, all are asked for when the square is off the map too" {
  book = usual_book()
  heard = "parmesan lemon pencil cartoon"
  expect "{book.decode(heard)}"
    == "repeat(say again word 5: the words give a square that's off the map)"
  expect "{book.decode(heard, "? ?")}"
    == "repeat(say again all: the words give a square that's off the map)"
}

test "once every word has been repeated in vain, all are asked for" {
  heard = "walnut dolphin pencil bookcase badger"
  expect usual_book().decode(heard, heard) is :repeat(request) and request.ask == :all
}
