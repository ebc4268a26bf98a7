// What a repair says that a lost word was heard as.

import saywhere { Change, CheckWords, Mishap, Repair, Square }

import ./helpers { book_for, repair_of }

// The origin is "tiger lemon pencil bookcase badger", and then "pomegranate suspenders".
fn repair_to_origin(heard: Str, check_words: CheckWords = 2) -> Repair {
  repair = repair_of(book_for(1000, 1000, 3, check_words).decode(heard))
  expect repair.square == Square { column: 0, row: 0 } and repair.is_checked
  repair
}

fn mishaps(repair: Repair) -> List<(Int, Mishap)> {
  repair.changes.map(change => (change.number, change.mishap))
}

test "a word of the lost word's own place is blamed before the talk around it" {
  repair = repair_to_origin("Engine four, respond to walnut lemon pencil bookcase badger")
  expect repair.changes == [Change { number: 1, word: "tiger", mishap: :wrong("walnut") }]
  expect repair.ignored == ["engine", "four", "respond", "to"]
}

test "a word of another place isn't" {
  repair = repair_to_origin("engine camel lemon pencil bookcase badger")
  expect mishaps(repair) == [(1, Mishap.unknown("engine"))] and repair.ignored == ["camel"]
}

test "a word of a lost word's own place stands in for no other" {
  repair = repair_to_origin("tiger octopus bookcase badger pomegranate", 3)
  expect mishaps(repair) == [(2, Mishap.missed), (3, Mishap.wrong("octopus"))]
  expect repair.ignored.is_empty()
}

test "a word that's out of order only ends the stretch where a lost one belongs if it's a later one" {
  expect mishaps(repair_to_origin("lemon pencil krrsh tiger sparrow badger"))
    == [(1, Mishap.out_of_order("tiger")), (4, Mishap.wrong("sparrow"))]
  expect mishaps(repair_to_origin("tiger krrsh badger dolphin pencil bookcase"))
    == [(2, Mishap.unknown("krrsh")), (5, Mishap.out_of_order("badger"))]
}
