// Which words a repair blames when some are heard twice, or out of order.

import random
import saywhere { Change, CheckWords, LocationWords, Outcome, Request }

import ./books { book_for, book_with_homophones, origin, usual_book }
import ./helpers { changes_as_read, draw_square, repair_of }

test "words out of order are put back only if one is spare" {
  book = usual_book()
  expect repair_of(book.decode("lemon tiger pencil bookcase")).square == origin
  expect book.decode("lemon tiger pencil") is :repeat(request) and request.reason == :out_of_order
}

test "a call that's out of order is asked for its first missing word" {
  expect usual_book().decode("lemon tiger badger")
    == :repeat(Request { ask: :word(3), reason: :out_of_order })
}

test "a call that's read twice, with its start missed, names no word" {
  heard = "lemon pencil bookcase badger i say again tiger lemon pencil bookcase badger"
  repair = repair_of(usual_book().decode(heard))
  expect repair.square == origin and repair.is_checked
  expect repair.changes.is_empty() and repair.confirm is none
  expect repair.ignored == ["lemon", "pencil", "bookcase", "badger", "i", "say", "again"]
}

test "a spare copy doesn't put the words out of order" {
  repair = repair_of(usual_book().decode("lemon i say again tiger lemon pencil"))
  expect repair.square == origin and not repair.is_checked and repair.confirm == 4
  expect repair.changes == [
    Change { number: 4, word: "bookcase", mishap: :missed },
    Change { number: 5, word: "badger", mishap: :missed },
  ]

  expect "{usual_book().decode("lemon tiger pencil")}"
    == "repeat(say again word 4: the words were out of order, with none to spare)"
}

test "a word that has moved, or is wrong, is the only one named" {
  (heard, change) = each(
    (
      "lemon pencil bookcase badger tiger",
      Change { number: 1, word: "tiger", mishap: :out_of_order("tiger") },
    ),
    (
      "lemon tiger pencil bookcase badger",
      Change { number: 2, word: "lemon", mishap: :out_of_order("lemon") },
    ),
    (
      "lemon lemon pencil bookcase badger",
      Change { number: 1, word: "tiger", mishap: :wrong("lemon") },
    ),
  )
  repair = repair_of(usual_book().decode(heard))
  expect repair.square == origin and repair.is_checked
  expect repair.changes == [change] and repair.ignored.is_empty()
}

test "a moved word and an unknown one each say what became of them" {
  repair = repair_of(usual_book().decode("lemon tiger pencil krrsh badger"))
  expect repair.square == origin and repair.is_checked and repair.confirm == 4
  expect changes_as_read(repair) == [
    `word 2, "lemon", was heard out of order`,
    `word 4, "bookcase", was heard as the unknown word "krrsh"`,
  ]
}

test "a copy that's spelled right is lined up before one that only sounds alike" {
  repair = repair_of(usual_book().decode("tiger linen lemon pencil bookcase badger"))
  expect repair.square == origin and repair.is_checked
  expect repair.changes.is_empty() and repair.ignored == ["linen"]
}

test "of two swapped words, one that only sounds alike is the only one named" {
  expect repair_of(usual_book().decode("lemon tighter pencil bookcase badger")).changes
    == [Change { number: 1, word: "tiger", mishap: :out_of_order("tighter") }]
}

test "words out of order with none to spare get a request, also after a repeat" {
  expect "{usual_book().decode("pencil tiger", "lemon")}"
    == "repeat(say again word 4: the words were out of order, with none to spare)"
}

test "words out of order with none to spare get a request, also in a longer call" {
  expect "{book_for(7000, 8000, 4).decode("lemon tiger pencil rabbit")}"
    == "repeat(say again word 5: the words were out of order, with none to spare)"
}

// Tries every way to line up these words with what was heard from `start` on. Returns the fewest
// that are out of order, and with that, the fewest that are named.
fn least_blame(words: [Text], heard: [Text], start: Int = 0) -> (Int, Int) {
  word = words.first() else return (0, 0)
  forms: List<Text> = [word, "{word}ish"]

  (moved, named) = least_blame(words[1..], heard, start)
  var least = (moved + Int(forms.any(form => heard.has(form))), named + 1)
  for at in start..heard.size {
    if not forms.has(heard[at]) { continue }
    rest = least_blame(words[1..], heard, at + 1)
    blame = (rest.0, rest.1 + Int(heard[at] != word))
    if blame < least { least = blame }
  }

  least
}

// Reads a call once or twice, without up to `most_lost` of its words. Others are lost from one
// reading, moved or heard by sound, and there's some chatter.
fn jumble(edit rng: random.Rng, words: [Text], most_lost: Int) -> List<Text> {
  lost = List.filled_by(rng.below(most_lost + 1), _ => words[rng.below(words.size)])
  var heard = List<Text>()
  for reading in 0..1 + rng.below(2) {
    for word in words {
      if lost.has(word) or (reading == 1 and rng.below(3) == 0) { continue }
      form = if rng.below(4) == 0 { "{word}ish" } else { word }
      heard.insert(if rng.below(4) == 0 { rng.below(heard.size + 1) } else { heard.size }, form)
      if rng.below(8) == 0 { heard.push("uh") }
    }
  }

  heard
}

fn check_blame(outcome: Outcome, words: [Text], heard: [Text], spares: Int) {
  (moved, named) = least_blame(words, heard)
  if moved > 0 and spares == 0 {
    expect outcome is :repeat(request) and request.reason == :out_of_order
    return
  }

  if heard == words {
    expect outcome is :exact(_)
    return
  }

  repair = repair_of(outcome)
  expect repair.words == words and repair.changes.size == named
  expect repair.changes.count(change => change.mishap is :out_of_order(_)) == moved

  // Each heard word is lined up, or given in a change, or ignored, and only one of those.
  var used = copy repair.ignored
  for word in words {
    match repair.changes.first_where(change => change.word == word)?.mishap {
      none => used.push(word)
      some(:missed) => {}
      some(:unknown(said) | :wrong(said) | :sounded_alike(said) | :out_of_order(said)) => {
        used.push(said)
      }
    }
  }

  expect used.sorted() == heard.sorted()
}

test "a repair blames no more than the best of all line-ups" (seed: u64) {
  check_words: CheckWords = each(2..=4)
  location_words: LocationWords = each(1..=8 - check_words)
  small = book_with_homophones(3, 3, location_words, check_words)
  var rng = random.new(seed)
  for _ in 0..50 {
    words = small.encode(draw_square(edit rng, small))
    heard = jumble(edit rng, words, check_words)
    words_got = words.count(word => heard.has(word) or heard.has("{word}ish"))
    check_blame(small.decode(heard.join(" ")), words, heard, words_got - location_words)
  }
}

test "a word that's only got by a repeat counts toward a spare, and has no order" (seed: u64) {
  check_words: CheckWords = each(2..=4)
  location_words: LocationWords = each(1..=8 - check_words)
  small = book_with_homophones(3, 3, location_words, check_words)
  var rng = random.new(seed)
  for _ in 0..50 {
    words = small.encode(draw_square(edit rng, small))
    answers = List.filled_by(1 + rng.below(3), _ => words[rng.below(words.size)])
    heard = jumble(edit rng, words.filter(word => word != answers[0]), check_words)
    said = heard + answers
    words_got = words.count(word => said.has(word) or said.has("{word}ish"))
    check_blame(
      small.decode(heard.join(" "), answers.join(" ")),
      words,
      heard,
      words_got - location_words,
    )
  }
}

test "of two neighbors that are swapped, the one with the higher number is named" {
  location_words: LocationWords = each(1..=6)
  small = book_for(3, 3, location_words)
  for number in 2..=location_words + 2 {
    var words = small.encode(origin)
    words.swap(number - 2, number - 1)
    for before in ["", "uh", "uh uh uh"] {
      repair = repair_of(small.decode("{before} {words.join(" ")}"))
      expect repair.changes.map(change => change.number) == [number]
    }
  }
}
