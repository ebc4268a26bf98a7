import ./checks { Code }
import ./layout
import ./vocabulary { Vocabulary }
import ./word_list

// Compares a text with "tiger lemon pencil", in a vocabulary with two words for each place.
fn differences(text: Str) -> Differences {
  list = word_list.parse("""
    tiger T AY G ER
    lemon L EH M AH N
    pencil P EH N S AH L
    rabbit R AE B AH T
    guitar G IH T AA R
    walnut W AO L N AH T
    linen L IH N AH N
    """)
  chosen = Vocabulary.choose(list, 6, 5)
  code = Code.smallest(1, 3) else panic("no such code")
  digits: Digits = [0; max_size]
  compare(hearing.hear(text, chosen, code, Set()), layout.words_for(digits, chosen, code), digits)
}

test "case and punctuation make no difference" {
  expect differences(" Tiger,LEMON - pencil.\n") == Differences { changes: [], ignored: [] }
}

test "each mishap is named" {
  (text, mishap) = each(
    ("tiger pencil", Mishap.missed),
    ("tiger ? pencil", Mishap.missed),
    ("tiger krrsh pencil", Mishap.unknown("krrsh")),
    ("tiger guitar pencil", Mishap.wrong("guitar")),
    ("tiger walnut pencil", Mishap.wrong("walnut")),
    ("tiger tiger pencil", Mishap.wrong("tiger")),
    ("tiger pencil pencil", Mishap.wrong("pencil")),
    ("tiger linen pencil", Mishap.sounded_alike("linen")),
    ("lemon tiger pencil", Mishap.out_of_order("lemon")),
  )
  expect differences(text).changes == [Change { number: 2, word: "lemon", mishap }]
  expect differences(text).ignored.is_empty()
}

test "a question mark shows which of two words was missed" {
  expect differences("? krrsh pencil ?").changes.map(change => change.mishap)
    == [Mishap.missed, Mishap.unknown("krrsh")]
  expect differences("? krrsh pencil ?").ignored.is_empty()
}

test "a mark may have more punctuation in it" {
  expect differences("{each("??", "(?)", "…?")} krrsh pencil").changes.map(change => change.mishap)
    == [Mishap.missed, Mishap.unknown("krrsh")]
}

test "words that took no word's place are listed" {
  expect differences("uh tiger lemon walnut pencil over")
    == Differences { changes: [], ignored: ["uh", "walnut", "over"] }
}

expect "{differences("tiger lemon").changes[0]}" == "word 3, \"pencil\", was missed"
