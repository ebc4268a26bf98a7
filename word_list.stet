// Reads a word list in the format of the CMU Pronouncing Dictionary:
//
//   ;;; A comment.
//   tomato     T AH0 M EY1 T OW2
//   tomato(2)  T AH0 M AA1 T OW2  # Another way to say it.

import ./sounds { Sound }
import ./writing { gap_mark }

// Lines are counted from 1.
pub type BadLine = no_sounds(Int) | unknown_sound(Int, Text)

BadLine is Shown {
  fn text(self) -> Text {
    match self {
      :no_sounds(line) => "the word on line {line} has no pronunciation"
      :unknown_sound(line, name) => "{name}, on line {line}, isn't an ARPAbet sound"
    }
  }
}

// Each word's pronunciations, with the words in the order that they were first listed.
pub type WordList = Map<Text, List<List<Sound>>>

pub fn parse(text: Str) -> WordList fails BadLine {
  claim if succeeds { not result.has(gap_mark) }

  var list = Map<Text, List<List<Sound>>>()
  for index, line in text.trim_prefix("\u{feff}").lines() {
    var fields = line.words()
    head = fields.next() else continue
    if head.starts_with(";;;") or head == "#" { continue }

    var pronunciation = List<Sound>()
    while fields.next() is some(name) {
      if name.starts_with("#") { break }
      pronunciation.push(sounds.named(name) else fail :unknown_sound(index + 1, name))
    }

    if pronunciation.is_empty() { fail :no_sounds(index + 1) }
    list.get_or_insert(writing.spelling(without_variant(head)), []).push_unique(pronunciation)
  }

  // An entry that's all punctuation isn't a word, and a gap mark must not be taken for it.
  if list.has(gap_mark) { list.retain((word, _) => word != gap_mark) }
  list
}

// Removes the "(2)" from "tomato(2)".
fn without_variant(head: Str) -> Str {
  (word, rest) = head.cut_last('(')
  if rest?.strip_suffix(")") is some(number) and number.to_u64() is not none { word } else { head }
}
