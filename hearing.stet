// Splits what a crew heard into words, and works out which digit each one stands for.

import unicode

import ./checks { Code, Digit, Digits, Place }
import ./vocabulary { Vocabulary }
import ./word_list

pub data Guess { place: Place, digit: Digit, is_by_sound: Bool }

// A word that isn't recognized has no guess, and a "?" has no spelling either.
pub data Heard { spelling: Text, guess: Guess? }

// A "?" is kept, since it shows where a word was lost. Other punctuation by itself is skipped.
pub fn hear(text: Str, vocabulary: Vocabulary, code: Code) -> List<Heard> {
  var heard = List<Heard>()
  for word in unicode.split_where(text, c => c.is_space() or c == ',') {
    spelling = word_list.spelling(word)
    if spelling.is_empty() and not word.has('?') { continue }
    guess = vocabulary.recognize(spelling).map(found => Guess {
      place: found.id % code.size,
      digit: u16(found.id / code.size),
      is_by_sound: found.is_by_sound,
    })

    heard.push(Heard { spelling, guess })
  }

  heard
}

// The words are dealt out to the places in turn, so that each gets its share of the preferred ones.
pub fn spell(digits: Digits, vocabulary: Vocabulary, code: Code) -> List<Text> {
  List.filled_by(code.size, place => vocabulary.words[Int(digits[place]) * code.size + place])
}
