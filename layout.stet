// Which of the chosen words stands for which digit of which place. A word's id is its position
// among them.
//
// The words are dealt out to a short message's places in turn, so that each gets its share of the
// preferred ones. Each extra place then takes the next run of words, which changes no earlier one.

part proofs/layout

import ./checks { Code, Digit, Digits, Place }
import ./vocabulary { Vocabulary }
import ./writing { gap_mark }

// Whether there's a word for each digit of each place, and no more.
pub spec fn fits(vocabulary: Vocabulary, code: Code) -> Bool {
  vocabulary.words.size == code.prime * code.size
}

pub fn words_needed(code: Code) -> Int { code.prime * code.size }

// How many words are dealt out, which is all that two check words need.
pub fn words_dealt(code: Code) -> Int { code.prime * code.short_size() }

// Returns the words to read out for a message.
pub fn words_for(digits: Digits, vocabulary: Vocabulary, code: Code) -> List<Text> {
  proved require fits(vocabulary, code), code.is_message(digits)

  claim never panics
  claim result.size == code.size and not result.has(gap_mark)
  claim every place, word in result { word == vocabulary.words[id_for(place, digits[place], code)] }

  List.filled_by(code.size, place => vocabulary.words[id_for(place, digits[place], code)])
}

pub fn id_for(place: Place, digit: Digit, code: Code) -> Int {
  dealt_to = code.short_size()
  if place < dealt_to { digit * dealt_to + place } else { place * code.prime + digit }
}

pub fn place_for(id: Int, code: Code) -> Int {
  if id < words_dealt(code) { id % code.short_size() } else { id / code.prime }
}

pub fn digit_for(id: Int, code: Code) -> Int {
  if id < words_dealt(code) { id / code.short_size() } else { id % code.prime }
}
