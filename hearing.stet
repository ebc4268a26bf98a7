// Works out which digit each word that a crew heard stands for, and passes over their radio talk.

part proofs/hearing

import ./checks { Code, Digit, Digits, Place }
import ./layout { digit_for, place_for }
import ./vocabulary { Vocabulary }
import ./writing { gap_mark }

pub data Guess { place: Place, digit: Digit, is_by_sound: Bool }

// A word that isn't recognized has no guess, and nor does a gap mark.
pub data Heard { spelling: Text, guess: Guess? }

pub spec fn Heard.stands_for(self, place: Int, digit: Int) -> Bool {
  @guess is some(guess) and guess.place == place and guess.digit == digit
}

// Whether this was taken for the word that a message has at this place.
pub spec fn Heard.is_for(self, place: Int, digits: Digits) -> Bool {
  @guess is some(guess) and guess.place == place and guess.digit == digits[guess.place]
}

// Whether this was taken for a word that a message doesn't have.
pub spec fn Heard.goes_against(self, digits: Digits) -> Bool {
  @guess is some(guess) and not @is_for(guess.place, digits)
}

// Whether any of these was taken for a word of this place.
pub spec fn has_place(heard: [Heard], place: Int) -> Bool {
  any each in heard { each.guess is some(guess) and guess.place == place }
}

// Whether any of these was taken for the word that a message has at this place.
pub spec fn has_word(heard: [Heard], place: Int, digits: Digits) -> Bool {
  any each in heard { each.is_for(place, digits) }
}

// Whether the last of these that was taken for a word of this place is the one that a message has.
pub spec fn ends_with_word(heard: [Heard], place: Int, digits: Digits) -> Bool {
  any at in 0..heard.size {
    heard[at].is_for(place, digits) and not has_place(heard[at + 1..], place)
  }
}

// Whether the word for the higher of two places was heard before the word for the lower.
pub spec fn were_swapped(heard: [Heard], digits: Digits, a: Int, b: Int) -> Bool {
  a != b and any later in 0..heard.size {
    heard[later].is_for(min(a, b), digits)
      and any at in 0..later { heard[at].is_for(max(a, b), digits) }
  }
}

// The spellings, less each gap mark.
pub spec fn without_marks(heard: [Heard]) -> [Text] {
  heard.filter(each => each.spelling != gap_mark).map(each => each.spelling)
}

// The spellings, less each gap mark and each word that isn't recognized.
pub spec fn recognized(heard: [Heard]) -> [Text] {
  heard.filter(each => each.guess is not none).map(each => each.spelling)
}

pub spec fn have_places_below(heard: [Heard], size: Int) -> Bool {
  every each in heard {
    if each.guess is some(guess) { guess.place < size }
  }
}

pub spec fn are_in_range(heard: [Heard], code: Code) -> Bool {
  every each in heard {
    if each.guess is some(guess) { guess.place < code.size and guess.digit < code.prime }
  }
}

// Returns the listed words that may be passed over. A chosen word may not, since every call that
// has it would lose it.
pub fn procedure_words(listed: Str, vocabulary: Vocabulary) -> Set<Text> {
  claim every word: Text {
    result.has(word)
      == (writing.split(listed).has(word) and word != gap_mark and not vocabulary.words.has(word))
  }

  Set.of(writing.split(listed).filter(word => word != gap_mark and not vocabulary.is_chosen(word)))
}

pub fn hear(text: Str, vocabulary: Vocabulary, code: Code, passed_over: Set<Text>) -> List<Heard> {
  claim if layout.fits(vocabulary, code) { are_in_range(result, code) }
  claim every each in result { each.spelling != gap_mark or each.guess is none }
  claim if text == "" { result.is_empty() }
  claim result.map(each => each.spelling)
    == writing.split(text).filter(word => not passed_over.has(word))

  // Each guess is the word that the vocabulary recognized.
  claim every each in result {
    match vocabulary.recognize(each.spelling) {
      some(found) => each.stands_for(place_for(found.id, code), digit_for(found.id, code))
      none => each.guess is none
    }
  }

  claim every each in result {
    each.guess?.is_by_sound == vocabulary.recognize(each.spelling)?.is_by_sound
  }

  // A chosen word is always taken for itself.
  claim if layout.fits(vocabulary, code) {
    every each in result {
      every id, word in vocabulary.words {
        if each.spelling == word { each.stands_for(place_for(id, code), digit_for(id, code)) }
      }
    }
  }

  var heard = List<Heard>()
  for spelling in writing.split(text) {
    if passed_over.has(spelling) { continue }
    guess = vocabulary.recognize(spelling).map(found => Guess {
      place: place_for(found.id, code),
      digit: u16(digit_for(found.id, code)),
      is_by_sound: found.is_by_sound,
    })

    heard.push(Heard { spelling, guess })
  }

  heard
}
