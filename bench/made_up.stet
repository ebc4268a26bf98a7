// A made-up word list that's as long as the CMU Pronouncing Dictionary, and a grid to match.

import random
import saywhere { Grid }

pub const list_size = 135_000

// This has room for the whole Earth in squares of 10 m.
pub const grid = Grid { columns: 4_000_000, rows: 2_000_000 }

const consonants: List<Text> =
  "B CH D F G HH JH K K L L M N N P R R S S SH T T TH V W Z".words().map(s => Text(s))

const vowels: List<Text> =
  "AA AE AH AH AH AO AW AY EH ER EY IH IH IY IY OW UW".words().map(s => Text(s))

pub fn word(number: Int) -> Text {
  var letters = ""
  for place in 0..4 { letters.push(u8('a' + number / 26.pow(place) % 26)) }
  letters
}

pub fn list(edit rng: random.Rng) -> Text {
  var text = ""
  for number in 0..list_size {
    text.add(word(number))
    for _ in 0..1 + rng.below(2) + rng.below(3) {
      text.add(" {consonants[rng.below(consonants.size)]} {vowels[rng.below(vowels.size)]}")
      if rng.below(2) == 0 { text.add(" {consonants[rng.below(consonants.size)]}") }
    }

    text.add("\n")
  }

  text
}
