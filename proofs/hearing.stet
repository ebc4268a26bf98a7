// What follows from hearing some of a message's words, in their order.

part of hearing

// The recognized words are those of every place but `low` and `high`, each once and in order.
pub spec fn lack_only(heard: [Heard], words: [Text], digits: Digits, low: Int, high: Int) -> Bool {
  (every at, each in heard {
    if each.guess is some(guess) {
      guess.place < words.size
        and guess.place != low
        and guess.place != high
        and each.spelling == words[guess.place]
        and each.is_for(guess.place, digits)
        and every before in 0..at {
          if heard[before].guess is some(earlier) { earlier.place < guess.place }
        }
    }
  })
    and every place in 0..words.size {
      place == low or place == high or any each in heard { each.is_for(place, digits) }
    }
}

// Where a heard word comes among the recognized ones.
spec fn rank(heard: [Heard], at: Int) -> Int {
  require 0 <= at <= heard.size

  recognized(heard[..at]).size
}

proof fn ranks_count_up(heard: [Heard]) {
  claim every at, each in heard {
    if each.guess is not none {
      rank(heard, at) < recognized(heard).size
        and recognized(heard)[rank(heard, at)] == each.spelling
        and every later in at + 1..heard.size { rank(heard, at) < rank(heard, later) }
    }
  }

  claim every n in 0..recognized(heard).size {
    any at in 0..heard.size { heard[at].guess is not none and rank(heard, at) == n }
  }

  if heard.size > 0 {
    spec rest = heard[..heard.size - 1]
    ranks_count_up(rest)
  }
}

// The place of the nth word that's left.
spec fn place_of(n: Int, low: Int, high: Int) -> Int {
  if n < low { n } else if low == high or n + 1 < high { n + 1 } else { n + 2 }
}

pub proof fn kept_words_are_in_order(
  heard: [Heard],
  words: [Text],
  digits: Digits,
  low: Int,
  high: Int,
) {
  require 0 <= low <= high < words.size
  require every each in heard {
    every place, word in words {
      if each.spelling == word { each.is_for(place, digits) }
    }
  }

  require recognized(heard)
    == if low == high { words.without(low) } else { words.without(high).without(low) }

  claim lack_only(heard, words, digits, low, high)

  ranks_count_up(heard)
  prove every n, word in recognized(heard) { word == words[place_of(n, low, high)] }
  prove every at, each in heard {
    if each.guess is some(guess) {
      guess.place == place_of(rank(heard, at), low, high) and each.spelling == words[guess.place]
    }
  }

  prove every place in 0..words.size {
    place == low or place == high or any each in heard { each.is_for(place, digits) }
  } by {
    spec n = place - Int(place > low) - Int(place > high and low < high)
    prove place == low
      or place == high
      or (0 <= n < recognized(heard).size and recognized(heard)[n] == words[place])
  }
}

pub proof fn no_marks_are_dropped(heard: [Heard]) {
  require every each in heard { each.spelling != gap_mark }

  claim without_marks(heard) == heard.map(each => each.spelling)
}
