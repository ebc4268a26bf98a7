// Finds the heard words that best stand for a message's, in its order.

part proofs/line_up

import ./checks { Digits, Place, max_size }
import ./hearing { Heard }

// For each place, the position of a heard word, if it has one.
pub type LineUp = [Size?; max_size]

// Whether each place has its own word, if it has any, and those came in order.
pub spec fn is_in_order(line_up: LineUp, heard: [Heard], digits: Digits) -> Bool {
  is_rising(line_up) and every place in 0..max_size {
    if line_up[place] is some(at) { at < heard.size and heard[at].is_for(place, digits) }
  }
}

pub spec fn is_rising(line_up: LineUp) -> Bool {
  every high in 0..max_size {
    every low in 0..high {
      if line_up[low] is some(earlier) and line_up[high] is some(later) { earlier < later }
    }
  }
}

pub spec fn is_spelled_right(line_up: LineUp, heard: [Heard], words: [Text], place: Int) -> Bool {
  0 <= place < min(words.size, max_size)
    and line_up[place] is some(at)
    and at < heard.size
    and heard[at].spelling == words[place]
}

// What a line-up would blame: how many words were heard but left out of it, and so are out of
// order, and how many it would name in all.
pub spec fn blame(line_up: LineUp, heard: [Heard], words: [Text], digits: Digits) -> (Int, Int) {
  blame_before(min(words.size, max_size), line_up, heard, words, digits)
}

pub spec fn blame_before(
  end: Int,
  line_up: LineUp,
  heard: [Heard],
  words: [Text],
  digits: Digits,
) -> (Int, Int) {
  require 0 <= end <= max_size

  places = range_list(0, end)
  (
    places.count(place => line_up[place] is none and hearing.has_word(heard, place, digits)),
    places.count(place => not is_spelled_right(line_up, heard, words, place)),
  )
}

// How many words a line-up has, and how many of those are spelled right.
pub spec fn worth(line_up: LineUp, heard: [Heard], words: [Text]) -> (Int, Int) {
  places = range_list(0, max_size)
  (
    places.count(place => line_up[place] is not none),
    places.count(place => is_spelled_right(line_up, heard, words, place)),
  )
}

// What a line-up has in its favor, from most important to least.
data Score {
  in_order: Int = 0,
  spelled_right: Int = 0,

  // Each place counts for more than all those after it. So of two words that are swapped, the one
  // that's left out has the higher number.
  low_places: Int = 0,

  // This is less for each step between a word and its own place. A copy that's further away may be
  // a wrong word that stands in for a neighbor.
  nearness: Int = 0,
}

Score is Ordered

// What the first place adds to `low_places`. Each later one adds half as much, and the last adds 1.
const first_place_weight = 1 << (max_size - 1)

data Candidate { line_up: LineUp = [none; max_size], score: Score = Score {} }

// Returns the line-up with the most words in order, and among those, the most spelled right.
pub fn best(heard: [Heard], words: [Text], digits: Digits) -> LineUp {
  proved require words.size <= max_size, hearing.have_places_below(heard, words.size)

  claim never panics
  claim is_in_order(result, heard, digits)
  claim every other: LineUp {
    if is_in_order(other, heard, digits) {
      worth(other, heard, words) <= worth(result, heard, words)
    }
  }

  // Item n is the best so far that only has words for the first n places.
  var leaders = [Candidate {}; max_size + 1]
  for at, each in heard {
    invariant every n in 0..=words.size { leads(leaders[n], n, at, heard, words, digits) }

    proof a_word_is_passed(leaders, at, heard, words, digits)
    guess = each.guess else continue
    place = guess.place
    if guess.digit != digits[place] { continue }

    longer = leaders[place].followed_by(place, at, spelled_right: each.spelling == words[place])
    spec before = leaders
    for n in place + 1..words.size + 1 {
      if longer.score > leaders[n].score { leaders[n] = longer }
    }

    prove every n in 0..=words.size { leads(leaders[n], n, at + 1, heard, words, digits) } by {
      if n > place {
        a_word_is_added(before[place], before[n], place, n, at, heard, words, digits)
      }
    }
  }

  leaders[words.size].line_up
}

fn Candidate.followed_by(self, place: Place, at: Size, spelled_right: Bool) -> Candidate {
  var line_up = @line_up
  line_up[place] = at
  score = Score {
    in_order: @score.in_order + 1,
    spelled_right: @score.spelled_right + Int(spelled_right),
    low_places: @score.low_places + (first_place_weight >> place),
    nearness: @score.nearness - (at - place).abs(),
  }

  Candidate { line_up, score }
}
