// Finds the heard words that best stand for a message's, in its order.

import ./checks { Digits, max_size }
import ./hearing { Heard }

// For each place, the position of a heard word, if it has one.
pub type LineUp = [Size?; max_size]

// Whether each place has its own word, if it has any, and those came in order.
pub spec fn is_in_order(line_up: LineUp, heard: [Heard], digits: Digits) -> Bool {
  every place in 0..max_size {
    if line_up[place] is some(at) {
      at < heard.size and heard[at].is_for(place, digits) and every before in 0..place {
        if line_up[before] is some(earlier) { earlier < at }
      }
    }
  }
}

pub spec fn is_spelled_right(line_up: LineUp, heard: [Heard], words: [Text], place: Int) -> Bool {
  0 <= place < min(words.size, max_size)
    and line_up[place] is some(at)
    and at < heard.size
    and heard[at].spelling == words[place]
}

// What a line-up would blame: how many words were heard but left out of it, and so are out of
// order, and how many it would name in all.
pub spec fn blame(line_up: LineUp, heard: [Heard], words: [Text], digits: Digits) -> (Int, Int) {
  places = range_list(0, max_size)
  (
    places.count(place => line_up[place] is none and hearing.has_word(heard, place, digits)),
    places.count(
      place => place < words.size and not is_spelled_right(line_up, heard, words, place)
    ),
  )
}
