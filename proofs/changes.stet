// What it means for heard words to be lined up with a message's.

part of changes

// Whether each place has the line-up's word, or else a copy of its word if any was heard.
spec fn are_sources(sources: Sources, lined_up: LineUp, heard: [Heard], digits: Digits) -> Bool {
  every place in 0..max_size {
    if lined_up[place] is some(at) {
      sources[place] == :in_order(at)
    } else if sources[place] is :out_of_order(at) {
      at < heard.size and heard[at].is_for(place, digits)
    } else {
      sources[place] is :nothing and not hearing.has_word(heard, place, digits)
    }
  }
}

proof fn intact_words_are_in_order(
  heard: [Heard],
  words: [Text],
  lined_up: LineUp,
  changes: [Change],
) {
  require words.size <= max_size, line_up.is_rising(lined_up)
  require every place in 0..words.size {
    names(changes, place) or line_up.is_spelled_right(lined_up, heard, words, place)
  }

  claim others_are_in_order(changes, heard, words)
}

proof fn nothing_else_was_heard(heard: [Heard], words: [Text], lined_up: LineUp) {
  require words.size <= max_size, line_up.is_rising(lined_up), not words.has(gap_mark)
  require every place in 0..words.size { line_up.is_spelled_right(lined_up, heard, words, place) }
  require every at in 0..heard.size {
    heard[at].spelling == gap_mark or any place in 0..words.size { lined_up[place] == at }
  }

  claim hearing.without_marks(heard) == words

  if heard.size > 0 {
    spec rest = heard[..heard.size - 1]
    if heard[heard.size - 1].spelling == gap_mark {
      nothing_else_was_heard(rest, words, lined_up)
    } else {
      nothing_else_was_heard(rest, words[..words.size - 1], lined_up)
    }
  }
}

// If all that was heard can be lined up in order, just the words that are lost or misheard are
// named.
pub proof fn only_damage_is_named(heard: [Heard], words: [Text], digits: Digits, ideal: LineUp) {
  require words.size <= max_size,
    not words.has(gap_mark),
    hearing.have_places_below(heard, words.size)
  require line_up.is_ideal(ideal, heard, words, digits)

  spec differences = compare(heard, words, digits)

  claim every place in 0..words.size {
    names(differences.changes, place) == not line_up.is_spelled_right(ideal, heard, words, place)
  }

  claim every change in differences.changes { change.mishap is not :out_of_order(_) }

  line_up.best_matches_ideal(heard, words, digits, ideal)
}

// Each word but the one at `damaged`, if that's a place, was heard just where it's read out.
pub proof fn words_in_place_are_not_named(
  heard: [Heard],
  words: [Text],
  digits: Digits,
  damaged: Int,
) {
  require heard.size == words.size, words.size <= max_size, not words.has(gap_mark)
  require hearing.have_places_below(heard, words.size)
  require every place, each in heard {
    if place == damaged {
      each.spelling != words[place]
    } else {
      each.spelling == words[place] and each.is_for(place, digits)
    }
  }

  spec differences = compare(heard, words, digits)

  claim every place in 0..words.size { names(differences.changes, place) == (place == damaged) }
  claim every change in differences.changes {
    change.number == damaged + 1 and change.mishap is not :out_of_order(_)
  }

  claim if damaged < 0 {
    differences.changes.is_empty() and differences.ignored.is_empty()
  }

  spec ideal = line_up.of(
    range_list(0, heard.size)
      .map(place => if heard[place].is_for(place, digits) { some(place) } else { none })
  )
  prove line_up.is_ideal(ideal, heard, words, digits)
  only_damage_is_named(heard, words, digits, ideal)
  prove if damaged < 0 {
    every place in 0..words.size { line_up.best(heard, words, digits)[place] == place }
  }
}

pub proof fn words_in_order_are_not_named(
  heard: [Heard],
  words: [Text],
  digits: Digits,
  low: Int,
  high: Int,
) {
  require words.size <= max_size,
    not words.has(gap_mark),
    hearing.lack_only(heard, words, digits, low, high)

  spec differences = compare(heard, words, digits)

  claim every place in 0..words.size {
    names(differences.changes, place) == (place == low or place == high)
  }

  claim every change in differences.changes { change.mishap is not :out_of_order(_) }

  spec ideal = line_up.of(
    range_list(0, words.size).map(place => heard.find_where(each => each.is_for(place, digits)))
  )
  prove line_up.is_ideal(ideal, heard, words, digits)
  only_damage_is_named(heard, words, digits, ideal)
}
