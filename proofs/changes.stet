// What it means for heard words to be lined up with a message's.

part of changes

spec fn are_nearest(sources: Sources, heard: [Heard], digits: Digits) -> Bool {
  every place in 0..max_size {
    (if sources[place] is some(at) { at < heard.size and heard[at].is_for(place, digits) })
      and every other in 0..heard.size {
        if heard[other].is_for(place, digits) {
          sources[place] is some(at)
            and max(at - place, place - at) <= max(other - place, place - other)
        }
      }
  }
}

// Whether the word for some place before this one was heard after position `at`.
spec fn follows(sources: Sources, at: Int, place: Int) -> Bool {
  any before in 0..min(place, max_size) { sources[before] is some(later) and at < later }
}

spec fn came_early(sources: Sources, place: Int) -> Bool {
  0 <= place < max_size and sources[place] is some(at) and follows(sources, at, place)
}

spec fn is_intact(heard: [Heard], word: Str, sources: Sources, place: Int) -> Bool {
  0 <= place < max_size
    and sources[place] is some(at)
    and at < heard.size
    and heard[at].spelling == word
    and not follows(sources, at, place)
}

spec fn are_distinct(sources: Sources) -> Bool {
  every high in 0..max_size {
    every low in 0..high { sources[low] is none or sources[low] != sources[high] }
  }
}

proof fn intact_words_are_in_order(
  heard: [Heard],
  words: [Text],
  sources: Sources,
  changes: [Change],
) {
  require words.size <= max_size, are_distinct(sources)
  require every place in 0..words.size {
    names(changes, place) or is_intact(heard, words[place], sources, place)
  }

  claim others_are_in_order(changes, heard, words)
}

proof fn nothing_else_was_heard(heard: [Heard], words: [Text], sources: Sources) {
  require words.size <= max_size, are_distinct(sources), not words.has("")
  require every place in 0..words.size { is_intact(heard, words[place], sources, place) }
  require every at in 0..heard.size {
    heard[at].spelling == "" or any place in 0..words.size { sources[place] == at }
  }

  claim hearing.without_marks(heard) == words

  if heard.size > 0 {
    spec rest = heard[..heard.size - 1]
    if heard[heard.size - 1].spelling == "" {
      nothing_else_was_heard(rest, words, sources)
    } else {
      nothing_else_was_heard(rest, words[..words.size - 1], sources)
    }
  }
}

// Each word but the one at `damaged`, if that's a place, was heard just where it's read out.
pub proof fn words_in_place_are_not_named(
  heard: [Heard],
  words: [Text],
  digits: Digits,
  damaged: Int,
) {
  require heard.size == words.size, words.size <= max_size, not words.has("")
  require every each in heard {
    if each.guess is some(guess) { guess.place < words.size }
  }

  require every place, each in heard {
    if place == damaged {
      each.spelling != words[place]
    } else {
      each.spelling == words[place] and each.is_for(place, digits)
    }
  }

  spec differences = compare(heard, words, digits)

  claim every place in 0..words.size { names(differences.changes, place) == (place == damaged) }
  claim every change in differences.changes {
    change.number == damaged + 1 and change.mishap is not :out_of_order(_)
  }

  claim if damaged < 0 {
    differences.changes.is_empty() and differences.ignored.is_empty()
  }

  spec sources = find_sources(heard, digits)
  prove every place in 0..words.size {
    sources[place] == place or (place == damaged and sources[place] is none)
  }
}

pub proof fn words_in_order_are_not_named(
  heard: [Heard],
  words: [Text],
  digits: Digits,
  low: Int,
  high: Int,
) {
  require words.size <= max_size,
    not words.has(""),
    hearing.lack_only(heard, words, digits, low, high)

  spec differences = compare(heard, words, digits)

  claim every place in 0..words.size {
    names(differences.changes, place) == (place == low or place == high)
  }

  claim every change in differences.changes { change.mishap is not :out_of_order(_) }
}
