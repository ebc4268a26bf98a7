// Lines up what was heard with the words of a location, and names each difference.

part proofs/changes

import ./checks { Digits, Place, max_size }
import ./hearing { Heard }
import ./line_up { LineUp }

// What became of a word on its way. The cases that hold a text give what was heard in its place.
pub type Mishap = missed | unknown(Text) | wrong(Text) | sounded_alike(Text) | out_of_order(Text)

// Words are numbered from 1, as they are on the radio.
pub data Change { number: Int, word: Text, mishap: Mishap }

Change is Shown {
  fn text(self) -> Text {
    what = match @mishap {
      :missed => "was missed"
      :unknown(heard) => "was heard as the unknown word \"{heard}\""
      :wrong(heard) => "was wrongly heard as \"{heard}\""
      :sounded_alike(heard) => "was heard as the similar \"{heard}\""
      :out_of_order(_) => "was heard out of order"
    }

    "word {@number}, \"{@word}\", {what}"
  }
}

// `ignored` has the heard words that took no word's place.
pub data Differences { changes: List<Change>, ignored: List<Text> }

pub spec fn is_heard_or_named(heard: [Heard], changes: [Change], number: Int, word: Str) -> Bool {
  (any each in heard { each.spelling == word })
    or any change in changes { change.number == number and change.word == word }
}

pub spec fn names(changes: [Change], place: Int) -> Bool {
  any change in changes { change.number == place + 1 }
}

// How many words are named as out of order, and how many in all.
pub spec fn blame(changes: [Change]) -> (Int, Int) {
  (changes.count(change => change.mishap is :out_of_order(_)), changes.size)
}

// Whether the words that no change names were heard just as they're spelled, and in their order.
pub spec fn others_are_in_order(changes: [Change], heard: [Heard], words: [Text]) -> Bool {
  every high in 0..words.size {
    every low in 0..high {
      names(changes, low) or names(changes, high) or any later in 0..heard.size {
        heard[later].spelling == words[high]
          and any at in 0..later { heard[at].spelling == words[low] }
      }
    }
  }
}

// Whether the word that a change names really had that mishap.
pub spec fn is_true(change: Change, heard: [Heard], words: [Text], digits: Digits) -> Bool {
  place = change.number - 1
  if not (0 <= place < min(words.size, max_size)) or change.word != words[place] { return false }

  match change.mishap {
    :missed | :unknown(_) | :wrong(_) => every each in heard { not each.is_for(place, digits) }
    :sounded_alike(spelling) => spelling != change.word
      and any each in heard { each.spelling == spelling and each.is_for(place, digits) }
    :out_of_order(_) => any other in 0..max_size {
      hearing.were_swapped(heard, digits, place, other)
    }
  }
}

pub fn compare(heard: [Heard], words: [Text], digits: Digits) -> Differences {
  require words.size <= max_size
  proved require not words.has("")
  proved require hearing.have_places_below(heard, words.size)

  claim every place, word in words { is_heard_or_named(heard, result.changes, place + 1, word) }
  claim others_are_in_order(result.changes, heard, words)
  claim every change in result.changes { is_true(change, heard, words, digits) }
  claim if result.changes.is_empty() and result.ignored.is_empty() {
    hearing.without_marks(heard) == words
  }

  // The rest say just which words are named, and that none is ignored without reason.
  spec best = line_up.best(heard, words, digits)

  claim every place in 0..words.size {
    names(result.changes, place) == not line_up.is_spelled_right(best, heard, words, place)
  }

  claim every change in result.changes {
    if change.mishap is :out_of_order(_) { best[change.number - 1] is none }
  }

  claim blame(result.changes) == line_up.blame(best, heard, words, digits)
  claim if every at in 0..heard.size { best.has(at) } { result.ignored.is_empty() }

  in_order = line_up.best(heard, words, digits)
  sources = find_sources(heard, digits, in_order)
  taken = with_stand_ins(sources, in_order, heard, words.size)
  var changes = List<Change>()
  for place, word in words {
    invariant blame(changes) == line_up.blame_before(place, best, heard, words, digits)

    prove if sources[place] is not none and best[place] is none {
      any other in 0..max_size { hearing.were_swapped(heard, digits, place, other) }
    } by {
      line_up.a_word_left_out_was_swapped(heard, words, digits, place)
    }

    var mishap: Mishap? = :missed
    if sources[place] is some(at) {
      mishap = mishap_of_source(heard[at].spelling, word, has_moved: in_order[place] is none)
    } else if taken[place] is some(at) {
      mishap = mishap_of_stand_in(heard[at])
    }

    if mishap is some(found) {
      changes.push(Change { number: place + 1, word, mishap: found })
    }
  }

  var ignored = List<Text>()
  for at, each in heard {
    invariant ignored.is_empty()
      == every done in 0..at { taken.has(done) or heard[done].spelling == "" }

    if not taken.has(at) and not each.spelling.is_empty() { ignored.push(each.spelling) }
  }

  proof intact_words_are_in_order(heard, words, best, changes)
  prove if changes.is_empty() and ignored.is_empty() { hearing.without_marks(heard) == words } by {
    nothing_else_was_heard(heard, words, best)
  }

  Differences { changes, ignored }
}

// Returns the repeats that were taken for words that the message doesn't have.
pub fn overruled(repeated: [Heard], digits: Digits) -> List<Text> {
  claim every each in repeated {
    if each.goes_against(digits) { result.has(each.spelling) }
  }

  claim if repeated.is_empty() { result.is_empty() }

  var spellings = List<Text>()
  for each in repeated {
    guess = each.guess else continue
    if guess.digit != digits[guess.place] { spellings.push(each.spelling) }
  }

  spellings
}

fn mishap_of_source(spelling: Str, word: Str, has_moved: Bool) -> Mishap? {
  if has_moved { return :out_of_order(spelling) }
  if spelling == word { none } else { :sounded_alike(spelling) }
}

// A word that's of no other use, and came just where a lost one belongs, was heard in its place.
// Returns the sources, with such a word for each lost one that has any.
fn with_stand_ins(sources: LineUp, in_order: LineUp, heard: [Heard], size: Size) -> LineUp {
  proved require size <= max_size
  proved require every each in in_order {
    if each is some(at) { at < heard.size }
  }

  claim never panics
  claim every place in 0..max_size {
    if sources[place] is not none or place >= size { result[place] == sources[place] }
  }

  claim every place in 0..max_size {
    if sources[place] is none and result[place] is some(at) { at < heard.size }
  }

  // Words of a lost word's own place are given out first, so that they stand in for no other.
  var taken = sources
  for only_own_place in [true, false] {
    // This is just past the last word that's been lined up in order.
    var next: Size = 0
    for place in 0..size {
      if in_order[place] is some(at) { next = at + 1 }
      if taken[place] is none {
        taken[place] = find_stand_in(heard, taken, place, next, only_own_place)
      }
    }
  }

  taken
}

// Words that are taken for earlier places are passed over, and one for a later place ends the
// search.
fn find_stand_in(
  heard: [Heard],
  taken: LineUp,
  place: Place,
  start: Size,
  only_own_place: Bool,
) -> Size? {
  for at in start..heard.size {
    if taken[place..].has(at) { break }
    if not taken.has(at) and (not only_own_place or heard[at].guess?.place == place) { return at }
  }

  none
}

fn mishap_of_stand_in(heard: Heard) -> Mishap {
  if heard.spelling.is_empty() { return :missed }
  if heard.guess is none { :unknown(heard.spelling) } else { :wrong(heard.spelling) }
}

// Returns where each place's word was heard. If one that's out of order was heard more than once,
// the copy nearest to its own place is taken.
fn find_sources(heard: [Heard], digits: Digits, in_order: LineUp) -> LineUp {
  claim never panics
  claim are_sources(result, in_order, heard, digits)

  var sources = in_order
  for at, each in heard {
    guess = each.guess else continue
    place = guess.place
    if guess.digit != digits[place] or in_order[place] is not none { continue }
    if sources[place] is some(earlier) and (earlier - place).abs() <= (at - place).abs() {
      continue
    }

    sources[place] = at
  }

  sources
}
