// Lines up what was heard with the words of a location, and names each difference.

part proofs/changes

import ./checks { Digits, Place, max_size }
import ./hearing { Heard }
import ./line_up { LineUp }
import ./writing { gap_mark }

// What became of a word on its way. The cases that hold a text give what was heard in its place.
pub type Mishap = missed | unknown(Text) | wrong(Text) | sounded_alike(Text) | out_of_order(Text)

// Words are numbered from 1, as they are on the radio.
pub data Change { number: Int, word: Text, mishap: Mishap }

Change is Shown {
  fn text(self) -> Text {
    what = match @mishap {
      :missed => "was missed"
      :unknown(heard) => "was heard as the unknown word \"{heard}\""
      :wrong(heard) => "was wrongly heard as \"{heard}\""
      :sounded_alike(heard) => "was heard as the similar \"{heard}\""
      :out_of_order(_) => "was heard out of order"
    }

    "word {@number}, \"{@word}\", {what}"
  }
}

// `ignored` has the heard words that took no word's place.
pub data Differences { changes: List<Change>, ignored: List<Text> }

pub spec fn is_heard_or_named(heard: [Heard], changes: [Change], number: Int, word: Str) -> Bool {
  (any each in heard { each.spelling == word })
    or any change in changes { change.number == number and change.word == word }
}

pub spec fn names(changes: [Change], place: Int) -> Bool {
  any change in changes { change.number == place + 1 }
}

// How many words are named as out of order, and how many in all.
pub spec fn blame(changes: [Change]) -> (Int, Int) {
  (changes.count(change => change.mishap is :out_of_order(_)), changes.size)
}

// Whether the words that no change names were heard just as they're spelled, and in their order.
pub spec fn others_are_in_order(changes: [Change], heard: [Heard], words: [Text]) -> Bool {
  every high in 0..words.size {
    every low in 0..high {
      names(changes, low) or names(changes, high) or any later in 0..heard.size {
        heard[later].spelling == words[high]
          and any at in 0..later { heard[at].spelling == words[low] }
      }
    }
  }
}

// Whether the word that a change names really had that mishap.
pub spec fn is_true(change: Change, heard: [Heard], words: [Text], digits: Digits) -> Bool {
  place = change.number - 1
  if not (0 <= place < min(words.size, max_size)) or change.word != words[place] { return false }

  match change.mishap {
    :missed | :unknown(_) | :wrong(_) => every each in heard { not each.is_for(place, digits) }
    :sounded_alike(spelling) => spelling != change.word
      and any each in heard { each.spelling == spelling and each.is_for(place, digits) }
    :out_of_order(_) => any other in 0..max_size {
      hearing.were_swapped(heard, digits, place, other)
    }
  }
}

pub fn compare(heard: [Heard], words: [Text], digits: Digits) -> Differences {
  require words.size <= max_size
  proved require not words.has(gap_mark)
  proved require hearing.have_places_below(heard, words.size)

  claim every place, word in words { is_heard_or_named(heard, result.changes, place + 1, word) }
  claim others_are_in_order(result.changes, heard, words)
  claim every change in result.changes { is_true(change, heard, words, digits) }
  claim if result.changes.is_empty() and result.ignored.is_empty() {
    hearing.without_marks(heard) == words
  }

  // The rest say just which words are named, and that none is ignored without reason.
  spec best = line_up.best(heard, words, digits)

  claim every place in 0..words.size {
    names(result.changes, place) == not line_up.is_spelled_right(best, heard, words, place)
  }

  claim every change in result.changes {
    if change.mishap is :out_of_order(_) { best[change.number - 1] is none }
  }

  claim blame(result.changes) == line_up.blame(best, heard, words, digits)
  claim if every at in 0..heard.size { best.has(at) } { result.ignored.is_empty() }

  sources = with_stand_ins(find_sources(heard, words, digits), heard, words.size)
  var changes = List<Change>()
  for place, word in words {
    invariant blame(changes) == line_up.blame_before(place, best, heard, words, digits)

    prove if sources[place] is :out_of_order(_) {
      any other in 0..max_size { hearing.were_swapped(heard, digits, place, other) }
    } by {
      line_up.a_word_left_out_was_swapped(heard, words, digits, place)
    }

    if sources[place].mishap(word, heard) is some(mishap) {
      changes.push(Change { number: place + 1, word, mishap })
    }
  }

  var ignored = List<Text>()
  for at, each in heard {
    invariant ignored.is_empty() == every done in 0..at {
      place_given(sources, done) is not none or heard[done].spelling == gap_mark
    }

    if place_given(sources, at) is none and each.spelling != gap_mark {
      ignored.push(each.spelling)
    }
  }

  proof intact_words_are_in_order(heard, words, best, changes)
  prove if changes.is_empty() and ignored.is_empty() { hearing.without_marks(heard) == words } by {
    nothing_else_was_heard(heard, words, best)
  }

  Differences { changes, ignored }
}

// Returns the repeats that were taken for words that the message doesn't have.
pub fn overruled(repeated: [Heard], digits: Digits) -> List<Text> {
  claim every each in repeated {
    if each.goes_against(digits) { result.has(each.spelling) }
  }

  claim if repeated.is_empty() { result.is_empty() }

  var spellings = List<Text>()
  for each in repeated {
    guess = each.guess else continue
    if guess.digit != digits[guess.place] { spellings.push(each.spelling) }
  }

  spellings
}

// The heard word that a place is given, by its position in the hearing. A stand-in isn't the
// place's word, but was heard where that belongs.
type Source = nothing | in_order(Size) | out_of_order(Size) | stand_in(Size)
type Sources = [Source; max_size]

fn Source.position(self) -> Size? {
  match self {
    :nothing => none
    :in_order(at) | :out_of_order(at) | :stand_in(at) => at
  }
}

// Returns what became of the place's word, or none if it came through as it was read out.
fn Source.mishap(self, word: Str, heard: [Heard]) -> Mishap? {
  match self {
    :in_order(at) if heard[at].spelling == word => none
    :in_order(at) => :sounded_alike(heard[at].spelling)
    :out_of_order(at) => :out_of_order(heard[at].spelling)
    :stand_in(at) if heard[at].spelling == gap_mark => :missed
    :stand_in(at) if heard[at].guess is none => :unknown(heard[at].spelling)
    :stand_in(at) => :wrong(heard[at].spelling)
    :nothing => :missed
  }
}

// Returns the place that's given the word at this position, or none if that word is spare.
fn place_given(sources: Sources, at: Size) -> Place? {
  sources.find_where(source => source.position() == at)
}

// Returns where each place's own word was heard. If one that's out of order was heard more than
// once, the copy nearest to its own place is taken.
fn find_sources(heard: [Heard], words: [Text], digits: Digits) -> Sources {
  proved require words.size <= max_size, hearing.have_places_below(heard, words.size)

  claim never panics
  claim are_sources(result, line_up.best(heard, words, digits), heard, digits)

  var sources = [Source.nothing; max_size]
  for place, position in line_up.best(heard, words, digits) {
    if position is some(at) { sources[place] = :in_order(at) }
  }

  for at, each in heard {
    guess = each.guess else continue
    place = guess.place
    if guess.digit != digits[place] { continue }
    is_better = match sources[place] {
      :out_of_order(earlier) => (at - place).abs() < (earlier - place).abs()
      else => sources[place] is :nothing
    }

    if is_better { sources[place] = :out_of_order(at) }
  }

  sources
}

// A spare word that came just where a lost one belongs was heard in its place.
fn with_stand_ins(found: Sources, heard: [Heard], size: Size) -> Sources {
  proved require size <= max_size

  claim never panics
  claim every place in 0..max_size {
    result[place] == found[place]
      or (place < size
        and found[place] is :nothing
        and result[place] is :stand_in(at)
        and at < heard.size)
  }

  // Words of a lost word's own place are given out first, so that they stand in for no other.
  var sources = found
  give_stand_ins(edit sources, heard, size, (place, spare) => spare.guess?.place == place)
  give_stand_ins(edit sources, heard, size, (_, _) => true)
  sources
}

// Gives each place that has nothing the first spare word that suits it, of those that came where
// its own belongs. That's after the last earlier word that's in order, and before the next word
// that's given to a later place.
fn give_stand_ins(
  edit sources: Sources,
  heard: [Heard],
  size: Size,
  suits: fn(Place, Heard) -> Bool,
) {
  proved require size <= max_size

  var start = 0
  for place in 0..size {
    if sources[place] is :in_order(at) { start = at + 1 }
    if sources[place] is not :nothing { continue }
    for at in start..heard.size {
      if place_given(sources, at) is some(other) {
        if other > place { break }
      } else if suits(place, heard[at]) {
        sources[place] = :stand_in(at)
        break
      }
    }
  }
}
