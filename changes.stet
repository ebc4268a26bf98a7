// Lines up what was heard with the words of a location, and names each difference.

import ./checks { Digits, max_size }
import ./hearing { Heard }

// What became of a word on its way. The cases that hold a text give what was heard in its place.
pub type Mishap = missed | unknown(Text) | wrong(Text) | sounded_alike(Text) | out_of_order(Text)

// Words are numbered from 1, as they are on the radio.
pub data Change { number: Int, word: Text, mishap: Mishap }

Change is Shown {
  fn text(self) -> Text {
    what = match @mishap {
      :missed => "was missed"
      :unknown(heard) => "was heard as the unknown word \"{heard}\""
      :wrong(heard) => "was wrongly heard as \"{heard}\""
      :sounded_alike(heard) => "was heard as the similar \"{heard}\""
      :out_of_order(_) => "was heard out of order"
    }

    "word {@number}, \"{@word}\", {what}"
  }
}

// `ignored` has the heard words that took no word's place.
pub data Differences { changes: List<Change>, ignored: List<Text> }

pub spec fn is_heard_or_named(heard: [Heard], changes: [Change], number: Int, word: Str) -> Bool {
  (any each in heard { each.spelling == word })
    or any change in changes { change.number == number and change.word == word }
}

pub fn compare(heard: [Heard], words: [Text], digits: Digits) -> Differences {
  require words.size <= max_size

  claim every place, word in words { is_heard_or_named(heard, result.changes, place + 1, word) }

  var sources = find_sources(heard, digits), changes = List<Change>()

  // This is just past the furthest heard word that's been lined up so far.
  var next = 0
  for place, word in words {
    var mishap: Mishap? = :missed
    if sources[place] is some(at) {
      mishap = mishap_of_source(heard[at].spelling, word, is_early: at < next)
      next = max(next, at + 1)
    } else if next < heard.size and not sources.has(next) {
      // A word that's of no other use, and came just here, was heard in place of this one.
      mishap = mishap_of_stand_in(heard[next])
      sources[place] = next
      next += 1
    }

    if mishap is some(found) {
      changes.push(Change { number: place + 1, word, mishap: found })
    }
  }

  var ignored = List<Text>()
  for at, each in heard {
    if not sources.has(at) and not each.spelling.is_empty() { ignored.push(each.spelling) }
  }

  Differences { changes, ignored }
}

fn mishap_of_source(spelling: Str, word: Str, is_early: Bool) -> Mishap? {
  if is_early { return :out_of_order(spelling) }
  if spelling == word { none } else { :sounded_alike(spelling) }
}

fn mishap_of_stand_in(heard: Heard) -> Mishap {
  if heard.spelling.is_empty() { return :missed }
  if heard.guess is none { :unknown(heard.spelling) } else { :wrong(heard.spelling) }
}

// Returns where each place's word was heard. If that's more than once, the one nearest to its own
// place is taken, since the other may be a wrong word that stands in for a neighbor.
fn find_sources(heard: [Heard], digits: Digits) -> [Size?; max_size] {
  var sources: [Size?; max_size] = [none; max_size]
  for at, each in heard {
    guess = each.guess else continue
    place = guess.place
    if guess.digit != digits[place] { continue }
    if sources[place] is some(earlier) and (earlier - place).abs() <= (at - place).abs() {
      continue
    }

    sources[place] = at
  }

  sources
}
