// Chooses words that sound unlike each other, and tells which of them a heard word stands for.

part proofs/vocabulary

import ./sound_index { SoundIndex, max_distance, max_sounds }
import ./sounds { Sound }
import ./word_list { WordList }
import ./writing { gap_mark }

// The least distance between two chosen words. At 0, two of them could sound the same.
pub type Separation = Int where 1 <= it <= max_distance

pub type Vocabulary {
  // A chosen word's id is its position here.
  pub readonly words: List<Text>,
  ids: Map<Text, Int>,
  index: SoundIndex,
  pub readonly list: WordList,
  pub readonly separation: Separation,
}
  // Each chosen word is found by its spelling, so none is chosen twice.
  claim every id, word in @words { word != gap_mark and @ids.get(word) == id }
  claim every word, id in @ids { 0 <= id < @words.size and @words[id] == word }
  claim @index.has_ids_below(@words.size) and not @list.has(gap_mark)
  claim is_indexed(@index, @list, @words)

  // No two chosen words sound alike, however each is said.
  claim are_apart(@list, @words, @separation)

spec fn is_said_as(list: WordList, word: Str, said: [Sound]) -> Bool {
  list.get(word) is some(ways) and any way in ways { way == said }
}

spec fn is_indexed(index: SoundIndex, list: WordList, words: [Text]) -> Bool {
  every said: List<Sound> {
    every id: Int {
      index.has(said, id) == (0 <= id < words.size and is_said_as(list, words[id], said))
    }
  }
}

// Whether some way of saying `a` is less than `limit` from some way of saying `b`.
spec fn are_closer_than(list: WordList, a: Str, b: Str, limit: Int) -> Bool {
  list.get(a) is some(ways) and list.get(b) is some(others) and any way in ways {
    any other in others { sounds.distance(way, other) < limit }
  }
}

spec fn are_apart(list: WordList, words: [Text], separation: Int) -> Bool {
  every id, word in words {
    list.has(word)
      and every earlier in 0..id { not are_closer_than(list, word, words[earlier], separation) }
  }
}

// The words that are kept, after `kept`, by going down all of these candidates.
pub spec fn all_kept(list: WordList, candidates: [Text], kept: [Text], separation: Int) -> [Text] {
  claim kept.is_prefix_of(result)

  word = candidates.first() else return kept
  is_kept = list.get(word) is some(ways)
    and can_be_read_out(word, ways)
    and every other in kept { not are_closer_than(list, word, other, separation) }
  all_kept(list, candidates[1..], if is_kept { kept + [word] } else { kept }, separation)
}

pub data Match { id: Int, is_by_sound: Bool }

// Goes down the list, and keeps each word that's far enough from all that were kept before it,
// until it has `count` of them or the list ends.
pub fn Vocabulary.choose(take list: WordList, count: Int, separation: Separation) -> Vocabulary {
  proved require not list.has(gap_mark)

  claim result.words.size <= max(count, 0) and result.separation == separation
  claim identical(result.list, list)

  // The count only decides where it stops.
  claim result.words.is_prefix_of(all_kept(list, list.keys(), [], separation))

  spec all = all_kept(list, list.keys(), [], separation)
  var words = List<Text>(), ids = Map<Text, Int>(), index = SoundIndex.new()
  for word, pronunciations in list {
    invariant every id, kept in words {
      kept != gap_mark and ids.get(kept) == id and not _rest.has(kept)
    }

    invariant is_indexed(index, list, words) and are_apart(list, words, separation)
    invariant all_kept(list, _rest.keys(), words, separation) == all

    if words.size >= count { break }
    if not can_be_read_out(word, pronunciations) { continue }
    if pronunciations.any(each => index.find_within(each, separation - 1) is not none) { continue }

    prove every kept in words { not are_closer_than(list, word, kept, separation) }
    spec before = index
    for at, each in pronunciations {
      invariant index.has_ids_below(words.size + 1)
      invariant every said: List<Sound> {
        every id: Int {
          index.has(said, id)
            == (before.has(said, id) or (id == words.size and pronunciations[..at].has(said)))
        }
      }

      index.add(each, words.size)
    }

    ids[word] = words.size
    words.push(word)
  }

  Vocabulary { words, ids, index, list, separation }
}

// People write down a word with a digit, a hyphen or an apostrophe in too many ways.
fn can_be_read_out(word: Str, pronunciations: [List<Sound>]) -> Bool {
  word.chars.all(c => writing.is_letter(c)) and pronunciations.all(each => each.size <= max_sounds)
}

pub fn Vocabulary.is_chosen(self, spelling: Str) -> Bool {
  claim result == @words.has(spelling)

  @ids.has(spelling)
}

// Returns the chosen word that has this spelling, or else the only one that sounds like it.
pub fn Vocabulary.recognize(self, spelling: Str) -> Match? {
  claim if spelling == gap_mark { result is none }
  claim every id, word in @words {
    if word == spelling { result == Match { id, is_by_sound: false } }
  }

  claim if result is some(found) {
    0 <= found.id < @words.size and found.is_by_sound == (@words[found.id] != spelling)
  }

  // A match by sound is less than half the separation away.
  claim if result is some(found) and found.is_by_sound {
    are_closer_than(@list, spelling, @words[found.id], @separation.ceil_div(2))
  }

  if @ids.get(spelling) is some(id) { return Match { id, is_by_sound: false } }

  // No pronunciation is within less than half the separation of two chosen words. But a word that's
  // said in two ways can be near two, and then it's safer as a gap.
  radius = (@separation - 1) / 2
  var found: Int? = none
  for pronunciation in try @list.get(spelling) {
    invariant if found is some(near) {
      0 <= near < @words.size and are_closer_than(@list, spelling, @words[near], radius + 1)
    }

    id = @index.find_within(pronunciation, radius) else continue
    if found is some(other) and other != id { return none }
    found = id
  }

  Match { id: try found, is_by_sound: true }
}
