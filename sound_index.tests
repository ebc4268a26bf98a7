import random

import ./plain_distance { distance }

fn said(text: Str) -> List<Sound> { sounds.parse(text) else panic("unknown sound") }

test "distances, worked by hand" {
  var index = SoundIndex.new()
  index.add(said("T AY G ER"), 7)
  (query, apart) = each(
    ("T AY G ER", 0),
    ("T AY K ER", 1),
    ("T AY M ER", 2),
    ("T AY G ER Z", 2),
    ("AY K ER", 3),
    ("", 8),
  )
  expect distance(said("T AY G ER"), said(query)) == apart
  expect index.find_within(said(query), apart) == 7
  if apart > 0 { expect index.find_within(said(query), apart - 1) is none }
}

test "the unused lanes of a block match nothing" {
  var index = SoundIndex.new()
  index.add(said("T IY"), 0)
  expect index.find_within([0, 0], 2) is none
}

// With few sounds to choose from, many pairs are near each other.
fn random_sounds(edit rng: random.Rng, length: Int, choices: Int) -> List<Sound> {
  List.filled_by(length, _ => Sound(sounds.sound_count - 1 - rng.below(choices)))
}

test "a search agrees with the plain distance" (seed: u64, count: u8, longest: u8, choices: u8) {
  var rng = random.new(seed), index = SoundIndex.new(), stored = List<List<Sound>>()
  max_length = 1 + Int(longest) % max_sounds
  variety = 1 + Int(choices) % sounds.sound_count
  for id in 0..Int(count) {
    length = 1 + rng.below(max_length)
    stored.push(random_sounds(edit rng, length, variety))
    index.add(stored[id], id)
  }

  query_length = rng.below(2 * max_length + 3)
  query = random_sounds(edit rng, query_length, variety)
  distances = stored.map(each => distance(each, query))
  for limit in 0..=max_distance {
    match index.find_within(query, limit) {
      some(id) => expect distances[id] <= limit
      none => expect distances.all(apart => apart > limit)
    }
  }
}
