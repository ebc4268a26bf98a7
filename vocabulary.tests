import ./ladder { rung, top_rung }
import ./plain_distance { distance }

const starter: [u8] = embed "starter_words.txt"

fn starter_list() -> WordList { word_list.parse(starter.utf8_lossy()) }

const small_list = """
  night N AY T
  knight N AY T
  might M AY T
  x-ray EH K S R EY
  bass B EY S
  bass(2) B AE S
  bats B AE T S
  tiger T AY G ER
  tighter T AY T ER
  title T AY T AH L
  either N AY D
  either(2) T AY K ER
  lemon L EH M AH N
  long L AO NG L AO NG L AO NG L AO NG L AO NG L AO NG
  """

fn small(count: Int, separation: Separation) -> Vocabulary {
  Vocabulary.choose(word_list.parse(small_list), count, separation)
}

expect small(2, 1).words == ["night", "might"]
expect small(99, 4).words == ["night", "bass", "tiger", "title", "lemon"]

fn is_chosen(word: Str, said: Str = "T AY G ER") -> Bool {
  Vocabulary.choose(word_list.parse("{word} {said}"), 1, 5).words.size == 1
}

test "a word with a digit, a hyphen, an apostrophe or a separator is never chosen" {
  word = each("b2b", "4th", "mp3", "x-ray", "don't", "a.m", "a,b", "a?b", "a_b")
  expect not is_chosen(word)
}

test "nor is one that has those in a typesetter's form" {
  expect not is_chosen(each("don’t", "donʼt", "x‑ray", "x–ray", "m²", "a٣", "a\u{a0}b"))
}

expect is_chosen(each("tiger", "éclair", "e\u{301}clair", "тигр"))
expect is_chosen("long", "L ".repeat(16))
expect not is_chosen("long", "L ".repeat(17))
expect not is_chosen("long", "L\nlong(2) {"L ".repeat(17)}")

test "a word is recognized by its spelling, or by its sound" {
  vocabulary = small(3, 4)
  expect vocabulary.recognize("tiger") == Match { id: 2, is_by_sound: false }
  expect vocabulary.recognize("knight") == Match { id: 0, is_by_sound: true }
  expect vocabulary.recognize("might") == Match { id: 0, is_by_sound: true }
}

test "a word that's unlisted, far from all or near two isn't recognized" {
  expect small(3, 4).recognize(each("tyger", "", "lemon", "long", "either")) is none
}

test "a word that's said in two ways is matched if it's near just one chosen word" {
  first = each("T AY K ER", "L EH M AH N")
  list = word_list.parse("tiger T AY G ER\ntyre {first}\ntyre(2) T AY D ER")
  expect Vocabulary.choose(list, 1, 5).recognize("tyre") == Match { id: 0, is_by_sound: true }
}

fn apart(list: WordList, a: Str, b: Str) -> Int {
  list[a].flat_map(x => list[b].map(y => distance(x, y))).min() else panic("no pronunciation")
}

test "no two chosen words sound alike, and no word is passed over without reason" {
  set_time_limit(120s)
  list = starter_list()
  separation: Separation = each(5, 8)
  var expected = List<Text>()
  for word, _ in list {
    if expected.all(kept => apart(list, word, kept) >= separation) { expected.push(word) }
  }

  expect Vocabulary.choose(list, list.size, separation).words == expected
}

test "a listed word is matched exactly when one chosen word is near it" {
  set_time_limit(120s)
  list = starter_list()
  vocabulary = Vocabulary.choose(list, 505, 5)
  expect vocabulary.words.size == 505
  for word, _ in list {
    near = vocabulary.words.filter(chosen => apart(list, word, chosen) <= 2)
    matched = vocabulary.recognize(word).map(found => vocabulary.words[found.id])
    if near.size == 1 { expect matched == near[0] } else { expect matched is none }
  }
}

const spellings: List<(Text, Text)> = [
  ("jalapeno", "jalapeño"),
  ("theater", "theatre"),
  ("pajamas", "pyjamas"),
  ("mustache", "moustache"),
  ("omelet", "omelette"),
  ("yogurt", "yoghurt"),
  ("catalog", "catalogue"),
  ("licorice", "liquorice"),
  ("jewelry", "jewellery"),
]

test "another spelling is taken for the same word as the first, in every book" {
  separation: Separation = each(1..=max_distance)
  vocabulary = Vocabulary.choose(starter_list(), each(55, 505, 1000), separation)
  for (first, other) in spellings {
    expect vocabulary.recognize(other)
      == vocabulary.recognize(first).map(found => Match { ..found, is_by_sound: true })
  }
}

test "the ladder's rungs are as far apart as it says" {
  list = word_list.parse(ladder.list())
  for high in 0..=top_rung {
    for low in 0..=high { expect apart(list, rung(low), rung(high)) == high - low }
  }
}

test "at every separation, a word is matched just when it's less than half of that away" {
  for separation in 1..=max_distance {
    vocabulary = Vocabulary.choose(word_list.parse(ladder.list()), 99, separation)
    chosen = List.filled_by(top_rung / separation + 1, id => id * separation)
    expect vocabulary.words == chosen.map(height => rung(height))
    for height in 0..=top_rung {
      nearest = chosen.find_where(each => 2 * (each - height).abs() < separation)
      expect vocabulary.recognize(rung(height)).map(found => found.id) == nearest
    }
  }
}
