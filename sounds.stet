// The sounds of English, and how easily a noisy radio turns one into another.

// The ARPAbet, as the CMU Pronouncing Dictionary uses it.
const names: List<Text> = """
  AA AE AH AO AW AY EH ER EY IH IY OW OY UH UW
  B CH D DH F G HH JH K L M N NG P R S SH T TH V W Y Z ZH
  """.words()
  .map(name => Text(name))

pub const sound_count = 39

// A position in `names`.
pub type Sound = u8 where it < sound_count

// Two sounds are close if they share a group. Noise and a narrow band mostly hide where in the
// mouth a consonant is made, then whether it's voiced, and they blur neighboring vowels.
const close_groups: List<Text> = [
  "P T K", "B D G", "F TH S SH HH", "V DH Z ZH", "M N NG", "L R W", "CH SH JH ZH",
  "P B", "T D", "K G", "F V", "TH DH", "S Z", "P F", "B V", "D DH", "T CH", "R ER", "Y IY",
  "IY IH EY", "IH EH AH", "EY EH", "EH AE", "AE AA", "AA AO AH", "AO OW", "OW UW UH", "UH AH ER",
  "AY AW AA", "AY OY",
]

// The distance between two pronunciations is the least total cost of the edits that turn one into
// the other. Swapping a sound for a close one costs `close_cost`. Any other swap, and adding or
// dropping a sound, costs `edit_cost`.
pub const close_cost = 1
pub const edit_cost = 2

// The cost of swapping one sound for each of the others, padded to a size that a vector shuffles.
pub type Costs = [Cost; 48]
pub type Cost = u8 where it <= edit_cost

pub const swap_costs: List<Costs> = make_swap_costs()

pub spec fn distance(a: [Sound], b: [Sound]) -> Int { prefix_distance(a, b, a.size, b.size) }

// The distance between the first i sounds of a and the first j of b.
pub spec fn prefix_distance(a: [Sound], b: [Sound], i: Int, j: Int) -> Int {
  require 0 <= i <= a.size, 0 <= j <= b.size
  decreases i + j

  claim edit_cost * max(i - j, j - i) <= result <= edit_cost * max(i, j)

  if i == 0 or j == 0 { return edit_cost * (i + j) }
  swapped = prefix_distance(a, b, i - 1, j - 1) + swap_costs[a[i - 1]][b[j - 1]]
  dropped = prefix_distance(a, b, i - 1, j) + edit_cost
  added = prefix_distance(a, b, i, j - 1) + edit_cost
  min(swapped, min(dropped, added))
}

fn make_swap_costs() -> List<Costs> {
  var costs = List.filled(sound_count, [Cost(edit_cost); 48])
  for group in close_groups {
    members = parse(group) else panic("a group has an unknown sound")
    for a in members {
      for b in members { costs[a][b] = close_cost }
    }
  }

  for sound in 0..sound_count { costs[sound][sound] = 0 }
  costs
}

const by_name: Map<Text, Sound> = make_by_name()

fn make_by_name() -> Map<Text, Sound> {
  var sounds = Map<Text, Sound>()
  for index, name in names {
    // Stress is ignored, since a shouting dispatcher may not keep it.
    for stress in ["", "0", "1", "2"] {
      sounds["{name}{stress}"] = Sound(index)
      sounds["{name.lower_ascii()}{stress}"] = Sound(index)
    }
  }

  sounds
}

// Returns the sound with a name such as "T" or "AY1".
pub fn named(name: Str) -> Sound? { try by_name.get(name) }

// Reads a pronunciation such as "T AY1 G ER0".
pub fn parse(text: Str) -> List<Sound>? {
  var sounds = List<Sound>()
  for name in text.words() { sounds.push(try named(name)) }
  sounds
}
