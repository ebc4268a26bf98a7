// Why a word means the same to the crew as to the dispatcher.

part of layout

pub spec fn has_meaning(id: Int, place: Int, digit: Int, code: Code) -> Bool {
  0 <= id < code.prime * code.size and place_for(id, code) == place and digit_for(id, code) == digit
}

// A word is taken for the place and the digit that it's read out for.
pub proof fn id_has_its_meaning(place: Place, digit: Digit, code: Code) {
  require place < code.size, digit < code.prime

  claim has_meaning(id_for(place, digit, code), place, digit, code)
}
