// What a vocabulary makes of the words that a longer one goes on to choose.

part of vocabulary

// A word that's chosen later is too far from each earlier one to be taken for it.
pub proof fn a_later_word_is_not_recognized(shorter: Vocabulary, longer: Vocabulary, id: Int) {
  require shorter.words.is_prefix_of(longer.words), shorter.words.size <= id < longer.words.size
  require identical(shorter.list, longer.list), shorter.separation == longer.separation

  claim shorter.recognize(longer.words[id]) is none
}
