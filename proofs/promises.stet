// What `decode` gives for a square's words, for every codebook. These start from the words that
// `hear` finds in a text.

part of saywhere

pub proof fn a_clean_call_is_exact(book: Codebook, square: Square, text: Str) {
  require book.grid.has(square)
  require book.hear(text).map(each => each.spelling) == book.encode(square)

  claim book.decode(text) == :exact(square)

  spec heard = book.hear(text)
  spec digits = book.digits_of(square)
  words_stand_for_digits(book, square, text)
  prove every place in 0..heard.size { heard[place].spelling == book.encode(square)[place] }
  prove every place in 0..heard.size { heard[place].is_for(place, digits) }
  tally.lost_places_are_filled(book.code, heard, digits, -1, -1)
  changes.words_in_place_are_not_named(heard, book.encode(square), digits, -1)
  solved_call_is_decoded(book, square, text)
}

// The wrong word may be anything: another of the book's, a sound-alike, an unknown one or a "?".
pub proof fn one_wrong_word_is_repaired(book: Codebook, square: Square, text: Str, wrong: Int) {
  require book.grid.has(square)

  spec words = book.encode(square)
  spec heard = book.hear(text)

  require heard.size == words.size, 0 <= wrong < words.size
  require every place, word in words { (heard[place].spelling == word) == (place != wrong) }

  claim book.decode(text) is :repaired(repair)
    and repair.square == square
    and repair.is_checked
    and every place in 0..words.size { changes.names(repair.changes, place) == (place == wrong) }

  spec digits = book.digits_of(square)
  words_stand_for_digits(book, square, text)
  prove every place in 0..heard.size { place == wrong or heard[place].is_for(place, digits) }
  tally.one_wrong_word_is_outvoted(book.code, heard, digits, wrong)
  changes.words_in_place_are_not_named(heard, words, digits, wrong)
  solved_call_is_decoded(book, square, text)
}

// The words at `low` and `high` are missed, or just one if those are the same. Any number of
// unknown words and question marks may come anywhere.
pub proof fn two_missed_words_are_repaired(
  book: Codebook,
  square: Square,
  text: Str,
  low: Int,
  high: Int,
) {
  require book.grid.has(square)

  spec words = book.encode(square)
  spec heard = book.hear(text)

  require 0 <= low <= high < words.size
  require hearing.recognized(heard)
    == if low == high { words.without(low) } else { words.without(high).without(low) }

  claim book.decode(text) is :repaired(repair)
    and repair.square == square
    and repair.is_checked == (low == high)
    and every place in 0..words.size {
      changes.names(repair.changes, place) == (place == low or place == high)
    }

  spec digits = book.digits_of(square)
  words_stand_for_digits(book, square, text)
  hearing.kept_words_are_in_order(heard, words, digits, low, high)
  tally.lost_places_are_filled(book.code, heard, digits, low, high)
  changes.words_in_order_are_not_named(heard, words, digits, low, high)
  solved_call_is_decoded(book, square, text)
}
