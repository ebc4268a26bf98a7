// Which square `decode` gives for a call that may be damaged, with any number of check words. Like
// most promises in this folder, these start from the words that `hear` finds in a text.

part of saywhere

pub proof fn a_clean_call_is_exact(book: Codebook, square: Square, text: Str) {
  require book.grid.has(square)
  require book.hear(text).map(each => each.spelling) == book.encode(square)

  claim book.decode(text) == :exact(square)

  spec heard = book.hear(text)
  spec digits = book.digits_of(square)
  words_stand_for_digits(book, square, text)
  prove every place in 0..book.code.size { tally.counts(heard, [], place, digits[place]) }
  tally.wrong_words_count_twice(book.code, heard, digits, 0, 0)
  tally.small_damage_is_solved(book.code, heard, [], digits)
  changes.words_in_place_are_not_named(heard, book.encode(square), digits, -1)
  solved_call_is_decoded(book, square, text)
}

// The wrong word may be anything: another of the book's, a sound-alike, an unknown one or a "?".
pub proof fn one_wrong_word_is_repaired(book: Codebook, square: Square, text: Str, wrong: Int) {
  require book.grid.has(square)

  spec words = book.encode(square)
  spec heard = book.hear(text)

  require heard.size == words.size, 0 <= wrong < words.size
  require every place, word in words { (heard[place].spelling == word) == (place != wrong) }

  claim book.decode(text) is :repaired(repair)
    and repair.square == square
    and repair.is_checked
    and every place in 0..words.size { changes.names(repair.changes, place) == (place == wrong) }

  spec digits = book.digits_of(square)

  // The other words give their own digits, which outvote the wrong one.
  words_stand_for_digits(book, square, text)
  tally.support_has_the_rest(heard, digits, book.code.size, wrong)
  tally.wrong_words_count_twice(book.code, heard, digits, 0, 1)
  tally.small_damage_is_solved(book.code, heard, [], digits)
  changes.words_in_place_are_not_named(heard, words, digits, wrong)
  solved_call_is_decoded(book, square, text)
}

// The words at `low` and `high` are missed, or just one if those are the same. Any number of
// unknown words and question marks may come anywhere.
pub proof fn two_missed_words_are_repaired(
  book: Codebook,
  square: Square,
  text: Str,
  low: Int,
  high: Int,
) {
  require book.grid.has(square)

  spec words = book.encode(square)
  spec heard = book.hear(text)

  require 0 <= low <= high < words.size
  require hearing.recognized(heard)
    == if low == high { words.without(low) } else { words.without(high).without(low) }

  claim book.decode(text) is :repaired(repair)
    and repair.square == square
    and repair.is_checked == (low == high or book.code.check_digits > 2)
    and every place in 0..words.size {
      changes.names(repair.changes, place) == (place == low or place == high)
    }

  spec digits = book.digits_of(square)
  words_stand_for_digits(book, square, text)
  hearing.kept_words_are_in_order(heard, words, digits, low, high)

  spec missed = if low == high { 1 } else { 2 }
  tally.support_lacks_the_missed(heard, digits, book.code.size, low, high)
  tally.wrong_words_count_twice(book.code, heard, digits, missed, 0)
  tally.small_damage_is_solved(book.code, heard, [], digits)
  changes.words_in_order_are_not_named(heard, words, digits, low, high)
  solved_call_is_decoded(book, square, text)
}

spec fn Outcome.picks(self, picked: Square) -> Bool {
  match self {
    :exact(square) => square == picked
    :repaired(repair) => repair.square == picked
    :repeat(_) => false
  }
}

// How many of a square's words were heard, by spelling or by sound, and not replaced by a repeat.
spec fn Codebook.fit(self, square: Square, text: Str, repeated: Str) -> Int {
  require @grid.has(square)

  tally.support(@hear(text), @hear(repeated), @digits_of(square), @code.size)
}

// A square that's picked has more of the heard words than any other, so a tie picks none.
pub proof fn no_other_square_fits_as_well(
  book: Codebook,
  text: Str,
  repeated: Str,
  picked: Square,
  other: Square,
) {
  require book.decode(text, repeated).picks(picked), book.grid.has(other), other != picked

  claim book.fit(other, text, repeated) < book.fit(picked, text, repeated)

  picked_was_solved(book, text, repeated, picked)
  tally.solved_has_most_support(
    book.code,
    book.hear(text),
    book.hear(repeated),
    book.digits_of(picked),
    book.digits_of(other),
  )
}

// One for each of a square's words that wasn't heard, and one for each other word of the book that
// was. Copies count once, and a word that a repeat replaced doesn't count.
spec fn Codebook.damage(self, square: Square, text: Str, repeated: Str) -> Int {
  require @grid.has(square)

  tally.damage(@hear(text), @hear(repeated), @digits_of(square), @code.size)
}

// A square is only given if the check words cover its damage, and no place has more different
// words.
pub proof fn a_square_is_only_given_within_repair(
  book: Codebook,
  text: Str,
  repeated: Str,
  picked: Square,
) {
  require book.decode(text, repeated).picks(picked)

  claim book.damage(picked, text, repeated) <= book.code.check_digits
  claim not tally.is_crowded(book.hear(text), book.hear(repeated), book.code)

  picked_was_solved(book, text, repeated, picked)
  tally.small_damage_is_solved(
    book.code,
    book.hear(text),
    book.hear(repeated),
    book.digits_of(picked),
  )
}

// Before any repeat, such a square is always given, unless it's out of order with no word to spare.
pub proof fn a_square_within_repair_is_given(book: Codebook, square: Square, text: Str) {
  require book.grid.has(square), book.damage(square, text, "") <= book.code.check_digits
  require not tally.is_crowded(book.hear(text), [], book.code)

  spec outcome = book.decode(text)
  spec differences = changes.compare(book.hear(text), book.encode(square), book.digits_of(square))

  claim if book.fit(square, text, "") > book.code.location_digits()
      or changes.blame(differences.changes).0 == 0 {
    outcome.picks(square)
  } else {
    outcome is :repeat(request) and request.reason == :out_of_order
  }

  spec digits = book.digits_of(square)
  spec counted = Tally.new(book.code, book.hear(text), book.hear(""))
  tally.small_damage_is_solved(book.code, book.hear(text), book.hear(""), digits)
  prove solver.solve(book.code, counted.slots) == digits
  square_of_message(book, square)

  // So `decode` gets as far as its report, where only the order can stop it.
  prove outcome == book.report(square, digits, counted, book.hear(text), book.hear(""))
}

// `kept` has the positions of the words that got through, in their order. Of the rest, `missed`
// left nothing that's recognized, and `wrong` may have been heard as anything, anywhere.
pub proof fn the_check_words_cover_missed_and_wrong_words(
  book: Codebook,
  square: Square,
  text: Str,
  kept: LineUp,
  missed: Size,
  wrong: Size,
) {
  require book.grid.has(square)

  spec words = book.encode(square)
  spec heard = book.hear(text)
  spec total = missed + 2 * wrong

  require line_up.is_rising(kept),
    line_up.worth(kept, heard, words).0 == words.size - missed - wrong
  require every place in 0..max_size {
    kept[place] is none or line_up.is_spelled_right(kept, heard, words, place)
  }

  require hearing.recognized(heard).size <= words.size - missed

  spec outcome = book.decode(text)

  claim if total <= book.code.check_digits { outcome.picks(square) }
  claim if total <= book.code.check_digits + 1 { outcome.picks(square) or outcome is :repeat(_) }

  spec digits = book.digits_of(square)
  words_stand_for_digits(book, square, text)
  line_up_is_within_support(book, square, text, kept)
  tally.wrong_words_count_twice(book.code, heard, digits, missed, wrong)
  if total <= book.code.check_digits {
    a_square_within_repair_is_given(book, square, text)

    // With none to spare, the words that got through are all that was heard, so they're in order.
    if book.fit(square, text, "") <= book.code.location_digits() {
      prove line_up.blame(kept, heard, words, digits).0 == 0
      line_up.best_blames_least(heard, words, digits, kept)
      prove changes.blame(changes.compare(heard, words, digits).changes).0 == 0
    }
  }

  if outcome is :exact(found) { no_other_is_picked(book, square, text, found) }
  if outcome is :repaired(repair) { no_other_is_picked(book, square, text, repair.square) }
}

// A square that's just one beyond repair still keeps every other out of reach.
proof fn no_other_is_picked(book: Codebook, square: Square, text: Str, picked: Square) {
  require book.grid.has(square), book.decode(text).picks(picked)

  claim picked == square or book.damage(square, text, "") > book.code.check_digits + 1

  picked_was_solved(book, text, "", picked)
  if picked != square {
    tally.solved_has_most_support(
      book.code,
      book.hear(text),
      [],
      book.digits_of(picked),
      book.digits_of(square),
    )
  }
}

// The words that were heard are those of a line-up, and those that it has out of order.
proof fn line_up_is_within_support(book: Codebook, square: Square, text: Str, kept: LineUp) {
  require book.grid.has(square)

  spec words = book.encode(square)
  spec heard = book.hear(text)
  spec digits = book.digits_of(square)

  require line_up.is_in_order(kept, heard, digits)

  claim tally.support(heard, [], digits, book.code.size)
    == line_up.worth(kept, heard, words).0 + line_up.blame(kept, heard, words, digits).0

  line_up.blame_follows_worth(kept, heard, words, digits)
  prove every place in 0..book.code.size {
    tally.counts(heard, [], place, digits[place]) == hearing.has_word(heard, place, digits)
  }
}
