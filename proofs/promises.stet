// What `decode` gives for a square's words, for every codebook. These start from the words that
// `hear` finds in a text.

part of saywhere

pub proof fn a_clean_call_is_exact(book: Codebook, square: Square, text: Str) {
  require book.grid.has(square)
  require book.hear(text).map(each => each.spelling) == book.encode(square)

  claim book.decode(text) == :exact(square)

  spec heard = book.hear(text)
  spec digits = book.digits_of(square)
  words_stand_for_digits(book, square, text)
  prove every place in 0..book.code.size { tally.counts(heard, [], place, digits[place]) }
  tally.wrong_words_count_twice(book.code, heard, digits, 0, 0)
  tally.small_damage_is_solved(book.code, heard, [], digits)
  changes.words_in_place_are_not_named(heard, book.encode(square), digits, -1)
  solved_call_is_decoded(book, square, text)
}

// The wrong word may be anything: another of the book's, a sound-alike, an unknown one or a "?".
pub proof fn one_wrong_word_is_repaired(book: Codebook, square: Square, text: Str, wrong: Int) {
  require book.grid.has(square)

  spec words = book.encode(square)
  spec heard = book.hear(text)

  require heard.size == words.size, 0 <= wrong < words.size
  require every place, word in words { (heard[place].spelling == word) == (place != wrong) }

  claim book.decode(text) is :repaired(repair)
    and repair.square == square
    and repair.is_checked
    and every place in 0..words.size { changes.names(repair.changes, place) == (place == wrong) }

  spec digits = book.digits_of(square)

  // The other words give their own digits, which outvote the wrong one.
  words_stand_for_digits(book, square, text)
  tally.support_has_the_rest(heard, digits, book.code.size, wrong)
  tally.wrong_words_count_twice(book.code, heard, digits, 0, 1)
  tally.small_damage_is_solved(book.code, heard, [], digits)
  changes.words_in_place_are_not_named(heard, words, digits, wrong)
  solved_call_is_decoded(book, square, text)
}

// The words at `low` and `high` are missed, or just one if those are the same. Any number of
// unknown words and question marks may come anywhere.
pub proof fn two_missed_words_are_repaired(
  book: Codebook,
  square: Square,
  text: Str,
  low: Int,
  high: Int,
) {
  require book.grid.has(square)

  spec words = book.encode(square)
  spec heard = book.hear(text)

  require 0 <= low <= high < words.size
  require hearing.recognized(heard)
    == if low == high { words.without(low) } else { words.without(high).without(low) }

  claim book.decode(text) is :repaired(repair)
    and repair.square == square
    and repair.is_checked == (low == high or book.code.check_digits > 2)
    and every place in 0..words.size {
      changes.names(repair.changes, place) == (place == low or place == high)
    }

  spec digits = book.digits_of(square)
  words_stand_for_digits(book, square, text)
  hearing.kept_words_are_in_order(heard, words, digits, low, high)

  spec missed = if low == high { 1 } else { 2 }
  tally.support_lacks_the_missed(heard, digits, book.code.size, low, high)
  tally.wrong_words_count_twice(book.code, heard, digits, missed, 0)
  tally.small_damage_is_solved(book.code, heard, [], digits)
  changes.words_in_order_are_not_named(heard, words, digits, low, high)
  solved_call_is_decoded(book, square, text)
}

spec fn Outcome.picks(self, picked: Square) -> Bool {
  match self {
    :exact(square) => square == picked
    :repaired(repair) => repair.square == picked
    :repeat(_) => false
  }
}

// How many of a square's words were heard, by spelling or by sound, and not replaced by a repeat.
spec fn Codebook.fit(self, square: Square, text: Str, repeated: Str) -> Int {
  require @grid.has(square)

  tally.support(@hear(text), @hear(repeated), @digits_of(square), @code.size)
}

// A square that's picked has more of the heard words than any other, so a tie picks none.
pub proof fn no_other_square_fits_as_well(
  book: Codebook,
  text: Str,
  repeated: Str,
  picked: Square,
  other: Square,
) {
  require book.decode(text, repeated).picks(picked), book.grid.has(other), other != picked

  claim book.fit(other, text, repeated) < book.fit(picked, text, repeated)

  picked_was_solved(book, text, repeated, picked)
  tally.solved_has_most_support(
    book.code,
    book.hear(text),
    book.hear(repeated),
    book.digits_of(picked),
    book.digits_of(other),
  )
}

// How many of a square's words were heard at any time, whatever came after them.
spec fn Codebook.ever_heard(self, square: Square, text: Str, repeated: Str) -> Int {
  require @grid.has(square)

  tally.support(@hear(text) + @hear(repeated), [], @digits_of(square), @code.size)
}

// An answer can be misheard like any other word. So repeats only break a tie in favor of a square
// whose words have all been heard.
pub proof fn a_repeat_hides_no_tie(
  book: Codebook,
  text: Str,
  repeated: Str,
  picked: Square,
  other: Square,
) {
  require book.decode(text, repeated).picks(picked), book.grid.has(other), other != picked

  claim book.ever_heard(other, text, repeated) < book.ever_heard(picked, text, repeated)
    or book.fit(picked, text, repeated) == book.code.size

  spec first = book.hear(text)
  spec repeats = book.hear(repeated)
  spec digits = book.digits_of(picked)
  spec counted = Tally.new(book.code, first, repeats)
  picked_was_solved(book, text, repeated, picked)
  if repeats.is_empty() {
    no_other_square_fits_as_well(book, text, repeated, picked, other)
  } else if counted.agreement(digits) < book.code.size {
    prove not needs_replacing(book.code, first, repeats, digits)
    tally.solved_has_most_support(book.code, first + repeats, [], digits, book.digits_of(other))
  } else {
    tally.small_damage_is_solved(book.code, first, repeats, digits)
  }
}

// The check words cover the grid. These are about a clean call, from a book with the same words
// and as many check words.
pub proof fn a_nearby_grid_is_never_exact(
  theirs: Codebook,
  ours: Codebook,
  square: Square,
  text: Str,
  repeated: Str,
) {
  require theirs.grid.has(square), theirs.words() == ours.words()
  require theirs.code.check_digits == ours.code.check_digits
  require ours.hear(text).map(each => each.spelling) == theirs.encode(square)
  require ours.grid.is_near(theirs.grid)

  claim ours.decode(text, repeated) is not :exact(_)

  spec digits = theirs.digits_of(square)
  their_digits_are_heard(theirs, ours, square, text)
  near_sides_have_other_digits(ours.grid.columns, theirs.grid.columns, ours.code.prime)
  near_sides_have_other_digits(ours.grid.rows, theirs.grid.rows, ours.code.prime)
  checks.silent_digits_are_checked(theirs.code, ours.code, theirs.code.shortened(digits), 0)
  if ours.decode(text, repeated) is :exact(found) {
    hearing.no_marks_are_dropped(ours.hear(text))
    words_stand_for_digits(ours, found, text)
    prove every place in 0..ours.code.size {
      ours.hear(text)[place].spelling == ours.encode(found)[place]
        and ours.digits_of(found)[place] == digits[place]
    }

    prove ours.digits_of(found) == digits
  }
}

// With two check words, that takes one side to be the same.
pub proof fn a_nearby_grid_gets_a_request(
  theirs: Codebook,
  ours: Codebook,
  square: Square,
  text: Str,
) {
  require theirs.grid.has(square), theirs.words() == ours.words()
  require theirs.code.check_digits == ours.code.check_digits
  require ours.hear(text).map(each => each.spelling) == theirs.encode(square)
  require ours.grid.is_near(theirs.grid)
  require ours.code.check_digits > 2
    or ours.grid.columns == theirs.grid.columns
    or ours.grid.rows == theirs.grid.rows

  claim ours.decode(text) is :repeat(_)

  spec digits = theirs.digits_of(square)
  their_digits_are_heard(theirs, ours, square, text)
  near_sides_have_other_digits(ours.grid.columns, theirs.grid.columns, ours.code.prime)
  near_sides_have_other_digits(ours.grid.rows, theirs.grid.rows, ours.code.prime)
  spec slots = Tally.new(ours.code, ours.hear(text), []).slots
  tally.whole_call_fills_the_slots(ours.code, ours.hear(text), digits)
  if ours.code.check_digits > 2 {
    solver.other_silent_digits_are_not_solved(theirs.code, ours.code, slots, digits)
  } else {
    prove every place in 0..ours.code.size { not ours.code.explains(digits, place) } by {
      checks.silent_digits_are_checked(theirs.code, ours.code, digits, place)
    }

    solver.unexplained_is_not_solved(ours.code, slots, digits)
  }
}

spec fn Grid.is_near(self, other: Grid) -> Bool {
  self != other and -10 <= @columns - other.columns <= 10 and -10 <= @rows - other.rows <= 10
}

// No way to line up the first hearing has fewer words out of order, or as few and fewer named.
pub proof fn no_line_up_blames_less(book: Codebook, text: Str, repeated: Str, other: LineUp) {
  spec heard = book.hear(text)

  claim if book.decode(text, repeated) is :repaired(repair) {
    digits = book.digits_of(repair.square)
    if line_up.is_in_order(other, heard, digits) {
      changes.blame(repair.changes) <= line_up.blame(other, heard, repair.words, digits)
    }
  }

  if book.decode(text, repeated) is :repaired(found) {
    spec sent = book.digits_of(found.square)
    if line_up.is_in_order(other, heard, sent) {
      line_up.best_blames_least(heard, found.words, sent, other)
    }
  }
}

// A square's words were all heard, spelled right and in order, at these positions.
pub proof fn a_whole_call_names_no_word(
  book: Codebook,
  square: Square,
  text: Str,
  repeated: Str,
  positions: [Size],
) {
  require book.grid.has(square)

  spec words = book.encode(square)
  spec heard = book.hear(text)

  require positions.size == words.size
  require every place, at in positions {
    at < heard.size
      and heard[at].spelling == words[place]
      and every before in 0..place { positions[before] < at }
  }

  claim if book.decode(text, repeated) is :repaired(repair) and repair.square == square {
    repair.changes.is_empty()
  }

  spec digits = book.digits_of(square)
  spec ideal = line_up.of(positions.map(at => some(at)))
  words_stand_for_digits(book, square, text)
  prove every place in 0..words.size { line_up.is_spelled_right(ideal, heard, words, place) }
  prove line_up.is_ideal(ideal, heard, words, digits)
  changes.only_damage_is_named(heard, words, digits, ideal)
  prove changes.compare(heard, words, digits).changes.is_empty()
}

// A repair is checked just when it has a word to spare. One that isn't had its words in order.
pub proof fn words_out_of_order_need_a_spare(book: Codebook, text: Str, repeated: Str) {
  spec heard = book.hear(text)

  claim if book.decode(text, repeated) is :repaired(repair) {
    repair.is_checked == (book.fit(repair.square, text, repeated) > book.code.location_digits())
  }

  claim if book.decode(text, repeated) is :repaired(repair) and not repair.is_checked {
    digits = book.digits_of(repair.square)
    any whole: LineUp {
      line_up.is_in_order(whole, heard, digits)
        and line_up.blame(whole, heard, repair.words, digits).0 == 0
    }
  }

  if book.decode(text, repeated) is :repaired(found) {
    spec sent = book.digits_of(found.square)
    spec counted = Tally.new(book.code, heard, book.hear(repeated))
    prove solver.solve(book.code, counted.slots) is some(solved)
      and book.square_of(solved) == found.square
      and found.is_checked == (counted.agreement(solved) > book.code.location_digits())
    if solver.solve(book.code, counted.slots) is some(solved) {
      message_of_square(book, solved, found.square)
    }

    tally.small_damage_is_solved(book.code, heard, book.hear(repeated), sent)
    spec best = line_up.best(heard, found.words, sent)
    prove found.is_checked or line_up.blame(best, heard, found.words, sent).0 == 0
  }
}

// If the newest repeat of every place is a square's word, that square is given, whatever came
// before.
pub proof fn repeats_of_every_word_give_the_square(
  book: Codebook,
  square: Square,
  text: Str,
  repeated: Str,
) {
  require book.grid.has(square)

  spec digits = book.digits_of(square)
  spec repeats = book.hear(repeated)

  require every place in 0..book.code.size { hearing.ends_with_word(repeats, place, digits) }

  claim book.decode(text, repeated).picks(square)

  tally.newest_repeats_are_solved(book.code, book.hear(text), repeats, digits)
  square_of_message(book, square)
}
