// What repeats can settle, and when confirming ends.

part of saywhere

// How many of a square's words were heard at any time, whatever came after them.
spec fn Codebook.ever_heard(self, square: Square, text: Str, repeated: Str) -> Int {
  require @grid.has(square)

  tally.support(@hear(text) + @hear(repeated), [], @digits_of(square), @code.size)
}

// An answer can be misheard like any other word. So repeats only break a tie in favor of a square
// whose words have all been heard.
pub proof fn a_repeat_hides_no_tie(
  book: Codebook,
  text: Str,
  repeated: Str,
  picked: Square,
  other: Square,
) {
  require book.decode(text, repeated).picks(picked), book.grid.has(other), other != picked

  claim book.ever_heard(other, text, repeated) < book.ever_heard(picked, text, repeated)
    or book.fit(picked, text, repeated) == book.code.size

  spec first = book.hear(text)
  spec repeats = book.hear(repeated)
  spec digits = book.digits_of(picked)
  spec counted = Tally.new(book.code, first, repeats)
  picked_was_solved(book, text, repeated, picked)
  if repeats.is_empty() {
    no_other_square_fits_as_well(book, text, repeated, picked, other)
  } else if counted.agreement(digits) < book.code.size {
    prove not needs_replacing(book.code, first, repeats, digits)
    tally.solved_has_most_support(book.code, first + repeats, [], digits, book.digits_of(other))
  } else {
    tally.small_damage_is_solved(book.code, first, repeats, digits)
  }
}

// If the newest repeat of every place is a square's word, that square is given, whatever came
// before.
pub proof fn repeats_of_every_word_give_the_square(
  book: Codebook,
  square: Square,
  text: Str,
  repeated: Str,
) {
  require book.grid.has(square)

  spec digits = book.digits_of(square)
  spec repeats = book.hear(repeated)

  require every place in 0..book.code.size { hearing.ends_with_word(repeats, place, digits) }

  claim book.decode(text, repeated).picks(square)

  tally.newest_repeats_are_solved(book.code, book.hear(text), repeats, digits)
  square_of_message(book, square)
}

// How many of a square's words are the newest repeat of their place, or else were heard as spelled
// and are uncontested.
spec fn Codebook.clear_words(self, square: Square, text: Str, repeated: Str) -> Int {
  require @grid.has(square)

  tally.clear_support(@hear(text), @hear(repeated), @digits_of(square), @code.size)
}

// Confirming ends just when two clear words are spare, or there's no word left to repeat.
pub proof fn confirming_ends_with_two_clear_words_spare(book: Codebook, text: Str, repeated: Str) {
  spec heard = book.hear(text)
  spec repeats = book.hear(repeated)

  claim if book.decode(text, repeated) is :repaired(repair) {
    (repair.confirm is none)
      == (book.clear_words(repair.square, text, repeated) >= book.code.location_digits() + 2
        or every place in 0..book.code.size { hearing.has_place(repeats, place) })
  }

  if book.decode(text, repeated) is :repaired(found) {
    spec sent = book.digits_of(found.square)
    spec counted = Tally.new(book.code, heard, repeats)
    picked_was_solved(book, text, repeated, found.square)
    prove (found.confirm is none)
      == (counted.clear_digits(sent) >= book.code.location_digits() + 2
        or counted.place_to_confirm(sent) is none)
    tally.clear_digits_are_clear_support(book.code, heard, repeats, sent)
  }
}
