// What `decode` promises for each number of check words. These start from the words that `hear`
// finds in a text.

part of saywhere

// One for each of a square's words that wasn't heard, and one for each other word of the book that
// was. Copies count once, and a word that a repeat replaced doesn't count.
spec fn Codebook.damage(self, square: Square, text: Str, repeated: Str) -> Int {
  require @grid.has(square)

  tally.damage(@hear(text), @hear(repeated), @digits_of(square), @code.size)
}

// A square is only given if the check words cover its damage, and no place has more different
// words.
pub proof fn a_square_is_only_given_within_repair(
  book: Codebook,
  text: Str,
  repeated: Str,
  picked: Square,
) {
  require book.decode(text, repeated).picks(picked)

  claim book.damage(picked, text, repeated) <= book.code.check_digits
  claim not tally.is_crowded(book.hear(text), book.hear(repeated), book.code)

  picked_was_solved(book, text, repeated, picked)
  tally.small_damage_is_solved(
    book.code,
    book.hear(text),
    book.hear(repeated),
    book.digits_of(picked),
  )
}

// Before any repeat, such a square is always given, unless it's out of order with no word to spare.
pub proof fn a_square_within_repair_is_given(book: Codebook, square: Square, text: Str) {
  require book.grid.has(square), book.damage(square, text, "") <= book.code.check_digits
  require not tally.is_crowded(book.hear(text), [], book.code)

  spec outcome = book.decode(text)
  spec differences = changes.compare(book.hear(text), book.encode(square), book.digits_of(square))

  claim if book.fit(square, text, "") > book.code.location_digits()
      or changes.blame(differences.changes).0 == 0 {
    outcome.picks(square)
  } else {
    outcome is :repeat(request) and request.reason == :out_of_order
  }

  spec digits = book.digits_of(square)
  spec counted = Tally.new(book.code, book.hear(text), book.hear(""))
  tally.small_damage_is_solved(book.code, book.hear(text), book.hear(""), digits)
  prove solver.solve(book.code, counted.slots) == digits
  square_of_message(book, square)

  // So `decode` gets as far as its report, where only the order can stop it.
  prove outcome == book.report(square, digits, counted, book.hear(text), book.hear(""))
}

// `kept` has the positions of the words that got through, in their order. Of the rest, `missed`
// left nothing that's recognized, and `wrong` may have been heard as anything, anywhere.
pub proof fn the_check_words_cover_missed_and_wrong_words(
  book: Codebook,
  square: Square,
  text: Str,
  kept: LineUp,
  missed: Size,
  wrong: Size,
) {
  require book.grid.has(square)

  spec words = book.encode(square)
  spec heard = book.hear(text)
  spec total = missed + 2 * wrong

  require line_up.is_rising(kept),
    line_up.worth(kept, heard, words).0 == words.size - missed - wrong
  require every place in 0..max_size {
    kept[place] is none or line_up.is_spelled_right(kept, heard, words, place)
  }

  require hearing.recognized(heard).size <= words.size - missed

  spec outcome = book.decode(text)

  claim if total <= book.code.check_digits { outcome.picks(square) }
  claim if total <= book.code.check_digits + 1 { outcome.picks(square) or outcome is :repeat(_) }

  spec digits = book.digits_of(square)
  words_stand_for_digits(book, square, text)
  line_up_is_within_support(book, square, text, kept)
  tally.wrong_words_count_twice(book.code, heard, digits, missed, wrong)
  if total <= book.code.check_digits {
    a_square_within_repair_is_given(book, square, text)

    // With none to spare, the words that got through are all that was heard, so they're in order.
    if book.fit(square, text, "") <= book.code.location_digits() {
      prove line_up.blame(kept, heard, words, digits).0 == 0
      line_up.best_blames_least(heard, words, digits, kept)
      prove changes.blame(changes.compare(heard, words, digits).changes).0 == 0
    }
  }

  if outcome is :exact(found) { no_other_is_picked(book, square, text, found) }
  if outcome is :repaired(repair) { no_other_is_picked(book, square, text, repair.square) }
}

// A square that's just one beyond repair still keeps every other out of reach.
proof fn no_other_is_picked(book: Codebook, square: Square, text: Str, picked: Square) {
  require book.grid.has(square), book.decode(text).picks(picked)

  claim picked == square or book.damage(square, text, "") > book.code.check_digits + 1

  picked_was_solved(book, text, "", picked)
  if picked != square {
    tally.solved_has_most_support(
      book.code,
      book.hear(text),
      [],
      book.digits_of(picked),
      book.digits_of(square),
    )
  }
}

// The words that were heard are those of a line-up, and those that it has out of order.
proof fn line_up_is_within_support(book: Codebook, square: Square, text: Str, kept: LineUp) {
  require book.grid.has(square)

  spec words = book.encode(square)
  spec heard = book.hear(text)
  spec digits = book.digits_of(square)

  require line_up.is_in_order(kept, heard, digits)

  claim tally.support(heard, [], digits, book.code.size)
    == line_up.worth(kept, heard, words).0 + line_up.blame(kept, heard, words, digits).0

  line_up.blame_follows_worth(kept, heard, words, digits)
  prove every place in 0..book.code.size {
    tally.counts(heard, [], place, digits[place]) == hearing.has_word(heard, place, digits)
  }
}

// How many of a square's words are the newest repeat of their place, or else were heard as spelled
// and are uncontested.
spec fn Codebook.clear_words(self, square: Square, text: Str, repeated: Str) -> Int {
  require @grid.has(square)

  tally.clear_support(@hear(text), @hear(repeated), @digits_of(square), @code.size)
}

// Confirming ends just when two clear words are spare, or there's no word left to repeat.
pub proof fn confirming_ends_with_two_clear_words_spare(book: Codebook, text: Str, repeated: Str) {
  spec heard = book.hear(text)
  spec repeats = book.hear(repeated)

  claim if book.decode(text, repeated) is :repaired(repair) {
    (repair.confirm is none)
      == (book.clear_words(repair.square, text, repeated) >= book.code.location_digits() + 2
        or every place in 0..book.code.size { hearing.has_place(repeats, place) })
  }

  if book.decode(text, repeated) is :repaired(found) {
    spec sent = book.digits_of(found.square)
    spec counted = Tally.new(book.code, heard, repeats)
    picked_was_solved(book, text, repeated, found.square)
    prove (found.confirm is none)
      == (counted.clear_digits(sent) >= book.code.location_digits() + 2
        or counted.place_to_confirm(sent) is none)
    tally.clear_digits_are_clear_support(book.code, heard, repeats, sent)
  }
}

// Whether two books differ only in that the second has more check words.
spec fn Codebook.is_extended_by(self, longer: Codebook) -> Bool {
  @grid == longer.grid
    and @code.is_extended_by(longer.code)
    and @words().is_prefix_of(longer.words())
    and identical(@vocabulary.list, longer.vocabulary.list)
    and @vocabulary.separation == longer.vocabulary.separation
}

pub proof fn more_check_words_extend_a_book(
  list: Str,
  grid: Grid,
  options: Options,
  more: CheckWords,
) {
  require options.check_words < more

  claim if Codebook.new(list, grid, options) returns shorter {
    if Codebook.new(list, grid, Options { ..options, check_words: more }) returns longer {
      shorter.is_extended_by(longer)
    }
  }
}

pub proof fn extra_words_go_on_the_end(shorter: Codebook, longer: Codebook, square: Square) {
  require shorter.is_extended_by(longer), shorter.grid.has(square)

  claim shorter.encode(square).is_prefix_of(longer.encode(square))

  checks.longer_message_begins_with_shorter(
    shorter.code,
    longer.code,
    shorter.digits_of(square),
    longer.digits_of(square),
  )
  prove every place, word in shorter.encode(square) { word == longer.encode(square)[place] } by {
    layout.id_has_its_meaning(place, shorter.digits_of(square)[place], shorter.code)
  }
}

// Whether this is a checked repair to the square, with none to confirm, that names just the words
// from `count` on.
spec fn Outcome.settles(self, square: Square, count: Int) -> Bool {
  self is :repaired(repair)
    and repair.square == square
    and repair.is_checked
    and repair.confirm is none
    and every place in 0..repair.words.size {
      changes.names(repair.changes, place) == (place >= count)
    }
}

pub proof fn a_call_with_fewer_check_words_is_understood(
  theirs: Codebook,
  ours: Codebook,
  square: Square,
  text: Str,
) {
  require theirs.is_extended_by(ours), theirs.grid.has(square)
  require ours.hear(text).map(each => each.spelling) == theirs.encode(square)

  claim ours.decode(text).settles(square, theirs.code.size)

  extra_words_go_on_the_end(theirs, ours, square)
  the_first_words_settle_a_call(ours, square, text, theirs.code.size)
}

pub proof fn a_call_with_more_check_words_is_understood(
  theirs: Codebook,
  ours: Codebook,
  square: Square,
  text: Str,
) {
  require ours.is_extended_by(theirs), theirs.grid.has(square)
  require ours.hear(text).map(each => each.spelling) == theirs.encode(square)

  claim ours.decode(text).settles(square, ours.code.size)

  spec digits = theirs.digits_of(square)
  extra_words_go_on_the_end(ours, theirs, square)
  prove every place in ours.code.size..theirs.code.size {
    ours.hear(text)[place].guess is none
  } by {
    spec id = layout.id_for(place, digits[place], theirs.code)
    vocabulary.a_later_word_is_not_recognized(ours.vocabulary, theirs.vocabulary, id)
  }

  the_first_words_settle_a_call(ours, square, text, ours.code.size)
}

// The first `count` of a square's words were heard, and then nothing that's recognized.
proof fn the_first_words_settle_a_call(book: Codebook, square: Square, text: Str, count: Int) {
  require book.grid.has(square)

  spec words = book.encode(square)
  spec heard = book.hear(text)

  require book.code.short_size() <= count <= min(words.size, heard.size), heard.size != words.size
  require every at, each in heard {
    each.spelling != gap_mark
      and if at < count { each.spelling == words[at] } else { each.guess is none }
  }

  claim book.decode(text).settles(square, count)

  spec digits = book.digits_of(square)
  words_stand_for_digits(book, square, text)
  prove every at in 0..count {
    heard[at].is_for(at, digits) and heard[at].guess?.is_by_sound == false
  } by {
    prove heard[at].spelling == book.vocabulary.words[layout.id_for(at, digits[at], book.code)]
  }

  tally.first_words_are_clear(book.code, heard, digits, count)
  tally.small_damage_is_solved(book.code, heard, [], digits)

  spec ideal = line_up.of(range_list(0, count).map(place => some(place)))
  prove line_up.is_ideal(ideal, heard, words, digits)
  changes.only_damage_is_named(heard, words, digits, ideal)
  hearing.no_marks_are_dropped(heard)
  solved_call_is_decoded(book, square, text)
  confirming_ends_with_two_clear_words_spare(book, text, "")
}
