// Books that differ only in their number of check words understand each other's clean calls.

part of saywhere

// Whether two books differ only in that the second has more check words.
spec fn Codebook.is_extended_by(self, longer: Codebook) -> Bool {
  @grid == longer.grid
    and @code.is_extended_by(longer.code)
    and @words().is_prefix_of(longer.words())
    and identical(@vocabulary.list, longer.vocabulary.list)
    and @vocabulary.separation == longer.vocabulary.separation
}

pub proof fn more_check_words_extend_a_book(
  list: Str,
  grid: Grid,
  options: Options,
  more: CheckWords,
) {
  require options.check_words < more

  claim if Codebook.new(list, grid, options) returns shorter {
    if Codebook.new(list, grid, Options { ..options, check_words: more }) returns longer {
      shorter.is_extended_by(longer)
    }
  }
}

pub proof fn extra_words_go_on_the_end(shorter: Codebook, longer: Codebook, square: Square) {
  require shorter.is_extended_by(longer), shorter.grid.has(square)

  claim shorter.encode(square).is_prefix_of(longer.encode(square))

  checks.longer_message_begins_with_shorter(
    shorter.code,
    longer.code,
    shorter.digits_of(square),
    longer.digits_of(square),
  )
  prove every place, word in shorter.encode(square) { word == longer.encode(square)[place] } by {
    layout.id_has_its_meaning(place, shorter.digits_of(square)[place], shorter.code)
  }
}

// Whether this is a checked repair to the square, with none to confirm, that names just the words
// from `count` on.
spec fn Outcome.settles(self, square: Square, count: Int) -> Bool {
  self is :repaired(repair)
    and repair.square == square
    and repair.is_checked
    and repair.confirm is none
    and every place in 0..repair.words.size {
      changes.names(repair.changes, place) == (place >= count)
    }
}

pub proof fn a_call_with_fewer_check_words_is_understood(
  theirs: Codebook,
  ours: Codebook,
  square: Square,
  text: Str,
) {
  require theirs.is_extended_by(ours), theirs.grid.has(square)
  require ours.hear(text).map(each => each.spelling) == theirs.encode(square)

  claim ours.decode(text).settles(square, theirs.code.size)

  extra_words_go_on_the_end(theirs, ours, square)
  the_first_words_settle_a_call(ours, square, text, theirs.code.size)
}

pub proof fn a_call_with_more_check_words_is_understood(
  theirs: Codebook,
  ours: Codebook,
  square: Square,
  text: Str,
) {
  require ours.is_extended_by(theirs), theirs.grid.has(square)
  require ours.hear(text).map(each => each.spelling) == theirs.encode(square)

  claim ours.decode(text).settles(square, ours.code.size)

  spec digits = theirs.digits_of(square)
  extra_words_go_on_the_end(ours, theirs, square)
  prove every place in ours.code.size..theirs.code.size {
    ours.hear(text)[place].guess is none
  } by {
    spec id = layout.id_for(place, digits[place], theirs.code)
    vocabulary.a_later_word_is_not_recognized(ours.vocabulary, theirs.vocabulary, id)
  }

  the_first_words_settle_a_call(ours, square, text, ours.code.size)
}

// The first `count` of a square's words were heard, and then nothing that's recognized.
proof fn the_first_words_settle_a_call(book: Codebook, square: Square, text: Str, count: Int) {
  require book.grid.has(square)

  spec words = book.encode(square)
  spec heard = book.hear(text)

  require book.code.short_size() <= count <= min(words.size, heard.size), heard.size != words.size
  require every at, each in heard {
    each.spelling != gap_mark
      and if at < count { each.spelling == words[at] } else { each.guess is none }
  }

  claim book.decode(text).settles(square, count)

  spec digits = book.digits_of(square)
  words_stand_for_digits(book, square, text)
  prove every at in 0..count {
    heard[at].is_for(at, digits) and heard[at].guess?.is_by_sound == false
  } by {
    prove heard[at].spelling == book.vocabulary.words[layout.id_for(at, digits[at], book.code)]
  }

  tally.first_words_are_clear(book.code, heard, digits, count)
  tally.small_damage_is_solved(book.code, heard, [], digits)

  spec ideal = line_up.of(range_list(0, count).map(place => some(place)))
  prove line_up.is_ideal(ideal, heard, words, digits)
  changes.only_damage_is_named(heard, words, digits, ideal)
  hearing.no_marks_are_dropped(heard)
  solved_call_is_decoded(book, square, text)
  confirming_ends_with_two_clear_words_spare(book, text, "")
}
