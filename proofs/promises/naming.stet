// Which words a repair names, and what their order counts for. `decode` itself claims that each
// changed word is named, and that what is said of it is true.

part of saywhere

// No way to line up the first hearing has fewer words out of order, or as few and fewer named.
pub proof fn no_line_up_blames_less(book: Codebook, text: Str, repeated: Str, other: LineUp) {
  spec heard = book.hear(text)

  claim if book.decode(text, repeated) is :repaired(repair) {
    digits = book.digits_of(repair.square)
    if line_up.is_in_order(other, heard, digits) {
      changes.blame(repair.changes) <= line_up.blame(other, heard, repair.words, digits)
    }
  }

  if book.decode(text, repeated) is :repaired(found) {
    spec sent = book.digits_of(found.square)
    if line_up.is_in_order(other, heard, sent) {
      line_up.best_blames_least(heard, found.words, sent, other)
    }
  }
}

// A square's words were all heard, spelled right and in order, at these positions.
pub proof fn a_whole_call_names_no_word(
  book: Codebook,
  square: Square,
  text: Str,
  repeated: Str,
  positions: [Size],
) {
  require book.grid.has(square)

  spec words = book.encode(square)
  spec heard = book.hear(text)

  require positions.size == words.size
  require every place, at in positions {
    at < heard.size
      and heard[at].spelling == words[place]
      and every before in 0..place { positions[before] < at }
  }

  claim if book.decode(text, repeated) is :repaired(repair) and repair.square == square {
    repair.changes.is_empty()
  }

  spec digits = book.digits_of(square)
  spec ideal = line_up.of(positions.map(at => some(at)))
  words_stand_for_digits(book, square, text)
  prove every place in 0..words.size { line_up.is_spelled_right(ideal, heard, words, place) }
  prove line_up.is_ideal(ideal, heard, words, digits)
  changes.only_damage_is_named(heard, words, digits, ideal)
  prove changes.compare(heard, words, digits).changes.is_empty()
}

// A repair is checked just when it has a word to spare. One that isn't had its words in order.
pub proof fn words_out_of_order_need_a_spare(book: Codebook, text: Str, repeated: Str) {
  spec heard = book.hear(text)

  claim if book.decode(text, repeated) is :repaired(repair) {
    repair.is_checked == (book.fit(repair.square, text, repeated) > book.code.location_digits())
  }

  claim if book.decode(text, repeated) is :repaired(repair) and not repair.is_checked {
    digits = book.digits_of(repair.square)
    any whole: LineUp {
      line_up.is_in_order(whole, heard, digits)
        and line_up.blame(whole, heard, repair.words, digits).0 == 0
    }
  }

  if book.decode(text, repeated) is :repaired(found) {
    spec sent = book.digits_of(found.square)
    spec counted = Tally.new(book.code, heard, book.hear(repeated))
    prove solver.solve(book.code, counted.slots) is some(solved)
      and book.square_of(solved) == found.square
      and found.is_checked == (counted.agreement(solved) > book.code.location_digits())
    if solver.solve(book.code, counted.slots) is some(solved) {
      message_of_square(book, solved, found.square)
    }

    tally.small_damage_is_solved(book.code, heard, book.hear(repeated), sent)
    spec best = line_up.best(heard, found.words, sent)
    prove found.is_checked or line_up.blame(best, heard, found.words, sent).0 == 0
  }
}
