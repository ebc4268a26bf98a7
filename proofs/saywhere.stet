// The steps between squares, words and digits, which the proofs in promises/ share.

part of saywhere

proof fn message_of_square(book: Codebook, digits: Digits, square: Square) {
  require book.code.is_message(digits), book.square_of(digits) == square

  claim book.digits_of(square) == digits

  checks.value_fixes_message(book.code, book.digits_of(square), digits)
}

proof fn square_of_message(book: Codebook, square: Square) {
  require book.grid.has(square)

  claim book.square_of(book.digits_of(square)) == square
}

proof fn words_stand_for_digits(book: Codebook, square: Square, text: Str) {
  require book.grid.has(square)

  claim every each in book.hear(text) {
    every place, word in book.encode(square) {
      if each.spelling == word { each.is_for(place, book.digits_of(square)) }
    }
  }

  prove every place in 0..book.code.size {
    layout.has_meaning(
      layout.id_for(place, book.digits_of(square)[place], book.code),
      place,
      book.digits_of(square)[place],
      book.code,
    )
  } by {
    layout.id_has_its_meaning(place, book.digits_of(square)[place], book.code)
  }
}

// What's left of `decode` once the digits are solved, and no word is out of order.
proof fn solved_call_is_decoded(book: Codebook, square: Square, text: Str) {
  require book.grid.has(square)

  spec digits = book.digits_of(square)
  spec counted = Tally.new(book.code, book.hear(text), [])
  spec differences = changes.compare(book.hear(text), book.encode(square), digits)

  spec outcome = book.decode(text)

  require solver.solve(book.code, counted.slots) == digits
  require counted.places_heard() >= book.code.location_digits()
  require every change in differences.changes { change.mishap is not :out_of_order(_) }

  claim if differences.changes.is_empty() and differences.ignored.is_empty() {
    outcome == :exact(square)
  } else {
    outcome is :repaired(repair)
      and repair.square == square
      and repair.changes == differences.changes
      and repair.is_checked == (counted.agreement(digits) > book.code.location_digits())
  }

  square_of_message(book, square)
}

// A square that's picked is the one that the solver found.
proof fn picked_was_solved(book: Codebook, text: Str, repeated: Str, picked: Square) {
  require book.decode(text, repeated).picks(picked)

  spec counted = Tally.new(book.code, book.hear(text), book.hear(repeated))

  claim book.grid.has(picked) and solver.solve(book.code, counted.slots) == book.digits_of(picked)

  if solver.solve(book.code, counted.slots) is some(digits) {
    message_of_square(book, digits, picked)
  }
}
