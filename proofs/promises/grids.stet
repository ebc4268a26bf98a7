// The check words cover the grid. These are about a clean call from a nearby grid, whose book has
// the same words and as many check words.

part of saywhere

spec fn Grid.is_near(self, other: Grid) -> Bool {
  self != other and -10 <= @columns - other.columns <= 10 and -10 <= @rows - other.rows <= 10
}

pub proof fn a_nearby_grid_is_never_exact(
  theirs: Codebook,
  ours: Codebook,
  square: Square,
  text: Str,
  repeated: Str,
) {
  require theirs.grid.has(square), theirs.words() == ours.words()
  require theirs.code.check_digits == ours.code.check_digits
  require ours.hear(text).map(each => each.spelling) == theirs.encode(square)
  require ours.grid.is_near(theirs.grid)

  claim ours.decode(text, repeated) is not :exact(_)

  spec digits = theirs.digits_of(square)
  their_digits_are_heard(theirs, ours, square, text)
  near_sides_have_other_digits(ours.grid.columns, theirs.grid.columns, ours.code.prime)
  near_sides_have_other_digits(ours.grid.rows, theirs.grid.rows, ours.code.prime)
  checks.silent_digits_are_checked(theirs.code, ours.code, theirs.code.shortened(digits), 0)
  if ours.decode(text, repeated) is :exact(found) {
    hearing.no_marks_are_dropped(ours.hear(text))
    words_stand_for_digits(ours, found, text)
    prove every place in 0..ours.code.size {
      ours.hear(text)[place].spelling == ours.encode(found)[place]
        and ours.digits_of(found)[place] == digits[place]
    }

    prove ours.digits_of(found) == digits
  }
}

// With two check words, that takes one side to be the same.
pub proof fn a_nearby_grid_gets_a_request(
  theirs: Codebook,
  ours: Codebook,
  square: Square,
  text: Str,
) {
  require theirs.grid.has(square), theirs.words() == ours.words()
  require theirs.code.check_digits == ours.code.check_digits
  require ours.hear(text).map(each => each.spelling) == theirs.encode(square)
  require ours.grid.is_near(theirs.grid)
  require ours.code.check_digits > 2
    or ours.grid.columns == theirs.grid.columns
    or ours.grid.rows == theirs.grid.rows

  claim ours.decode(text) is :repeat(_)

  spec digits = theirs.digits_of(square)
  their_digits_are_heard(theirs, ours, square, text)
  near_sides_have_other_digits(ours.grid.columns, theirs.grid.columns, ours.code.prime)
  near_sides_have_other_digits(ours.grid.rows, theirs.grid.rows, ours.code.prime)
  spec slots = Tally.new(ours.code, ours.hear(text), []).slots
  tally.whole_call_fills_the_slots(ours.code, ours.hear(text), digits)
  if ours.code.check_digits > 2 {
    solver.other_silent_digits_are_not_solved(theirs.code, ours.code, slots, digits)
  } else {
    prove every place in 0..ours.code.size { not ours.code.explains(digits, place) } by {
      checks.silent_digits_are_checked(theirs.code, ours.code, digits, place)
    }

    solver.unexplained_is_not_solved(ours.code, slots, digits)
  }
}

// A clean call from a book with the same words and as many check words is heard as that book's
// digits.
proof fn their_digits_are_heard(theirs: Codebook, ours: Codebook, square: Square, text: Str) {
  require theirs.grid.has(square), theirs.words() == ours.words()
  require theirs.code.check_digits == ours.code.check_digits
  require ours.hear(text).map(each => each.spelling) == theirs.encode(square)

  spec digits = theirs.digits_of(square)

  claim ours.code.size == theirs.code.size and ours.code.prime == theirs.code.prime
  claim ours.hear(text).size == ours.code.size
  claim every place, each in ours.hear(text) {
    each.spelling != gap_mark and each.is_for(place, digits)
  }

  checks.word_count_fixes_shape(ours.code, theirs.code)
  prove every place in 0..ours.code.size {
    id = layout.id_for(place, digits[place], ours.code)
    layout.has_meaning(id, place, digits[place], ours.code)
      and ours.hear(text)[place].spelling == ours.vocabulary.words[id]
  } by {
    layout.id_has_its_meaning(place, digits[place], ours.code)
  }
}

proof fn near_sides_have_other_digits(a: Int, b: Int, prime: checks.Prime) {
  require -10 <= a - b <= 10

  claim (a.floor_mod(prime) == b.floor_mod(prime)) == (a == b)
}
