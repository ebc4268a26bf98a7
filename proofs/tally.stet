// How one more word changes what a slot has to hold.

part of tally

proof fn one_more_heard(heard: [Heard], at: Int, slots: Slots, size: MessageSize) {
  require 0 <= at < heard.size
  require every place in 0..size { holds(slots[place], heard[..at], [], place) }

  claim every place in 0..size {
    if heard[at].guess is some(guess) and guess.place == place {
      holds(slots[place].adding(guess.digit), heard[..at + 1], [], place)
    } else {
      holds(slots[place], heard[..at + 1], [], place)
    }
  }

  prove every place: Place {
    every digit: Digit {
      counts(heard[..at + 1], [], place, digit)
        == (counts(heard[..at], [], place, digit) or heard[at].stands_for(place, digit))
    }
  }

  if heard[at].guess is some(guess) and guess.place < size and slots[guess.place] is :two(a, b) {
    prove counts(heard[..at + 1], [], guess.place, a)
      and counts(heard[..at + 1], [], guess.place, b)
  }
}

proof fn one_more_repeated(heard: [Heard], repeated: [Heard], at: Int) {
  require 0 <= at < repeated.size

  claim every place: Place {
    every digit: Digit {
      counts(heard, repeated[..at + 1], place, digit)
        == if repeated[at].guess is some(guess) and guess.place == place {
          guess.digit == digit
        } else {
          counts(heard, repeated[..at], place, digit)
        }
    }
  }
}

// No digit but `a` and `b` counts for this place.
proof fn slot_follows_from_counts(slot: Slot, heard: [Heard], place: Int, a: Digit, b: Digit) {
  require holds(slot, heard, [], place)
  require every digit: Digit {
    if counts(heard, [], place, digit) { digit == a or digit == b }
  }

  spec has_a = counts(heard, [], place, a)
  spec has_b = counts(heard, [], place, b)

  claim if has_a and has_b and a != b {
    slot == :two(a, b) or slot == :two(b, a)
  } else {
    slot == if has_a { Slot.one(a) } else if has_b { Slot.one(b) } else { Slot.empty }
  }

  prove if slot is :one(x) { slot.has(x) and counts(heard, [], place, x) }
  prove if slot is :two(x, y) {
    slot.has(x) and slot.has(y) and counts(heard, [], place, x) and counts(heard, [], place, y)
  }
}

// Every word that's recognized is right, and only the places `a` and `b` have none.
pub proof fn lost_places_are_filled(code: Code, heard: [Heard], sent: Digits, a: Int, b: Int) {
  require code.is_message(sent), hearing.are_in_range(heard, code), a < code.size, b < code.size
  require every each in heard {
    if each.guess is some(guess) {
      each.is_for(guess.place, sent) and guess.place != a and guess.place != b
    }
  }

  require every place in 0..code.size {
    place == a or place == b or any each in heard { each.is_for(place, sent) }
  }

  spec tally = Tally.new(code, heard, [])

  claim solver.solve(code, tally.slots) == sent
  claim tally.places_heard() >= code.size - 2
  claim if 0 <= a <= b {
    tally.agreement(sent) == code.size - if a == b { 1 } else { 2 }
  }

  prove every place in 0..code.size {
    every digit: Digit {
      counts(heard, [], place, digit) == (place != a and place != b and digit == sent[place])
    }
  }

  prove every place in 0..code.size {
    tally.slots[place] == if place == a or place == b { Slot.empty } else { Slot.one(sent[place]) }
  } by {
    slot_follows_from_counts(tally.slots[place], heard, place, sent[place], sent[place])
  }

  solver.two_missed_are_repaired(code, sent, tally.slots, a, b)
}

// Each word but the one at `wrong` is right, and was heard in its own place.
pub proof fn one_wrong_word_is_outvoted(code: Code, heard: [Heard], sent: Digits, wrong: Place) {
  require code.is_message(sent), hearing.are_in_range(heard, code)
  require heard.size == code.size, wrong < code.size
  require every place, each in heard { place == wrong or each.is_for(place, sent) }

  spec tally = Tally.new(code, heard, [])

  claim solver.solve(code, tally.slots) == sent
  claim tally.places_heard() >= code.size - 2
  claim tally.agreement(sent) >= code.size - 1

  prove every place in 0..code.size {
    every digit: Digit {
      counts(heard, [], place, digit)
        == ((place != wrong and digit == sent[place]) or heard[wrong].stands_for(place, digit))
    }
  }

  if heard[wrong].guess is some(guess) {
    prove every place in 0..code.size {
      rest = if place == wrong { Slot.empty } else { Slot.one(sent[place]) }
      tally.slots[place] == (if place == guess.place { rest.adding(guess.digit) } else { rest })
        or (place == guess.place
          and place != wrong
          and tally.slots[place] == Slot.one(guess.digit).adding(sent[place]))
    } by {
      slot_follows_from_counts(tally.slots[place], heard, place, sent[place], guess.digit)
    }

    solver.one_wrong_is_repaired(code, sent, tally.slots, wrong, guess.place, guess.digit)
  } else {
    lost_places_are_filled(code, heard, sent, wrong, wrong)
  }

  prove every place in 0..code.size { place == wrong or tally.slots[place].has(sent[place]) } by {
    slot_follows_from_counts(
      tally.slots[place],
      heard,
      place,
      sent[place],
      heard[wrong].guess?.digit else 0,
    )
  }
}

pub proof fn solved_has_most_support(
  code: Code,
  heard: [Heard],
  repeated: [Heard],
  picked: Digits,
  other: Digits,
) {
  require hearing.are_in_range(heard, code), hearing.are_in_range(repeated, code)

  spec slots = Tally.new(code, heard, repeated).slots

  require solver.solve(code, slots) == picked, code.is_message(other), other != picked

  claim support(heard, repeated, other, code.size) < support(heard, repeated, picked, code.size)

  solver.no_other_fits_as_well(code, slots, picked, other)
  support_is_fit(code, heard, repeated, slots, picked)

  // Both sides of the solver's comparison are restated.
  support_is_fit(code, heard, repeated, slots, other)
}

pub proof fn agreement_is_support(code: Code, heard: [Heard], repeated: [Heard], picked: Digits) {
  require hearing.are_in_range(heard, code), hearing.are_in_range(repeated, code)

  spec tally = Tally.new(code, heard, repeated)

  require solver.solve(code, tally.slots) == picked

  claim tally.agreement(picked) == support(heard, repeated, picked, code.size)

  prove every place in 0..code.size {
    tally.slots[place].has(picked[place]) == counts(heard, repeated, place, picked[place])
  }
}

// The solver also counts the zeros past the end of a message.
proof fn support_is_fit(
  code: Code,
  heard: [Heard],
  repeated: [Heard],
  slots: Slots,
  digits: Digits,
) {
  require code.is_message(digits), solver.are_in_range(code, slots)
  require every place in 0..code.size {
    slots[place] is not :many and holds(slots[place], heard, repeated, place)
  }

  claim solver.fit(slots, digits)
    == support(heard, repeated, digits, code.size) + max_size - code.size

  prove every place in 0..code.size {
    slots[place].has(digits[place]) == counts(heard, repeated, place, digits[place])
  }
}

// Every word was heard in its own place, but no one wrong digit would make them a message.
pub proof fn unexplained_words_are_not_solved(code: Code, heard: [Heard], digits: Digits) {
  require hearing.are_in_range(heard, code), heard.size == code.size
  require every place, each in heard { each.is_for(place, digits) }
  require every place in code.size..max_size { digits[place] == 0 }
  require every place in 0..code.size { not code.explains(digits, place) }

  spec slots = Tally.new(code, heard, []).slots

  claim solver.solve(code, slots) is none

  prove every place in 0..code.size { slots[place] == Slot.one(digits[place]) } by {
    slot_follows_from_counts(slots[place], heard, place, digits[place], digits[place])
  }

  solver.unexplained_is_not_solved(code, slots, digits)
}

proof fn newest_repeat_counts(heard: [Heard], repeated: [Heard], place: Place, sent: Digits) {
  require hearing.ends_with_word(repeated, place, sent)

  claim every digit: Digit {
    counts(heard, repeated, place, digit) == (digit == sent[place])
  }

  spec last = repeated.size - 1
  if not (repeated[last].guess is some(guess) and guess.place == place) {
    newest_repeat_counts(heard, repeated[..last], place, sent)
  }
}

pub proof fn newest_repeats_are_solved(
  code: Code,
  heard: [Heard],
  repeated: [Heard],
  sent: Digits,
) {
  require code.is_message(sent)
  require hearing.are_in_range(heard, code), hearing.are_in_range(repeated, code)
  require every place in 0..code.size { hearing.ends_with_word(repeated, place, sent) }

  spec tally = Tally.new(code, heard, repeated)

  claim solver.solve(code, tally.slots) == sent
  claim tally.places_heard() >= code.size - 2 and tally.agreement(sent) == code.size

  prove every place in 0..code.size { tally.slots[place] == Slot.one(sent[place]) } by {
    newest_repeat_counts(heard, repeated, place, sent)
    prove if tally.slots[place] is :two(x, y) {
      tally.slots[place].has(x) and tally.slots[place].has(y)
    }

    prove if tally.slots[place] is not :many { tally.slots[place].has(sent[place]) }
  }

  solver.two_missed_are_repaired(code, sent, tally.slots, -1, -1)
}
