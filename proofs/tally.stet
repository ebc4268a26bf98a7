// Restates what the solver promises about slots in terms of the words that were heard, and counts
// the damage that missed, wrong and repeated words do.

part of tally

// The solver's count is the one that's made from the words, unless a place is crowded.
proof fn slots_show_the_damage(code: Code, heard: [Heard], repeated: [Heard], digits: Digits) {
  require hearing.are_in_range(heard, code), hearing.are_in_range(repeated, code)
  require code.has_digits(digits, code.size)

  spec tally = Tally.new(code, heard, repeated)
  spec slots = tally.slots

  claim solver.is_crowded(code, slots) == is_crowded(heard, repeated, code)
  claim if not is_crowded(heard, repeated, code) {
    solver.damage(slots, digits) == damage(heard, repeated, digits, code.size)
      and tally.agreement(digits) == support(heard, repeated, digits, code.size)
      and tally.agreement(digits) <= tally.places_heard()
      and code.size - tally.agreement(digits) <= solver.damage(slots, digits)
  }

  if not is_crowded(heard, repeated, code) {
    prove every place in 0..code.size {
      slots[place].has(digits[place]) == counts(heard, repeated, place, digits[place])
        and slots[place].size() == variety(heard, repeated, place)
    }

    solver.damage_adds_up(code, slots, digits)
  }
}

// A message is found just when its damage is within the check digits, and no place is crowded.
pub proof fn small_damage_is_solved(code: Code, heard: [Heard], repeated: [Heard], sent: Digits) {
  require hearing.are_in_range(heard, code), hearing.are_in_range(repeated, code)
  require code.is_message(sent)

  spec tally = Tally.new(code, heard, repeated)
  spec is_small = damage(heard, repeated, sent, code.size) <= code.check_digits
    and not is_crowded(heard, repeated, code)

  claim (solver.solve(code, tally.slots) == sent) == is_small
  claim if is_small {
    tally.agreement(sent) == support(heard, repeated, sent, code.size)
      and code.location_digits() <= tally.agreement(sent) <= tally.places_heard()
  }

  slots_show_the_damage(code, heard, repeated, sent)
  if is_small { solver.small_damage_is_repaired(code, tally.slots, sent) }
}

// A message that's found has more of the heard digits than any other, so a tie picks none.
pub proof fn solved_has_most_support(
  code: Code,
  heard: [Heard],
  repeated: [Heard],
  picked: Digits,
  other: Digits,
) {
  require hearing.are_in_range(heard, code), hearing.are_in_range(repeated, code)

  spec slots = Tally.new(code, heard, repeated).slots

  require solver.solve(code, slots) == picked, code.is_message(other), other != picked

  claim support(heard, repeated, other, code.size) < support(heard, repeated, picked, code.size)
  claim damage(heard, repeated, other, code.size) >= code.check_digits + 2

  solver.no_other_is_near(code, slots, picked, other)
  slots_show_the_damage(code, heard, repeated, picked)

  // Both sides of the solver's comparison are restated.
  slots_show_the_damage(code, heard, repeated, other)
}

proof fn each_word_adds_one_digit(heard: [Heard], size: Int) {
  require 0 <= size <= max_size

  claim range_list(0, size).sum(place => different_digits(heard, place))
    <= hearing.recognized(heard).size
  claim every place in 0..size {
    every each in heard {
      if each.guess is some(guess) and guess.place == place { different_digits(heard, place) > 0 }
    }
  }

  if heard.size > 0 {
    each_word_adds_one_digit(heard[..heard.size - 1], size)
    last_word_adds_one_digit(heard, size)
  }
}

proof fn last_word_adds_one_digit(heard: [Heard], size: Int) {
  require 0 <= size <= max_size, heard.size > 0

  spec earlier = heard[..heard.size - 1]
  spec places = range_list(0, size)

  claim places.sum(place => different_digits(heard, place))
    <= places.sum(place => different_digits(earlier, place))
      + Int(heard[heard.size - 1].guess is some(guess) and guess.place < size)

  if size > 0 { last_word_adds_one_digit(heard, size - 1) }
}

// The digits at `low` and `high` weren't heard, or just one if those are the same.
pub proof fn support_lacks_the_missed(
  heard: [Heard],
  sent: Digits,
  size: MessageSize,
  low: Int,
  high: Int,
) {
  require 0 <= low <= high < size
  require every place in 0..size {
    counts(heard, [], place, sent[place]) == (place != low and place != high)
  }

  claim support(heard, [], sent, size) == size - if low == high { 1 } else { 2 } by { cases size }
}

// Each word but the one at `wrong` is right, and was heard in its own place.
pub proof fn support_has_the_rest(heard: [Heard], sent: Digits, size: MessageSize, wrong: Int) {
  require heard.size == size,
    every place, each in heard { place == wrong or each.is_for(place, sent) }

  claim support(heard, [], sent, size) >= size - 1 by {
    prove every place in 0..size { place == wrong or counts(heard, [], place, sent[place]) }
  }
}

// At most `missed + wrong` of a message's digits weren't heard, and `wrong` others took their
// place.
pub proof fn wrong_words_count_twice(
  code: Code,
  heard: [Heard],
  sent: Digits,
  missed: Int,
  wrong: Int,
) {
  require missed >= 0, wrong >= 0, hearing.recognized(heard).size <= code.size - missed
  require support(heard, [], sent, code.size) >= code.size - missed - wrong

  claim damage(heard, [], sent, code.size) <= missed + 2 * wrong
  claim every place in 0..code.size { variety(heard, [], place) <= wrong + 1 }

  each_word_adds_one_digit(heard, code.size)
  prove every place in 0..code.size {
    variety(heard, [], place) == different_digits(heard, place)
      and different_digits(heard, place) >= Int(counts(heard, [], place, sent[place]))
  }
}

// Every word was heard in its own place.
pub proof fn whole_call_fills_the_slots(code: Code, heard: [Heard], digits: Digits) {
  require hearing.are_in_range(heard, code), heard.size == code.size
  require every place, each in heard { each.is_for(place, digits) }
  require every place in code.size..max_size { digits[place] == 0 }

  spec slots = Tally.new(code, heard, []).slots

  claim every place in 0..max_size { slots[place] == Slot.one(digits[place]) }

  prove every place in 0..code.size { counts(heard, [], place, digits[place]) }
  wrong_words_count_twice(code, heard, digits, 0, 0)
  prove every place in 0..code.size { slots[place].size() <= 1 and slots[place].has(digits[place]) }
}

proof fn newest_repeat_counts(heard: [Heard], repeated: [Heard], place: Place, sent: Digits) {
  require hearing.ends_with_word(repeated, place, sent)

  claim every digit: Digit {
    counts(heard, repeated, place, digit) == (digit == sent[place])
  }

  spec last = repeated.size - 1
  if not (repeated[last].guess is some(guess) and guess.place == place) {
    newest_repeat_counts(heard, repeated[..last], place, sent)
  }
}

pub proof fn newest_repeats_are_solved(
  code: Code,
  heard: [Heard],
  repeated: [Heard],
  sent: Digits,
) {
  require code.is_message(sent)
  require hearing.are_in_range(heard, code), hearing.are_in_range(repeated, code)
  require every place in 0..code.size { hearing.ends_with_word(repeated, place, sent) }

  spec tally = Tally.new(code, heard, repeated)

  claim solver.solve(code, tally.slots) == sent
  claim tally.places_heard() >= code.location_digits() and tally.agreement(sent) == code.size

  prove every place in 0..code.size {
    counts(heard, repeated, place, sent[place]) and variety(heard, repeated, place) == 1
  } by {
    newest_repeat_counts(heard, repeated, place, sent)
  }

  small_damage_is_solved(code, heard, repeated, sent)
}

pub proof fn clear_digits_are_clear_support(
  code: Code,
  heard: [Heard],
  repeated: [Heard],
  picked: Digits,
) {
  require hearing.are_in_range(heard, code), hearing.are_in_range(repeated, code)

  spec tally = Tally.new(code, heard, repeated)

  require solver.solve(code, tally.slots) == picked

  claim tally.clear_digits(picked) == clear_support(heard, repeated, picked, code.size)

  prove every place in 0..code.size {
    tally.slots[place].has(picked[place]) == counts(heard, repeated, place, picked[place])
  }
}

// The first `count` words were heard as spelled, each in its place, and no others were recognized.
pub proof fn first_words_are_clear(code: Code, heard: [Heard], sent: Digits, count: Int) {
  require code.short_size() <= count <= min(code.size, heard.size)
  require every at, each in heard {
    if at < count {
      each.is_for(at, sent) and each.guess?.is_by_sound == false
    } else {
      each.guess is none
    }
  }

  claim damage(heard, [], sent, code.size) <= code.check_digits and not is_crowded(heard, [], code)
  claim support(heard, [], sent, code.size) == count
  claim clear_support(heard, [], sent, code.size) == count

  prove every place in 0..code.size { counts(heard, [], place, sent[place]) == (place < count) }
  prove support(heard, [], sent, code.size) == count by { cases code.size }
  prove hearing.recognized(heard).size <= count by { only_the_first_are_recognized(heard, count) }

  wrong_words_count_twice(code, heard, sent, code.size - count, 0)
  each_word_adds_one_digit(heard, code.size)
  prove every place in 0..count { is_clear(heard, [], place) }
}

proof fn only_the_first_are_recognized(heard: [Heard], count: Int) {
  require count >= 0, every at in count..heard.size { heard[at].guess is none }

  claim hearing.recognized(heard).size <= count

  if heard.size > count {
    only_the_first_are_recognized(heard[..heard.size - 1], count)
  }
}
