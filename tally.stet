// Gathers the words heard for each place of a message, and finds the place that's most in doubt.

part proofs/tally

import ./checks { Code, Digit, Digits, MessageSize, Place, max_checks, max_size }
import ./hearing { Heard }
import ./solver { Slot, Slots }

// How far what was heard for a place can be relied on, from least to most.
type Trust = missing | contested | by_sound | by_spelling | repeated

pub type Tally {
  pub readonly slots: Slots,
  trust: [Trust; max_size],
  pub readonly size: MessageSize,
}

// Whether a digit counts as heard for a place. The newest repeat replaces all that came before it.
pub spec fn counts(heard: [Heard], repeated: [Heard], place: Int, digit: Int) -> Bool {
  newest = repeated.last() else return any each in heard { each.stands_for(place, digit) }
  if newest.guess is some(guess) and guess.place == place { return guess.digit == digit }
  counts(heard, repeated[..repeated.size - 1], place, digit)
}

// How many of a message's digits count as heard.
pub spec fn support(heard: [Heard], repeated: [Heard], digits: Digits, size: MessageSize) -> Int {
  range_list(0, size).count(place => counts(heard, repeated, place, digits[place]))
}

// How many different digits count as heard for a place.
pub spec fn variety(heard: [Heard], repeated: [Heard], place: Int) -> Int {
  if hearing.has_place(repeated, place) { 1 } else { different_digits(heard, place) }
}

pub spec fn different_digits(heard: [Heard], place: Int) -> Int {
  claim result >= 0

  last = heard.last() else return 0
  earlier = heard[..heard.size - 1]
  is_new = last.guess is some(guess)
    and guess.place == place
    and not counts(earlier, [], place, guess.digit)
  different_digits(earlier, place) + Int(is_new)
}

// One for each of a message's digits that wasn't heard, and one for each other digit that was.
pub spec fn damage(heard: [Heard], repeated: [Heard], digits: Digits, size: MessageSize) -> Int {
  matches = support(heard, repeated, digits, size)
  (size - matches) + (range_list(0, size).sum(place => variety(heard, repeated, place)) - matches)
}

// Whether some place has more different digits than there are check digits.
pub spec fn is_crowded(heard: [Heard], repeated: [Heard], code: Code) -> Bool {
  any place in 0..code.size { variety(heard, repeated, place) > code.check_digits }
}

// Whether a slot has just the digits that count, or is `many` because too many do.
pub spec fn holds(slot: Slot, heard: [Heard], repeated: [Heard], place: Int) -> Bool {
  slot.size() == min(variety(heard, repeated, place), max_checks + 1)
    and (slot is :many
      or every digit: Digit { slot.has(digit) == counts(heard, repeated, place, digit) })
}

pub spec fn Tally.is_repeated(self, place: Place) -> Bool { @trust[place] == :repeated }

// Whether a place was repeated, or else has just one digit, and a word for it was heard as spelled.
pub spec fn is_clear(heard: [Heard], repeated: [Heard], place: Int) -> Bool {
  hearing.has_place(repeated, place)
    or (different_digits(heard, place) == 1 and was_spelled(heard, place))
}

pub spec fn was_spelled(heard: [Heard], place: Int) -> Bool {
  any each in heard {
    each.guess is some(guess) and guess.place == place and not guess.is_by_sound
  }
}

// How many of a message's digits count as heard, and are clear.
pub spec fn clear_support(
  heard: [Heard],
  repeated: [Heard],
  digits: Digits,
  size: MessageSize,
) -> Int {
  range_list(0, size).count(
    place => counts(heard, repeated, place, digits[place]) and is_clear(heard, repeated, place)
  )
}

pub spec fn Tally.is_clear(self, place: Place) -> Bool { @trust[place] is :by_spelling | :repeated }

pub fn Tally.new(code: Code, heard: [Heard], repeated: [Heard]) -> Tally {
  proved require hearing.are_in_range(heard, code), hearing.are_in_range(repeated, code)

  claim result.size == code.size and solver.are_in_range(code, result.slots)
  claim every place in 0..code.size { holds(result.slots[place], heard, repeated, place) }
  claim every place in 0..code.size {
    result.is_repeated(place) == hearing.has_place(repeated, place)
  }

  claim every place in 0..code.size { result.is_clear(place) == is_clear(heard, repeated, place) }

  var slots = solver.empty_slots(code), trust = [Trust.missing; max_size]
  for at, each in heard {
    // The slots have what's been heard so far.
    invariant every place in 0..code.size { holds(slots[place], heard[..at], [], place) }
    invariant every place in 0..code.size {
      trust[place] != :repeated
        and (trust[place] == :by_spelling)
          == (slots[place] is :one(_) and was_spelled(heard[..at], place))
        and (slots[place] is not :empty or not was_spelled(heard[..at], place))
    }

    guess = each.guess else continue
    place = guess.place
    slots[place] = slots[place].adding(guess.digit)
    if slots[place] is not :one(_) {
      trust[place] = :contested
    } else if trust[place] != :by_spelling {
      trust[place] = if guess.is_by_sound { :by_sound } else { :by_spelling }
    }
  }

  for each in repeated {
    guess = each.guess else continue
    slots[guess.place] = :one(guess.digit)
    trust[guess.place] = :repeated
  }

  Tally { slots, trust, size: code.size }
}

// Counts the places for which some word was heard.
pub fn Tally.places_heard(self) -> Int {
  claim result == range_list(0, @size).count(place => @slots[place] is not :empty)

  @slots[..@size].count(slot => slot is not :empty)
}

// Counts the digits of a message that were heard.
pub fn Tally.agreement(self, digits: Digits) -> Int {
  claim result == range_list(0, @size).count(place => @slots[place].has(digits[place]))

  var count = 0
  for place in 0..@size { count += Int(@slots[place].has(digits[place])) }
  count
}

// Counts the digits of a message that were the newest repeat, or else were spelled and uncontested.
pub fn Tally.clear_digits(self, digits: Digits) -> Int {
  claim result
    == range_list(0, @size).count(place => @slots[place].has(digits[place]) and @is_clear(place))

  var count = 0
  for place in 0..@size {
    count += Int(@slots[place].has(digits[place]) and @trust[place] is :by_spelling | :repeated)
  }

  count
}

// Returns the place that's most in doubt, of those that haven't been repeated.
pub fn Tally.weakest_unrepeated(self) -> Place? { @weakest_below(:repeated) }

// Returns the place that's most in doubt, of those that aren't clear.
pub fn Tally.weakest_unclear(self) -> Place? { @weakest_below(:by_spelling) }

// Returns the first of the least trusted places, if it's trusted less than `bar`.
fn Tally.weakest_below(self, bar: Trust) -> Place? {
  claim if result is none {
    every place in 0..@size { Int(@trust[place]) >= Int(bar) }
  }

  claim if result is some(place) { place < @size and not @is_repeated(place) }

  var weakest: Place? = none, least = bar
  for place in 0..@size {
    if Int(@trust[place]) < Int(least) {
      weakest = place
      least = @trust[place]
    }
  }

  weakest
}

// Returns the first place whose digit wasn't heard, or else one that was heard doubtfully. If a
// repeat goes against the message, the doubt falls on the places that outvoted it.
pub fn Tally.place_to_confirm(self, digits: Digits) -> Place? {
  claim if result is none {
    (every place in 0..@size { @slots[place].has(digits[place]) and @is_clear(place) })
      or every place in 0..@size { @is_repeated(place) }
  }

  claim if result is some(place) { place < @size and not @is_repeated(place) }

  var bar = Trust.by_spelling
  for place in 0..@size {
    if @slots[place].has(digits[place]) { continue }
    if @trust[place] != :repeated { return place }
    bar = :repeated
  }

  @weakest_below(bar)
}
