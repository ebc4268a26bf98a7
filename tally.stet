// Gathers the words heard for each place of a message, and finds the place that's most in doubt.

import ./checks { Code, Digits, MessageSize, Place, max_size }
import ./hearing { Heard }
import ./solver { Slots }

// How far what was heard for a place can be relied on, from least to most.
pub type Trust = missing | contested | by_sound | by_spelling | repeated

pub type Tally { pub readonly slots: Slots, trust: [Trust; max_size], size: MessageSize }

// A repeated word replaces whatever was heard for its place before.
pub fn Tally.new(code: Code, heard: [Heard], repeated: [Heard]) -> Tally {
  var slots = solver.empty_slots(code), trust = [Trust.missing; max_size]
  for each in heard {
    guess = each.guess else continue
    place = guess.place
    slots[place] = slots[place].adding(guess.digit)
    if slots[place] is not :one(_) {
      trust[place] = :contested
    } else if trust[place] != :by_spelling {
      trust[place] = if guess.is_by_sound { :by_sound } else { :by_spelling }
    }
  }

  for each in repeated {
    guess = each.guess else continue
    slots[guess.place] = :one(guess.digit)
    trust[guess.place] = :repeated
  }

  Tally { slots, trust, size: code.size }
}

// Counts the places for which some word was heard.
pub fn Tally.places_heard(self) -> Int { @slots[..@size].count(slot => slot is not :empty) }

// Counts the digits of a message that were heard.
pub fn Tally.agreement(self, digits: Digits) -> Int {
  var count = 0
  for place in 0..@size { count += Int(@slots[place].has(digits[place])) }
  count
}

// Returns the first of the least trusted places, if it's trusted less than `bar`.
pub fn Tally.weakest_below(self, bar: Trust) -> Place? {
  var weakest: Place? = none, least = bar
  for place in 0..@size {
    if Int(@trust[place]) < Int(least) {
      weakest = place
      least = @trust[place]
    }
  }

  weakest
}

// Returns the first place whose digit wasn't heard, or else one that was heard doubtfully.
pub fn Tally.place_to_confirm(self, digits: Digits) -> Place? {
  for place in 0..@size {
    if not @slots[place].has(digits[place]) { return place }
  }

  @weakest_below(:by_spelling)
}
