// Gathers the words heard for each place of a message.

import ./checks { Code, Digits, MessageSize }
import ./hearing { Heard }
import ./solver { Slots }

pub type Tally { pub readonly slots: Slots, size: MessageSize }

pub fn Tally.new(code: Code, heard: [Heard]) -> Tally {
  var slots = solver.empty_slots(code)
  for each in heard {
    guess = each.guess else continue
    slots[guess.place] = slots[guess.place].adding(guess.digit)
  }

  Tally { slots, size: code.size }
}

// Counts the places for which some word was heard.
pub fn Tally.places_heard(self) -> Int { @slots[..@size].count(slot => slot is not :empty) }

// Counts the digits of a message that were heard.
pub fn Tally.agreement(self, digits: Digits) -> Int {
  var count = 0
  for place in 0..@size { count += Int(@slots[place].has(digits[place])) }
  count
}
