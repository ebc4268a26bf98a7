// Decides which message, if any, a crew's words stand for.

part proofs/solver

import ./checks { Code, Digit, Digits, Place, Places, max_checks, max_size, min_checks }

// The different digits that were heard for one place.
pub type Slot =
  | empty
  | one(Digit)
  | two(Digit, Digit)
  | three(Digit, Digit, Digit)
  | four(Digit, Digit, Digit, Digit)
  | many

pub type Slots = [Slot; max_size]

// The places past the end of a message are known to hold zeros.
pub fn empty_slots(code: Code) -> Slots {
  claim every place in 0..max_size {
    result[place] == if place < code.size { Slot.empty } else { Slot.one(0) }
  }

  var slots = [Slot.one(0); max_size]
  for place in 0..code.size { slots[place] = :empty }
  slots
}

pub fn Slot.has(self, digit: Digit) -> Bool {
  match self {
    :one(a) => a == digit
    :two(a, b) => a == digit or b == digit
    :three(a, b, c) => a == digit or b == digit or c == digit
    :four(a, b, c, d) => a == digit or b == digit or c == digit or d == digit
    :empty | :many => false
  }
}

// Digits aren't counted past the number that no code believes.
pub fn Slot.size(self) -> Int {
  match self {
    :empty => 0
    :one(_) => 1
    :two(_, _) => 2
    :three(_, _, _) => 3
    :four(_, _, _, _) => 4
    :many => max_checks + 1
  }
}

pub fn Slot.adding(self, digit: Digit) -> Slot {
  if @has(digit) { return self }
  match self {
    :empty => :one(digit)
    :one(a) => :two(a, digit)
    :two(a, b) => :three(a, b, digit)
    :three(a, b, c) => :four(a, b, c, digit)
    :four(_, _, _, _) | :many => :many
  }
}

// How many check digits it takes to believe that this digit was sent: one if it wasn't heard, and
// one for each other digit that was.
fn Slot.damage(self, digit: Digit) -> Int {
  if @has(digit) { @size() - 1 } else { @size() + 1 }
}

pub fn damage(s: Slots, d: Digits) -> Int {
  s[0].damage(d[0])
    + s[1].damage(d[1])
    + s[2].damage(d[2])
    + s[3].damage(d[3])
    + s[4].damage(d[4])
    + s[5].damage(d[5])
    + s[6].damage(d[6])
    + s[7].damage(d[7])
}

pub spec fn are_in_range(code: Code, slots: Slots) -> Bool {
  every place in 0..max_size {
    if place >= code.size {
      slots[place] == :one(0)
    } else {
      if slots[place] is :one(digit) { digit < code.prime }
    }
  }
}

pub spec fn is_crowded(code: Code, slots: Slots) -> Bool {
  any place in 0..max_size { slots[place].size() > code.check_digits }
}

// Returns the message that's within the check digits' power to repair. Such a message fits what was
// heard better than any other does, so a tie always gives none.
pub fn solve(code: Code, slots: Slots) -> Digits? {
  claim never panics
  claim if result is some(found) { damage(slots, found) <= code.check_digits }
  claim if result is not none { not is_crowded(code, slots) }
  claim if are_in_range(code, slots) and result is some(found) { code.is_message(found) }

  if slots.any(slot => slot.size() > code.check_digits) { return none }
  digits = known_digits(slots)
  if code.check_digits > min_checks { return search(code, slots, digits) }

  // Two check digits can only mend one wrong digit, and their sums point straight to it.
  (low, high) = try doubtful_places(code, slots, digits)
  candidate = code.fill(digits, low, high)
  if damage(slots, candidate) <= min_checks { candidate } else { none }
}

// A wrong digit uses up two check digits, so at most two can be mended. This tries each place and
// each pair of places as the wrong ones.
fn search(code: Code, slots: Slots, digits: Digits) -> Digits? {
  claim never panics
  claim if result is some(found) {
    damage(slots, found) <= code.check_digits
      and (not code.has_digits(digits, code.size) or code.is_message(found))
  } else {
    every low in 0..code.size {
      every high in low..code.size { mend(code, slots, digits, low, high) is none }
    }
  }

  for low in 0..code.size {
    for high in low..code.size {
      if mend(code, slots, digits, low, high) is some(found) { return found }
    }
  }

  none
}

// Returns the message that's within repair, if no digit is wrong but at these two places.
fn mend(code: Code, slots: Slots, digits: Digits, low: Place, high: Place) -> Digits? {
  claim never panics
  claim if result is some(found) {
    damage(slots, found) <= code.check_digits
      and (not code.has_digits(digits, code.size) or code.is_message(found))
  }

  lost = gaps_and(slots, low, high)
  if lost.count(is_lost => is_lost) > code.check_digits { return none }
  candidate = code.restore(digits, lost)
  if damage(slots, candidate) <= code.check_digits { candidate } else { none }
}

fn gaps_and(slots: Slots, low: Place, high: Place) -> Places {
  claim never panics
  claim every place in 0..max_size {
    result[place] == (slots[place] is not :one(_) or place == low or place == high)
  }

  var places: Places = [false; max_size]
  for place, slot in slots {
    places[place] = slot is not :one(_) or place == low or place == high
  }

  places
}

fn known_digits(slots: Slots) -> Digits {
  claim every place in 0..max_size {
    result[place] == if slots[place] is :one(digit) { digit } else { 0 }
  }

  var digits: Digits = [0; max_size]
  for place, slot in slots {
    if slot is :one(digit) { digits[place] = digit }
  }

  digits
}

// Returns two places, in order, that cover all of the damage, if any two do.
fn doubtful_places(code: Code, slots: Slots, digits: Digits) -> (Place, Place)? {
  first = slots.find_where(slot => slot is not :one(_)) else try code.find_wrong(digits)
  last = slots.find_last_where(slot => slot is not :one(_)) else first

  // With only one place in doubt, any other will do as the second.
  if first < last { (first, last) } else { (0, max(first, 1)) }
}
