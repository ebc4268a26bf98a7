// Decides which message, if any, a crew's words stand for.

import ./checks { Code, Digit, Digits, Place, max_size }

// The different digits that were heard for one place.
pub type Slot = empty | one(Digit) | two(Digit, Digit) | many

pub type Slots = [Slot; max_size]

// The places past the end of a message are known to hold zeros.
pub fn empty_slots(code: Code) -> Slots {
  var slots = [Slot.one(0); max_size]
  for place in 0..code.size { slots[place] = :empty }
  slots
}

pub fn Slot.has(self, digit: Digit) -> Bool {
  match self {
    :one(a) => a == digit
    :two(a, b) => a == digit or b == digit
    :empty | :many => false
  }
}

pub fn Slot.adding(self, digit: Digit) -> Slot {
  if @has(digit) { return self }
  match self {
    :empty => :one(digit)
    :one(first) => :two(first, digit)
    :two(_, _) | :many => :many
  }
}

// How many check digits it takes to believe that this digit was sent: one if it wasn't heard, and
// one for each other digit that was. A message has only two, so `many` is never believed.
fn Slot.damage(self, digit: Digit) -> Int {
  match self {
    :empty => 1
    :one(a) => if a == digit { 0 } else { 2 }
    :two(a, b) => if a == digit or b == digit { 1 } else { 3 }
    :many => 3
  }
}

fn damage(s: Slots, d: Digits) -> Int {
  s[0].damage(d[0])
    + s[1].damage(d[1])
    + s[2].damage(d[2])
    + s[3].damage(d[3])
    + s[4].damage(d[4])
    + s[5].damage(d[5])
    + s[6].damage(d[6])
    + s[7].damage(d[7])
}

// Returns the message that's within the check digits' power to repair. Such a message fits what was
// heard better than any other does, so a tie always gives none.
pub fn solve(code: Code, slots: Slots) -> Digits? {
  candidate = try propose(code, slots)
  if damage(slots, candidate) <= checks.check_digits { candidate } else { none }
}

// Picks two places that cover all of the damage, if any two do, and fills them from the rest.
fn propose(code: Code, slots: Slots) -> Digits? {
  var digits: Digits = [0; max_size], first_gap: Place? = none, last_gap: Place = 0
  for place in 0..code.size {
    if slots[place] is :one(digit) {
      digits[place] = digit
    } else {
      if first_gap is none { first_gap = place }
      last_gap = place
    }
  }

  suspect = first_gap else try code.find_wrong(digits)
  if suspect < last_gap { return code.fill(digits, suspect, last_gap) }

  // With only one place in doubt, any other will do as the second.
  code.fill(digits, 0, max(suspect, 1))
}
