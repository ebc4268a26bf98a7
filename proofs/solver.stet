// What the solver promises about a damaged message, for every prime and size.

part of solver

// Any two digits may be lost, or one, or none.
pub proof fn two_missed_are_repaired(code: Code, sent: Digits, slots: Slots, a: Int, b: Int) {
  require code.is_message(sent), a < code.size, b < code.size
  require every place in 0..max_size {
    slots[place] == if place == a or place == b { Slot.empty } else { Slot.one(sent[place]) }
  }

  claim solve(code, slots) == sent

  small_damage_is_repaired(code, slots, sent)
}

// The word for the place `lost` is heard as any digit of any place, either before or after that
// place's own word.
pub proof fn one_wrong_is_repaired(
  code: Code,
  sent: Digits,
  slots: Slots,
  lost: Place,
  to: Place,
  digit: Digit,
) {
  require code.is_message(sent), lost < code.size, to < code.size, digit < code.prime
  require every place in 0..max_size {
    rest = if place == lost { Slot.empty } else { Slot.one(sent[place]) }
    slots[place] == (if place == to { rest.adding(digit) } else { rest })
      or (place == to and to != lost and slots[place] == Slot.one(digit).adding(sent[place]))
  }

  claim solve(code, slots) == sent

  small_damage_is_repaired(code, slots, sent)
}

pub proof fn unexplained_is_not_solved(code: Code, slots: Slots, digits: Digits) {
  require every place in 0..max_size { slots[place] == Slot.one(digits[place]) }
  require every place in 0..code.size { not code.explains(digits, place) }

  claim solve(code, slots) is none

  prove known_digits(slots) == digits
}

pub spec fn fit(s: Slots, d: Digits) -> Int {
  Int(s[0].has(d[0]))
    + Int(s[1].has(d[1]))
    + Int(s[2].has(d[2]))
    + Int(s[3].has(d[3]))
    + Int(s[4].has(d[4]))
    + Int(s[5].has(d[5]))
    + Int(s[6].has(d[6]))
    + Int(s[7].has(d[7]))
}

// A message that's picked has more of the heard digits than any other, so a tie picks none.
pub proof fn no_other_fits_as_well(code: Code, slots: Slots, picked: Digits, other: Digits) {
  require are_in_range(code, slots), solve(code, slots) == picked
  require code.is_message(other), other != picked

  claim fit(slots, other) < fit(slots, picked)
  claim every slot in slots { slot is not :many }

  if damage(slots, other) <= 2 { small_damage_is_repaired(code, slots, other) }
}

proof fn small_damage_is_repaired(code: Code, slots: Slots, sent: Digits) {
  require are_in_range(code, slots), code.is_message(sent), damage(slots, sent) <= 2

  claim solve(code, slots) == sent

  spec digits = known_digits(slots)
  damage_is_covered(code, slots, sent)
  if doubtful_places(code, slots, digits) is some((low, high)) {
    spec filled = code.fill(digits, low, high)
    checks.two_places_are_fixed(code, filled, sent, low, high)
  }
}

proof fn damage_is_covered(code: Code, slots: Slots, sent: Digits) {
  require are_in_range(code, slots), code.is_message(sent), damage(slots, sent) <= 2

  spec digits = known_digits(slots)

  claim doubtful_places(code, slots, digits) is some((low, high))
    and low < high < code.size
    and checks.same_except(digits, sent, low, high)

  prove every i in 0..max_size {
    every j in 0..i {
      every k in 0..j {
        slots[i].damage(sent[i]) + slots[j].damage(sent[j]) + slots[k].damage(sent[k]) <= 2
      }
    }
  }

  prove every i in 0..max_size {
    every j in 0..i { slots[i].damage(sent[i]) + slots[j].damage(sent[j]) <= 2 }
  }

  if slots.find_where(slot => slot is not :one(_)) is none {
    spec wrong = range_list(0, max_size).find_where(place => digits[place] != sent[place]) else 0
    prove wrong < code.size and checks.same_except(digits, sent, wrong, wrong)
    checks.one_place_explains(code, sent, digits, wrong, wrong)
    if code.find_wrong(digits) is some(found) {
      checks.one_place_explains(code, sent, digits, wrong, found)
    }
  }
}
