// What the solver promises about a damaged message, for every prime and size.

part of solver

pub proof fn unexplained_is_not_solved(code: Code, slots: Slots, digits: Digits) {
  require code.check_digits == 2
  require every place in 0..max_size { slots[place] == Slot.one(digits[place]) }
  require every place in 0..code.size { not code.explains(digits, place) }

  claim solve(code, slots) is none

  prove known_digits(slots) == digits
}

// With extra check digits, a whole message that has other silent digits is beyond repair.
pub proof fn other_silent_digits_are_not_solved(
  theirs: Code,
  ours: Code,
  slots: Slots,
  sent: Digits,
) {
  require ours.prime == theirs.prime, ours.size == theirs.size
  require ours.check_digits == theirs.check_digits, ours.check_digits > 2
  require every n in 0..2 {
    ours.silent[n] < ours.prime and theirs.silent[n] < ours.prime
  }

  require ours.silent[0] != theirs.silent[0] or ours.silent[1] != theirs.silent[1]
  require theirs.is_message(sent),
    every place in 0..max_size { slots[place] == Slot.one(sent[place]) }

  claim solve(ours, slots) is none

  if solve(ours, slots) is some(found) {
    checks.extra_digits_check_the_silent_ones(theirs, ours, sent, found)
    differences_are_damage(slots, sent, found)
  }
}

// The zeros past the end of a message add no damage.
pub proof fn damage_adds_up(code: Code, slots: Slots, digits: Digits) {
  require are_in_range(code, slots), code.has_digits(digits, code.size)

  spec places = range_list(0, code.size)
  spec matches = places.count(place => slots[place].has(digits[place]))

  claim damage(slots, digits)
      == code.size + places.sum(place => slots[place].size()) - 2 * matches by {
    cases code.size
  }

  claim matches <= places.sum(place => slots[place].size())
}

proof fn differences_are_damage(slots: Slots, a: Digits, b: Digits) {
  spec differ = checks.differences(a, b)

  claim damage(slots, a) + damage(slots, b) >= 2 * differ.count(differs => differs)

  prove every place in 0..max_size {
    slots[place].damage(a[place]) + slots[place].damage(b[place]) >= 2 * Int(differ[place])
  }
}

// If one message is within repair, any other is at least two beyond it.
pub proof fn no_other_is_near(code: Code, slots: Slots, a: Digits, b: Digits) {
  require code.is_message(a), code.is_message(b), a != b

  claim damage(slots, a) + damage(slots, b) >= 2 * code.check_digits + 2

  checks.messages_are_apart(code, a, b)
  differences_are_damage(slots, a, b)
}

pub proof fn small_damage_is_repaired(code: Code, slots: Slots, sent: Digits) {
  require are_in_range(code, slots), code.is_message(sent)
  require damage(slots, sent) <= code.check_digits, not is_crowded(code, slots)

  claim solve(code, slots) == sent

  spec digits = known_digits(slots)
  if code.check_digits > 2 {
    some_pair_is_mended(code, slots, sent)
    prove solve(code, slots) is not none
    if solve(code, slots) is some(found) and found != sent {
      no_other_is_near(code, slots, found, sent)
    }
  } else {
    damage_is_covered(code, slots, sent)
    if doubtful_places(code, slots, digits) is some((low, high)) {
      spec filled = code.fill(digits, low, high)
      checks.two_places_are_fixed(code, filled, sent, low, high)
    }
  }
}

proof fn some_pair_is_mended(code: Code, slots: Slots, sent: Digits) {
  require are_in_range(code, slots), code.is_message(sent), damage(slots, sent) <= code.check_digits

  spec digits = known_digits(slots)

  claim search(code, slots, digits) is not none

  // With no wrong digit, a gap will do for both places, and with no gap either, any place will.
  spec places = range_list(0, max_size)
  spec gap = places.find_where(place => slots[place] is not :one(_)) else 0
  spec low = places.find_where(place => slots[place].is_wrong(sent[place])) else gap
  spec high = places.find_last_where(place => slots[place].is_wrong(sent[place])) else gap
  prove 0 <= low <= high < code.size

  spec lost = gaps_and(slots, low, high)
  prove every place in 0..max_size {
    slots[place].damage(sent[place])
      >= 2 * Int(slots[place].is_wrong(sent[place])) + Int(slots[place] is not :one(_))
  }

  prove checks.is_only_lost(digits, sent, lost, code.size)
  if damage(slots, sent) > 0 {
    prove every place in 0..max_size { Int(lost[place]) <= slots[place].damage(sent[place]) }
  }

  prove lost.count(is_lost => is_lost) <= code.check_digits
}

spec fn Slot.is_wrong(self, digit: Digit) -> Bool { self is :one(heard) and heard != digit }

proof fn damage_is_covered(code: Code, slots: Slots, sent: Digits) {
  require are_in_range(code, slots), code.is_message(sent), damage(slots, sent) <= 2
  require code.check_digits == 2

  spec digits = known_digits(slots)

  claim doubtful_places(code, slots, digits) is some((low, high))
    and low < high < code.size
    and checks.same_except(digits, sent, low, high)

  prove every i in 0..max_size {
    every j in 0..i {
      every k in 0..j {
        slots[i].damage(sent[i]) + slots[j].damage(sent[j]) + slots[k].damage(sent[k]) <= 2
      }
    }
  }

  prove every i in 0..max_size {
    every j in 0..i { slots[i].damage(sent[i]) + slots[j].damage(sent[j]) <= 2 }
  }

  if slots.find_where(slot => slot is not :one(_)) is none {
    spec wrong = range_list(0, max_size).find_where(place => digits[place] != sent[place]) else 0
    prove wrong < code.size and checks.same_except(digits, sent, wrong, wrong)
    checks.one_place_explains(code, sent, digits, wrong, wrong)
    if code.find_wrong(digits) is some(found) {
      checks.one_place_explains(code, sent, digits, wrong, found)
    }
  }
}
