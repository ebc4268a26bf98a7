// Why a message with other silent digits isn't taken for one of ours.

part of checks

// No short message is valid with other silent digits. If just one differs, no wrong digit explains
// that.
pub proof fn silent_digits_are_checked(theirs: Code, ours: Code, sent: Digits, place: Place) {
  require theirs.is_short_message(sent), ours.prime == theirs.prime

  spec first = Int(ours.silent[0]) - theirs.silent[0]
  spec second = Int(ours.silent[1]) - theirs.silent[1]

  require -ours.prime < first < ours.prime, -ours.prime < second < ours.prime
  require first != 0 or second != 0

  claim not ours.is_short_message(sent)
  claim if first == 0 or second == 0 { not ours.explains(sent, place) }

  spec plain = theirs.plain_sum(sent) / ours.prime
  spec weighted = theirs.weighted_sum(sent) / ours.prime
  prove ours.weighted_sum(sent) == weighted * ours.prime + 8 * first + 9 * second
  if ours.is_short_message(sent) {
    spec more_plain = ours.plain_sum(sent) / ours.prime - plain
    spec more_weighted = ours.weighted_sum(sent) / ours.prime - weighted
    product_is_not_a_multiple(ours, 1, second, more_weighted - 8 * more_plain)

    // The second digits are the same, so the plain sum shows that the first are too.
    product_is_not_a_multiple(ours, 1, first, more_plain)
  }

  if ours.explains(sent, place) {
    spec gap = place * ours.plain_sum(sent) - ours.weighted_sum(sent)
    spec times = place * plain - weighted - gap / ours.prime

    // Neither silent place is this one, so one difference alone can't make this a multiple.
    prove (8 - place) * first + (9 - place) * second == times * ours.prime by { cases place }
    if second == 0 { product_is_not_a_multiple(ours, 8 - place, first, times) }
    if first == 0 { product_is_not_a_multiple(ours, 9 - place, second, times) }
  }
}

// With extra check digits, other silent digits can't be taken for wrong words that are few enough
// to mend.
pub proof fn extra_digits_check_the_silent_ones(
  theirs: Code,
  ours: Code,
  sent: Digits,
  found: Digits,
) {
  require ours.prime == theirs.prime, ours.size == theirs.size
  require ours.check_digits == theirs.check_digits, ours.check_digits > 2
  require theirs.is_message(sent), ours.is_message(found)
  require every n in 0..2 {
    ours.silent[n] < ours.prime and theirs.silent[n] < ours.prime
  }

  require ours.silent[0] != theirs.silent[0] or ours.silent[1] != theirs.silent[1]

  claim 2 * differences(sent, found).count(differs => differs) > ours.check_digits

  spec differ = differences(sent, found)
  if 2 * differ.count(differs => differs) <= ours.check_digits {
    spec end = ours.short_size()
    spec e = errors_between(ours, ours.shortened(found), theirs, theirs.shortened(sent))
    spec has_reciprocal = ours.check_digits > 3 and not differ[end + 1]
    spec powers = if differ[end] { 2 } else { 3 }
    messages_lack_nothing(theirs, ours, sent, found, has_reciprocal, powers)

    // The errors that aren't silent are at these places, and each takes one sum to drop.
    spec low = next_lost(differ, 0, end)
    spec high = next_lost(differ, min(low + 1, end), end)
    prove every at in 0..max_size { e[at] == 0 or (at < end and (at == low or at == high)) }
    prove Int(has_reciprocal) + powers >= 2 + Int(low < end) + Int(high < end)
    spec wrong: [Int] =
      (if low < end { [low] } else { [] }) + (if high < end { [high] } else { [] })
    error_is_a_multiple(ours, e, wrong + [8], 9, has_reciprocal, powers)
    error_is_a_multiple(ours, e, wrong + [9], 8, has_reciprocal, powers)
    small_multiple_is_zero(ours, e[8])
    small_multiple_is_zero(ours, e[9])
  }
}
