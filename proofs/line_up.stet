// Why the search finds the best line-up, and what follows from that.

part of line_up

// Whether a line-up only has the first `places` places, and the first `count` heard words.
spec fn is_within(line_up: LineUp, places: Int, count: Int) -> Bool {
  every place in 0..max_size {
    if line_up[place] is some(at) { place < places and at < count }
  }
}

spec fn Candidate.is_sound(
  self,
  places: Int,
  count: Int,
  heard: [Heard],
  words: [Text],
  digits: Digits,
) -> Bool {
  is_in_order(@line_up, heard, digits)
    and is_within(@line_up, places, count)
    and (@score.in_order, @score.spelled_right) == worth(@line_up, heard, words)
    and 0 <= @score.low_places <= places * first_place_weight
    and -places * (1 << 56) <= @score.nearness <= 0
}

spec fn leads(
  leader: Candidate,
  places: Int,
  count: Int,
  heard: [Heard],
  words: [Text],
  digits: Digits,
) -> Bool {
  leader.is_sound(places, count, heard, words, digits) and every other: LineUp {
    if is_in_order(other, heard, digits) and is_within(other, places, count) {
      worth(other, heard, words) <= (leader.score.in_order, leader.score.spelled_right)
    }
  }
}

// The line-up that has these positions for its first places.
pub spec fn of(positions: [Int?]) -> LineUp {
  claim every place in 0..max_size { result[place] == position_for(positions, place) }

  p = positions
  [
    position_for(p, 0),
    position_for(p, 1),
    position_for(p, 2),
    position_for(p, 3),
    position_for(p, 4),
    position_for(p, 5),
    position_for(p, 6),
    position_for(p, 7),
  ]
}

spec fn position_for(positions: [Int?], place: Place) -> Size? {
  if place < positions.size and positions[place] is some(at) { Size.of(at) } else { none }
}

spec fn with_word(line_up: LineUp, place: Place, at: Size?) -> LineUp {
  var changed = line_up
  changed[place] = at
  changed
}

// A word is of no use to a line-up that doesn't reach its place.
proof fn a_word_is_passed(
  leaders: [Candidate; max_size + 1],
  at: Int,
  heard: [Heard],
  words: [Text],
  digits: Digits,
) {
  require 0 <= at < heard.size, words.size <= max_size
  require every n in 0..=words.size { leads(leaders[n], n, at, heard, words, digits) }

  claim every n in 0..=words.size {
    leads(leaders[n], n, at + 1, heard, words, digits)
      or (heard[at].guess is some(guess)
        and guess.place < n
        and heard[at].is_for(guess.place, digits))
  }
}

// The best line-up either lacks the newest word, or is the best before its place with that added.
proof fn a_word_is_added(
  shorter: Candidate,
  leader: Candidate,
  place: Place,
  places: Int,
  at: Size,
  heard: [Heard],
  words: [Text],
  digits: Digits,
) {
  require at < heard.size, heard[at].is_for(place, digits), place < places <= words.size <= max_size
  require leads(shorter, place, at, heard, words, digits),
    leads(leader, places, at, heard, words, digits)

  spec longer = shorter.followed_by(place, at, heard[at].spelling == words[place])

  claim leads(
    if longer.score > leader.score { longer } else { leader },
    places,
    at + 1,
    heard,
    words,
    digits,
  )

  worth_of_one_word(longer.line_up, shorter.line_up, place, heard, words)
  prove longer.is_sound(places, at + 1, heard, words, digits)
  prove every other: LineUp {
    if is_in_order(other, heard, digits) and is_within(other, places, at + 1) {
      worth(other, heard, words) <= (longer.score.in_order, longer.score.spelled_right)
        or worth(other, heard, words) <= (leader.score.in_order, leader.score.spelled_right)
    }
  } by {
    if other[place] == at {
      spec rest = with_word(other, place, none)
      prove is_in_order(rest, heard, digits) and is_within(rest, place, at)
      worth_of_one_word(other, rest, place, heard, words)
    } else {
      prove is_within(other, places, at)
    }
  }
}

proof fn worth_of_one_word(
  longer: LineUp,
  shorter: LineUp,
  place: Place,
  heard: [Heard],
  words: [Text],
) {
  require longer[place] is not none, shorter[place] is none
  require every p in 0..max_size { p == place or longer[p] == shorter[p] }

  spec before = worth(shorter, heard, words)

  claim worth(longer, heard, words)
    == (before.0 + 1, before.1 + Int(is_spelled_right(longer, heard, words, place)))
}

pub proof fn blame_follows_worth(line_up: LineUp, heard: [Heard], words: [Text], digits: Digits) {
  require words.size <= max_size, hearing.have_places_below(heard, words.size)
  require is_in_order(line_up, heard, digits)

  spec places = range_list(0, words.size)
  spec places_heard = places.count(place => hearing.has_word(heard, place, digits))
  spec kept = worth(line_up, heard, words)

  claim blame(line_up, heard, words, digits) == (places_heard - kept.0, words.size - kept.1)

  prove every place in words.size..max_size { line_up[place] is none }
  prove kept.0 == places.count(place => line_up[place] is not none) by { cases words.size }
  prove kept.1 == places.count(place => is_spelled_right(line_up, heard, words, place)) by {
    cases words.size
  }

  blame_is_the_rest(words.size, line_up, heard, words, digits)
}

proof fn blame_is_the_rest(
  end: Int,
  line_up: LineUp,
  heard: [Heard],
  words: [Text],
  digits: Digits,
) {
  require 0 <= end <= max_size, is_in_order(line_up, heard, digits)

  spec places = range_list(0, end)
  spec blamed = blame_before(end, line_up, heard, words, digits)

  claim blamed.0 + places.count(place => line_up[place] is not none)
    == places.count(place => hearing.has_word(heard, place, digits))
  claim blamed.1 + places.count(place => is_spelled_right(line_up, heard, words, place)) == end

  if end > 0 { blame_is_the_rest(end - 1, line_up, heard, words, digits) }
}

pub proof fn best_blames_least(heard: [Heard], words: [Text], digits: Digits, other: LineUp) {
  require words.size <= max_size, hearing.have_places_below(heard, words.size)
  require is_in_order(other, heard, digits)

  spec found = best(heard, words, digits)

  claim blame(found, heard, words, digits) <= blame(other, heard, words, digits)

  blame_follows_worth(found, heard, words, digits)

  // Both sides of the comparison are restated.
  blame_follows_worth(other, heard, words, digits)
}

// If it weren't, the line-up would be better with it.
pub proof fn a_word_left_out_was_swapped(
  heard: [Heard],
  words: [Text],
  digits: Digits,
  place: Place,
) {
  require words.size <= max_size, hearing.have_places_below(heard, words.size)

  spec found = best(heard, words, digits)

  require found[place] is none, hearing.has_word(heard, place, digits)

  claim any other in 0..max_size { hearing.were_swapped(heard, digits, place, other) }

  if heard.find_where(each => each.is_for(place, digits)) is some(at) {
    spec longer = with_word(found, place, at)
    worth_of_one_word(longer, found, place, heard, words)

    // It's worth more than the best, so it can't be in order.
    prove not is_in_order(longer, heard, digits)
    prove every other in 0..max_size {
      if found[other] is some(other_at) and (other < place) == (other_at > at) {
        hearing.were_swapped(heard, digits, place, other)
      }
    }
  }
}

// Whether a line-up has every word that was heard, and has it spelled right if any copy is.
pub spec fn is_ideal(line_up: LineUp, heard: [Heard], words: [Text], digits: Digits) -> Bool {
  is_in_order(line_up, heard, digits) and every place in 0..min(words.size, max_size) {
    every each in heard {
      if each.is_for(place, digits) {
        line_up[place] is not none
          and (each.spelling != words[place] or is_spelled_right(line_up, heard, words, place))
      }
    }
  }
}

pub proof fn best_matches_ideal(heard: [Heard], words: [Text], digits: Digits, ideal: LineUp) {
  require words.size <= max_size, hearing.have_places_below(heard, words.size)
  require is_ideal(ideal, heard, words, digits)

  spec found = best(heard, words, digits)

  claim every place in 0..max_size {
    (found[place] is none) == (ideal[place] is none)
      and is_spelled_right(found, heard, words, place)
        == is_spelled_right(ideal, heard, words, place)
  }

  prove every place in 0..max_size {
    (found[place] is none or ideal[place] is not none)
      and (not is_spelled_right(found, heard, words, place)
        or is_spelled_right(ideal, heard, words, place))
  }

  prove worth(ideal, heard, words) <= worth(found, heard, words)
}
