// Compares `decode` with a plain reading of README.md and NOTES.md, which searches every square and
// doesn't solve for any. The calls have two location words, and their places are always heard in
// order.

import random
import saywhere { Ask, CheckWords, Codebook, Grid, Outcome, Reason, Request, Square }

import ./books { book_for, book_with_homophones }

// A word that a crew heard, as the chosen word that it stands for.
data Said { word: Text, is_by_sound: Bool }

// What was heard for one place, at first and in repeats.
data Hearing { first: List<Said>, repeats: List<Said> }

// From most in doubt to least.
type Doubt = missing | contested | by_sound | clear | repeated

// Searches for the check digits that NOTES.md's arithmetic asks for. The prime is 11.
fn call_for(book: Codebook, number: Int, check_words: CheckWords) -> List<Text> {
  Grid { columns, rows } = book.grid
  for checks in 0..121 {
    d = [number / 11, number % 11, checks / 11, checks % 11]
    if (d.sum() + columns + rows) % 11 != 0 { continue }
    if (d[1] + 2 * d[2] + 3 * d[3] + 8 * columns + 9 * rows) % 11 != 0 { continue }
    var call = List.filled_by(4, place => book.words()[4 * d[place] + place])
    extras = [
      d[1] + 4 * d[2] + 9 * d[3] + 64 * columns + 81 * rows,
      2520 * d[0] + 1260 * d[1] + 840 * d[2] + 630 * d[3] + 280 * columns + 252 * rows,
    ]
    for sum in extras[..check_words - 2] { call.push(book.words()[call.size * 11 + sum % 11]) }
    return call
  }

  panic("no check digits fit")
}

fn Said.spelling(self) -> Text {
  if @is_by_sound { "{@word}ish" } else { @word }
}

fn text_of(said: [Said]) -> Text { said.map(each => each.spelling()).join(" ") }

// It's as if a listed spelling hadn't been said, unless it's one of the book's own words.
fn without_talk(said: [Said], listed: [Text]) -> List<Said> {
  said.filter(each => not (each.is_by_sound and listed.has(each.spelling())))
}

fn Hearing.words(self) -> List<Text> {
  if @repeats.last() is some(newest) { return [newest.word] }
  Set.of(@first.map(said => said.word)).keys()
}

fn Hearing.doubt(self) -> Doubt {
  if not @repeats.is_empty() { return :repeated }
  if @first.is_empty() { return :missing }
  if @words().size > 1 { return :contested }
  if @first.all(said => said.is_by_sound) { :by_sound } else { :clear }
}

// Returns the number of the first word with the first of these doubts that any has.
fn first_with(places: [Hearing], doubts: [Doubt]) -> Int? {
  for doubt in doubts {
    if places.find_where(place => place.doubt() == doubt) is some(at) { return at + 1 }
  }

  none
}

// These stand for no word of the book.
const gaps: List<Text> = ["?", "krrsh"]

fn request(number: Int?, reason: Reason, answers: [Said]) -> Outcome {
  is_in_vain = answers.last_items(2).count(said => gaps.has(said.word)) == 2
  ask = if number is some(wanted) and not is_in_vain { Ask.word(wanted) } else { Ask.all }
  :repeat(Request { ask, reason })
}

fn to_confirm(places: [Hearing], call: [Text]) -> Int? {
  counted = places.flat_map(place => place.words())
  unheard = call.find_where(word => not counted.has(word))
  at = unheard else return first_with(places, [:contested, :by_sound])
  for place in at..call.size {
    if not counted.has(call[place]) and places[place].doubt() != :repeated { return place + 1 }
  }

  first_with(places, [:contested, :by_sound, :clear])
}

fn clear_words(places: [Hearing], call: [Text]) -> Int {
  places.count(place => place.doubt() is :clear | :repeated and call.has(place.words()[0]))
}

// Whether the check words could repair the call if no repeat replaced anything.
fn fits_all_that_was_said(places: [Hearing], call: [Text]) -> Bool {
  said = places.map(place => Set.of((place.first + place.repeats).map(each => each.word)).keys())
  words = said.flat_map(each => each)
  fit = call.count(word => words.has(word))
  check_words = call.size - 2
  (call.size - fit) + (words.size - fit) <= check_words
    and said.all(each => each.size <= check_words)
}

// `calls` has the words for every number that two words can give, and the map has the first 99.
// `repeated` has the repeats of each place in turn, with gaps among them.
fn check(
  book: Codebook,
  calls: [List<Text>],
  listed: [Text],
  with_talk: [Hearing],
  repeated: [Said],
) {
  outcome = book.decode(text_of(with_talk.flat_map(place => place.first)), text_of(repeated))
  answers = without_talk(repeated, listed)
  places = with_talk.map(place => Hearing {
    first: without_talk(place.first, listed),
    repeats: without_talk(place.repeats, listed),
  })

  heard = text_of(places.flat_map(place => place.first))
  counted = places.flat_map(place => place.words())
  check_words = places.size - 2
  places_heard = places.count(place => place.doubt() != :missing)
  if places_heard < 2 {
    wanted = if places_heard == 1 { first_with(places, [:missing]) } else { none }
    expect outcome == request(wanted, :too_few_words, answers)
    return
  }

  fits = calls.map(call => call.count(word => counted.has(word)))
  best = fits.find_max_by(fit => fit) else panic("no calls")
  lost = places.size - fits[best]
  stray = counted.size - fits[best]
  if lost + stray > check_words or places.any(place => place.words().size > check_words) {
    wanted = first_with(places, [:missing, :contested, :by_sound, :clear])
    expect outcome == request(wanted, :words_disagree, answers)
    return
  }

  expect fits.count(fit => fit == fits[best]) == 1
  square = Square { column: best % 11, row: best / 11 }
  overruled = places.flat_map(place => place.repeats).filter(said => not calls[best].has(said.word))
  if best >= 99 {
    wanted = first_with(places, [:missing, :contested, :by_sound])
    expect outcome == request(wanted, :off_the_map, answers)
  } else if lost > 0 and not fits_all_that_was_said(places, calls[best]) {
    expect outcome == request(to_confirm(places, calls[best]), :words_disagree, answers)
  } else if heard == calls[best].join(" ") and overruled.is_empty() {
    expect outcome == :exact(square)
  } else {
    is_clear = clear_words(places, calls[best]) >= 4
    expect outcome is :repaired(repair)
      and repair.square == square
      and repair.words == calls[best]
      and repair.ignored.last_items(overruled.size).join(" ") == text_of(overruled)
      and repair.is_checked == (fits[best] > 2)
      and repair.confirm == if is_clear { none } else { to_confirm(places, calls[best]) }
  }
}

// Most words are right, so that each outcome is common.
fn some_words(edit rng: random.Rng, count: Int, right: Str, others: [Text]) -> List<Said> {
  List.filled_by(count, _ => Said {
    word: if rng.below(4) == 0 { others[rng.below(others.size)] } else { right },
    is_by_sound: rng.below(6) == 0,
  })
}

// Half of the time, puts a few gaps among the repeats, and mostly near their end.
fn with_gaps(edit rng: random.Rng, repeats: [Said]) -> List<Said> {
  var said = copy repeats
  for _ in 0..rng.below(2) * (1 + rng.below(3)) {
    gap = Said { word: gaps[rng.below(gaps.size)], is_by_sound: false }
    said.insert(said.size - rng.below(min(said.size, 2) + 1), gap)
  }

  said
}

// Lists half of the words that a book can choose, and half of their homophones.
fn some_procedure_words(edit rng: random.Rng) -> List<Text> {
  chosen = book_for(11, 9, 2, 4).words().flat_map(word => [word, "{word}ish"])
  chosen.filter(_ => rng.below(2) == 0)
}

test "what's picked, or asked for, agrees with a search of the map" (seed: u64) {
  check_words: CheckWords = each(2..=4)
  var rng = random.new(seed)
  listed: List<Text> = if each(false, true) { some_procedure_words(edit rng) } else { [] }
  book = book_with_homophones(11, 9, 2, check_words, listed.join(" "))
  calls = List.filled_by(121, number => call_for(book, number, check_words))
  choices = List.filled_by(2 + check_words, place => calls.map(call => call[place]))

  for _ in 0..100 {
    sent = calls[rng.below(calls.size)]
    (losses, repeats) = (rng.below(6), rng.below(6))
    var places = List<Hearing>()
    for place, word in sent {
      times = if rng.below(10) < losses { 0 } else { [1, 1, 1, 1, 1, 2, 2, 3][rng.below(8)] }
      again = if 1 + rng.below(4) < repeats { 1 + rng.below(2) } else { 0 }
      first = some_words(edit rng, times, word, choices[place])
      places.push(Hearing { first, repeats: some_words(edit rng, again, word, choices[place]) })
    }

    check(book, calls, listed, places, with_gaps(edit rng, places.flat_map(place => place.repeats)))
  }
}
