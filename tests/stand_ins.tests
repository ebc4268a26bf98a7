// What a repair says that a lost word was heard as.

import random
import saywhere { Change, CheckWords, Codebook, LocationWords, Mishap, Repair }

import ./books { book_with_homophones, origin, usual_book }
import ./helpers { draw_square, mishaps, repair_of }

fn repair_to_origin(heard: Str, check_words: CheckWords = 2) -> Repair {
  repair = repair_of(usual_book(check_words).decode(heard))
  expect repair.square == origin and repair.is_checked
  repair
}

test "a word of the lost word's own place is blamed before the talk around it" {
  repair = repair_to_origin("Engine four, respond to walnut lemon pencil bookcase badger")
  expect repair.changes == [Change { number: 1, word: "tiger", mishap: :wrong("walnut") }]
  expect repair.ignored == ["engine", "four", "respond", "to"]
}

test "a word of another place isn't" {
  repair = repair_to_origin("engine camel lemon pencil bookcase badger")
  expect mishaps(repair) == [(1, Mishap.unknown("engine"))] and repair.ignored == ["camel"]
}

test "a word of a lost word's own place stands in for no other" {
  repair = repair_to_origin("tiger octopus bookcase badger pomegranate", 3)
  expect mishaps(repair) == [(2, Mishap.missed), (3, Mishap.wrong("octopus"))]
  expect repair.ignored.is_empty()
}

test "a first word that comes late doesn't change what stands in for a lost one" {
  (heard, mishap) = each(
    ("lemon pencil tiger krrsh badger", Mishap.unknown("krrsh")),
    ("lemon pencil krrsh badger tiger", Mishap.unknown("krrsh")),
    ("lemon pencil badger tiger krrsh", Mishap.missed),
  )
  expect mishaps(repair_of(usual_book().decode(heard)))
    == [(1, Mishap.out_of_order("tiger")), (4, mishap)]
}

test "a later word that's out of order ends the stretch where a lost one belongs" {
  expect mishaps(repair_to_origin("lemon pencil krrsh tiger sparrow badger"))
    == [(1, Mishap.out_of_order("tiger")), (4, Mishap.wrong("sparrow"))]
  expect mishaps(repair_to_origin("tiger krrsh badger dolphin pencil bookcase"))
    == [(2, Mishap.unknown("krrsh")), (5, Mishap.out_of_order("badger"))]
}

// Something that was heard and isn't one of the call's words, with the place that it's taken for.
data Stray { spelling: Text, place: Int? = none }

// The lost places between two words that got through, and what was heard there instead.
data Stretch { lost: List<Int> = [], strays: List<Stray> = [] }

// Returns which of the strays each lost word was heard as, by NOTES.md.
fn Stretch.stand_ins(self) -> List<Int?> {
  own = @lost.map(place => @strays.find_where(stray => stray.place == place))
  var chosen = copy own
  for n in 0..@lost.size {
    end = own[n + 1..].filter_map(at => at).min() else @strays.size
    for at in 0..end {
      if chosen[n] is none and not chosen.has(at) { chosen[n] = at }
    }
  }

  chosen
}

fn Stray.mishap(self) -> Mishap {
  if @spelling == "?" { return :missed }
  if @place is none { :unknown(@spelling) } else { :wrong(@spelling) }
}

// Returns a word of this place, or its homophone, that isn't the call's. In NOTES.md's arithmetic,
// p is 11 for this book.
fn wrong_word(edit rng: random.Rng, book: Codebook, call: [Text], n: Int, place: Int) -> Stray {
  ids = List.filled_by(11, d => if place < n { d * n + place } else { place * 11 + d })
  others = ids.map(id => book.words()[id]).filter(word => word != call[place])
  word = others[rng.below(others.size)]
  Stray { spelling: if rng.below(4) == 0 { "{word}ish" } else { word }, place }
}

test "each lost word is given what was heard where it belongs" (seed: u64) {
  check_words: CheckWords = each(2..=4)
  location_words: LocationWords = each(1..=8 - check_words)
  book = book_with_homophones(3, 3, location_words, check_words)
  var rng = random.new(seed)
  for _ in 0..50 {
    call = book.encode(draw_square(edit rng, book))
    lost = List.filled_by(1 + rng.below(check_words - 1), _ => rng.below(call.size))

    // The wrong words use up the other check words, and are mostly of lost places.
    var pool = ["?", "uh", "krrsh"].map(spelling => Stray { spelling })
    for _ in lost.size..check_words {
      place = if rng.below(4) == 0 { rng.below(call.size) } else { lost[rng.below(lost.size)] }
      pool.push(wrong_word(edit rng, book, call, location_words + 2, place))
    }

    var heard = List<Text>(), stretches = List<Stretch>(), stretch = Stretch {}
    for place in 0..=call.size {
      if lost.has(place) {
        stretch.lost.push(place)
        continue
      }

      stretch.strays = List.filled_by(rng.below(4), _ => pool[rng.below(pool.size)])
      heard.append(stretch.strays.map(stray => stray.spelling))
      if call.get(place) is some(word) { heard.push(word) }
      stretches.push(replace(edit stretch, Stretch {}))
    }

    check_blame(repair_of(book.decode(heard.join(" "))), stretches)
  }
}

fn check_blame(repair: Repair, stretches: [Stretch]) {
  var named = List<(Int, Mishap)>(), ignored = List<Text>()
  for stretch in stretches {
    stand_ins = stretch.stand_ins()
    for n, place in stretch.lost {
      mishap = stand_ins[n].map(at => stretch.strays[at].mishap()) else Mishap.missed
      named.push((place + 1, mishap))
    }

    for at, stray in stretch.strays {
      if not stand_ins.has(at) and stray.spelling != "?" { ignored.push(stray.spelling) }
    }
  }

  expect mishaps(repair) == named and repair.ignored == ignored
}
