# saywhere
A Stet package that turns a map square into a few words that survive a noisy radio. Three words give the square, and two more are Reed-Solomon check words. Any one wrong word, or any two missed words, is repaired exactly. For bad radios, a call can have three or four check words. If the words fit several squares equally well, it picks none, and says which word to ask for again.

Add it with `stet add PATH_TO_THIS_FOLDER fire/saywhere`, and then:

```stet
import fire/saywhere { Codebook, Grid, Options, Square }

fn main() {
  // 100 km on a side, in squares of 100 m. The fingerprint is that of the dispatcher's book.
  options = Options { expected_fingerprint: "db5e94161e" }
  book = Codebook.new(saywhere.starter_words, Grid { columns: 1000, rows: 1000 }, options)
  Console.print(book.encode(Square { column: 417, row: 11 }).join(" "))

  match book.decode("wallet breakfast trumpet sparrow library") {
    :exact(square) => Console.print("go to {square.column} {square.row}")
    :repeat(request) => Console.print("{request}")
    :repaired(repair) => {
      Console.print("REPAIRED to {repair.square.column} {repair.square.row}")
      for change in repair.changes { Console.print("{change}") }
      if not repair.is_checked { Console.print("UNCHECKED: no check word was left") }
      if repair.confirm is some(number) { Console.print("confirm word {number}") }
    }
  }
}
```
```text
walnut breakfast octopus sparrow library
REPAIRED to 417 11
word 1, "walnut", was heard as the similar "wallet"
word 3, "octopus", was wrongly heard as "trumpet"
confirm word 3
```

`stet run demo/main.stet` plays a radio drill, and `stet run demo/main.stet -- walnut octopus sparrow` decodes words of your own.

## Calls
| Call | What it does |
|-|-|
| `Codebook.new(words, grid, options)` | Chooses the words. `Options` has `location_words` (1 to 6, normally 3), `check_words` (2 to 4, normally 2) and `separation`, which is how unlike they must sound. A call can't have over eight words. `procedure_words` is radio talk to pass over, and is normally empty. `expected_fingerprint` refuses a book that doesn't match the other end's. Both ends need the same `location_words` and `separation`. |
| `book.encode(square)` | Returns the words to read out. |
| `book.decode(heard)` | Returns `:exact(square)`, `:repaired(repair)` or `:repeat(request)`. Words are separated by spaces, commas, full stops, ellipses, semicolons, slashes or em dashes. A lost word may be marked with `?` or just left out. |
| `book.decode(heard, repeated)` | The same, with the words that have been asked for or confirmed since, oldest first. If the last two are each unknown or a `?`, any request is for all of the words. |
| `book.words()` | Returns all of the chosen words. |
| `book.fingerprint()` | Returns ten letters and digits that stand for the grid, `location_words` and the chosen words. |

The word list is in the format of the CMU Pronouncing Dictionary, with lines such as `tiger T AY1 G ER0`. Words are chosen from the top, so put the ones that you want to say first, and a whole dictionary after them. A listed word that sounds close to a chosen one counts as that word, and any other word is a gap. Each place in a call has its own words, so a crew needn't know which ones it lost, and a call may be read out twice.

The starter list is enough for a million squares in three location words and up to four check words, or for 160 million in four and two. Its pronunciations were written by hand, and which sounds count as close is a judgment that hasn't been tried on a real radio.

It also knows jalapeño, theatre, pyjamas, moustache, omelette, yoghurt, catalogue, liquorice and jewellery, and matches each by sound to the spelling that's read out. Other spellings, such as "lunch box" for "lunchbox", are still gaps. A crew that can't get such a word is told to ask for the whole call, but it may be told to confirm that word however often it's repeated.

## Check the fingerprint
A call can't show that the two ends have different books. **So give every radio the dispatcher's fingerprint to expect,** and one that doesn't match is refused when it's set up:

```stet
import fire/saywhere { Codebook, Grid, Options }

fn main() {
  dispatch = Codebook.new(saywhere.starter_words, Grid { columns: 500, rows: 986 })
  Console.print(dispatch.fingerprint())

  // This radio has one column too many.
  options = Options { expected_fingerprint: "007A7E64A0" }
  _ = Codebook.new(saywhere.starter_words, Grid { columns: 501, rows: 986 }, options) catch e {
    Console.print("{e}")
  }
}
```
```text
007a7e64a0
the book's fingerprint is c1c6ea9900, and "007A7E64A0" was expected: compare the grid, the word list, location_words and separation
```

The failure is `BadSetup.wrong_fingerprint`, and case makes no difference. A fingerprint is the same in every version. It depends on just the columns, the rows, `location_words`, and the words that two check words would need, in order. Two books that differ in those share one about once in a trillion times. It guards against accidents, and not against forgery.

It leaves out `check_words`, `procedure_words` and words that are only matched by sound, so stations may differ in those. It also leaves out the words for a third and a fourth check word, so radios that use those should compare `book.words()` too.

**With none expected, nothing is compared, and a mismatched book can send a crew to the wrong square.** The dispatcher above reads out 28 93 as "angel hyena alligator backpack mystery", which on 501 by 986 is exact for 102 102. And on 1000 by 1000, a radio that adds "caramel(2) K AA1 R M AH0 L" to its list repairs the call for 617 466 to 892 764, as checked.

## Procedure words
Real calls come with talk around them, and any stray word makes a call a repair. So list your procedure words and call signs:

```stet
import fire/saywhere { Codebook, Grid, Options }

fn main() {
  options = Options { procedure_words: "Engine four, respond to, over, roger, say again, copy" }
  book = Codebook.new(saywhere.starter_words, Grid { columns: 1000, rows: 1000 }, options)

  heard = "Engine four, respond to tiger lemon pencil bookcase badger. Over."
  if book.decode(heard) is :exact(square) { Console.print("go to {square.column} {square.row}") }
}
```
```text
go to 0 0
```

The list is split into words as a hearing is, so case and punctuation make no difference, and "say again" lists two. They needn't be in the word list. Each is passed over wherever it comes, in a hearing or a repeat, as if it hadn't been said. Only that spelling is, so list both "four" and "4" if either may be written. The list changes no square's words, and each station may have its own.

**One of the book's own words is never passed over,** even if it's listed, since it may be part of the location. The call sign "Tiger" still makes a call a repair, and uses up a check word. So compare your call signs with `book.words()`, and do so again if you add check words. The starter list leaves out numbers and the words of fire radio.

## Choosing how many check words
Count a missed word as one and a wrong word as two. A call whose total is at most the number of check words gives exactly its square, and at one more it never gives another. Beyond that it can, which is what confirming is for. A repair names a word to confirm until two more words are clear than there are location words.

These rates are from bench/noise.stet, which plays a million calls for each crew and row, with the book above. A wrong word is any other of the book's, drawn at random. Both crews make every request, and the answers are as noisy as the call. One takes the first square that it's given, and the other confirms until `confirm` is none.

| Words lost, and wrong | Check words | Without confirming: wrong square | Has to ask | Confirming: wrong square | Has to ask | Words said in all |
|-|-:|-:|-:|-:|-:|-:|
| 5% and 1% | 2 | 0.028% | 1.1% | 0 in a million | 27% | 5.4 |
| | 3 | 0.003% | 0.3% | 0 in a million | 8% | 6.1 |
| | 4 | 0.0005% | 0.1% | 0 in a million | 2% | 7.0 |
| 15% and 5% | 2 | 1.1% | 14% | 1 in a million | 67% | 6.8 |
| | 3 | 0.35% | 8% | 0 in a million | 43% | 6.9 |
| | 4 | 0.10% | 4% | 0 in a million | 24% | 7.5 |
| 25% and 10% | 2 | 5.5% | 37% | 23 in a million | 88% | 9.9 |
| | 3 | 2.6% | 27% | 5 in a million | 74% | 9.2 |
| | 4 | 1.1% | 21% | 3 in a million | 58% | 9.0 |

- Have crews confirm, whatever the setting. It does far more against wrong squares than extra check words do.
- On good radios, two make the shortest calls. In a noisy cab, three take about as many words in all, and crews ask less often.
- Choose four where asking is slow or crews may not confirm. At 15% and 5%, that's a tenth of the wrong squares, and a third of the asking.
- Three or four also catch grids that differ on both sides, as below.

The noise here is made up, and strikes each word by itself. A burst that takes out several words in a row will do worse. And with any setting, three wrong words that happen to fit another square can leave none to confirm.

## Mixed radios
Extra words go on the end, so radios can be upgraded one at a time. A clean call between books that differ only in `check_words` is a checked repair to the right square, with none to confirm. Words that weren't sent are named as missed, and surplus ones are ignored. An upgraded radio may need a longer word list, which has to begin with the old one. Even so, a line that gives a chosen word another pronunciation can change what most words mean, so have it expect the old fingerprint. If it already had three check words, also check that the new `book.words()` begins with the old.

What mixed radios can't do:
- They get no more protection than the end with fewer check words has, against noise or against different grids.
- A clean call isn't `:exact`, unless its surplus words are all procedure words, so crews will see a repair each time. A radio with more check words also reads back `words` that the dispatcher didn't say.
- A radio with more check words can't tell that the last ones were never sent. After a damaged call it may ask for word 6 or 7, or name it to confirm, and it goes on doing so. If the dispatcher has no such word, have the whole call read again, and start afresh.
- They can't differ in `location_words` or `separation`. Only the fingerprint checks that, and without it they can give the wrong square, even as exact.

## What two check words can't do
- Two gaps use up both, so a wrong word among the rest can give the wrong square. Such a repair has `is_checked` false, and names a word to confirm.
- Two wrong words usually get a repeat or the right square. With the book above, and wrong words drawn from it at random, under 1% are repaired to a wrong square. So read every repair back, or confirm words until `confirm` is none.

## If the two ends have different grids
Expecting a fingerprint prevents this, so what follows is for radios that expect none. The check words cover the grid, so a clean call from another grid usually gets a request. Answering doesn't settle it, so if requests keep coming, compare the grids. A mismatch can still send a crew to the wrong square:
- If either end has just two check words, and both columns and rows differ, it can look like one wrong word, and give a checked repair. Between two such books that's so for call after call, as between 1000 by 1000 and 1005 by 996. Confirming doesn't undo it, but reading `words` back shows a word that the dispatcher didn't say.
- If columns and rows each differ by a multiple of the books' prime (see NOTES.md), the check words are the same, however many there are, and a call is exact for the wrong square. So it is between 1000 by 1000 and 1101 by 899.
- A grid with more squares may need more words, so even one more column can make `book.words()` longer. Between two such books, the check words may catch little, however many there are. Of the clean calls from 500 by 986, with two check words, 501 by 986 takes 18% as exact for a wrong square, and repairs 37% to one.
- A call that's damaged as well can be repaired to the wrong square, however little the grids differ. With as many words missed as there are check words, nothing is left to check the grid.

With two check words, over all pairs of different grids from 950 to 1,010 on a side, 4.7% of clean calls were repaired, and under 1 in a million were exact. The check words don't cover the word list or the options.

## What's proved
These hold for every codebook, with any number of check words. The proofs start once a text has been split into words, and their case and punctuation removed. They're the claims in saywhere.stet and vocabulary.stet, and the lemmas in proofs/promises/.

Of fingerprints:
- A book that's told which to expect is never made with another. Expecting its own gets no book refused, and changes nothing in it.
- Books that differ only in `check_words`, or only in `procedure_words`, have the same one. That other books have different ones is only tested.

Of procedure words:
- The words that are passed over are just the listed ones, apart from "?" and the book's own words. By default there are none.
- The answer is the same as if those hadn't been said, and none were listed. So a clean call stays `:exact` with them anywhere in it, and the rules below are about the words that are left.
- No list spoils a clean call that has no talk in it.
- A list gets no book refused, and changes none of its chosen words, and no square's words.

For a square's words, before any repeat:
- If they're heard as they were read out, `decode` gives that square, as `:exact`.
- If any one is replaced by another word, it gives that square as a checked repair, which names just that word.
- If any one or two are missed, it gives that square as a repair, which names just those words. Unknown words and question marks may come anywhere. With two missed and two check words, the repair is marked unchecked.
- Count a missed word as one and a replaced word as two. If the total is at most the number of check words, it gives that square. At one more, it gives that square or a request.

Of the square that's given, whatever was heard. Here a word counts as heard if it was spelled right or matched by sound, and the newest repeat of a place replaces what was heard there before.
- It's on the map.
- It has more of the heard words than any other square, so a tie picks none. If it lacks any of its words, that's so with the replaced words counted too.
- Count one for each of its words that wasn't heard, and one for each other word of the book that was. The total is at most the number of check words, and so is the number of different words heard for any one place.
- Before any repeat, a square that's within those two limits is always given, unless its words are out of order with none to spare.
- If the newest repeat of every place is a square's word, that square is given, whatever came before.
- It's only `:exact` if the first hearing is just its words, in order, and no repeat goes against them. Question marks don't count.
- A repair is marked checked just when more of its words were heard than there are location words. An unchecked one is only given if the first hearing has none of its words out of order.

Of what a repair says:
- Its `words` are those of its `square`. The ones that it doesn't name were in the first hearing, spelled right and in order.
- A word that it names really wasn't recognized in the first hearing, or was matched by sound, or came out of order, as the change says.
- It names as few words as it can, once it has as few as possible out of order. If the first hearing has all of its words, spelled right and in order, it names none, whatever came between them.
- Each repeat that goes against it is listed in `ignored`.
- It has none to confirm just when it has two more clear words than there are location words, or every word has been repeated. A word is clear if it's the newest repeat of its place. With no repeat, it has to be spelled right, with no other word heard for that place.

For any input:
- A word that's asked for, or is to be confirmed, is one that this book's calls have, and no repeat of it has been recognized yet.
- If the last two words of the repeats, apart from procedure words, are each unknown or a "?", no request is for just one word. That its reason stays the same is only tested.
- `decode` never panics. Nor does `encode`, which refuses just the squares that are off the map.

For a clean call from another grid, whose columns and rows are each within 10 of ours, **if both books have the same `words()`** and the same numbers of location words and check words:
- It's never `:exact`, with any repeats.
- Before any repeat, it gets a request if there are three or four check words, or if just one side differs.

Having the same word list isn't enough for that. Grids that are one column apart can have different `words()`, and then a wrong square can be exact, as "If the two ends have different grids" shows.

For two books with the very same list, grid and options, apart from `check_words`:
- The one with more begins with the other's chosen words, and each of its calls begins with the other's whole call.
- A clean call from either is a checked repair to its square at the other, with none to confirm. It names just the words that weren't sent.

That leaves out a radio with a longer list, and a call whose surplus words include a procedure word.

Of the chosen words, with distance as sounds.stet defines it:
- A codebook has a different word for each digit of each place.
- They're chosen from the top of the list. A word is only skipped if it can't be read out, or is too near one that was chosen before it. Which words can't be read out is only tested.
- Each is at least `separation` from all that were chosen before it, in every pronunciation that the list gives.
- A chosen word is always taken for itself. Another is only matched to a chosen one that's less than half the separation away.

## What's only tested
- Splitting a hearing or the procedure words into words, removing case and punctuation, in emoji form or not, putting accents in one form, and reading the word list.
- That `Codebook.new` accepts a list that's long enough, refuses a call of over eight words with that reason, and skips words that can't be read out. Some of its indexes are checked at run time.
- That a word near just one chosen word is matched to it, and that one near two is a gap. Also that a distance is the same in both directions.
- Which word is asked for or is to be confirmed, the reason that's given, and that answering leads to the square, even after two wrong words and a missed one. tests/model.tests compares the first three with a plain model of NOTES.md, for calls whose words are in order.
- The rest of a repair's `ignored` words, whether a lost word is called missed, unknown or wrong, and what it's said to have been heard as.
- Which line-up is taken when several are as good, such as which of two swapped words is named. tests/order.tests also compares repairs with a search of every line-up.
- That a call is only refused as out of order when no line-up has its words in order.
- That a fingerprint follows the recipe in NOTES.md, and so changes with the grid, `location_words` or the words. Also the reason that's given when it isn't the expected one.
- How seldom other grids give a square, and that the check words follow the arithmetic in NOTES.md.
- That the answers to 12,000 damaged calls, with two check words and no procedure words, don't change unnoticed.
- That the starter list's words, and the costs of swapping sounds, stay the same from one version to the next, and that it knows the other spellings.

## Speed
bench/main.stet uses a made-up list of 135,000 words, and 10 m squares for the whole Earth in six words. On one x86-64 core, making the codebook takes 0.2 s. A decode takes about 1 µs, and 10 µs more for each word that has to be matched by sound. With four check words, searching for wrong words adds up to 5 µs. Finding out that such a list is too short for a grid takes up to 8 s.
