# saywhere
saywhere is a Stet package for fire dispatchers who read locations out to crews in noisy cabs. It turns a map square into a *call* of five words, and turns what the crew heard back into the square. Three words give the square and two are check words, so any one wrong word, or any two missed words, is repaired. If several squares fit equally well, it picks none, and says which word to ask for again.

## What a station must do
1. **Give every radio the dispatcher's fingerprint to expect.** Each end makes a *book* of words for its grid. A call can't show that two books differ, and [a mismatched one can send a crew to the wrong square](#if-the-books-dont-match).
2. **Have crews confirm.** Read every repair back, or ask for the word that `confirm` names until it's none.
3. **List your [procedure words](#procedure-words) and call signs.** With the starter list, include "service" and "rapid", which are otherwise taken for "circus" and "rabbit".
4. **Keep the book's own words out of your radio talk.** Compare your call signs with `book.words()`, and do so again if you add check words. "Snorkel", "window" and "balcony" are among those chosen from the starter list.

## Example
In your project, run `stet add PATH_TO_THIS_FOLDER fire/saywhere`. Save this as src/main.stet, and run it with `stet run src/main.stet`.

```stet
import fire/saywhere { Codebook, Grid, Options, Outcome, Square }

fn show(outcome: Outcome) {
  match outcome {
    :exact(square) => Console.print("go to {square.column} {square.row}")
    :repeat(request) => Console.print("{request}")
    :repaired(repair) => {
      Console.print("REPAIRED to {repair.square.column} {repair.square.row}")
      for change in repair.changes { Console.print("  {change}") }
      if not repair.is_checked { Console.print("  UNCHECKED: no check word was left") }
      if repair.confirm is some(number) { Console.print("  confirm word {number}") }
    }
  }
}

fn main() {
  // This is 100 km on a side, in squares of 100 m.
  grid = Grid { columns: 1000, rows: 1000 }
  options = Options {
    expected_fingerprint: "db5e94161e",  // This is `fingerprint()` of the dispatcher's book.
    procedure_words: "Engine four, respond to, in service, rapid, over",
  }

  book = Codebook.new(saywhere.starter_words, grid, options)
  Console.print(book.encode(Square { column: 417, row: 11 }).join(" "))

  show(book.decode("Engine four, respond to walnut breakfast octopus sparrow library. Over."))
  show(book.decode("walnut ? trumpet sparrow library"))

  heard = "walnut breakfast biscuit sparrow library"
  show(book.decode(heard))
  show(book.decode(heard, "octopus"))  // The dispatcher has repeated word 3.
}
```
```text
walnut breakfast octopus sparrow library
go to 417 11
say again word 3: the words don't agree on one square
REPAIRED to 417 11
  word 3, "octopus", was wrongly heard as "biscuit"
  confirm word 3
REPAIRED to 417 11
  word 3, "octopus", was wrongly heard as "biscuit"
```

In this folder, `stet run demo/main.stet` plays a radio drill, and `stet run demo/main.stet -- walnut octopus sparrow` decodes words of your own.

## Using it
| Function | What it does |
|-|-|
| `Codebook.new(words, grid, options)` | It chooses a book's words from a word list. A square is just a column and a row, so you convert coordinates yourself. |
| `book.encode(square)` | It returns the words to read out. |
| `book.decode(heard)` | It takes text, typed or from a speech recognizer, and returns `:exact(square)`, `:repaired(repair)` or `:repeat(request)`. |
| `book.decode(heard, repeated)` | It does the same, with the words that have been repeated since, oldest first. After a request for all of the words, start afresh. |
| `book.words()` | It returns all of the chosen words. |
| `book.fingerprint()` | It returns ten letters and digits that stand for the book. |

`Options` also has `location_words` (1 to 6, normally 3), `check_words` (2 to 4, normally 2) and `separation`, which is how unlike the words must sound. A call can't have over eight words.

Words are separated by spaces, commas, full stops, ellipses, semicolons, slashes or em dashes. Each place in a call has its own words, so a lost word may be marked with `?` or just left out, and a call may be read out twice.

### The word list
A list is in the format of the CMU Pronouncing Dictionary, with lines such as `tiger T AY1 G ER0`. Words are chosen from the top, so put the ones that you want to say first, and a whole dictionary after them. A listed word that sounds close to a chosen one counts as that word, and any other word is a *gap*.

The starter list is enough for a million squares in three location words and up to four check words, or for 160 million in four and two. It leaves out numbers and directions. Its pronunciations were written by hand, and which sounds count as close hasn't been tried on a real radio. It also knows jalapeño, theatre, pyjamas, moustache, omelette, yoghurt, catalogue, liquorice and jewellery. Other spellings, such as "lunch box" for "lunchbox", are gaps, and a crew may be told to confirm such a word however often it's repeated.

### Procedure words
Any stray word makes a call a repair, unless it's in `procedure_words`. That list is split into words as a hearing is, so "say again" lists two. They needn't be in the word list, and each station may have its own.
- Only the listed spelling is passed over, so list both "four" and "4". That goes for apostrophes too: "that's" doesn't cover "that’s", with a curly one.
- One of the book's own words is never passed over, since it may be part of the location. The call sign "Tiger" still makes a call a repair, and uses up a check word.

## When a crew can get the wrong square
These examples use the starter list on 1000 by 1000.
- **Two gaps use up two check words,** so a wrong word among the rest can't be seen. Such a repair has `is_checked` false, and names a word to confirm.
- **Talk with no location in it can give a square.** "smoke from the window, balcony and library" is an unchecked repair to 615 31.
- **Two wrong words can fit another square.** With two check words and wrong words drawn at random, under 1% do. The call for 417 11, heard as "tiger camel octopus sparrow library", is a checked repair to 417 1. Confirming usually shows that, but if both words are misheard the same way again, it ends on 417 1 with none to confirm.
- **Three wrong words that fit another square can leave none to confirm,** with any number of check words.

## Choosing how many check words
Each check word makes up for a missed word, and each two for a wrong one. bench/noise.stet plays a million calls for each crew and row below. A wrong word is any other of the book's, and repeats are as noisy as the call. One crew takes the first square that it's given, and the other confirms.

| Words lost, and wrong | Check words | Without confirming: wrong square | Has to ask | Confirming: wrong square | Has to ask | Words said in all |
|-|-:|-:|-:|-:|-:|-:|
| 5% and 1% | 2 | 0.028% | 1.1% | 0 in a million | 27% | 5.4 |
| | 3 | 0.003% | 0.3% | 0 in a million | 8% | 6.1 |
| | 4 | 0.0005% | 0.1% | 0 in a million | 2% | 7.0 |
| 15% and 5% | 2 | 1.1% | 14% | 1 in a million | 67% | 6.8 |
| | 3 | 0.35% | 8% | 0 in a million | 43% | 6.9 |
| | 4 | 0.10% | 4% | 0 in a million | 24% | 7.5 |
| 25% and 10% | 2 | 5.5% | 37% | 23 in a million | 88% | 9.9 |
| | 3 | 2.6% | 27% | 5 in a million | 74% | 9.2 |
| | 4 | 1.1% | 21% | 3 in a million | 58% | 9.0 |

Confirming does far more than extra check words do. Two suit good radios, three suit a noisy cab, and four suit crews who can't ask quickly or may not confirm.

**Every rate and time on this page is for the book that was measured,** which here is the starter list on 1000 by 1000. Others can do much worse. On 36 by 36, the "1 in a million" was about 40. The noise is also made up, and strikes each word by itself, so a burst will do worse.

### Upgrading radios one at a time
Extra check words go on the end, so the two ends may differ in `check_words`. Words that weren't sent are named as missed, and surplus ones are ignored. If an upgraded radio needs a longer word list, that has to begin with the old one.
- Mixed radios get no more protection than the end with fewer check words has, against noise or a different grid.
- A clean call is a repair, unless its surplus words are all procedure words. A radio with more check words also reads back `words` that the dispatcher didn't say.
- After a damaged call, that radio may keep wanting a word 6 or 7 that was never sent. Then have the whole call read again, and start afresh.

## If the books don't match
Both ends need the same grid, `location_words`, `separation` and chosen words. Taking a word out of the list, or adding another pronunciation of a chosen one, can change what most words mean.

A book whose fingerprint isn't the expected one is refused with `BadSetup.wrong_fingerprint`. A fingerprint is the same in every version, and covers just the grid, `location_words` and the words that two check words need. **So radios with three or four check words should also compare `book.words()`,** where the longer has to begin with the shorter. Two books that differ in what it covers share one about once in a trillion times. It guards against accidents, and not against forgery.

**With no fingerprint expected, nothing is compared.** The check words cover the grid, but not the word list or the options. A clean call from another grid usually gets a request that no repeat settles, so if requests keep coming, compare the grids. But each of these gives a wrong square:

| How the books differ | What can happen |
|-|-|
| They have another word list, `location_words` or `separation`. | A call can be exact or a checked repair. A radio that adds "caramel(2) K AA1 R M AH0 L" to the starter list repairs the call for 617 466 to 892 764. |
| One grid needs more words, which even one more column can cause. | Any number of check words may catch little. With two, 501 by 986 takes 18% of the clean calls from 500 by 986 as exact, and repairs 37% to a wrong square. |
| Both sides differ, and either end has just two check words. | Call after call can be a checked repair, as between 1000 by 1000 and 1005 by 996. Confirming doesn't undo it, but reading `words` back shows it. |
| Each side differs by a multiple of the books' prime, which NOTES.md defines. | A call is exact with any number of check words, as between 1000 by 1000 and 1101 by 899. |
| The grids differ at all, and the call is damaged too. | It can be repaired to a wrong square. With as many words missed as there are check words, nothing checks the grid. |

With two check words, over all pairs of different grids from 950 to 1,010 on a side, 4.7% of clean calls were repaired, and under 1 in a million were exact.

## What's proved
These hold for every book, with any number of check words. The proofs start once a text has been split into words, and their case and punctuation removed. They're the claims in saywhere.stet and vocabulary.stet, and the lemmas in proofs/promises/.

**A call is repaired.** These hold before any repeat.
- A square's words, heard as they were read out, give that square as `:exact`.
- With any one replaced, they give it as a checked repair. With any one or two missed, they give it as a repair, even among unknown words and question marks. Either names just those words.
- Count a missed word as one and a replaced word as two. If the total is at most the number of check words, they give that square. At one more, they give that square or a request.

**The square that's given fits best.** Here a word counts as heard if it was spelled right or matched by sound, and the newest repeat of a place replaces what was heard there before.
- It's on the map, and has more of the heard words than any other square. If it lacks any of its words, that's so with the replaced words counted too.
- Count one for each of its words that wasn't heard, and one for each other word of the book that was, with copies counted once. The total is at most the number of check words, and so is the number of different words heard for any one place. Before any repeat, a square within those limits is always given, unless its words are out of order with none to spare.
- If the newest repeat of every place is a square's word, that square is given.
- It's only `:exact` if the first hearing is just its words, in order, and no repeat goes against them. Question marks don't count.

**A repair tells the truth.**
- It's marked checked just when more of its words were heard than there are location words. An unchecked one had none of its words out of order in the first hearing.
- Its `words` are its square's. Those that it doesn't name were in the first hearing, spelled right and in order. Those that it names really weren't recognized there, or were matched by sound, or came out of order, as it says.
- It names as few words as it can, once it has as few as possible out of order. It lists each repeat that goes against it in `ignored`.
- It has none to confirm just when it has two more clear words than there are location words, or every word has been repeated. A word is clear if it's the newest repeat of its place. With no repeat, it has to be spelled right, with no other word heard for that place.

**Any input gets an answer.**
- `decode` never panics. Nor does `encode`, which refuses just the squares that are off the map.
- A word that's asked for, or is to be confirmed, is one that this book's calls have, and no repeat of it has been recognized yet.
- If the last two words of the repeats, apart from procedure words, are each unknown or a "?", no request is for just one word.

**Procedure words do no harm.**
- The words that are passed over are just the listed ones, apart from "?" and the book's own words. By default there are none.
- The answer is the same as if those hadn't been said, in a hearing or a repeat, so the other promises are about the words that are left.
- No list spoils a clean call, gets a book refused, or changes its chosen words or any square's.

**Books are checked against each other.**
- A book that's told which fingerprint to expect is never made with another. Expecting its own gets no book refused, and changes nothing in it. Books that differ only in `check_words`, or only in `procedure_words`, have the same one.
- A clean call from another grid, with each side within 10 of ours, is never `:exact`. Before any repeat, it gets a request if there are three or four check words, or if just one side differs. This only holds if both books have the same `words()`, and the same numbers of location words and check words. The same word list isn't enough.
- Of two books that differ only in `check_words`, the one with more begins with the other's chosen words, and its calls begin with the other's. A clean call from either is a checked repair to its square at the other, which has none to confirm and names just the words that weren't sent. This leaves out a radio with a longer list, and surplus words that are procedure words.

**The chosen words sound unlike each other,** with distance as sounds.stet defines it.
- There's a different one for each digit of each place. Each is at least `separation` from all that were chosen before it, in every pronunciation that the list gives.
- They're chosen from the top of the list, and a word is only skipped if it can't be read out or is too near an earlier choice.
- A chosen word is always taken for itself. Another is only matched to one that's less than half the separation away.

## What's only tested
The rest is tested, and isn't proved:
- Text is split and spelled as NOTES.md says, and the word list is read right.
- `Codebook.new` accepts a list that's long enough, skips just the words that can't be read out, and gives the right reason when it refuses. Some of its indexes are checked at run time.
- A word near just one chosen word is matched to it, one near two is a gap, and a distance is the same in both directions.
- The right word is asked for or named to confirm, with the right reason, which two gaps don't change. Answering leads to the square, even after two wrong words and a missed one.
- A repair has the right `ignored` words, calls a lost word missed, unknown or wrong as it should, and says what it was heard as. It names the right one of two swapped words, and a call is only refused as out of order if it can't be lined up in order.
- The check words and the fingerprint follow the recipes in NOTES.md, so other books have other fingerprints, and other grids seldom give a square.
- The starter list knows its other spellings. versions.tests pins its chosen words, the costs of swapping sounds, and the answers to 12,000 damaged calls.

To check all of this, run `stet prove --thorough` and `stet test --thorough --scripts`.

## Speed
bench/main.stet uses a made-up list of 135,000 words, and 10 m squares for the whole Earth in six words. On one x86-64 core, making that book takes 0.2 s. A decode takes about 1 µs, and 10 µs more for each word that has to be matched by sound. With four check words, searching for wrong words adds up to 5 µs. Finding out that such a list is too short for a grid takes up to 8 s, and a book of 260,000 words took two minutes to make.
