# saywhere
A Stet package that turns a map square into a few words that survive a noisy radio. Three words give the square, and two more are Reed-Solomon check words. Any one wrong word, or any two missed words, is repaired exactly. If the words fit several squares equally well, it picks none, and says which word to ask for again.

Add it with `stet add PATH_TO_THIS_FOLDER fire/saywhere`, and then:

```stet
import fire/saywhere { Codebook, Grid, Square }

fn main() {
  // 100 km on a side, in squares of 100 m. Both ends need the same list, grid and options.
  book = Codebook.new(saywhere.starter_words, Grid { columns: 1000, rows: 1000 })
  Console.print(book.encode(Square { column: 417, row: 11 }).join(" "))

  match book.decode("wallet breakfast trumpet sparrow library") {
    :exact(square) => Console.print("go to {square.column} {square.row}")
    :repeat(request) => Console.print("{request}")
    :repaired(repair) => {
      Console.print("REPAIRED to {repair.square.column} {repair.square.row}")
      for change in repair.changes { Console.print("{change}") }
      if not repair.is_checked { Console.print("UNCHECKED: no check word was left") }
      if repair.confirm is some(number) { Console.print("confirm word {number}") }
    }
  }
}
```
```text
walnut breakfast octopus sparrow library
REPAIRED to 417 11
word 1, "walnut", was heard as the similar "wallet"
word 3, "octopus", was wrongly heard as "trumpet"
confirm word 3
```

`stet run demo/main.stet` plays a radio drill, and `stet run demo/main.stet -- walnut octopus sparrow` decodes words of your own.

## Calls
| Call | What it does |
|-|-|
| `Codebook.new(words, grid, options)` | Chooses the words. `Options` has `location_words` (1 to 6, normally 3) and `separation`, which is how unlike they must sound. |
| `book.encode(square)` | Returns the words to read out. |
| `book.decode(heard)` | Returns `:exact(square)`, `:repaired(repair)` or `:repeat(request)`. A lost word may be marked with `?` or just left out. |
| `book.decode(heard, repeated)` | The same, with the words that have been asked for or confirmed since, oldest first. |
| `book.words()` | Returns all of the chosen words. |

The word list is in the format of the CMU Pronouncing Dictionary, with lines such as `tiger T AY1 G ER0`. Words are chosen from the top, so put the ones that you want to say first, and a whole dictionary after them. A listed word that sounds close to a chosen one counts as that word, and any other word is a gap. Each place in a call has its own words, so a crew needn't know which ones it lost, and a call may be read out twice.

The starter list is enough for a million squares in five words, or 60 million in six. Its pronunciations were written by hand, and which sounds count as close is a judgment that hasn't been tried on a real radio.

## What two check words can't do
- Two gaps use up both, so a wrong word among the rest can give the wrong square. Such a repair has `is_checked` false, and names a word to confirm.
- Two wrong words usually get a repeat or the right square. With the book above, and wrong words drawn from it at random, under 1% are repaired to a wrong square. So read every repair back, or confirm words until `confirm` is none.

## If the two ends have different grids
The check words cover the grid, so a clean call from another grid usually gets a request. Answering doesn't settle it, so if requests keep coming, compare the grids. A mismatch can still send a crew to the wrong square:
- If both columns and rows differ, it can look like one wrong word, and give a checked repair. Between two such books that's so for call after call, as between 1000 by 1000 and 1005 by 996. Confirming doesn't undo it, but reading `words` back shows a word that the dispatcher didn't say.
- If columns and rows each differ by a multiple of the books' prime (see NOTES.md), the check words are the same, and a call is exact for the wrong square. So it is between 1000 by 1000 and 1101 by 899. Books with different primes can also agree by chance.
- A call that's damaged as well can be repaired to the wrong square, however little the grids differ. With two words missed, nothing is left to check the grid.

Over all pairs of different grids from 950 to 1,010 on a side, 4.7% of clean calls were repaired, and under 1 in a million were exact. The check words don't cover the word list or the options.

## What's proved
These hold for every codebook. The proofs start once a text has been split into words, and their case and punctuation removed. They're the claims in saywhere.stet and vocabulary.stet, and the lemmas in proofs/promises.stet.

For a square's words, before any repeat:
- If they're heard as they were read out, `decode` gives that square, as `:exact`.
- If any one is replaced by another word, it gives that square as a checked repair, which names just that word.
- If any one or two are missed, it gives that square as a repair, which names just those words. Unknown words and question marks may come anywhere. With two missed, the repair is marked unchecked.

For anything that's heard, with any repeats:
- `:exact` is only given if the words first heard, apart from question marks, are just the square's words, in order, and no repeat goes against them. A repair lists each repeat that goes against it in `ignored`.
- A repair's `words` are those of its `square`. The ones that it doesn't name were heard as they're spelled, and in order. One that it names really wasn't recognized, or was matched by sound, or came out of order, as the change says.
- No way to line up the first hearing with a repair's words has fewer of them out of order, or as few and fewer named. If it has all of them, spelled right and in order, the repair names none, whatever else came between.
- A repair is marked checked just when at most one of its words wasn't heard, or was replaced by a repeat. An unchecked one is only given if its words in the first hearing can all be lined up in order, so otherwise there's a request.
- A square that's picked has more of the heard words than any other on the map, so a tie picks none. That's so when the newest repeat of a place replaces what was heard there. Unless the square then has all of its words, it's also so when the replaced words are counted.
- If the newest repeat of every place is a square's word, that square is given, whatever came before.
- A word that's asked for, or is to be confirmed, is one of the call's, and no repeat of it has been recognized yet.
- A square that's returned is on the map.
- `decode` never panics. Nor does `encode`, which refuses just the squares that are off the map.

For a clean call from a book with the same chosen words, but another grid:
- If columns and rows each differ by 10 or less, it's never `:exact`, with any repeats. If just one of them differs, it gets a request before any repeat.

Of the words, with distance as sounds.stet defines it:
- A codebook has a different word for each digit of each place.
- Each chosen word is at least `separation` from all that were chosen before it, however the list says them.
- A chosen word is always taken for itself. Another is only matched to a chosen one that's less than half the separation away.

## What's only tested
- Splitting a text into words, removing case and punctuation, putting accents in one form, and reading the word list.
- That `Codebook.new` accepts a list that's long enough, takes the earliest words that it can, and passes over those that can't be read out. Some of its indexes are checked at run time.
- That a word near just one chosen word is matched to it, and that one near two is a gap. Also that a distance is the same in both directions.
- Which word is asked for or is to be confirmed, the reason that's given, and that answering leads to the square, even after two wrong words and a missed one. tests/model.tests compares the first three with a plain model of NOTES.md, for calls whose words are in order.
- The rest of a repair's `ignored` words, and whether a lost word is called missed, unknown or wrong.
- Which line-up is taken when several are as good, such as which of two swapped words is named. tests/order.tests also compares repairs with a search of every line-up.
- That a call is only refused as out of order when no line-up has its words in order.
- How seldom other grids give a square, and that the check words follow the arithmetic in NOTES.md.
- That the starter list's words, and the costs of swapping sounds, stay the same from one version to the next.

## Speed
bench/main.stet uses a made-up list of 135,000 words, and 10 m squares for the whole Earth in six words. On one x86-64 core, making the codebook takes 0.2 s. A decode takes about 1 µs, and 10 µs more for each word that has to be matched by sound. Finding out that such a list is too short for a grid takes up to 8 s.
