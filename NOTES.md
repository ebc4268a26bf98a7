# Notes

## Rules that must always hold
1. Words that are heard as they were read out give the square that the dispatcher meant.
2. Count a missed word as one and a wrong word as two. A call whose total is at most the number of check words gives exactly its square, even if the crew can't tell which words they missed. So any one wrong word, or any two missed words, is repaired. At one more than that number, a call never gives another square.
3. A repaired location is never passed off as exact, and every changed word is named. If the first hearing has all of a square's words, spelled right and in order, with or without others between them, a repair to that square names no word.
4. If another location fits what was heard as well, none is picked, and the crew is told what to ask for again. Repeats only break a tie for a square whose words have all been heard.
5. No two words that are read out sound alike.
6. Nobody is sent to a square that's off the map.
7. No word is asked for, or is to be confirmed, once a repeat of it has been recognized.
8. A clean call from a book with the same chosen words and the same number of location words, whose grid is off by 1 to 10 columns, rows or both, is never exact. With three or four check words, it always gets a request.
9. A book that's told which fingerprint to expect is never made with another.
10. Adding check words, or listing procedure words, changes none of the words that a book had chosen, and none that a call had. Extra ones go on the end.
11. In every version, a book from the starter list has the same chosen words, and the same words for each square.
12. Radio talk that's been listed doesn't turn a clean call into a repair, unless it has one of the book's own words.
13. Punctuation around a word makes no difference, in emoji form or not. A "?" that a separator parts from a word, as in "lemon…?", is a mark for a lost word, and not punctuation around that word.

## Other rules
SPEC.md and README.md give the rest.

### The arithmetic and the fingerprint
- The check words cover the grid, by this arithmetic. A call with two check words has n words, two more than `location_words`, and p is the smallest prime from 11 up for which p^(n-2) is at least `columns * rows`. The digits d[0] to d[n-3] are `row * columns + column` in base p, highest first. The check digits d[n-2] and d[n-1] are the two below p that make both of these sums multiples of p. Place i, counted from 0, is then read out as `words()[d[i] * n + i]`.
  ```text
  d[0] + d[1] +     d[2] + … +         d[n-1] +     columns +     rows
         d[1] + 2 * d[2] + … + (n-1) * d[n-1] + 8 * columns + 9 * rows
  ```
- Extra check words come after those n. The digit d[n] is the first of these sums modulo p, and d[n+1] is the second. In them, d[i] is multiplied by i², and by 2520 / (i + 1). An extra place i is read out as `words()[i * p + d[i]]`.
  ```text
                       d[1] +   4 * d[2] + … +   (n-1)² * d[n-1] +  64 * columns +  81 * rows
  2520 * d[0] + 1260 * d[1] + 840 * d[2] + … + 2520 / n * d[n-1] + 280 * columns + 252 * rows
  ```
- A book's fingerprint is the first ten of the sixteen hexadecimal digits, in lower case, of a text's XXH64 hash with the seed 0. The text is in UTF-8, and has the columns, the rows and `location_words` in decimal, and then the first p * n of `words()`, with one space between each two. For the starter list on 1000 by 1000, that's "1000 1000 3 tiger lemon pencil …", which gives db5e94161e.
- An expected fingerprint has to be the whole of the book's, in upper or lower case, so an empty one gets the book refused. It's only compared if nothing else is wrong with the setup.

### Choosing words
- A word with anything but letters and their accents in it, such as a digit, a hyphen or an apostrophe, or with more than 16 sounds, is never chosen. But punctuation around a listed word is dropped first, so "'cause" is another way to say "cause". Stress is ignored.
- Adding to the end of a word list changes no square's words, unless it gives a chosen word another pronunciation. Any other change to the list, the grid, `location_words` or `separation` may.
- A grid is refused if it has more squares than an Int holds, or needs more than 65,521 words for each place.

### Reading text
- Any whitespace separates words, such as a tab or a no-break space. Hyphens and apostrophes don't.
- Case makes no difference, and nor does whether an accent is typed as one character or two. Words are read out with their case folded, so "Straße" becomes "strasse".
- A mark's emoji form, or its text form, counts as its plain form does. The selectors for those, U+FE0F and U+FE0E, are dropped wherever they come, in the word list too.
- Punctuation by itself marks a lost word if it has a "?" in it. A mark that takes no word's place is dropped, so it doesn't make a call a repair.
- The position of a "?" doesn't count, since crews miscount. A word's place comes from the word alone, so in "tiger ? dolphin ? badger", a word of place 2 is accepted though it came third.
- A heard word whose pronunciations match different chosen words is a gap.

### What a repair says
- Changes are named against what was first heard. So a word that's matched by sound, even a homophone, or that was only got by a repeat, makes the result a repair.
- If several line-ups of the first hearing with the square's words blame as little, lower numbers stay in order, so of two swapped neighbors the higher is named. But if just one of the two was matched by sound, only that one is named.
- Of copies that would do equally well, the one nearest to its own place is lined up. Spare copies are listed as ignored, except that one which came just where a lost word belongs is given as what that word was wrongly heard as.
- A lost word belongs after the last earlier word of the line-up, and before the next heard word that's given to a later place. If a word that's taken for its own place came there, it was heard as the first such word, which stands in for no other. Each other lost word, in order, was heard as the first spare word or "?" where it belongs, if there is one.

### Asking and confirming
- If the places heard are one fewer than the location words, one word is asked for. All are asked for if they're fewer still, if each word has been repeated in vain, or if clearly heard words give a square that's off the map.
- The word that's asked for is the first that's missing, or else contested, or else matched by sound, or else not yet repeated, however many are clear. A word that was heard both as spelled and by sound counts as spelled.
- If a square lacks any of its words, and the check words couldn't repair it with the words that repeats replaced counted too, it isn't picked. The word that would have been confirmed is asked for, however many are clear.
- When two gaps at the end of the repeats turn a request for one word into a request for all, its reason stays the same. One answer, such as "lunch box", can be both gaps. They make no difference to confirming.
- The word to confirm is the first of the square's that wasn't heard, or else the first that's contested, or else matched by sound. If a repeat was outvoted, the square still stands, and each word that hasn't been repeated is to be confirmed in turn, until enough are clear.
