# Notes

## Open questions
- **Are two check words enough?** They are the fewest that repair one wrong word or two missed ones, so that is what's sent. But filling two gaps uses both up, and a third, wrong word can then give the wrong square. Such a repair says that it's unchecked, and names a word to confirm. Two wrong words can also, rarely, look like one. A third check word would catch both cases, and make every call one word longer.
- **Which map?** SPEC.md names no projection or grid. A square is a column and a row of a grid whose size the caller gives, and the caller converts coordinates.
- **In what form does a crew's hearing arrive?** It's taken to be text, typed or from a speech recognizer. A word's sounds come from the word list, so a spelling that isn't listed is a gap.

## Rules that must always hold
1. Words that are heard as they were read out give the square that the dispatcher meant.
2. Any one wrong word, or any two missed words, still gives exactly that square, even if the crew can't tell which words they missed.
3. A repaired location is never passed off as exact, and every changed word is named.
4. If another location fits what was heard as well, none is picked, and the crew is told what to ask for again.
5. No two words that are read out sound alike.
6. Nobody is sent to a square that's off the map.
