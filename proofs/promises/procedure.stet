// What procedure words do. These start from the words that `split` finds in a text. The other
// promises start from those that `hear` finds, which are what's left once the talk is passed over.

part of saywhere

// Talk that's been listed may come anywhere in a clean call, and in any repeats.
pub proof fn listed_talk_leaves_a_call_exact(
  book: Codebook,
  square: Square,
  text: Str,
  repeated: Str,
) {
  require book.grid.has(square)
  require book.without_talk(text) == book.encode(square), book.without_talk(repeated).is_empty()

  claim book.decode(text) == :exact(square) and book.decode(text, repeated) == :exact(square)

  a_clean_call_is_exact(book, square, text)
  talk_is_as_if_unsaid(book, book, text, repeated, text, "")
}

spec fn Codebook.without_talk(self, text: Str) -> [Text] {
  writing.split(text).filter(word => not @procedure_words.has(word))
}

// Whatever a station lists, it loses none of the words that a dispatcher reads out.
pub proof fn no_list_spoils_a_clean_call(book: Codebook, square: Square, text: Str) {
  require book.grid.has(square), writing.split(text) == book.encode(square)

  claim book.decode(text) == :exact(square)

  prove every word in writing.split(text) { not book.procedure_words.has(word) }
  prove book.without_talk(text) == writing.split(text)

  a_clean_call_is_exact(book, square, text)
}

// A book has no procedure words unless its maker lists some.
pub proof fn nothing_is_passed_over_by_default(list: Str, grid: Grid) {
  claim Options {}.procedure_words == ""
  claim if Codebook.new(list, grid) returns book {
    every word: Text { not book.procedure_words.has(word) }
  }
}

// Whether two books differ only in their procedure words.
spec fn Codebook.is_twin_of(self, other: Codebook) -> Bool {
  @grid == other.grid and identical(@code, other.code) and identical(@vocabulary, other.vocabulary)
}

pub proof fn procedure_words_change_nothing_else_in_a_book(
  list: Str,
  grid: Grid,
  options: Options,
  listed: Text,
) {
  spec other = Options { ..options, procedure_words: listed }

  claim if Codebook.new(list, grid, options) returns ours {
    if Codebook.new(list, grid, other) returns theirs { ours.is_twin_of(theirs) }
  }

  // No list gets a book refused.
  claim if Codebook.new(list, grid, options) returns _ {
    not (Codebook.new(list, grid, other) fails)
  }
}

pub proof fn procedure_words_change_no_call(ours: Codebook, theirs: Codebook, square: Square) {
  require ours.is_twin_of(theirs), ours.grid.has(square)

  claim ours.words() == theirs.words() and ours.encode(square) == theirs.encode(square)
}

// An answer depends only on the words that are left. So it's the one that a book with no procedure
// words would give if the talk hadn't been said.
pub proof fn talk_is_as_if_unsaid(
  ours: Codebook,
  theirs: Codebook,
  our_text: Str,
  our_repeats: Str,
  their_text: Str,
  their_repeats: Str,
) {
  require ours.is_twin_of(theirs)
  require ours.without_talk(our_text) == theirs.without_talk(their_text)
  require ours.without_talk(our_repeats) == theirs.without_talk(their_repeats)

  claim ours.decode(our_text, our_repeats) == theirs.decode(their_text, their_repeats)

  prove ours.hear(our_text) == theirs.hear(their_text)
  prove ours.hear(our_repeats) == theirs.hear(their_repeats)
}
