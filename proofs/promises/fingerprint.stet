// Which books a fingerprint lets through. `Codebook.new` claims that no other is made.

part of saywhere

// Expecting a book's own fingerprint gets it made, and changes nothing in it.
pub proof fn the_right_fingerprint_is_accepted(list: Str, grid: Grid, options: Options) {
  spec unchecked = Options { ..options, expected_fingerprint: none }

  claim if Codebook.new(list, grid, unchecked) returns book {
    if options.expected_fingerprint is some(expected)
        and expected.equals_no_case_ascii(book.fingerprint()) {
      not (Codebook.new(list, grid, options) fails)
    }
  }

  claim if Codebook.new(list, grid, unchecked) returns book {
    if Codebook.new(list, grid, options) returns checked { identical(checked, book) }
  }
}

// Each station may have its own check words and procedure words.
pub proof fn stations_share_a_fingerprint(ours: Codebook, theirs: Codebook) {
  require ours.is_extended_by(theirs) or ours.is_twin_of(theirs)

  claim ours.fingerprint() == theirs.fingerprint()
}
