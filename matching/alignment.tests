import ../tests/model { Letter }

// Puts brackets around what would be removed.
fn marked(text: Str, before: Str, remove: Str, after: Str, limit: Size) -> Text? {
  pieces = Pieces { before: before.bytes, remove: remove.bytes, after: after.bytes }
  cut = try align(text.bytes, 0, pieces, limit, (a, b) => a == b)
  "{text[..cut.start]}[{text[cut.start..cut.end]}]{text[cut.end..]}"
}

test marked {
  "the cat sat", "the ", "cat", " sat", 0   => "the [cat] sat"
  "thee cat st", "the ", "cat", " sat", 2   => "thee [cat] st"
  "thee cat st", "the ", "cat", " sat", 1   => none
  "the cot sat", "the ", "cat", " sat", 1   => "the [cot] sat"
  "the cart sat", "the ", "cat", " sat", 1  => "the [cart] sat"
  "the scats sat", "the ", "cat", " sat", 2 => "the s[cat]s sat"  // What's beside it is kept.
  "the catt sat", "the ", "cat", " sat", 1  => "the [cat]t sat"
  "a bad day", "a ", "big ", "bad", 4       => "a []bad day"  // It's gone already.
  "ca dog", "", "cat", "", 1                => "[ca] dog"
  "abXcd", "ab", "", "cd", 1                => "abX[]cd"
  "aXcd", "ab", "", "", 1                   => "aX[]cd"  // A changed element still counts as context.
  "", "a", "b", "c", 3                      => "[]"
}

test "the alignment is the best of all cuts" (
  text: List<Letter>,
  before: List<Letter>,
  remove: List<Letter>,
  after: List<Letter>,
) {
  (errors, start, end) = model.best_cut(text, before, remove, after)
  for limit in max(errors - 1, 0)..=errors + 1 {
    expected: Alignment? = if limit >= errors { Alignment { errors, start, end } } else { none }
    expect align(text, 0, Pieces { before, remove, after }, limit, model.fits) == expected
  }
}

test "a piece is within a limit just when its edit distance is" (
  piece: List<Letter>,
  text: List<Letter>,
) {
  errors = model.edit_distance(piece, text)
  for limit in 0..=errors + 1 {
    expect is_within(piece, text, limit, model.fits) == (errors <= limit)
  }
}
