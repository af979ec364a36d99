fn units_of(text: Str, separators: Str) -> List<Text> {
  units = Units.new(text.bytes, byte => separators.bytes.has(byte))
  List.filled_by(units.count(), index => units.get(index).utf8_lossy())
}

test "each separator is a unit, and so is each run of other elements" {
  expect units_of("a red  cat.", " .") == ["a", " ", "red", " ", " ", "cat", "."]
  expect units_of(" cat", " ") == [" ", "cat"]
  expect units_of("cat", "") == ["cat"]
  expect units_of("cat", "act") == ["c", "a", "t"]
  expect units_of("", " ") == []
}

test "units are equal if they're as long, and equal with the old element first" {
  versions = Versions.new("c?t cat".bytes, "cut cuts c?t".bytes, byte => byte == ' ')
  matching = List.filled_by(3, x => {
    List.filled_by(5, y => y).filter(y => versions.matches(x, y, (a, b) => a == '?' or a == b))
  })

  expect matching == [[0, 4], [1, 3], []]
}
