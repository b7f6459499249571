import ./samples { corners }

// A different drawing for each letter.
fn sheets(letters: Str) -> List<Drawing> {
  letters.bytes.map(letter => Drawing { strokes: [corners([(Int(letter), 0)])] })
}

fn shown_after(before: Str, after: Str, shown: Int) -> Int {
  sheet_to_show(sheets(before), sheets(after), shown)
}

test shown_after {
  "abc", "abc", 1   => 1
  "abc", "abx", 0   => 2
  "aba", "xba", 2   => 0
  "ac", "abc", 0    => 1
  "ab", "abc", 0    => 2
  "abc", "ab", 0    => 1
  "abc", "bc", 2    => 0
  "abc", "bac", 0   => 1
  "aabc", "aacb", 1 => 1
  "abc", "xyz", 1   => 1
  "abc", "x", 2     => 0
}
