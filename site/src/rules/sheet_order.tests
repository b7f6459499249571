import ./design { example }
import ./samples { corners }

// A different drawing for each letter.
fn sheets(letters: Str) -> List<Drawing> {
  letters.bytes.map(letter => Drawing { strokes: [corners([(Int(letter), 0)])] })
}

// A capital is the same drawing as its small letter, with a clue.
fn design_of(letters: Str) -> Design {
  clues = letters.bytes.map(letter => Clue(if letter is 'A'..='Z' { "Look" } else { "" }))
  Design { ..example(), drawings: sheets(letters.lower_ascii()), clues }
}

fn shown_after(before: Str, after: Str, shown: Int) -> Int {
  sheet_to_show(design_of(before), design_of(after), shown)
}

test shown_after {
  "abc", "abc", 1   => 1
  "abc", "abx", 0   => 2
  "aba", "xba", 2   => 0
  "ac", "abc", 0    => 1
  "ab", "abc", 0    => 2
  "abc", "ab", 0    => 1
  "abc", "bc", 2    => 0
  "abc", "bac", 0   => 1
  "aabc", "aacb", 1 => 1
  "abc", "xyz", 1   => 1
  "abc", "x", 2     => 0
  "abc", "abC", 0   => 2
  "a", "Aa", 0      => 0
  "aA", "Aa", 1     => 0
  "abA", "aAb", 2   => 1
  "abc", "Abx", 1   => 2
}

test "a clue goes where its sheet does, and keeps its place when an answer is written" {
  three = Design { ..example().with_drawings(sheets("abc")), clues: ["One", "Two", "Three"] }
  expect add_after(three, 0).clues == ["One", "", "Two", "Three"]
  expect remove(three, 1).clues == ["One", "Three"]
  expect swap(three, 2, 1).clues == ["One", "Three", "Two"]
  expect three.lettered("RED HERRING", :sheet_by_sheet).clues == ["One", "Two"]
  expect three.lettered("RED HERRING", :stacked).clues == ["One"]
  expect three.lettered("A B C D", :sheet_by_sheet).clues == ["One", "Two", "Three", ""]
}
