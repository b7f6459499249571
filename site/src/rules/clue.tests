test printed_lines {
  "Look before you leap"         => ["Look before you", "leap"]
  "Sixteen letters!"             => ["Sixteen letters!"]
  "Seventeen letters"            => ["Seventeen", "letters"]
  "Incomprehensibilities abound" => ["Incomprehensibil", "ities abound"]
  "An incomprehensibility"       => ["An", "incomprehensibil", "ity"]
  "  Café   au lait "            => ["Café au lait"]
  "<b> & </b>"                   => ["<b> & </b>"]
  "   "                          => []
  ""                             => []
}

test "the longest word makes three full lines, whatever its characters take to write" {
  character = each("W", "é", "e\u{301}", "猫", "🦉", "🇫🇷")
  expect printed_lines(character.repeat(48)) == List.filled(3, character.repeat(16))
}

test "any kind of space is a space, and so is a character that can't be downloaded" {
  space = each("\t", "\u{b}", "\u{0}", "\u{85}", "\u{a0}", "\u{2028}", "\u{3000}", "\u{ffff}")
  expect printed_lines("{space}Go{space} {space}west{space}") == ["Go west"]
}

// A long word is cut after every 16 characters, and each line takes as many words as fit in 16.
// Each word is given by its characters.
fn slow_lines(words: [List<Text>]) -> List<Text> {
  var lines = List<Text>(), line = List<Text>()
  for word in words {
    for piece in word.chunks(16) {
      if not line.is_empty() and line.size + 1 + piece.size > 16 {
        lines.push(line.join(""))
        line.clear()
      }

      if not line.is_empty() { line.push(" ") }
      line.extend(piece)
    }
  }

  if not line.is_empty() { lines.push(line.join("")) }
  lines
}

const alphabet: List<Text> = ["a", "W", "é", "e\u{301}", "猫", "🦉", "<", "-", "7"]

test "the lines match a slow model" (lengths: List<u8>, first: u8) {
  words = lengths.map(length => {
    List.filled_by(Int(length) % 35, i => alphabet[(Int(first) + i) % alphabet.size])
  })

  expect printed_lines(words.map(word => word.join("")).join(" ")) == slow_lines(words)
}
