// A sheet's own words, and the lines that they're printed in.
import unicode
import ./spaces { without_spaces, words_lose_only_spaces }

pub const max_clue_size = 48

// A letter with its accents counts as one of these, and so does an emoji, so no cut spoils either.
const line_size = 16

// It's kept as it was typed, and is empty if the sheet has none.
pub type Clue = Text where it.char_count() <= max_clue_size

pub fn printed_lines(clue: Str) -> List<Text> {
  // In order, they're the whole clue. Only its spaces change, and nothing repeats.
  claim without_spaces(result.flat_map(line => line.bytes))
    == without_spaces(with_plain_spaces(clue))

  var lines = List<Text>()
  pieces = pieces_of(with_plain_spaces(clue))
  for i, piece in pieces {
    invariant without_spaces(lines.flat_map(line => line.bytes))
      == without_spaces(pieces[..i].flat_map(it => it.bytes))

    if lines.last() is some(last) and unicode.grapheme_count("{last} {piece}") <= line_size {
      longer = "{last} {piece}"
      _ = lines.pop()
      lines.push(longer)
    } else {
      lines.push(piece)
    }
  }

  lines
}

pub fn in_one_line(clue: Str) -> Text { printed_lines(clue).join(" ") }

// The words, with each long one cut into pieces that fit on a line.
fn pieces_of(clue: Str) -> List<Text> {
  claim result.flat_map(piece => piece.bytes) == without_spaces(clue)

  proof words_lose_only_spaces(clue)
  var pieces = List<Text>()
  words = clue.words().list()
  proof flat_map_same(words, word => word.bytes, clue.bytes.word_list(), word => word)
  for word in words { pieces.append(cut_into_pieces(word)) }

  pieces
}

fn cut_into_pieces(word: Str) -> List<Text> {
  claim result.flat_map(piece => piece.bytes) == word.bytes

  var pieces = List<Text>(), done = 0
  while done < word.size {
    piece = unicode.first_graphemes(word[done..], line_size)
    pieces.push(piece)
    done += piece.size
  }

  pieces
}

// Pasted words can have other kinds of space, and characters that can't be printed or downloaded.
fn with_plain_spaces(clue: Str) -> Text {
  var plain = ""
  for char in clue.chars {
    is_blank =
      unicode.category(char) is :control | :space_separator | :line_separator | :paragraph_separator
    plain.push_char(if is_blank or char is '\u{fffe}' | '\u{ffff}' { ' ' } else { char })
  }

  plain
}
