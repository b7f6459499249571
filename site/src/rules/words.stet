// The words of a text, as they're compared with an answer's.
import text_search
import unicode

// A word is a whole run of letters and digits. It's given in lower case and without its accents.
pub fn words_in(text: Str) -> List<Text> {
  var plain = ""
  for char in text_search.fold(text).chars {
    // These take no room of their own, so they neither part two words nor belong to one.
    if unicode.mark_category(char) is not none or unicode.is_default_ignorable(char) { continue }
    plain.push_char(if unicode.is_word_char(char) { char } else { ' ' })
  }

  plain.words().list().map(word => Text(word))
}

// Whether an answer has several words, and each of them is in one text or another.
pub fn have_all_words(texts: [Text], answer: Str) -> Bool {
  claim result
    == (words_in(answer).size >= 2 and every word in words_in(answer) {
      any text in texts { words_in(text).has(word) }
    })

  wanted = words_in(answer)
  wanted.size >= 2 and wanted.all(word => texts.any(text => words_in(text).has(word)))
}

test words_in {
  "HERRING!"              => ["herring"]
  "In réd, or re\u{301}d" => ["in", "red", "or", "red"]
  "Don't x-ray R2D2"      => ["don", "t", "x", "ray", "r2d2"]
  "red\u{a0}sky_fox…den"  => ["red", "sky", "fox", "den"]
  "\u{2764}\u{fe0f}Red🦊" => ["red"]
  "Bo\u{ad}red redж"      => ["bored", "redж"]
  " ?! "                  => []
}
