// Which words would give the answer away, and so mustn't be printed.
//
// There are two rules. A text *spells* something if it has those letters and digits in a row, even
// inside other words. It *has all the words* of an answer if each is in it whole, in any order.
import text_search
import unicode
import ./clue { in_one_line, printed_lines }

// The parts are what each sheet says, if the answer was written sheet by sheet.
pub data Secret { answer: Text, parts: List<Text> }

// Each reason that the setter can be given for words that are left off, in the order they're given.
pub type Giveaway =
  | title_spells_answer
  | title_spells_part
  | title_has_all_words
  | clue_spells_answer_or_part
  | clue_has_all_words
  | clue_has_all_words_with_title
  | instructions_spell_answer
  | number_spells_answer

pub fn title_giveaway(title: Str, secret: Secret) -> Giveaway? {
  claim (result is not none) == is_title_a_giveaway(title, secret)

  if contains_ignoring_accents(title, secret.answer) { return :title_spells_answer }
  if secret.parts.any(part => contains_long_part(title, part)) { return :title_spells_part }
  if have_all_words([title], secret.answer) { :title_has_all_words } else { none }
}

// Cutting a long word into lines can make a word of the answer or break one, so a clue is read both
// as it was typed and as it's printed.
pub fn clue_giveaway(clue: Str, printed_title: Text?, secret: Secret) -> Giveaway? {
  claim (result is not none) == is_clue_a_giveaway(clue, printed_title, secret)

  if contains_answer_or_part(clue, secret) or contains_answer_or_part(in_one_line(clue), secret) {
    return :clue_spells_answer_or_part
  }

  readings = printed_lines(clue) + [Text(clue)]
  if have_all_words(readings, secret.answer) { return :clue_has_all_words }
  title = try printed_title
  if have_all_words(readings + [title], secret.answer) {
    :clue_has_all_words_with_title
  } else {
    none
  }
}

// For the page's own lines, such as the instructions. Only the whole answer counts against them,
// and they have no accents.
pub fn unless_it_spells(line: Str, answer: Str) -> Text? {
  claim is_printed_unless_it_spells(result, line, answer)

  if contains_letters(line, answer) { none } else { Text(line) }
}

fn contains_answer_or_part(text: Str, secret: Secret) -> Bool {
  claim result == spells_answer_or_part(text, secret)

  contains_ignoring_accents(text, secret.answer)
    or secret.parts.any(part => contains_long_part(text, part))
}

// A shorter part, such as THE, turns up in too many texts that give nothing away.
fn contains_long_part(text: Str, part: Str) -> Bool {
  claim result == spells_long_part(text, part)

  bare_letters(part).size >= 4 and contains_ignoring_accents(text, part)
}

fn contains_ignoring_accents(text: Str, sought: Str) -> Bool {
  claim result == (spells(text, sought) or spells_without_accents(text, sought))

  contains_letters(text, sought)
    or contains_letters(text_search.fold(text), text_search.fold(sought))
}

// Capitals, spaces and punctuation don't disguise what's sought.
fn contains_letters(text: Str, sought: Str) -> Bool {
  claim result == spells(text, sought)

  letters = bare_letters(sought)
  (not sought.is_empty() and text.lower_ascii().contains(sought.lower_ascii()))
    or (not letters.is_empty() and bare_letters(text).contains(letters))
}

fn bare_letters(text: Str) -> List<u8> {
  text.lower_ascii().bytes.filter(byte => byte is 'a'..='z' | '0'..='9')
}

// Whether an answer has several words, and each of them is in one text or another.
fn have_all_words(texts: [Text], answer: Str) -> Bool {
  claim result
    == (whole_words(answer).size >= 2 and every word in whole_words(answer) {
      any text in texts { whole_words(text).has(word) }
    })

  wanted = whole_words(answer)
  wanted.size >= 2 and wanted.all(word => texts.any(text => whole_words(text).has(word)))
}

// A word is a whole run of letters and digits. It's given in lower case and without its accents.
pub fn whole_words(text: Str) -> List<Text> {
  var plain = ""
  for char in text_search.fold(text).chars {
    // These take no room of their own, so they neither part two words nor belong to one.
    if unicode.mark_category(char) is not none or unicode.is_default_ignorable(char) { continue }
    plain.push_char(if unicode.is_word_char(char) { char } else { ' ' })
  }

  plain.words().list().map(word => Text(word))
}

test whole_words {
  "HERRING!"              => ["herring"]
  "In réd, or re\u{301}d" => ["in", "red", "or", "red"]
  "Don't x-ray R2D2"      => ["don", "t", "x", "ray", "r2d2"]
  "red\u{a0}sky_fox…den"  => ["red", "sky", "fox", "den"]
  "\u{2764}\u{fe0f}Red🦊" => ["red"]
  "Bo\u{ad}red redж"      => ["bored", "redж"]
  " ?! "                  => []
}

// The rest of this file states the rules again for the claims, apart from the code that they check.

pub spec fn is_title_a_giveaway(title: Str, secret: Secret) -> Bool {
  spells_answer_or_part(title, secret)
    or (whole_words(secret.answer).size >= 2
      and every word in whole_words(secret.answer) { whole_words(title).has(word) })
}

// A clue is read as it was typed, and also straight through its lines, whose spaces may differ.
pub spec fn is_clue_a_giveaway(clue: Str, printed_title: Text?, secret: Secret) -> Bool {
  spells_answer_or_part(clue, secret)
    or spells_answer_or_part(in_one_line(clue), secret)
    or completes_the_words(clue, printed_title, secret.answer)
}

pub spec fn is_printed_unless_it_spells(printed: Text?, line: [u8], answer: Str) -> Bool {
  match printed {
    some(text) => text.bytes == line and not spells(line, answer)
    none => spells(line, answer)
  }
}

spec fn completes_the_words(clue: Str, printed_title: Text?, answer: Str) -> Bool {
  whole_words(answer).size >= 2 and every word in whole_words(answer) {
    whole_words(clue).has(word)
      or (any line in printed_lines(clue) { whole_words(line).has(word) })
      or (printed_title is some(title) and whole_words(title).has(word))
  }
}

spec fn spells_answer_or_part(text: Str, secret: Secret) -> Bool {
  spells(text, secret.answer)
    or spells_without_accents(text, secret.answer)
    or any part in secret.parts { spells_long_part(text, part) }
}

spec fn spells_long_part(text: Str, part: Str) -> Bool {
  letters_of(part).size >= 4 and (spells(text, part) or spells_without_accents(text, part))
}

spec fn spells_without_accents(text: Str, sought: Str) -> Bool {
  spells(text_search.fold(text), text_search.fold(sought))
}

// Whether it's in the text, either as it was typed or by its letters and digits alone.
spec fn spells(text: [u8], sought: [u8]) -> Bool {
  (sought.size > 0 and text.lower_ascii().contains(sought.lower_ascii()))
    or (letters_of(sought).size > 0 and letters_of(text).contains(letters_of(sought)))
}

spec fn letters_of(text: [u8]) -> [u8] {
  text.lower_ascii().filter(byte => 'a' <= byte <= 'z' or '0' <= byte <= '9')
}
