// All that's printed. A Printout has places on the paper and a few words, and nothing that says
// where a point was in the drawing, so no view of one can draw the unwarped answer.
import text_search
import ./caption { Caption, has_words_of, is_clear_of_the_dot, set_in_circle }
import ./clue { in_one_line, lines_of }
import ./design { Design }
import ./paper { Point }
import ./setup { Setup }
import ./warp { Sheet, Smear }
import ./words { have_all_words, words_in }

pub const ruler_mm = 50

pub data Ink { spine: List<Point>, edge: List<Point> }

// Why a title or a clue is left off. The last is a clue that has the words that the title lacks.
pub type Giveaway = spelling | all_words | all_words_with_title

// Words that would give the answer away are none.
pub type Printout {
  pub readonly setup: Setup,
  pub readonly inks: List<Ink>,
  pub readonly title: Text?,
  pub readonly instructions: Text?,
  pub readonly ruler_label: Text?,
  pub readonly number: Text?,
  pub readonly clue: Caption?,
}

// A page for each of a design's sheets, in order.
pub fn pages_of(design: Design, sheets: [Sheet]) -> List<Printout> {
  require sheets.size == design.clues.size
  claim result.size == sheets.size
  claim every i, sheet in sheets { has_ink_of(result[i], sheet) }
  claim every i, page in result {
    is_printed_unless_it_spells(
      page.number,
      if design.is_numbered and sheets.size > 1 { numbering(i + 1, sheets.size) } else { "" },
      design.answer,
    )
  }

  // No line on any page has the answer in it.
  claim every page in result {
    keeps_secret(page.title, design.answer)
      and keeps_secret(page.instructions, design.answer)
      and keeps_secret(page.ruler_label, design.answer)
      and keeps_secret(page.number, design.answer)
  }

  // Nor can a solver find all of its words in a page's title and clue.
  claim every page in result { withholds_a_word(page, design.answer) }

  // The title is on every page or on none, and it's only left off for the answer, a long part or
  // all the answer's words.
  claim every page in result {
    if spells_answer(design.title, design.answer)
        or spells_a_long_part(design.title, design.parts())
        or have_all_words([design.title], design.answer) {
      page.title is none
    } else {
      page.title == design.title
    }
  }

  // Each page has its own sheet's clue, which is left off for the same reasons and no others. The
  // printed title's words count along with the clue's.
  claim every i, page in result {
    is_clue_for(page, design.clues[i], sheets[i], design.answer, design.parts())
  }

  parts = design.parts()
  List.filled_by(sheets.size, i => {
    number = if design.is_numbered and sheets.size > 1 {
      "Sheet {i + 1} of {sheets.size}"
    } else {
      ""
    }

    Printout(
      sheets[i],
      design.title,
      design.has_instructions,
      design.answer,
      parts: parts,
      number: number,
      clue: design.clues[i],
    )
  })
}

spec fn numbering(place: Int, count: Int) -> [u8] {
  "Sheet ".bytes + signed_decimal(place) + " of ".bytes + signed_decimal(count)
}

spec fn has_ink_of(printout: Printout, sheet: Sheet) -> Bool {
  printout.setup == sheet.setup
    and printout.inks.size == sheet.smears.size
    and every i, smear in sheet.smears {
      printout.inks[i].spine == smear.spine.map(speck => speck.at)
        and printout.inks[i].edge == smear.edge.map(speck => speck.at)
    }
}

fn Printout.new(
  sheet: Sheet,
  title: Str,
  has_instructions: Bool,
  answer: Str,
  parts: [Text] = [],
  number: Str = "",
  clue: Str = "",
) -> Printout {
  claim has_ink_of(result, sheet)
  claim is_clue_for(result, clue, sheet, answer, parts)

  claim withholds_a_word(result, answer)
  claim keeps_secret(result.title, answer)
    and keeps_secret(result.instructions, answer)
    and keeps_secret(result.ruler_label, answer)
    and keeps_secret(result.number, answer)

  // Of these, only the title is the setter's own words, so only it can have accents.
  spec is_spoiler = spells_without_accents(title, answer)
    or spells_a_long_part(title, parts)
    or have_all_words([title], answer)
  claim if is_spoiler { result.title is none }

  // And nothing is left off for any other reason.
  claim is_spoiler or is_printed_unless_it_spells(result.title, title, answer)
  claim is_printed_unless_it_spells(result.ruler_label, "50 mm", answer)
  claim is_printed_unless_it_spells(result.number, number, answer)
  claim is_printed_unless_it_spells(
    result.instructions,
    if has_instructions { wording(sheet.setup) } else { "" },
    answer,
  )

  printed_title: Text? = if title_giveaway(title, answer, parts) is none {
    Text(title)
  } else {
    none
  }

  Printout {
    setup: sheet.setup,
    inks: sheet.smears.map(ink_of),
    title: printed_title,
    instructions: censored(
      if has_instructions { instructions_for(sheet.setup) } else { "" },
      answer,
    ),
    ruler_label: censored("{ruler_mm} mm", answer),
    number: censored(number, answer),
    clue: if clue_giveaway(clue, printed_title, answer, parts) is none {
      set_in_circle(clue, sheet)
    } else {
      none
    },
  }
}

pub fn title_giveaway(title: Str, answer: Str, parts: [Text]) -> Giveaway? {
  if spoils(title, answer, parts) { return :spelling }
  if have_all_words([title], answer) { :all_words } else { none }
}

// Cutting a long word into lines can make a word of the answer or break one, so both are read.
pub fn clue_giveaway(clue: Str, printed_title: Text?, answer: Str, parts: [Text]) -> Giveaway? {
  if spoils(clue, answer, parts) or spoils(in_one_line(clue), answer, parts) { return :spelling }
  readings = lines_of(clue) + [Text(clue)]
  if have_all_words(readings, answer) { return :all_words }
  title = try printed_title
  if have_all_words(readings + [title], answer) { :all_words_with_title } else { none }
}

// A clue is read as it was typed, and also straight through its lines, whose spaces may differ.
spec fn is_clue_for(page: Printout, clue: Str, sheet: Sheet, answer: Str, parts: [Text]) -> Bool {
  is_spoiler = spells_answer_or_part(clue, answer, parts)
    or spells_answer_or_part(in_one_line(clue), answer, parts)
    or completes_the_words(clue, page.title, answer)
  match page.clue {
    some(caption) =>
      not is_spoiler and has_words_of(caption, clue) and is_clear_of_the_dot(caption, sheet)
    none => is_spoiler
  }
}

spec fn completes_the_words(clue: Str, printed_title: Text?, answer: Str) -> Bool {
  words_in(answer).size >= 2 and every word in words_in(answer) {
    words_in(clue).has(word)
      or (any line in lines_of(clue) { words_in(line).has(word) })
      or (printed_title is some(title) and words_in(title).has(word))
  }
}

spec fn spells_answer_or_part(words: Str, answer: Str, parts: [Text]) -> Bool {
  spells(words, answer) or spells_without_accents(words, answer) or spells_a_long_part(words, parts)
}

spec fn keeps_secret(words: Text?, answer: Str) -> Bool {
  if words is some(text) and not answer.is_empty() {
    not text.lower_ascii().contains(answer.lower_ascii())
  }
}

spec fn withholds_a_word(page: Printout, answer: Str) -> Bool {
  words_in(answer).size < 2 or any word in words_in(answer) { not shows_word(page, word) }
}

spec fn shows_word(page: Printout, word: Text) -> Bool {
  (page.title is some(title) and words_in(title).has(word))
    or (page.clue is some(clue) and any line in clue.lines { words_in(line.words).has(word) })
}

spec fn is_printed_unless_it_spells(printed: Text?, words: [u8], answer: Str) -> Bool {
  match printed {
    some(text) => text.bytes == words and not spells(words, answer)
    none => spells(words, answer)
  }
}

// Whether the answer is in some words, either as it was typed or by its letters and digits alone.
spec fn spells(words: [u8], answer: [u8]) -> Bool {
  (answer.size > 0 and words.lower_ascii().contains(answer.lower_ascii()))
    or (letters_of(answer).size > 0 and letters_of(words).contains(letters_of(answer)))
}

spec fn spells_without_accents(words: Str, answer: Str) -> Bool {
  spells(text_search.fold(words), text_search.fold(answer))
}

spec fn spells_a_long_part(title: Str, parts: [Text]) -> Bool {
  any part in parts {
    letters_of(part).size >= 4 and (spells(title, part) or spells_without_accents(title, part))
  }
}

spec fn letters_of(words: [u8]) -> [u8] {
  words.lower_ascii().filter(byte => 'a' <= byte <= 'z' or '0' <= byte <= '9')
}

spec fn wording(setup: Setup) -> [u8] {
  "Stand a shiny can, ".bytes
    + signed_decimal(setup.can.diameter)
    + " mm wide, on the circle. ".bytes
    + "Look from the dot's side, ".bytes
    + signed_decimal(setup.eye.distance)
    + " cm away and ".bytes
    + signed_decimal(setup.eye.height)
    + " cm up.".bytes
}

fn ink_of(smear: Smear) -> Ink {
  Ink { spine: smear.spine.map(speck => speck.at), edge: smear.edge.map(speck => speck.at) }
}

fn instructions_for(setup: Setup) -> Text {
  claim result.bytes == wording(setup)

  "Stand a shiny can, {setup.can.diameter} mm wide, on the circle. "
    + "Look from the dot's side, {setup.eye.distance} cm away and {setup.eye.height} cm up."
}

fn censored(words: Str, answer: Str) -> Text? {
  if gives_away(words, answer) { none } else { Text(words) }
}

pub fn spells_answer(title: Str, answer: Str) -> Bool {
  claim result == (spells(title, answer) or spells_without_accents(title, answer))

  gives_away(title, answer) or gives_away(text_search.fold(title), text_search.fold(answer))
}

fn spoils(words: Str, answer: Str, parts: [Text]) -> Bool {
  claim result == spells_answer_or_part(words, answer, parts)

  spells_answer(words, answer) or parts.any(part => gives_away_part(words, part))
}

// A shorter part, such as THE, turns up in too many titles that give nothing away.
fn gives_away_part(title: Str, part: Str) -> Bool {
  claim result
    == (letters_of(part).size >= 4 and (spells(title, part) or spells_without_accents(title, part)))

  bare_letters(part).size >= 4 and spells_answer(title, part)
}

// Capitals, spaces and punctuation don't disguise an answer.
fn gives_away(words: Str, answer: Str) -> Bool {
  claim result == spells(words, answer)

  letters = bare_letters(answer)
  (not answer.is_empty() and words.lower_ascii().contains(answer.lower_ascii()))
    or (not letters.is_empty() and bare_letters(words).contains(letters))
}

fn bare_letters(words: Str) -> List<u8> {
  words.lower_ascii().bytes.filter(byte => byte is 'a'..='z' | '0'..='9')
}
