// All that's printed. A Printout has places on the paper and a few words, and nothing that says
// where a point was in the drawing, so no view of one can draw the unwarped answer.
import ./caption { Caption, has_lines_of, is_clear_of_the_dot, set_in_circle }
import ./design { Design }
import ./giveaways {
  Giveaway, Secret, clue_giveaway, is_clue_a_giveaway, is_printed_unless_it_spells,
  is_title_a_giveaway, title_giveaway, unless_it_spells, whole_words,
}
import ./paper { Point }
import ./setup { Setup }
import ./warp { Sheet, Smear }

pub const ruler_mm = 50

pub data Ink { spine: List<Point>, edge: List<Point> }

// Words that would give the answer away are none, and `giveaways` says why. It has no reason for
// the ruler's label, which is left off without a word.
pub type Printout {
  pub readonly setup: Setup,
  pub readonly inks: List<Ink>,
  pub readonly title: Text?,
  pub readonly instructions: Text?,
  pub readonly ruler_label: Text?,
  pub readonly number: Text?,
  pub readonly clue: Caption?,
  pub readonly giveaways: List<Giveaway>,
}

// What a page would say if nothing had to be left off. A line that isn't wanted is empty.
data Wording { title: Text, clue: Text, instructions: Text, number: Text }

// A page for each of a design's sheets, in order.
pub fn pages_of(design: Design, sheets: [Sheet]) -> List<Printout> {
  require sheets.size == design.clues.size
  claim result.size == sheets.size
  claim every i, sheet in sheets { has_ink_of(result[i], sheet) }

  // The page's own lines are each left off if they spell the answer, and for no other reason.
  claim every i, page in result {
    is_printed_unless_it_spells(
      page.number,
      if design.is_numbered and sheets.size > 1 { number_text(i + 1, sheets.size) } else { "" },
      design.answer,
    )
  }

  claim every i, page in result {
    is_printed_unless_it_spells(
      page.instructions,
      if design.has_instructions { instruction_text(sheets[i].setup) } else { "" },
      design.answer,
    )
  }

  claim every page in result {
    is_printed_unless_it_spells(page.ruler_label, "50 mm", design.answer)
  }

  // Each page has the title and its own sheet's clue, unless they're giveaways.
  spec known = Secret { answer: design.answer, parts: design.parts() }
  claim every page in result { is_title_for(page, design.title, known) }
  claim every i, page in result { is_clue_for(page, design.clues[i], sheets[i], known) }

  // So no solver can find all of the answer's words in a page's title and clue.
  claim every page in result { withholds_a_word(page, design.answer) }

  secret = Secret { answer: design.answer, parts: design.parts() }
  is_numbered = design.is_numbered and sheets.size > 1
  List.filled_by(sheets.size, i => {
    wording = Wording {
      title: design.title,
      clue: design.clues[i],
      instructions: if design.has_instructions { instructions_for(sheets[i].setup) } else { "" },
      number: if is_numbered { "Sheet {i + 1} of {sheets.size}" } else { "" },
    }

    Printout(sheets[i], wording, secret)
  })
}

fn Printout.new(sheet: Sheet, wording: Wording, secret: Secret) -> Printout {
  claim has_ink_of(result, sheet)
  claim is_printed_unless_it_spells(result.number, wording.number, secret.answer)
  claim is_printed_unless_it_spells(result.instructions, wording.instructions, secret.answer)
  claim is_printed_unless_it_spells(result.ruler_label, "50 mm", secret.answer)
  claim is_title_for(result, wording.title, secret)
  claim is_clue_for(result, wording.clue, sheet, secret)
  claim withholds_a_word(result, secret.answer)

  in_title = title_giveaway(wording.title, secret)
  title: Text? = if in_title is none { wording.title } else { none }
  in_clue = clue_giveaway(wording.clue, title, secret)
  instructions = unless_it_spells(wording.instructions, secret.answer)
  number = unless_it_spells(wording.number, secret.answer)

  var giveaways = [in_title, in_clue].filter_map(giveaway => giveaway)
  if instructions is none { giveaways.push(:instructions_spell_answer) }
  if number is none { giveaways.push(:number_spells_answer) }

  Printout {
    setup: sheet.setup,
    inks: sheet.smears.map(ink_of),
    title,
    instructions,
    ruler_label: unless_it_spells("{ruler_mm} mm", secret.answer),
    number,
    clue: if in_clue is none { set_in_circle(wording.clue, sheet) } else { none },
    giveaways,
  }
}

fn ink_of(smear: Smear) -> Ink {
  Ink { spine: smear.spine.map(speck => speck.at), edge: smear.edge.map(speck => speck.at) }
}

fn instructions_for(setup: Setup) -> Text {
  claim result.bytes == instruction_text(setup)

  "Stand a shiny can, {setup.can.diameter} mm wide, on the circle. "
    + "Look from the dot's side, {setup.eye.distance} cm away and {setup.eye.height} cm up."
}

spec fn has_ink_of(printout: Printout, sheet: Sheet) -> Bool {
  printout.setup == sheet.setup
    and printout.inks.size == sheet.smears.size
    and every i, smear in sheet.smears {
      printout.inks[i].spine == smear.spine.map(speck => speck.at)
        and printout.inks[i].edge == smear.edge.map(speck => speck.at)
    }
}

spec fn number_text(place: Int, count: Int) -> [u8] {
  "Sheet ".bytes + signed_decimal(place) + " of ".bytes + signed_decimal(count)
}

spec fn instruction_text(setup: Setup) -> [u8] {
  "Stand a shiny can, ".bytes
    + signed_decimal(setup.can.diameter)
    + " mm wide, on the circle. ".bytes
    + "Look from the dot's side, ".bytes
    + signed_decimal(setup.eye.distance)
    + " cm away and ".bytes
    + signed_decimal(setup.eye.height)
    + " cm up.".bytes
}

spec fn is_title_for(page: Printout, title: Text, secret: Secret) -> Bool {
  if is_title_a_giveaway(title, secret) { page.title is none } else { page.title == title }
}

spec fn is_clue_for(page: Printout, clue: Str, sheet: Sheet, secret: Secret) -> Bool {
  is_giveaway = is_clue_a_giveaway(clue, page.title, secret)
  match page.clue {
    some(caption) =>
      not is_giveaway and has_lines_of(caption, clue) and is_clear_of_the_dot(caption, sheet)
    none => is_giveaway
  }
}

spec fn withholds_a_word(page: Printout, answer: Str) -> Bool {
  whole_words(answer).size < 2 or any word in whole_words(answer) { not shows_word(page, word) }
}

spec fn shows_word(page: Printout, word: Text) -> Bool {
  (page.title is some(title) and whole_words(title).has(word))
    or (page.clue is some(clue) and any line in clue.lines { whole_words(line.words).has(word) })
}
