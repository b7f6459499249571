// What the print dialog says about words that could give the answer away.
import ../printouts
import ../rules/giveaways { Giveaway }
import ../workshop
import ./sheet_names { name_sheets }

// A clue or a number belongs to one sheet, so its warning names the sheets if there are several.
fn explanation(giveaway: Giveaway, sheets: [Int]) -> Text {
  the = if printouts.pages.size == 1 { "The" } else { "{name_sheets(sheets)}: the" }
  match giveaway {
    :title_spells_answer => "The title spells the answer, so it's left off."
    :title_spells_part => "The title spells part of the answer, so it's left off every sheet."
    :title_has_all_words => "The title has all the answer's words, so it's left off."
    :clue_spells_answer_or_part => "{the} clue spells the answer or part of it, so it's left off."
    :clue_has_all_words => "{the} clue has all the answer's words, so it's left off."
    :clue_has_all_words_with_title =>
      "{the} title and the clue together have all the answer's words, so the clue is left off."
    :instructions_spell_answer => "The instructions spell the answer, so they're left off."
    :number_spells_answer => "{the} number spells the answer, so it's left off."
  }
}

pub view GiveawayWarnings() {
  if not workshop.design.is_as_typed() {
    <small class="muted">
      "The page can't read your drawing, so check that no words give it away."
    </small>
  }
  for giveaway in Giveaway.all {
    sheets = printouts.sheets_where(page => page.giveaways.has(giveaway))
    if sheets.is_empty() { continue }
    <p class="warning" role="alert">{explanation(giveaway, sheets)}</p>
  }
}
