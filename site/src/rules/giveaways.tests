// The rules on giveaways, tried on whole pages.
import ./clue { Clue }
import ./design { Design, example }
import ./drawing { Drawing }
import ./lettering { Layout }
import ./printout { Printout, pages_of }

// The page for a blank sheet. Its answer needn't be one that can be written.
fn page_with(title: Text, answer: Text) -> Printout {
  design = Design { ..example(), drawings: [Drawing {}], title, answer }
  pages_of(design, design.sheets())[0]
}

test "a title that spells the answer is left off, however it's written" {
  title = each("Red Fox", "the REDFOX puzzle", "r.e.d. f-o-x")
  expect page_with(title, "red fox").title is none
}

test "any other title is printed" {
  expect page_with("Fox, reds", each("red fox", "", "?", "? !")).title == "Fox, reds"
}

test "the page's own words are left off if they hold the answer" {
  expect page_with("", "circle").instructions is none
  expect page_with("", "50").ruler_label is none
  expect page_with("", "owl").ruler_label == "50 mm"
}

test "accents don't disguise an answer" {
  expect page_with("Café de Paris", "CAFE").title is none
  expect page_with("Año nuevo", "A O").title is none
  expect page_with("Café de Paris", "CAFES").title == "Café de Paris"
}

// Whether the title is printed on each page, when the answer is written sheet by sheet.
fn has_title(answer: Str, title: Str) -> List<Bool> {
  design = Design { ..example().lettered(answer, :sheet_by_sheet), title }
  pages_of(design, design.sheets()).map(page => page.title == title)
}

test has_title {
  "LIGHTHOUSE KEEPER", "The Kéeper's Tale" => [false, false, false]
  "LIGHTHOUSE KEEPER", "Twi-light zone"    => [false, false, false]
  "LIGHTHOUSE KEEPER", "Keep the hose"     => [true, true, true]
  "PERISCOPE", "Copernicus"                => [false, false]
  "RED HERRING", "Code Red"                => [true, true]
  "IT'S 1984", "Its own reward"            => [true, true]
  "IT'S 1984", "Since 1984"                => [false, false]
  "DON'T GO", "Orthodontist"               => [false, false]
  "RED FOX", "A red fox"                   => [false, false]
}

test "a part doesn't count unless the answer was written sheet by sheet" {
  design = Design { ..example().lettered("DARK SIDE", :stacked), title: "In the dark" }
  expect pages_of(design, design.sheets())[0].title == "In the dark"
}

// Whether each page has its clue, when the answer is written sheet by sheet and the last has this.
fn has_clues(answer: Str, clue: Clue) -> List<Bool> {
  written = example().lettered(answer, :sheet_by_sheet)
  design = written.with_clue(0, "One").with_clue(written.clues.size - 1, clue)
  pages_of(design, design.sheets()).map(page => page.clue is not none)
}

test has_clues {
  "SECRET", "It's a sécret"             => [false]
  "SECRET", "Whatever is a secret"      => [false]
  "SECRET", "Thebestkepttopsecret"      => [false]
  "SECRET", "Keep it to yourself"       => [true]
  "RED FOX", "A red,  red fox"          => [true, false]
  "RED HERRING", "Code Red"             => [true, true]
  "LIGHTHOUSE KEEPER", "Twi-light zone" => [true, true, false]
  "? !", "Eh?   !"                      => [true, false]
  "?!", "Incomprehensibl?!"             => [false]
}

// Whether the title and the clue are printed, when the answer is stacked.
fn has_title_and_clue(answer: Str, title: Text, clue: Clue) -> (Bool, Bool) {
  design = Design { ..example().lettered(answer, :stacked).with_clue(0, clue), title }
  page = pages_of(design, design.sheets())[0]
  (page.title is not none, page.clue is not none)
}

test has_title_and_clue {
  "red fox", "Fox, red", ""               => (false, true)
  "RED FOX", "Red", "Foxes"               => (true, true)
  "RED FOX", "A red fox", "Fox"           => (false, true)
  "RED FOX", "Red", "Incomprehensiblefox" => (true, false)
  "RED FOX", "Red", "Out-of-the-way-fox"  => (true, false)
  "ONE RED FOX", "Red", "Fox"             => (true, true)
  "X-RAY", "Ray", "Marked with an X"      => (true, false)
  "BORA BORA", "Bora", "Island"           => (false, true)
  "TO 2 BE", "", "étoé, 2 Be"             => (true, false)
  "SECRET", "Sec", "Ret"                  => (true, true)
}

// The reasons on the last page, when the answer is written sheet by sheet.
fn reasons(answer: Str, title: Text, clue: Clue) -> List<Giveaway> {
  written = example().lettered(answer, :sheet_by_sheet)
  last = written.clues.size - 1
  design = Design { ..written.with_clue(last, clue), title }
  pages_of(design, design.sheets())[last].giveaways
}

test reasons {
  "RED HERRING", "Fish", "Red"              => []
  "RED HERRING", "A red herring", "Herring" => [:title_spells_answer, :clue_spells_answer_or_part]
  "RED HERRING", "Herring, red", ""         => [:title_spells_part]
  "RED FOX", "Fox, red", "Fox, red"         => [:title_has_all_words, :clue_has_all_words]
  "RED FOX", "Red", "Fox"                   => [:clue_has_all_words_with_title]
  "SHINY CAN", "", ""                       => [:instructions_spell_answer]
  "SHEET 2", "", ""                         => [:number_spells_answer]
}

// The words of the answer TO 2 BE, and two that only have one of those inside them. No row of them
// spells the answer unless it has all three words.
table Word | spellings: [Str; 2] {
  to       | ["to", "TÖ"]
  two      | ["2", "(2)"]
  be       | ["Be", "be\u{301}"]
  stop     | ["stop", "étoél"]
  twenty   | ["20", "b2"]
}

type Phrase = List<(Word, Bool)> where it.size <= 5

fn text_of(phrase: Phrase) -> Text {
  phrase
    .map(((word, is_odd)) => "{word.spellings[Int(is_odd)]}{if is_odd { ", " } else { " " }}")
    .join("")
}

fn has_the_three(phrase: [(Word, Bool)]) -> Bool {
  [Word.to, Word.two, Word.be].all(wanted => phrase.any(((word, _)) => word == wanted))
}

test "in any layout, a page is printed with as much of its title and clue as keeps a word back" (
  layout: Layout,
  title: Phrase,
  clue: Phrase,
) {
  written = example().lettered("TO 2 BE", layout)
  last = written.clues.size - 1
  design = Design { ..written.with_clue(last, text_of(clue)), title: text_of(title) }
  pages = pages_of(design, design.sheets())
  has_title = not has_the_three(title)
  for i, page in pages {
    expect (page.title is not none) == has_title
    expect (page.clue is none)
      == (i == last and has_the_three(if has_title { title + clue } else { clue }))
  }
}
