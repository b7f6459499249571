// The last look before printing, and the sheets that the printer gets.
import browser
import icons { Icon }
import widgets/dialog
import widgets/tabs
import ../rules/clue { Clue, max_clue_size }
import ../rules/design { Design }
import ../rules/giveaways { Giveaway }
import ../rules/printout { Printout, pages_of, ruler_mm }
import ../rules/vector { Vector }
import ../workshop
import ./faults { FaultList, Marks }
import ./printed_sheet { PrintedSheet }
import ./readability { ReadabilityWarning }
import ./sheet_names { name_sheets }
import ./sheet_row { SheetRow }
import ./view_box { ViewBox }

pub var is_open = false

// The title and the clues show as they're typed, but a drag doesn't remake the pages until it ends.
live title = workshop.design.title
live clues = workshop.design.clues

live pages =
  pages_of(Design { ..workshop.settled, title: @title, clues: @clues }, workshop.settled_sheets)

live printout = @pages[workshop.current]

pub fn open() {
  workshop.abandon()
  @is_open = true
}

// Closing by Escape doesn't leave a field, so a title or a clue that's being typed is saved here.
fn close() {
  workshop.apply(workshop.design)
  @is_open = false
}

// Switching would drop what's being typed, if a tap on the row hasn't left its field.
fn turn_to(sheet: Int) { workshop.apply_and_show(workshop.design, sheet) }

// This is always in the document, and is the only thing that print.css lets through. So the sheets
// are all that's printed, even from the browser's own menu.
pub view ForThePrinter() {
  live paper = @printout.setup.paper

  <div id="printer" class={@paper.format.name} class.landscape={@paper.is_landscape}>
    for i, page in @pages key i {
      <div class="leaf">
        <PrintedSheet
          id={if i == workshop.current { "printout" } else { none }}
          printout={page}
        ></PrintedSheet>
      </div>
    }
  </div>
}

// The file's name has none of the setter's words, since solvers may see it.
fn download() {
  svg = XMLSerializer().serialize_to_string(document.element("svg#printout"))
  name = if @pages.size == 1 {
    "puzzle-sheet.svg"
  } else {
    "puzzle-sheet-{workshop.current + 1}.svg"
  }

  Files.download(File([with_xml_characters(svg)], name))
}

// The browser lets through characters that no XML file may hold, and a pasted title can have them.
fn with_xml_characters(text: Str) -> Text {
  var allowed = ""
  for char in text.chars {
    allowed.push_char(if char < ' ' or char is '\u{fffe}' | '\u{ffff}' { ' ' } else { char })
  }

  allowed
}

pub view PrintDialog() {
  live paper = @printout.setup.paper

  <dialog.Dialog class="print-dialog" aria-labelledby="print-heading" on.close={close()}>
    <h2 id="print-heading">
      if @pages.size == 1 { "Check the sheet" } else { "Check the sheets" }
    </h2>
    if @pages.size == 1 {
      <Proof/>
    } else {
      <div class="stack">
        <SheetRow id="pages" on.select={turn_to(value)}/>
        <tabs.Panel id="pages"><Proof/></tabs.Panel>
      </div>
    }
    <div class="stack">
      <FaultList sheets={workshop.settled_sheets} shown={workshop.current}/>
      <BlankSheets/>
      <ReadabilityWarning/>
      <Wording/>
      <p class="muted">
        "Print on {@paper.format.label}, "
        if @paper.is_landscape { "landscape, " } else { "portrait, " }
        "at 100% and not “fit to page”. The bar in the corner should measure {ruler_mm} mm."
      </p>
    </div>
    <footer>
      <button class="ghost" on.click={close()}>"Back"</button>
      <button on.click={download()}><Icon name={icons.download}/>"Download SVG"</button>
      <button class="primary" on.click={Window.print()}>
        <Icon name={icons.printer}/>
        if workshop.marked.is_empty() { "Print" } else { "Print anyway" }
      </button>
    </footer>
  </dialog.Dialog>
}

view Proof() {
  live page = ViewBox { corner: Vector {}, size: @printout.setup.paper.whole().corners_in_mm().1 }

  <PrintedSheet
    id="proof"
    role="img"
    aria-label="The sheet as it will be printed"
    printout={@printout}
  >
    <Marks sheet={workshop.settled_sheet} within={@page}/>
  </PrintedSheet>
}

view BlankSheets() {
  live blank = pages_where(page => page.inks.is_empty())

  if @pages.size > 1 and not @blank.is_empty() {
    <p class="warning">
      "{name_sheets(@blank)} {if @blank.size == 1 { "is" } else { "are" }} blank."
    </p>
  }
}

fn pages_where(is_wanted: fn(Printout) -> Bool) -> List<Int> {
  List.filled_by(@pages.size, i => i).filter(i => is_wanted(@pages[i]))
}

// The field can hold too much for a moment, while a character is being composed.
fn try_clue(typed: Str) {
  workshop.try_out(workshop.design.with_clue(workshop.current, Clue.of(typed) else return))
}

view Wording() {
  <label>
    "Title"
    <input
      maxlength="40"
      autocomplete="off"
      value={workshop.design.title}
      on.input={workshop.try_out(Design { ..workshop.design, title: value })}
      on.change={workshop.apply(workshop.design)}
    />
  </label>
  <label>
    "Clue"
    <input
      key={workshop.current}
      maxlength={max_clue_size}
      autocomplete="off"
      value="{@clues[workshop.current]}"
      on.input={try_clue(value)}
      on.change={workshop.apply(workshop.design)}
    />
  </label>
  <label>
    <input
      type="checkbox"
      checked={workshop.design.has_instructions}
      on.change={workshop.apply(Design { ..workshop.design, has_instructions: checked })}
    />
    "Tell solvers about the can"
  </label>
  if @pages.size > 1 {
    <label>
      <input
        type="checkbox"
        checked={workshop.design.is_numbered}
        on.change={workshop.apply(Design { ..workshop.design, is_numbered: checked })}
      />
      "Number the sheets"
    </label>
  }
  if not workshop.design.is_as_typed() {
    <small class="muted">
      "The page can't read your drawing, so check that no words give it away."
    </small>
  }
  <GiveawayWarnings/>
}

// A clue or a number belongs to one sheet, so its warning names the sheets if there are several.
fn explanation(giveaway: Giveaway, sheets: [Int]) -> Text {
  the = if @pages.size == 1 { "The" } else { "{name_sheets(sheets)}: the" }
  match giveaway {
    :title_spells_answer => "The title spells the answer, so it's left off."
    :title_spells_part => "The title spells part of the answer, so it's left off every sheet."
    :title_has_all_words => "The title has all the answer's words, so it's left off."
    :clue_spells_answer_or_part => "{the} clue spells the answer or part of it, so it's left off."
    :clue_has_all_words => "{the} clue has all the answer's words, so it's left off."
    :clue_has_all_words_with_title =>
      "{the} title and the clue together have all the answer's words, so the clue is left off."
    :instructions_spell_answer => "The instructions spell the answer, so they're left off."
    :number_spells_answer => "{the} number spells the answer, so it's left off."
  }
}

view GiveawayWarnings() {
  for giveaway in Giveaway.all {
    sheets = pages_where(page => page.giveaways.has(giveaway))
    if sheets.is_empty() { continue }
    <p class="warning" role="alert">{explanation(giveaway, sheets)}</p>
  }
}
