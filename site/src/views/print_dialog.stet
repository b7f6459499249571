// The last look before printing.
import icons { Icon }
import widgets/dialog
import widgets/tabs
import ../printouts
import ../rules/printout { ruler_mm }
import ../rules/vector { Vector }
import ../workshop
import ./download { download_sheet }
import ./faults { FaultList, Marks }
import ./giveaway_warnings { GiveawayWarnings }
import ./printed_sheet { PrintedSheet }
import ./readability { ReadabilityWarning }
import ./sheet_names { name_sheets }
import ./sheet_row { SheetRow }
import ./view_box { ViewBox }
import ./wording_fields { WordingFields }

pub var is_open = false

pub fn open() {
  workshop.call_off()
  @is_open = true
}

// Closing by Escape doesn't leave a field, so a title or a clue that's being typed is saved here.
fn close() {
  workshop.keep_draft()
  @is_open = false
}

// Switching would drop what's being typed, if a tap on the row hasn't left its field.
fn turn_to(sheet: Int) {
  workshop.keep_draft()
  workshop.show(sheet)
}

pub view PrintDialog() {
  live paper = printouts.current.setup.paper

  <dialog.Dialog class="print-dialog" aria-labelledby="print-heading" on.close={close()}>
    <h2 id="print-heading">
      if printouts.pages.size == 1 { "Check the sheet" } else { "Check the sheets" }
    </h2>
    if printouts.pages.size == 1 {
      <Proof/>
    } else {
      <div class="stack">
        <SheetRow id="pages" on.select={turn_to(value)}/>
        <tabs.Panel id="pages"><Proof/></tabs.Panel>
      </div>
    }
    <div class="stack">
      <FaultList sheets={workshop.settled_sheets} shown={workshop.current}/>
      <BlankSheets/>
      <ReadabilityWarning/>
      <WordingFields/>
      <GiveawayWarnings/>
      <p class="muted">
        "Print on {@paper.format.label}, "
        if @paper.is_landscape { "landscape, " } else { "portrait, " }
        "at 100% and not “fit to page”. The bar in the corner should measure {ruler_mm} mm."
      </p>
    </div>
    <footer>
      <button class="ghost" on.click={close()}>"Back"</button>
      <button on.click={download_sheet()}><Icon name={icons.download}/>"Download SVG"</button>
      <button class="primary" on.click={Window.print()}>
        <Icon name={icons.printer}/>
        if workshop.marked.is_empty() { "Print" } else { "Print anyway" }
      </button>
    </footer>
  </dialog.Dialog>
}

view Proof() {
  live page = ViewBox {
    corner: Vector {},
    size: printouts.current.setup.paper.whole().corners_in_mm().1,
  }

  <PrintedSheet
    id="proof"
    role="img"
    aria-label="The sheet as it will be printed"
    printout={printouts.current}
  >
    <Marks sheet={workshop.settled_sheet} within={@page}/>
  </PrintedSheet>
}

view BlankSheets() {
  live blank = printouts.sheets_where(page => page.inks.is_empty())

  if printouts.pages.size > 1 and not @blank.is_empty() {
    <p class="warning">
      "{name_sheets(@blank)} {if @blank.size == 1 { "is" } else { "are" }} blank."
    </p>
  }
}
