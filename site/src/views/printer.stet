// The pages that the printer gets.
import ../printouts
import ../workshop
import ./printed_sheet { PrintedSheet }

// This is always in the document, and is the only thing that print.css lets through. So the sheets
// are all that's printed, even from the browser's own menu.
pub view ForThePrinter() {
  live paper = printouts.current.setup.paper

  <div id="printer" class={@paper.format.name} class.landscape={@paper.is_landscape}>
    for i, page in printouts.pages key i {
      <div class="leaf">
        // download.stet copies the sheet that has this id.
        <PrintedSheet
          id={if i == workshop.current { "printout" } else { none }}
          printout={page}
        ></PrintedSheet>
      </div>
    }
  </div>
}
