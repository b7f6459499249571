// The last look before printing, and the sheet that the printer gets.
import browser
import icons { Icon }
import widgets/dialog
import ../rules/design { Design }
import ../rules/printout { Printout, ruler_mm }
import ../rules/vector { Vector }
import ../workshop
import ./faults { FaultList, Marks }
import ./printed_sheet { PrintedSheet }
import ./view_box { ViewBox }

pub var is_open = false

live printout = Printout(
  workshop.settled_sheet, workshop.design.title, workshop.design.has_instructions,
  workshop.design.answer,
)

pub fn open() {
  workshop.abandon()
  @is_open = true
}

// Closing by Escape doesn't leave the title's field, so a title that's being typed is saved here.
fn close() {
  workshop.apply(workshop.design)
  @is_open = false
}

// This is always in the document, and is the only thing that print.css lets through. So the sheet
// is all that's printed, even from the browser's own menu.
pub view ForThePrinter() {
  live paper = @printout.setup.paper

  <div id="printer" class={@paper.format.name} class.landscape={@paper.is_landscape}>
    <PrintedSheet id="printout" printout={@printout}></PrintedSheet>
  </div>
}

// The file's name is fixed, since solvers may see it.
fn download() {
  svg = XMLSerializer().serialize_to_string(document.element("svg#printout"))
  Files.download(File([with_xml_characters(svg)], "puzzle-sheet.svg"))
}

// The browser lets through characters that no XML file may hold, and a pasted title can have them.
fn with_xml_characters(text: Str) -> Text {
  var allowed = ""
  for char in text.chars {
    allowed.push_char(if char < ' ' or char is '\u{fffe}' | '\u{ffff}' { ' ' } else { char })
  }

  allowed
}

pub view PrintDialog() {
  live paper = @printout.setup.paper

  <dialog.Dialog class="print-dialog" aria-labelledby="print-heading" on.close={close()}>
    <h2 id="print-heading">"Check the sheet"</h2>
    <Proof/>
    <div class="stack">
      <FaultList sheets={workshop.settled_sheets} shown={workshop.current}/>
      <Wording/>
      <p class="muted">
        "Print on {@paper.format.label}, "
        if @paper.is_landscape { "landscape, " } else { "portrait, " }
        "at 100% and not “fit to page”. The bar in the corner should measure {ruler_mm} mm."
      </p>
    </div>
    <footer>
      <button class="ghost" on.click={close()}>"Back"</button>
      <button on.click={download()}><Icon name={icons.download}/>"Download SVG"</button>
      <button class="primary" on.click={Window.print()}>
        <Icon name={icons.printer}/>
        if workshop.marked.is_empty() { "Print" } else { "Print anyway" }
      </button>
    </footer>
  </dialog.Dialog>
}

view Proof() {
  live page = ViewBox { corner: Vector {}, size: @printout.setup.paper.whole().corners_in_mm().1 }

  <PrintedSheet
    id="proof"
    role="img"
    aria-label="The sheet as it will be printed"
    printout={@printout}
  >
    <Marks sheet={workshop.settled_sheet} within={@page}/>
  </PrintedSheet>
}

view Wording() {
  <label>
    "Title"
    <input
      maxlength="40"
      autocomplete="off"
      value={workshop.design.title}
      on.input={workshop.try_out(Design { ..workshop.design, title: value })}
      on.change={workshop.apply(workshop.design)}
    />
  </label>
  <label>
    <input
      type="checkbox"
      checked={workshop.design.has_instructions}
      on.change={workshop.apply(Design { ..workshop.design, has_instructions: checked })}
    />
    "Tell solvers about the can"
  </label>
  if not workshop.design.is_as_typed() {
    <small class="muted">
      "The page can't read your drawing, so check that no words give it away."
    </small>
  }
  if @printout.title is none {
    <p class="warning" role="alert">"The title spells the answer, so it's left off."</p>
  }
  if @printout.instructions is none {
    <p class="warning" role="alert">"The instructions spell the answer, so they're left off."</p>
  }
}
