// The sheet, the choice of paper, and what's wrong with the layout.
import icons { Icon }
import widgets/toasts
import ../rules/fitting
import ../rules/paper { Format, Paper }
import ../workshop
import ./faults { FaultList }
import ./plan { Plan }

fn use_paper(paper: Paper) { workshop.set_up(workshop.design.setup.with_paper(paper)) }

fn make_it_fit() {
  if fitting.fit(workshop.design) is some(fitted) {
    workshop.apply(fitted)
  } else {
    toasts.show(
      "It won't fit with this can, eye and paper. Try changing one of them.",
      kind: :warning,
    )
  }
}

pub view SheetPanel() {
  live paper = workshop.design.setup.paper

  <section class="panel sheet-panel" aria-labelledby="sheet-heading">
    <h2 id="sheet-heading">"Lay out the sheet"</h2>
    <div class="toolbar">
      <select
        aria-label="Paper size"
        value={@paper.format}
        on.change={use_paper(Paper { ..@paper, format: value })}
      >
        for format in Format.all { <option value={format.name}>{format.label}</option> }
      </select>
      <div class="segmented" role="group" aria-label="Orientation">
        for is_landscape in [true, false] {
          <button
            aria-pressed={@paper.is_landscape == is_landscape}
            on.click={use_paper(Paper { ..@paper, is_landscape })}
          >
            if is_landscape { "Landscape" } else { "Portrait" }
          </button>
        }
      </div>
    </div>
    <Plan sheet={workshop.sheet}/>
    <div class="findings" class.several={workshop.sheets.size > 1}>
      <div role="status">
        <FaultList sheets={workshop.sheets} shown={workshop.current} is_brief={true}/>
      </div>
      if not workshop.marked.is_empty() {
        <button on.click={make_it_fit()}><Icon name={icons.wand_sparkles}/>"Make it fit"</button>
      }
    </div>
  </section>
}
