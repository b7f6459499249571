// The answer, and the tools that draw it.
import icons { Icon }
import widgets/tabs
import ../sketching { Tool }
import ../workshop
import ./answer_form { AnswerForm }
import ./editor { Editor }
import ./measure { Measure }
import ./sheet_row { SheetButtons, SheetRow }

pub view DrawPanel() {
  <section class="panel draw-panel" aria-labelledby="draw-heading">
    <h2 id="draw-heading">"Draw the answer"</h2>
    <AnswerForm/>
    <SheetButtons/>
    <SheetRow id="sheets" on.select={workshop.show(value)}/>
    <tabs.Panel id="sheets"><Editor drawing={workshop.drawing} sheet={workshop.sheet}/></tabs.Panel>
    <div class="hint">
      <small class="muted">{sketching.tool.hint}</small>
      if sketching.open_stroke is not none {
        <button class="link" on.click={sketching.deselect()}>"Finish"</button>
      }
    </div>
    <div class="toolbar">
      <div class="segmented" role="group" aria-label="Tool">
        for tool in Tool.all {
          <button aria-pressed={sketching.tool == tool} on.click={sketching.choose(tool)}>
            {tool.label}
          </button>
        }
      </div>
      <button
        class="ghost icon end"
        aria-label="Delete"
        data-tip="Delete what's selected"
        disabled={sketching.selected_stroke is none}
        on.click={sketching.delete()}
      >
        <Icon name={icons.trash_2}/>
      </button>
      <button
        class="ghost"
        disabled={workshop.drawing.strokes.is_empty()}
        on.click={sketching.clear()}
      >
        "Clear"
      </button>
    </div>
    <Measure key={workshop.current} quantity={:pen_width}/>
  </section>
}
