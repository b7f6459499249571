// The answer, and the tools that draw it.
import icons { Icon }
import ../sketching
import ../workshop
import ./answer_form { AnswerForm }
import ./editor { Editor }
import ./measure { Measure }

pub view DrawPanel() {
  <section class="panel draw-panel" aria-labelledby="draw-heading">
    <h2 id="draw-heading">"Draw the answer"</h2>
    <AnswerForm/>
    <Editor drawing={workshop.design.drawing} sheet={workshop.sheet}/>
    <div class="toolbar">
      <button
        class="ghost icon end"
        aria-label="Delete"
        data-tip="Delete what's selected"
        disabled={sketching.selected_stroke is none}
        on.click={sketching.delete()}
      >
        <Icon name={icons.trash_2}/>
      </button>
      <button
        class="ghost"
        disabled={workshop.design.drawing.strokes.is_empty()}
        on.click={sketching.clear()}
      >
        "Clear"
      </button>
    </div>
    <Measure quantity={:pen_width}/>
  </section>
}
