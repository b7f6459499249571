// The field in which an answer is typed, to be written out as strokes.
import ../rules/lettering { Layout, Refusal, max_letters }
import ../sketching
import ../workshop
import ./readability { ReadabilityWarning }

fn explanation(refusal: Refusal) -> Text {
  match refusal {
    :blank => "Type an answer first."
    :too_long => "A can has room for {max_letters} characters at most."
    :no_glyph(letter) => "There's no ready-made “{letter}”. Leave it out, and draw it with the pen."
  }
}

pub view AnswerForm() {
  var typed = ""
  var problem = ""

  task follow_design {
    restart on workshop.design.answer

    @typed = workshop.design.answer
    @problem = ""
  }

  fn write(layout: Layout) {
    @problem = ""
    sketching.deselect()
    workshop.apply_and_show(workshop.design.lettered(@typed, layout), 0) catch refusal {
      @problem = explanation(refusal)
    }
  }

  <form class="answer" on.submit={write(workshop.design.layout)}>
    <input
      aria-label="Answer"
      placeholder="Type the answer"
      autocomplete="off"
      spellcheck="false"
      value={edit @typed}
    />
    <select aria-label="Layout" value={workshop.design.layout} on.change={write(value)}>
      for choice in Layout.all { <option value={choice.name}>{choice.label}</option> }
    </select>
    <button>"Write it"</button>
    if not @problem.is_empty() {
      <small class="danger" role="alert">{@problem}</small>
    } else {
      <ReadabilityWarning/>
    }
  </form>
}
