// The print dialog's fields for the words on the pages.
import ../printouts
import ../rules/clue { Clue, max_clue_size }
import ../rules/design { Design }
import ../workshop

// The field can hold too much for a moment, while a character is being composed.
fn try_clue(typed: Str) {
  workshop.try_out(workshop.design.with_clue(workshop.current, Clue.of(typed) else return))
}

pub view WordingFields() {
  <label>
    "Title"
    <input
      maxlength="40"
      autocomplete="off"
      value={workshop.design.title}
      on.input={workshop.try_out(Design { ..workshop.design, title: value })}
      on.change={workshop.keep_draft()}
    />
  </label>
  <label>
    "Clue"
    <input
      key={workshop.current}
      maxlength={max_clue_size}
      autocomplete="off"
      value="{workshop.design.clues[workshop.current]}"
      on.input={try_clue(value)}
      on.change={workshop.keep_draft()}
    />
  </label>
  <label>
    <input
      type="checkbox"
      checked={workshop.design.has_instructions}
      on.change={workshop.apply(Design { ..workshop.design, has_instructions: checked })}
    />
    "Tell solvers about the can"
  </label>
  if printouts.pages.size > 1 {
    <label>
      <input
        type="checkbox"
        checked={workshop.design.is_numbered}
        on.change={workshop.apply(Design { ..workshop.design, is_numbered: checked })}
      />
      "Number the sheets"
    </label>
  }
}
