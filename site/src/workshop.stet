// The design that's being worked on, and the only ways to change it.
import storage
import extra/undo
import ./rules/design { Design, example }
import ./rules/warp { warp }

var history = undo.History<Design>.new(max_steps: 200)

live saved = storage.slot("design", example(), on.outside_change: start_afresh())

// A change that's still being made, such as a slider that's held. It shows, but isn't yet saved.
var draft: Design? = none

pub live design = @draft else @saved.value
pub live sheet = warp(@design.drawing, @design.setup)
pub live can_undo = @history.can_undo()
pub live can_redo = @history.can_redo()

// Another tab has saved its work, which Undo mustn't erase.
fn start_afresh() {
  abandon()
  @history.clear()
}

pub fn try_out(changed: Design) { @draft = changed }

pub fn abandon() { @draft = none }

// Makes a change, as one step for Undo.
pub fn apply(changed: Design) {
  if changed != @saved.value {
    @history.record(@saved.value)
    @saved.set(changed)
  }

  abandon()
}

pub fn undo_step() {
  abandon()
  var earlier = copy @saved.value
  if @history.undo(edit earlier) { @saved.set(earlier) }
}

pub fn redo_step() {
  abandon()
  var later = copy @saved.value
  if @history.redo(edit later) { @saved.set(later) }
}
