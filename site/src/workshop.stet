// The design that's being worked on, and the only ways to change it.
import storage
import extra/undo
import widgets/toasts
import ./rules/design { Design, example }
import ./rules/gesture { Gesture, Grip }
import ./rules/ink
import ./rules/marks
import ./rules/setup { Setup }
import ./rules/sheet_order
import ./rules/vector { Vector }

var history = undo.History<Design>.new(max_steps: 200)

live saved = storage.slot("design", example(), on.outside_change: start_afresh())

// A change that's still being made, such as a slider that's held. It shows, but isn't yet saved.
var draft: Design? = none
pub var gesture: Gesture? = none

// The sheet that was last switched to. Another tab may have removed it, so read `current`.
var chosen = 0

// Counts the times that a switch of sheets, Undo, Redo or another tab may have given a stroke's
// number to another one.
pub var renumberings = 0

// Counts the changes that have been called off while they were still being made.
pub var interruptions = 0

pub live settled = @saved.value
pub live design = @draft else @saved.value

// Which sheet is on show, counting from 0.
pub live current = min(@chosen, @design.drawings.size - 1)
pub live drawing = @design.drawings[@current]
pub live sheets = @design.sheets()
pub live sheet = @sheets[@current]
pub live marked = marks.marked_sheets(@sheets)

// What isn't being watched during a drag uses these, so that the drag stays smooth.
pub live settled_sheets = @settled.sheets()
pub live settled_sheet = @settled_sheets[@current]

pub live can_undo = @history.can_undo()
pub live can_redo = @history.can_redo()

// Another tab has saved its work, which Undo mustn't erase.
fn start_afresh() {
  show(@current)
  @history.clear()
}

// Switches sheets, which isn't a step for Undo.
pub fn show(index: Int) {
  call_off()
  @chosen = index
  @renumberings += 1
}

// Shows a change as the draft, until it's kept or called off.
pub fn try_out(changed: Design) { @draft = changed }

// Saves the draft, if there is one, as one step for Undo.
pub fn keep_draft() { apply(@design) }

// Throws the draft away, and ends any drag.
pub fn call_off() {
  if @draft is some(draft) and draft != @saved.value { @interruptions += 1 }
  clear_draft()
}

fn clear_draft() {
  @draft = none
  @gesture = none
}

// Makes a change, as one step for Undo.
pub fn apply(changed: Design) {
  if is_too_much(changed) {
    explain_limit()
    return call_off()
  }

  if changed != @saved.value {
    @history.record(@saved.value)
    @saved.set(changed)
  }

  // Another change can overtake the draft, as when a key is pressed in the middle of a slide.
  if @draft == changed { clear_draft() } else { call_off() }
}

// The tools stop where Open does, so that what's drawn can be saved and opened again.
fn is_too_much(changed: Design) -> Bool {
  ink.adds_too_much(@saved.value.drawings, changed.drawings)
}

fn explain_limit() { toasts.show("The drawing has no room for more line.") }

pub fn set_up(setup: Setup) { apply(Design { ..@design, setup }) }

// Makes a change to which sheets there are, and shows one of them.
pub fn apply_and_show(changed: Design, index: Int) {
  apply(changed)
  show(index)
}

// In the middle of a drag, the drag is the last thing done.
pub fn undo_step() {
  if @gesture is not none { return call_off() }
  call_off()
  var earlier = copy @saved.value
  if @history.undo(edit earlier) { restore(earlier) }
}

pub fn redo_step() {
  call_off()
  var later = copy @saved.value
  if @history.redo(edit later) { restore(later) }
}

fn restore(version: Design) {
  shown = sheet_order.sheet_to_show(@settled, version, @current)
  keeps_selection = shown == @current
    and version.drawings.size == @settled.drawings.size
    and version.drawings[shown].strokes.size == @drawing.strokes.size
  @saved.set(version)
  if not keeps_selection { show(shown) }
}

// A drag is made with the main button, and by one finger at a time.
pub fn can_grab(press: PointerEvent) -> Bool {
  press.button == 0 and (@gesture is none or is_held_by(press.id))
}

pub fn grab(press: PointerEvent, grip: Grip, place: Vector) {
  if not can_grab(press) { return }
  @gesture = Gesture { pointer: press.id, grip, trail: [place] }
  drag(press.id, place)
}

fn is_held_by(pointer: Int) -> Bool { @gesture?.pointer == pointer }

fn dragged() -> Design? { @gesture?.applied_to(@saved.value, @current) }

pub fn drag(pointer: Int, place: Vector) {
  if not is_held_by(pointer) { return }
  if edit @gesture is some(gesture) { gesture.trail.push(place) }

  // A drag that goes past the limit stays where it last had room.
  if dragged() is some(changed) and not is_too_much(changed) { @draft = changed }
}

// Returns whether that was the end of a drag.
pub fn release(pointer: Int) -> Bool {
  if not is_held_by(pointer) { return false }
  if dragged() is some(changed) and is_too_much(changed) { explain_limit() }
  keep_draft()
  true
}

// The browser has taken the pointer away, as it does for an incoming call.
pub fn lose(pointer: Int) {
  if is_held_by(pointer) { call_off() }
}
