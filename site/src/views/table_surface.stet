// A picture of the table, in which the can and the eye are dragged.
import ../rules/arranging { TableGrip }
import ../workshop
import ./surface { Surface }
import ./view_box { ViewBox }

// A press reaches the thing that was pressed first, and then the picture, which knows where it is.
var pressed: TableGrip? = none

// Each thing that can be dragged calls this when it's pressed.
pub fn note_press(grip: TableGrip) { @pressed = grip }

pub view TableSurface(box: ViewBox, children: view(), ...svg) {
  // This takes the note even if no drag begins, as for a right click, so the next press can't use
  // it.
  fn grab(event: PointerEvent) {
    grip = @pressed.take() else return
    workshop.grab(event, :on_table(grip), box.pointed_at(event))
  }

  <Surface box={box} on.press={grab(value)} ...>children()</Surface>
}
