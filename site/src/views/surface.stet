// A picture in which things are dragged. Whatever is pressed calls `workshop.grab`, and this
// follows the pointer from there.
import ../rules/vector { Vector }
import ../workshop
import ./view_box { ViewBox }

pub view Surface(box: ViewBox, on.press: PointerEvent, on.finish, children: view(), ...svg) {
  // The picture may zoom during a drag, which mustn't change what the pointer's place means.
  var box_at_press = box

  <svg
    class="picture draggable"
    viewBox={box.attribute()}
    role="group"
    on.pointerdown={
      if workshop.gesture is none { @box_at_press = box }
      on.press(event)
    }
    on.pointermove={workshop.drag(event.id, @box_at_press.pointed_at(event))}
    on.pointerup={if workshop.release(event.id) { on.finish() }}
    on.pointercancel={workshop.lose(event.id)}
    ...
  >
    children()
  </svg>
}

// How far an arrow key moves something, which is ten times as far with Shift.
pub fn arrow_step(event: KeyEvent) -> Vector? {
  step = if event.shift { 10.0 } else { 1.0 }
  match event.key {
    "ArrowLeft" => Vector { x: -step }
    "ArrowRight" => Vector { x: step }
    "ArrowUp" => Vector { y: -step }
    "ArrowDown" => Vector { y: step }
    else => none
  }
}
