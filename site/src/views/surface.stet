// A picture in which things are dragged. Whatever is pressed calls `workshop.grab`, and this
// follows the pointer from there.
import ../rules/vector { Vector }
import ../workshop
import ./view_box { ViewBox }

pub view Surface(box: ViewBox, on.press: PointerEvent, on.finish, children: view(), ...svg) {
  <svg
    class="picture draggable"
    viewBox={box.attribute()}
    role="group"
    on.pointerdown={on.press(event)}
    on.pointermove={workshop.drag(event.id, box.pointed_at(event))}
    on.pointerup={if workshop.release(event.id) { on.finish() }}
    on.pointercancel={workshop.lose(event.id)}
    ...
  >
    children()
  </svg>
}

// How far an arrow key moves something, which is ten times as far with Shift.
pub fn arrow_step(event: KeyEvent) -> Vector? {
  step = if event.shift { 10.0 } else { 1.0 }
  match event.key {
    "ArrowLeft" => Vector { x: -step }
    "ArrowRight" => Vector { x: step }
    "ArrowUp" => Vector { y: -step }
    "ArrowDown" => Vector { y: step }
    else => none
  }
}
