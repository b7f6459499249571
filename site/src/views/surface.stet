// A picture in which things are dragged. Whatever is pressed calls `workshop.grab`, and this
// follows the pointer from there.
import ../rules/vector { Vector }
import ../workshop
import ./entry { finish_typing }
import ./view_box { ViewBox }

// One point, in the window and in the picture, and how many of the picture's units a pixel is.
data Anchor { client: Vector = Vector {}, place: Vector = Vector {}, scale: F64 = 1.0 }

pub fn client_place(event: PointerEvent) -> Vector {
  Vector { x: event.client_x, y: event.client_y }
}

pub view Surface(
  box: ViewBox,
  on.press: PointerEvent,
  on.finish: PointerEvent,
  children: view(),
  ...svg,
) {
  // The picture may zoom during a drag, or be pushed down the page by a warning. Neither should
  // move what's held, so the drag is measured from the press and at the scale that it began with.
  var anchor = Anchor {}

  fn press(event: PointerEvent) {
    // If this pointer's last release went missing, as under a context menu, that drag ends here.
    _ = workshop.release(event.id)
    if workshop.can_grab(event) {
      @anchor = Anchor {
        client: client_place(event),
        place: box.pointed_at(event),
        scale: box.size.x / event.width,
      }
    }

    on.press(event)
  }

  fn follow(event: PointerEvent) {
    workshop.drag(event.id, @anchor.place + (client_place(event) - @anchor.client) * @anchor.scale)
  }

  <svg
    class="picture draggable"
    viewBox={box.attribute()}
    role="group"
    // A finger enters as it lands, so the entry is used before the press begins a drag.
    on.pointerenter={if event.touch { finish_typing() }}
    on.pointerdown={press(event)}
    on.pointermove={follow(event)}
    on.pointerup={if workshop.release(event.id) { on.finish(event) }}
    on.pointercancel={workshop.lose(event.id)}
    ...
  >
    children()
  </svg>
}

// How far an arrow key moves something, which is ten times as far with Shift.
pub fn arrow_step(event: KeyEvent) -> Vector? {
  step = if event.shift { 10.0 } else { 1.0 }
  match event.key {
    "ArrowLeft" => Vector { x: -step }
    "ArrowRight" => Vector { x: step }
    "ArrowUp" => Vector { y: -step }
    "ArrowDown" => Vector { y: step }
    else => none
  }
}
