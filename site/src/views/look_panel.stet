// The preview of what a solver will see in the can, from the intended place or any other.
import ../rules/vector { Vector }
import ../rules/viewers { Likeness, Stray, Viewer, likeness }
import ../workshop
import ./scene_view { Reflection, Scene, close_up, whole_can }
import ./surface { arrow_step, client_place }

// Looking around changes nothing in the design, so it isn't saved and Undo doesn't touch it.
var wish = Stray {}

// A drag in the preview, and where the viewer was when it began.
data Walk { pointer: Int, start: Vector, from: Stray }
var walk: Walk? = none

live stray = @wish.possible(workshop.design.setup.eye)
live camera = @stray.camera(workshop.sheet)

// A step is a degree round the can, or a centimeter of height. The scene follows the pointer.
fn walk_from(from: Stray, steps: Vector) {
  (round, higher) = (-steps.x.round().to_int_clamped(), steps.y.round().to_int_clamped())
  @wish = Stray { ..from, round: from.round + round, higher: from.higher + higher }
}

fn start_walk(event: PointerEvent) {
  if event.button == 0 {
    @walk = Walk { pointer: event.id, start: client_place(event), from: @stray }
  }
}

fn go_on_walking(event: PointerEvent) {
  current = @walk else return
  if current.pointer == event.id {
    walk_from(current.from, (client_place(event) - current.start) / 4.0)
  }
}

fn walk_by_key(event: KeyEvent) {
  step = arrow_step(event) else return
  event.prevent_default()
  walk_from(@stray, -step)
}

pub view LookPanel() {
  <section class="panel look-panel" aria-labelledby="look-heading">
    <h2 id="look-heading">"Look in the can"</h2>
    <svg
      id="preview"
      class="picture"
      viewBox={whole_can(@camera, 1.04).attribute()}
      role="img"
      aria-label="The can on its sheet. Drag it or use the arrow keys to look from elsewhere."
      tabindex="0"
      on.pointerdown={start_walk(event)}
      on.pointermove={go_on_walking(event)}
      on.pointerup={@walk = none}
      on.pointercancel={@walk = none}
      on.keydown={walk_by_key(event)}
    >
      <Scene id={0} sheet={workshop.sheet} camera={@camera}/>
    </svg>
    <p class="caption">
      <span id="viewpoint">{describe(@stray)}</span>
      <Verdict likeness={likeness(workshop.sheet, @camera)}/>
    </p>
    <div class="viewers" role="group" aria-label="Viewers">
      for viewer in Viewer.all { <ViewerTile viewer={viewer}/> }
    </div>
  </section>
}

view ViewerTile(viewer: Viewer) {
  live eye = workshop.settled.setup.eye
  live seen_by = viewer.stray.camera(workshop.settled_sheet)

  <button
    class="plain viewer"
    aria-label={viewer.label}
    aria-pressed={@stray == viewer.stray.possible(@eye)}
    on.click={@wish = viewer.stray}
  >
    <svg class="picture" viewBox={close_up.attribute()} aria-hidden="true">
      <Reflection id={1 + Int(viewer)} sheet={workshop.settled_sheet} camera={@seen_by}/>
    </svg>
    <span>{viewer.label}</span>
    <Verdict likeness={likeness(workshop.settled_sheet, @seen_by)}/>
  </button>
}

view Verdict(likeness: Likeness) {
  <small
    class="verdict"
    class.poor={likeness.lost > 0 or likeness.distortion > 25}
    class.fair={likeness.distortion > 12}
  >
    if likeness.lost > 0 {
      "{likeness.lost}% out of sight"
    } else {
      "{likeness.distortion}% distorted"
    }
  </small>
}

fn describe(stray: Stray) -> Text {
  parts = [
    (stray.higher, " cm higher", " cm lower"),
    (stray.farther, " cm farther", " cm closer"),
    (stray.round, "° to the right", "° to the left"),
  ]
  moves = parts
    .filter(part => part.0 != 0)
    .map(((amount, more, less)) => "{amount.abs()}{if amount > 0 { more } else { less }}")
  if moves.is_empty() { "Drag to look from somewhere else." } else { moves.join(", ") }
}
