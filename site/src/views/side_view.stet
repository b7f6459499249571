// The table from the side, in millimeters, with the can at the origin and the eye to its right.
import ../rules/camera { Camera, picture_middle }
import ../rules/drawing { frame_size }
import ../rules/mirror
import ../rules/setup { Eye, Setup }
import ../rules/vector { Vector }
import ./knob { EyeSymbol, Knob, ResizeSymbol }
import ./paths
import ./table_surface { TableSurface, note_press }
import ./view_box { ViewBox }

const aspect = 1.85

fn place_of(eye: Eye) -> Vector { Vector { x: F64(eye.distance), y: -F64(eye.height) } * 10.0 }

// The picture backs away as the eye nears its edge.
fn box_around(eye: Eye) -> ViewBox {
  place = place_of(eye)
  height = max(480.0, max(-place.y / 0.73, place.x / 0.72 / aspect))
  size = Vector { x: height * aspect, y: height }
  ViewBox { corner: Vector { x: -0.18 * size.x, y: -0.85 * height }, size }
}

// The sight line through some height in the middle of the drawing: to the can, and on to the paper.
fn sight_line(setup: Setup, share: F64) -> List<Vector> {
  place = Vector { x: picture_middle, y: F64(frame_size) * share }
  landing = mirror.follow(Camera(setup.can, setup.eye), place)
  hit = Vector { x: setup.can.radius(), y: -landing.height }
  if landing.height > F64(setup.can.height) { return [place_of(setup.eye), hit] }
  [place_of(setup.eye), hit, Vector { x: landing.place.y }]
}

// How far the paper reaches from the can's middle, toward the eye or, for -1, away from it.
fn paper_end(setup: Setup, way: F64) -> F64 {
  way * setup.paper.whole().run_to_edge(setup.can.middle(), setup.eye.direction() * way)
}

pub view SideView(setup: Setup) {
  live box = box_around(setup.eye)
  live unit = @box.size.y / 215.0
  live eye = place_of(setup.eye)
  live corner = Vector { x: setup.can.radius(), y: -F64(setup.can.height) }

  <TableSurface id="side" aria-label="The table, from the side" box={@box}>
    <rect class="table" x={@box.corner.x} width={@box.size.x} height={@box.size.y}/>
    <path class="sheet" d="M{paper_end(setup, -1.0)} 0H{paper_end(setup, 1.0)}"/>
    <path class="plumb" d="M{@eye.x} {@eye.y}V{10.0 * @unit}H0V0"/>
    for step in 0..5 {
      <path class="sight" d={paths.line(sight_line(setup, F64(step) / 5.0))}/>
    }
    <rect class="can" x={-@corner.x} y={@corner.y} width={2.0 * @corner.x} height={-@corner.y}/>
    <g font-size={12.0 * @unit}>
      <text x={@eye.x + 7.0 * @unit} y={@eye.y / 2.0}>"{setup.eye.height} cm up"</text>
      <text x="0" y={25.0 * @unit}>"{setup.eye.distance} cm from the can's middle"</text>
    </g>
    <Knob
      at={@corner}
      radius={8.0 * @unit}
      tip="Drag to change the can's width and height"
      on.pointerdown={note_press(:can_corner)}
    >
      <ResizeSymbol/>
    </Knob>
    <Knob
      at={@eye}
      radius={14.0 * @unit}
      tip="Drag the eye"
      on.pointerdown={note_press(:eye_place)}
    >
      <EyeSymbol/>
    </Knob>
  </TableSurface>
}
