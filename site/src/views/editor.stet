// The drawing, on the can as the intended eye sees it, with the handles that reshape it.
import ../rules/camera { Camera }
import ../rules/drawing { Drawing, frame_size }
import ../rules/marks { marks }
import ../rules/picking
import ../rules/scene
import ../rules/vector { Vector }
import ../rules/warp { Fault, Sheet }
import ../sketching
import ./paths
import ./scene_view { ShinyCan }
import ./surface { Surface, arrow_step }
import ./view_box { ViewBox }

const box = ViewBox {
  corner: Vector { x: -130.0, y: -60.0 },
  size: Vector { x: 1260.0, y: 1110.0 },
}

fn nudge(event: KeyEvent) {
  step = arrow_step(event) else return
  if sketching.selected_stroke is none { return }
  event.prevent_default()
  sketching.nudge(step * 5.0)
}

pub view Editor(drawing: Drawing, sheet: Sheet) {
  live camera = Camera(sheet.setup.can, sheet.setup.eye)

  <Surface
    id="editor"
    aria-label="The drawing"
    tabindex="0"
    box={box}
    on.press={sketching.press(value, box.pointed_at(value))}
    class.drawing={sketching.tool != :reshape}
    on.finish={sketching.finish_drag(value)}
    on.keydown={nudge(event)}
    on.dblclick={sketching.add_node(event, box.pointed_at(event))}
  >
    <ShinyCan sheet={sheet} camera={@camera}>
      <path
        class="margin"
        d={paths.ring(scene.reflected_area(@camera, sheet.setup.paper.ink_area()))}
      />
    </ShinyCan>
    <rect class="frame" width={frame_size} height={frame_size}/>
    for i, smear in sheet.smears key i {
      <path
        class="ink"
        class.selected={sketching.selected_stroke == i}
        d={paths.ring(smear.edge.map(speck => speck.source))}
      />
    }
    for fault in Fault.all {
      path = paths.of_marks(marks(sheet, fault), speck => speck.source)
      if not path.is_empty() { <path class="mark {fault.name}" d={path}/> }
    }
    <Nodes drawing={drawing}/>
  </Surface>
}

view Nodes(drawing: Drawing) {
  live spots = Set.of(drawing.strokes.flat_map(stroke => stroke.nodes.map(node => node.at)))

  if sketching.selected_spot is some(spot) {
    for i, handle in sketching.handles key i {
      <path class="lever" d={paths.line([spot.vector(), handle.place])}/>
      <rect
        class="handle"
        x={handle.place.x - 15.0}
        y={handle.place.y - 15.0}
        width="30"
        height="30"
      />
    }
  }
  for spot in @spots key (spot.x, spot.y) {
    <circle
      class="node"
      class.join={picking.is_join(drawing, spot)}
      class.chosen={sketching.selected_spot == spot}
      cx={spot.x}
      cy={spot.y}
      r={if sketching.selected_spot == spot { 19 } else { 12 }}
    />
  }
}
