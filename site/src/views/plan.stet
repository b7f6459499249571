// The sheet from above, with the warped strokes, the marks of their faults, the can and the eye.
import ../rules/arranging { rearranged }
import ../rules/paper { Area, Paper, mm }
import ../rules/setup { Setup }
import ../rules/vector { Vector }
import ../rules/warp { Sheet }
import ../sketching
import ../workshop
import ./faults { Marks }
import ./knob { EyeSymbol, Knob, ResizeSymbol }
import ./paths
import ./surface { arrow_step }
import ./table_surface { TableSurface, note_press }
import ./view_box { ViewBox }

// The paper, and enough of the table to show ink that has run off it.
fn box_around(paper: Paper) -> ViewBox {
  (from, to) = paper.whole().corners_in_mm()
  border = Vector { x: 1.0, y: 1.0 } * max(to.x, to.y) * 0.05
  ViewBox.around(from - border, to + border, 1.3)
}

// The real eye is far outside the picture, so it's shown where its direction leaves the sheet.
fn eye_place(setup: Setup) -> Vector {
  (middle, direction) = (setup.can.middle(), setup.eye.direction())
  middle + direction * setup.paper.whole().run_to_edge(middle, direction)
}

fn nudge_can(event: KeyEvent) {
  step = arrow_step(event) else return
  event.prevent_default()
  workshop.set_up(rearranged(workshop.design.setup, :can_place, Vector {}, step))
}

pub view Plan(sheet: Sheet) {
  live box = box_around(sheet.setup.paper)
  live can = sheet.setup.can
  live eye = eye_place(sheet.setup)
  live rim = @can.middle() + Vector { x: 1.0, y: -1.0 }.with_length(@can.radius())

  <TableSurface id="plan" aria-label="The sheet, from above" box={@box}>
    <AreaRect class="paper" area={sheet.setup.paper.whole()}/>
    <AreaRect class="margin" area={sheet.setup.paper.ink_area()}/>
    <path class="gaze" d={paths.line([@can.middle(), @eye])}/>
    for i, smear in sheet.smears key i {
      <path
        class="ink"
        class.selected={sketching.selected_stroke == i}
        d={paths.ring(paths.on_paper(smear.edge))}
      />
    }
    <circle
      class="can-top"
      cx={@can.x}
      cy={@can.y}
      r={@can.radius()}
      tabindex="0"
      role="img"
      aria-label="The can. Drag it, or move it with the arrow keys."
      on.pointerdown={note_press(:can_place)}
      on.keydown={nudge_can(event)}
    />
    <circle class="can-well" cx={@can.x} cy={@can.y} r={@can.radius() * 0.86}/>
    <Marks sheet={sheet} within={@box}/>
    <Knob
      at={@rim}
      radius={@box.size.x / 48.0}
      tip="Drag to change the can's width"
      on.pointerdown={note_press(:can_rim)}
    >
      <ResizeSymbol/>
    </Knob>
    <Knob
      at={@eye}
      radius={@box.size.x / 36.0}
      tip="Drag the eye round the sheet"
      on.pointerdown={note_press(:eye_bearing)}
    >
      <EyeSymbol/>
    </Knob>
  </TableSurface>
}

view AreaRect(area: Area, ...rect) {
  <rect
    x={mm(area.left)}
    y={mm(area.top)}
    width={mm(area.right - area.left)}
    height={mm(area.bottom - area.top)}
    ...
  />
}
