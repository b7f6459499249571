// The sheet from above, with the warped strokes and the marks of their faults.
import ../rules/marks { marks }
import ../rules/paper { Area, mm }
import ../rules/vector { Vector }
import ../rules/warp { Fault, Sheet }
import ../workshop
import ./faults { FaultList }
import ./paths
import ./view_box { ViewBox }

pub view SheetPanel() {
  <section class="panel sheet-panel" aria-labelledby="sheet-heading">
    <h2 id="sheet-heading">"Lay out the sheet"</h2>
    <Plan sheet={workshop.sheet}/>
    <div role="status"><FaultList sheet={workshop.sheet}/></div>
  </section>
}

// The paper, and enough of the table to show ink that has run off it.
fn box_around(sheet: Sheet) -> ViewBox {
  size = Vector { x: mm(sheet.setup.paper.width()), y: mm(sheet.setup.paper.height()) }
  border = Vector { x: 1.0, y: 1.0 } * max(size.x, size.y) * 0.05
  ViewBox.around(-border, size + border, 4.0 / 3.0)
}

view Plan(sheet: Sheet) {
  live box = box_around(sheet)
  live can = sheet.setup.can

  <svg id="plan" class="picture" viewBox={@box.attribute()} role="img" aria-label="The sheet">
    <AreaRect class="paper" area={sheet.setup.paper.whole()}/>
    <AreaRect class="margin" area={sheet.setup.paper.ink_area()}/>
    for i, smear in sheet.smears key i {
      <path class="ink" d={paths.ring(paths.on_paper(smear.edge))}/>
    }
    <circle class="can-top" cx={@can.x} cy={@can.y} r={@can.radius()}/>
    for fault in Fault.all {
      // Ink that lands beyond the picture is marked at its edge.
      path = paths.of_marks(marks(sheet, fault), speck => @box.nearest_inside(speck.at.in_mm()))
      if not path.is_empty() { <path class="mark {fault.name}" d={path}/> }
    }
  </svg>
}

view AreaRect(area: Area, ...rect) {
  <rect
    x={mm(area.left)}
    y={mm(area.top)}
    width={mm(area.right - area.left)}
    height={mm(area.bottom - area.top)}
    ...
  />
}
