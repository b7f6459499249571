import ./drawing { Drawing, Node, PenWidth, Stroke }
import ./onlooker { sighting }
import ./samples { Wish, corners, is_filled }
import ./setup { usual }
import ./vector

const sound = corners([(500, 200), (500, 800)])
const sunken = corners([(20, 500), (20, 980)])

test "an empty sheet and a sound one are clean" {
  sheet = warp.warp(each(Drawing {}, Drawing { strokes: [sound] }), usual)
  expect is_clean(sheet) and marks(sheet, :hidden).is_empty()
}

test "only the part that has a fault is marked" {
  sheet = warp.warp(Drawing { strokes: [sunken, sound, sunken] }, usual)
  expect not is_clean(sheet)
  expect Fault.all.map(fault => strokes_with(sheet, fault)) == [0, 2, 0]
  expect marks(sheet, :hidden).any(mark => mark.speck.source == vector.Vector { x: 20.0, y: 980.0 })
  expect marks(sheet, :hidden).all(mark => mark.speck.source.y > 750.0)
}

test "the line that closes an outline is marked too" {
  sheet = warp.warp(Drawing { strokes: [corners([(20, 980), (20, 500)])] }, usual)
  edge = sheet.smears[0].edge
  expect edge.last()?.at == edge[0].at
  expect marks(sheet, :hidden).any(mark => mark.before != mark.speck and mark.speck == edge[0])
}

// The proofs leave out the rim between two points, and the ink that fills an outline.
test "all of a stroke that has no mark can be seen in the can" (
  wish: Wish,
  ends: (Node, Node),
  pen: PenWidth,
) {
  drawing = Drawing { strokes: [Stroke { nodes: [ends.0, ends.1] }], pen }
  table_top = wish.setup()
  sheet = warp.warp(drawing, table_top)
  edge = sheet.smears[0].edge
  if strokes_with(sheet, :hidden) == 0 {
    expect not is_filled(edge.map(speck => speck.at.in_mm()), table_top.can.middle())
  }

  for i in 1..edge.size by 5 {
    if edge[i - 1].fault is not none or edge[i].fault is not none { continue }
    middle = edge[i - 1].at.in_mm().toward(edge[i].at.in_mm(), 0.5)
    expect middle.distance_to(table_top.can.middle()) > table_top.can.radius() + 1.0
    expect sighting(table_top, middle).height < F64(table_top.can.height) + 0.1
  }
}
