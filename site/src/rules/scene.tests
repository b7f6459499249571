import ./drawing { Drawing, Node, Spot, Stroke }
import ./samples { Wish, corners, is_filled }
import ./setup { Can, Eye, usual }
import ./warp { warp }

test "the intended eye sees each stroke just as it was drawn" (wish: Wish, from: Node, to: Node) {
  table_top = wish.setup()
  edge = warp(Drawing { strokes: [Stroke { nodes: [from, to] }] }, table_top).smears[0].edge
  seen = reflected_ink(Camera(table_top.can, table_top.eye), edge)[0]
  for i, speck in edge {
    // Ink is placed to 0.01 mm, which is 0.4 units on the smallest can.
    if speck.fault is none { expect seen[i].distance_to(speck.source) < 0.5 }
  }
}

test "the paper's reflection is where ink has no fault" (wish: Wish, spot: Spot) {
  table_top = wish.setup()
  camera = Camera(table_top.can, table_top.eye)
  dot = warp(Drawing { strokes: [Stroke { nodes: [Node.corner(spot)] }] }, table_top).smears[0]
  is_inside = is_filled(reflected_area(camera, table_top.paper.ink_area()), spot.vector())
  if dot.edge.all(speck => speck.fault is none) { expect is_inside }
  if dot.edge.all(speck => speck.fault == :off_paper or speck.fault == :over_top) {
    expect not is_inside
  }
}

test "ink that passes behind the can shows at its edges, and not across it" {
  edge = warp(Drawing { strokes: [corners([(50, 300), (950, 300)])] }, usual).smears[0].edge
  images = reflected_ink(Camera(usual.can, Eye { ..usual.eye, bearing: 180 }), edge)
  sides = images.map(image => (image.all(it => it.x < 250.0), image.all(it => it.x > 750.0)))
  expect sides.sorted() == [(false, true), (true, false)]
}

test "seen from straight in front, the sheet narrows evenly with distance" {
  camera = Camera(Can { ..usual.can, x: 100 }, usual.eye)
  outline = flat_area(camera, Area { left: 0, top: 0, right: 20000, bottom: 20000 })
  (far_left, far_right, near_right) = (outline[0], outline[8], outline[16])
  expect (far_left.x + far_right.x).is_near(1000.0, 1e-6)
  expect near_right.x > far_right.x and near_right.y > far_right.y
}
