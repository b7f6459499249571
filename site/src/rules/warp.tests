import ./drawing { Node, PenWidth, Spot }
import ./onlooker { drawn_line, sighting }
import ./samples { Wish, corners, distance_to_line, is_filled }
import ./setup { Can, Eye, usual }

fn faults_of(stroke: Stroke, setup: Setup) -> List<Fault> {
  edge = warp(Drawing { strokes: [stroke] }, setup).smears[0].edge
  Fault.all.filter(fault => edge.any(speck => speck.fault == fault))
}

test "the bottom of the frame lands at the foot of the can, on the viewer's side" {
  dot = Drawing { strokes: [corners([(500, 1000)])] }
  expect warp(dot, usual).smears[0].spine[0].at == Point { x: 14800, y: 8500 }
  from_left = usual.with_eye(Eye { ..usual.eye, bearing: -90 })
  expect warp(dot, from_left).smears[0].spine[0].at == Point { x: 11500, y: 5200 }
}

test "each fault is found, and only where it applies" {
  upright = corners([(500, 200), (500, 800)])
  expect faults_of(upright, usual) == []
  expect faults_of(upright, usual.with_can(Can { ..usual.can, y: 150 })) == [:off_paper]
  expect faults_of(upright, usual.with_can(Can { ..usual.can, height: 40 })) == [:over_top]
  expect faults_of(corners([(20, 500), (20, 980)]), usual) == [:hidden]
}

test "the edge of the ink has a fault even where its spine has none" {
  smear = warp(Drawing { strokes: [corners([(500, 975)])], pen: 60 }, usual).smears[0]
  expect smear.spine[0].fault is none
  expect smear.edge.any(speck => speck.fault == :hidden)
}

test "a stroke that dips under the can is still one unbroken line" {
  spine = warp(Drawing { strokes: [corners([(0, 900), (1000, 900)])] }, usual).smears[0].spine
  expect spine[0].fault == :hidden and spine[50].fault is none
  for i in 1..spine.size {
    expect spine[i].at.in_mm().distance_to(spine[i - 1].at.in_mm()) < 3.0
  }
}

test "a stroke that ends in the middle of another still touches it on the paper" (
  wish: Wish,
  from: Node,
  to: Node,
  pen: PenWidth,
  share: u8,
  far_end: Spot,
) {
  meeting = Spot.nearest(drawing.along_curve(from, to, F64(share) / 255.0))
  branch = Stroke { nodes: [Node.corner(meeting), Node.corner(far_end)] }
  sheet = warp(Drawing { strokes: [Stroke { nodes: [from, to] }, branch], pen }, wish.setup())
  tip = sheet.smears[1].spine[0]
  if tip.fault == :hidden { return }
  for smear in sheet.smears {
    expect is_filled(smear.edge.map(speck => speck.at.in_mm()), tip.at.in_mm())
  }
}

test "each point on the paper is seen where it was drawn, and is called too high just if it is" (
  wish: Wish,
  from: Node,
  to: Node,
  pen: PenWidth,
) {
  table_top = wish.setup()
  smear = warp(Drawing { strokes: [Stroke { nodes: [from, to] }], pen }, table_top).smears[0]
  specks = smear.spine + smear.edge
  for i in 0..specks.size by 7 {
    if specks[i].fault == :hidden { continue }
    seen = sighting(table_top, specks[i].at.in_mm())
    expect seen.place.distance_to(specks[i].source) < 0.5
    if specks[i].fault is none { expect seen.height < F64(table_top.can.height) + 0.02 }
    if specks[i].fault == :over_top { expect seen.height > F64(table_top.can.height) - 0.02 }
  }
}

test "the paper is inked just where the can shows the pen's track" (
  wish: Wish,
  nodes: (Node, Node, Node),
  pen: PenWidth,
  probes: [(u16, i8, i8); 8],
) {
  (table_top, stroke) = (wish.setup(), Stroke { nodes: [nodes.0, nodes.1, nodes.2] })
  smear = warp(Drawing { strokes: [stroke], pen }, table_top).smears[0]
  (edge, track) = (smear.edge.map(speck => speck.at.in_mm()), drawn_line(stroke.nodes))
  for (step, across, along) in probes {
    near = smear.spine[Int(step) % smear.spine.size]
    place = near.at.in_mm() + Vector { x: F64(across) + 0.37, y: F64(along) + 0.11 } * 0.03
    if near.fault is not none
        or place.distance_to(table_top.can.middle()) < table_top.can.radius() + 1.0 {
      continue
    }

    // The ink's edge is made of straight pieces, so it's allowed a 500th of the frame's width.
    stray = distance_to_line(track, sighting(table_top, place).place) - F64(pen) / 2.0
    if stray < -2.0 { expect is_filled(edge, place) }
    if stray > 2.0 { expect not is_filled(edge, place) }
  }
}
